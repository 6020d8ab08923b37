// The game that README.md shows.
import server/scenarios
import ../main { with_game }
import ./replay { replay }

const readme: Str = embed "../../README.md"

test "the README's game runs as it's shown" with scenarios {
  example = readme.cut_text("```\n$ tmp/main ").1 else panic("it shows a game")
  lines = example.cut_text("```").0.lines()
  typed = lines.filter_map(line => line.strip_prefix("> ")).join(", ")
  shown = lines[1..].filter(line => not line.starts_with("> ")).join("\n")
  with_game(() => { expect replay(lines[0], typed) == "{shown}\n" })
}
