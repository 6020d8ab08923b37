// Replays a recorded game through the real main. The other files in this folder hold the games, by
// subject. In all of them, `typed` has a comma and a space between the lines that the player types.
import server/scenarios { run_command }
import ../main { with_game }

// Returns all that the game prints. Call it inside `with_game`.
pub fn replay(arguments: Str, typed: Str) -> Text {
  played = run_command(arguments, input: "{typed.replace(", ", "\n")}\n")
  expect played.exit_code == 0 and played.stderr == ""
  played.stdout
}

// Compares all that's said after the opening words, but for pictures and the lesson's last
// paragraph, which other tests read.
pub fn expect_words(arguments: Str, typed: Str, words: Str) {
  with_game(() => {
    said =
      replay(arguments, typed).cut_text("Type help for the commands.\n").1 else panic("it opens so")
    spoken = said.split_text("\n\n")
      .filter(paragraph => not paragraph.starts_with("The trick is"))
      .flat_map(paragraph => paragraph.lines())
      .filter(line => not line.is_empty() and not line.starts_with("   "))
    expect spoken.join("\n") == words
  })
}

// Compares the game's one lesson, with its pictures, as far as its closing paragraph.
pub fn expect_lesson(arguments: Str, typed: Str, lesson: Str) {
  with_game(() => {
    said = replay(arguments, typed)
    expect said.contains("Type yes or no.\n\n{lesson}\n\nThe trick is a maximum matching")
    expect said.count("The trick is") == 1
  })
}
