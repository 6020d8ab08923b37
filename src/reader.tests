// Reads what the program prints as a player would, without the code that printed it.
import ./duel { Side }
import ./meadow { Direction }
import ./warmup { SwimOrPass }

pub fn letter(seahorse: Int) -> Text { "{Char(u8(Int('A') + seahorse))}" }

// In either case.
pub fn number(initial: u8) -> Int { Int(initial.lower_ascii()) - Int('a') }

// Follows the strokes from each letter. `marks` has the level, the falling and the rising one.
pub fn lines_seen(picture: Str, marks: Str = `-\/`) -> List<(Int, Int)> {
  rows = picture.lines().map(line => line.pad_end(80))
  var lines = List<(Int, Int)>()
  for y, row in rows {
    for x, from in row.bytes {
      if not from.is_letter() { continue }
      var ends = List<u8>()
      if row[x + 2..x + 5] == marks[..1].repeat(3) { ends.push(row[x + 6]) }
      if y + 1 < rows.size and rows[y + 1][x + 1] == marks[1] { ends.push(rows[y + 3][x + 3]) }
      if y + 1 < rows.size and rows[y + 1][x - 1] == marks[2] { ends.push(rows[y + 3][x - 3]) }
      for to in ends {
        lines.push((min(number(from), number(to)), max(number(from), number(to))))
      }
    }
  }

  lines.sorted()
}

// The seahorses that a sentence names, in order. The word "I" counts, so cut that off first.
pub fn seahorses_in(text: Str) -> List<Int> {
  text.words().filter_map(word => {
    bare = word.trim_chars(ascii_set(",.:"))
    if bare.size == 1 and bare[0] is 'A'..='Z' { some(number(bare[0])) } else { none }
  })
}

// The rest of the first line that starts with these words.
pub fn line_after(text: Str, start: Str) -> Text? {
  line = try text.lines().first_where(line => line.starts_with(start))
  line[start.size..]
}

// Only a picture's lines are indented this far. It has blank ones where no line is left in play.
pub fn picture_in(text: Str) -> Text {
  text.lines().filter(line => line.is_empty() or line.starts_with("   ")).join("\n")
}

// As a player would read the picture, with north at the top.
pub table Compass | word: Str   | rows: Int | columns: Int {
  e               | "east"      | 0         | 2
  se              | "southeast" | 1         | 1
  sw              | "southwest" | 1         | -1
  w               | "west"      | 0         | -2
  nw              | "northwest" | -1        | -1
  ne              | "northeast" | -1        | 1
}

pub fn on_compass(direction: Direction) -> Compass { Compass.all[Int(direction)] }

// As the game should name it.
pub fn name_of(move: SwimOrPass) -> Text {
  :swim(seahorse, direction) = move else return "a pass"
  "{letter(seahorse)} {on_compass(direction).word}"
}

// The swims and passes that were told, and who made each.
pub fn swims_told(said: Str) -> List<(Side, SwimOrPass)> {
  said.lines().filter_map(line => {
    rest = try (line.strip_prefix("I ") else line.strip_prefix("You "))
    side: Side = if line.starts_with("I ") { :computer } else { :player }
    if rest == "pass." { return (side, SwimOrPass.pass) }
    words = try rest.strip_prefix("swim ")
    direction = Direction.all.first_where(way => words[2..] == "{on_compass(way).word}.")
      else panic("it's a direction")
    (side, :swim(number(words[0]), direction))
  })
}
