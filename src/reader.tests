// Reads what the program prints as a player would, without the code that printed it.

pub fn letter(seahorse: Int) -> Text { "{Char(u8(Int('A') + seahorse))}" }

// In either case.
pub fn number(initial: u8) -> Int { Int(initial.lower_ascii()) - Int('a') }

// Follows the strokes from each letter. `marks` has the level, the falling and the rising one.
pub fn lines_seen(picture: Str, marks: Str = `-\/`) -> List<(Int, Int)> {
  rows = picture.lines().map(line => line.pad_end(80))
  var lines = List<(Int, Int)>()
  for y, row in rows {
    for x, from in row.bytes {
      if not from.is_letter() { continue }
      var ends = List<u8>()
      if row[x + 2..x + 5] == marks[..1].repeat(3) { ends.push(row[x + 6]) }
      if y + 1 < rows.size and rows[y + 1][x + 1] == marks[1] { ends.push(rows[y + 3][x + 3]) }
      if y + 1 < rows.size and rows[y + 1][x - 1] == marks[2] { ends.push(rows[y + 3][x - 3]) }
      for to in ends {
        lines.push((min(number(from), number(to)), max(number(from), number(to))))
      }
    }
  }

  lines.sorted()
}
