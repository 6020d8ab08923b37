import random
import ./meadow { Direction, Scale }
import ./samples { forked_meadow }

test "letters name the herd's seahorses, and nothing else does" {
  expect seahorse_named("a", 10) == 0 and seahorse_named("J", 10) == 9
  expect seahorse_named(each("K", "", "AB", "é", "1"), 10) is none
}

const forked_picture = `
      A --- B     .     .     C
       \   / \               /
        \ /   \             /
         D --- E --- F --- G     .
        /                   \
       /                     \
      H     .     .     .     J
       \
        \
         I     .     .     .     .
  `

const chain_picture = `
      A --- B                 C
             \               /
              \             /
         d ***[E]--- F --- G
        *                   \
       *                     \
      h                       J


         I
  `

test "the meadow shows its lines and its free spots" {
  expect of_meadow(forked_meadow()) == forked_picture
}

test "a chain shows its links and its end, and drops the lines that are out of play" {
  chain = Chain(forked_meadow().reach()).extended(7).extended(3).extended(4)
  expect of_chain(forked_meadow(), chain) == chain_picture
}

// Follows the strokes from each letter, as a player's eye would.
fn lines_seen(picture: Str) -> List<(Int, Int)> {
  rows = picture.lines().map(line => line.pad_end(80))
  var lines = List<(Int, Int)>()
  for y, row in rows {
    for x, from in row.bytes {
      if not from.is_letter() { continue }
      var ends = List<u8>()
      if row[x + 2..x + 5] == "---" { ends.push(row[x + 6]) }
      if y + 1 < rows.size and rows[y + 1][x + 1] == '\\' { ends.push(rows[y + 3][x + 3]) }
      if y + 1 < rows.size and rows[y + 1][x - 1] == '/' { ends.push(rows[y + 3][x - 3]) }
      for to in ends {
        lines.push((Int(min(from, to) - 'A'), Int(max(from, to) - 'A')))
      }
    }
  }

  lines.sorted()
}

test "the lines in the picture are just those of reach" (
  scale: Scale,
  seed: u32,
  swims: List<(u8, Direction)>,
) {
  var rng = random.new(seed)
  var meadow = Meadow.scatter(scale, edit rng)
  for (number, direction) in swims {
    meadow.swim(Int(number) % scale.seahorses, direction) catch _ { continue }
  }

  expect lines_seen(of_meadow(meadow)) == meadow.reach().lines.sorted()
  expect lines_seen(of_chain(meadow, Chain(meadow.reach()))) == meadow.reach().lines.sorted()
}
