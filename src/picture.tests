import random { Rng }
import ./meadow { Direction, Scale }
import ./reader { letter, lines_seen }
import ./samples { forked_meadow }

const forked_picture = `
      A --- B     .     .     C
       \   / \               /
        \ /   \             /
         D --- E --- F --- G     .
        /                   \
       /                     \
      H     .     .     .     J
       \
        \
         I     .     .     .     .
  `

const chain_picture = `
      A --- B                 C
             \               /
              \             /
         d ***[E]--- F --- G
        *                   \
       *                     \
      h                       J


         I
  `

test "the meadow shows its lines and its free spots" {
  expect of_meadow(forked_meadow()) == forked_picture
}

test "a chain shows its links and its end, and drops the lines that are out of play" {
  chain = Chain(forked_meadow().reach()).extended(7).extended(3).extended(4)
  expect of_chain(forked_meadow(), chain) == chain_picture
}

type Swims = List<(u8, Direction)>

fn meadow_after(scale: Scale, swims: Swims, edit rng: Rng) -> Meadow {
  var meadow = Meadow.scatter(scale, edit rng)
  for (number, direction) in swims {
    meadow.swim(Int(number) % scale.seahorses, direction) catch _ { continue }
  }

  meadow
}

test "the lines in the picture are just those of reach" (scale: Scale, seed: u32, swims: Swims) {
  var rng = random.new(seed)
  meadow = meadow_after(scale, swims, edit rng)
  expect lines_seen(of_meadow(meadow)) == meadow.reach().lines.sorted()
  expect lines_seen(of_chain(meadow, Chain(meadow.reach()))) == meadow.reach().lines.sorted()
}

test "each seahorse and each free spot is drawn in its place, with north at the top" (
  scale: Scale,
  seed: u32,
  swims: Swims,
) {
  var rng = random.new(seed)
  meadow = meadow_after(scale, swims, edit rng)
  picture = of_meadow(meadow)
  rows = picture.lines()
  for seahorse, spot in meadow.spots {
    expect rows[3 * spot.row][4 + 3 * spot.column] == u8(Int('A') + seahorse)
  }

  expect picture.count(".") == scale.rows * scale.spots_per_row - scale.seahorses
}

test "all along a chain, the picture shows its links, its end and the lines that are left" (
  scale: Scale,
  seed: u32,
  swims: Swims,
) {
  var rng = random.new(seed), links = List<(Int, Int)>()
  meadow = meadow_after(scale, swims, edit rng)
  var chain = Chain(meadow.reach())
  while rng.choice(chain.choices()) is some(link) {
    behind = copy chain.order
    if behind.last() is some(end) { links.push((min(end, link), max(end, link))) }
    chain.add(link)
    picture = of_chain(meadow, chain)
    expect lines_seen(picture)
      == chain.reach.lines.filter(((a, b)) => not behind.has(a) and not behind.has(b)).sorted()
    expect lines_seen(picture, "***") == links.sorted()
    expect picture.count("[") == 1 and picture.contains("[{letter(link)}]")
    for seahorse in 0..scale.seahorses {
      expect picture.contains(letter(seahorse)) == not behind.has(seahorse)
      expect picture.contains(letter(seahorse).lower_ascii()) == behind.has(seahorse)
    }
  }
}
