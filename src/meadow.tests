import ./samples { forked_meadow }

test "a seahorse reaches just the spots around it" {
  expect forked_meadow().reach().lines.sorted()
    == [(0, 1), (0, 3), (1, 3), (1, 4), (2, 6), (3, 4), (3, 7), (4, 5), (5, 6), (6, 9), (7, 8)]
}

test "a swim changes who can reach whom" {
  var meadow = forked_meadow()
  meadow.swim(2, :w)
  expect meadow.spots[2] == Spot { row: 0, column: 6 }
  expect meadow.reach().joins(2, 5)
}

test "each direction has its own words, and leads to its own spot" {
  (typed, in_full, row, column) = each(
    ("e", "east", 2, 6),
    ("se", "southeast", 3, 5),
    ("sw", "southwest", 3, 3),
    ("w", "west", 2, 2),
    ("nw", "northwest", 1, 3),
    ("ne", "northeast", 1, 5),
  )
  direction = Direction.from_name(typed) else panic("it's a direction")
  expect direction.in_full == in_full
  expect Spot { row: 2, column: 4 }.toward(direction) == Spot { row, column }
}

// The claims take these numbers from the same table as the code.
test "each size has its own herd, meadow and number of swims" {
  expect Scale.all.map(
    scale => (scale.seahorses, scale.rows, scale.spots_per_row, scale.swims_each)
  ) == [(10, 4, 5, 2), (14, 5, 6, 2), (20, 5, 9, 3)]
}

test "a swim can't leave the meadow, land on a seahorse or split the herd" {
  var meadow = forked_meadow()
  expect meadow.swim(0, :nw) fails :edge
  expect meadow.swim(0, :sw) fails :edge
  expect meadow.swim(2, :e) fails :edge
  expect meadow.swim(8, :se) fails :edge
  expect meadow.swim(0, :e) fails :seahorse
  expect meadow.swim(8, :e) fails :splits_herd
  expect meadow.swim(5, :ne) fails :splits_herd
}

test "a meadow can't be made of a herd that's short, stacked, outside or split" {
  spots = forked_meadow().spots
  var moved = copy spots
  (row, column) = each((0, 0), (2, 10), (2, 7), (3, 5))
  moved[9] = Spot { row, column }
  expect Meadow.of(:small, moved) is none
  expect Meadow.of(:small, spots[..9]) is none
}

// A plain flood from the first seahorse.
fn is_connected(reach: Reach) -> Bool {
  var found = Set.of([0])
  for _ in 0..reach.count {
    for (a, b) in reach.lines {
      if found.has(a) or found.has(b) { found.extend([a, b]) }
    }
  }

  found.size == reach.count
}

test "a scattered herd has a triangle, and stays whole through any swims" (
  scale: Scale,
  seed: u32,
  swims: List<(u8, Direction)>,
) {
  var rng = random.new(seed)
  var meadow = Meadow.scatter(scale, edit rng)
  reach = meadow.reach()
  expect is_connected(reach)
  expect reach.lines.any(((a, b)) => reach.lines.any(((c, d)) => c == b and reach.joins(a, d)))
  for (number, direction) in swims {
    meadow.swim(Int(number) % scale.seahorses, direction) catch _ { continue }
    expect is_connected(meadow.reach())
  }
}
