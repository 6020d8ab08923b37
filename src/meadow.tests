import ./samples { forked_meadow }

test "a seahorse reaches just the spots around it" {
  expect forked_meadow().reach().lines.sorted()
    == [(0, 1), (0, 3), (1, 3), (1, 4), (2, 6), (3, 4), (3, 7), (4, 5), (5, 6), (6, 9), (7, 8)]
}

test "a swim changes who can reach whom" {
  var meadow = forked_meadow()
  meadow.swim(2, :w)
  expect meadow.spots[2] == Spot { row: 0, column: 6 }
  expect meadow.reach().joins(2, 5)
}

test "a swim can't leave the meadow, land on a seahorse or split the herd" {
  var meadow = forked_meadow()
  expect meadow.swim(0, :nw) fails :edge
  expect meadow.swim(0, :sw) fails :edge
  expect meadow.swim(2, :e) fails :edge
  expect meadow.swim(8, :se) fails :edge
  expect meadow.swim(0, :e) fails :seahorse
  expect meadow.swim(8, :e) fails :splits_herd
  expect meadow.swim(5, :ne) fails :splits_herd
}

// A plain flood from the first seahorse.
fn is_connected(reach: Reach) -> Bool {
  var found = Set.of([0])
  for _ in 0..reach.count {
    for (a, b) in reach.lines {
      if found.has(a) or found.has(b) { found.extend([a, b]) }
    }
  }

  found.size == reach.count
}

test "a scattered herd has a triangle, and stays whole through any swims" (
  scale: Scale,
  seed: u32,
  swims: List<(u8, Direction)>,
) {
  var rng = random.new(seed)
  var meadow = Meadow.scatter(scale, edit rng)
  reach = meadow.reach()
  expect is_connected(reach)
  expect reach.lines.any(((a, b)) => reach.lines.any(((c, d)) => c == b and reach.joins(a, d)))
  for (number, direction) in swims {
    meadow.swim(Int(number) % scale.seahorses, direction) catch _ { continue }
    expect is_connected(meadow.reach())
  }
}
