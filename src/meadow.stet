// Where the seahorses are, on a triangular grid, and so who can reach whom.
import random { Rng }
import ./chain { Reach }

// Each herd is even, since the opener could win an odd one whatever the swims did.
pub table Scale | seahorses: Size | rows: Size | spots_per_row: Size | swims_each: Size {
  small         | 10              | 4          | 5                   | 2
  medium        | 14              | 5          | 6                   | 2
  large         | 20              | 5          | 9                   | 3
}

// Columns count half steps, so even rows use the even columns and odd rows the odd ones.
pub data Spot { row: Int, column: Int }

pub table Direction | down: Int | right: Int | in_full: Str {
  e                 | 0         | 2          | "east"
  se                | 1         | 1          | "southeast"
  sw                | 1         | -1         | "southwest"
  w                 | 0         | -2         | "west"
  nw                | -1        | -1         | "northwest"
  ne                | -1        | 1          | "northeast"
}

pub fn Spot.toward(self, direction: Direction) -> Spot {
  claim is_step(self, direction, result)

  Spot { row: @row + direction.down, column: @column + direction.right }
}

fn Spot.touches(self, other: Spot) -> Bool {
  claim result == is_one_step_apart(self, other)

  rows = (@row - other.row).abs()
  columns = (@column - other.column).abs()
  (rows == 0 and columns == 2) or (rows == 1 and columns == 1)
}

// By Pythagoras: a column is half a step wide, and a row is √3 / 2 steps high.
spec fn is_one_step_apart(a: Spot, b: Spot) -> Bool {
  rows = a.row - b.row
  columns = a.column - b.column
  3 * rows * rows + columns * columns == 4
}

// By the compass, and not by Direction's columns. Rows count southward, and columns eastward.
spec fn is_step(from: Spot, direction: Direction, to: Spot) -> Bool {
  is_one_step_apart(from, to)
    and (to.row < from.row) == (direction is :nw | :ne)
    and (to.row > from.row) == (direction is :sw | :se)
    and (to.column > from.column) == (direction is :ne | :e | :se)
}

// The spots of a row are two columns apart, and every other row starts one column in.
spec fn is_inside(scale: Scale, spot: Spot) -> Bool {
  from_first = spot.column - spot.row % 2
  0 <= spot.row < scale.rows and from_first % 2 == 0 and 0 <= from_first / 2 < scale.spots_per_row
}

pub fn Scale.has(self, spot: Spot) -> Bool {
  claim result == is_inside(self, spot)

  0 <= spot.row < @rows
    and 0 <= spot.column < 2 * @spots_per_row
    and spot.row % 2 == spot.column % 2
}

pub type Obstacle = edge | seahorse | splits_herd

// Seahorse n is at `spots[n]`.
pub type Meadow { pub readonly scale: Scale, pub readonly spots: List<Spot> }
  claim @spots.size == @scale.seahorses
  claim every spot in @spots { is_inside(@scale, spot) }
  claim @spots.all_distinct(spot => spot)
  claim not is_split(@spots)

// Returns none unless the spots hold one whole herd.
pub fn Meadow.of(scale: Scale, spots: [Spot]) -> Meadow? {
  claim if result is some(meadow) { meadow.scale == scale and meadow.spots == spots }

  if spots.size != scale.seahorses or not spots.all(spot => scale.has(spot)) { return none }
  for at, spot in spots {
    if spots[..at].has(spot) { return none }
  }

  if is_one_herd(spots) { Meadow { scale, spots } } else { none }
}

// Grows a herd from a triangle, so there's always a loop of odd length. A newcomer touches at most
// two others if it can, which keeps the herd open enough for one swim to matter.
pub fn Meadow.scatter(scale: Scale, edit rng: Rng) -> Meadow {
  row = scale.rows / 2
  middle = Spot { row, column: scale.spots_per_row / 2 * 2 - row % 2 }
  var spots: List<Spot> = [middle, middle.toward(:w), middle.toward(:nw)]
  while spots.size < scale.seahorses {
    free = spots
      .flat_map(spot => Direction.all.map(direction => spot.toward(direction)))
      .filter(spot => scale.has(spot) and not spots.has(spot))
    roomy = free.filter(spot => spots.count(other => other.touches(spot)) <= 2)
    spots.push(rng.choice(roomy) else rng.choice(free) else panic("the meadow outsizes the herd"))
  }

  spots.sort_by(spot => (spot.row, spot.column))
  Meadow.of(scale, spots) else panic("each newcomer takes a free spot beside the herd")
}

// Two seahorses are within reach just when they're one step apart.
pub spec fn is_reach_of(meadow: Meadow, reach: Reach) -> Bool {
  reach.count == meadow.spots.size and every a in 0..meadow.spots.size {
    every b in 0..meadow.spots.size {
      reach.joins(a, b) == is_one_step_apart(meadow.spots[a], meadow.spots[b])
    }
  }
}

pub fn Meadow.reach(self) -> Reach {
  claim is_reach_of(self, result)

  Reach { count: @spots.size, lines: lines_among(@spots) }
}

// This seahorse has gone one step that way, and nothing else has changed.
pub spec fn has_swum(before: Meadow, seahorse: Int, direction: Direction, after: Meadow) -> Bool {
  after.scale == before.scale
    and after.spots == before.spots.with_item_at(seahorse, after.spots[seahorse])
    and is_step(before.spots[seahorse], direction, after.spots[seahorse])
}

pub spec fn obstacle_to(meadow: Meadow, seahorse: Int, direction: Direction) -> Obstacle? {
  target = meadow.spots[seahorse].toward(direction)
  if not is_inside(meadow.scale, target) { return :edge }
  if meadow.spots.has(target) { return :seahorse }
  if is_split(meadow.spots.with_item_at(seahorse, target)) { :splits_herd } else { none }
}

// Moves one seahorse by one spot.
pub fn Meadow.swim(edit self, seahorse: Int, direction: Direction) {
  require 0 <= seahorse < @spots.size
  claim if fails { self == old self }
  claim if succeeds { has_swum(old self, seahorse, direction, self) }

  // It's refused just when something is in the way, and the failure says what.
  claim match obstacle_to(old self, seahorse, direction) {
    some(:edge) => fails Obstacle.edge
    some(:seahorse) => fails Obstacle.seahorse
    some(:splits_herd) => fails Obstacle.splits_herd
    none => succeeds
  }

  target = @spots[seahorse].toward(direction)
  if not @scale.has(target) { fail Obstacle.edge }
  if @spots.has(target) { fail Obstacle.seahorse }
  var spots = @spots
  spots[seahorse] = target
  if not is_one_herd(spots) { fail Obstacle.splits_herd }
  @spots = spots
}

fn lines_among(spots: [Spot]) -> List<(Int, Int)> {
  claim every a in 0..spots.size {
    every b in 0..spots.size {
      result.has((a, b)) == (a < b and is_one_step_apart(spots[a], spots[b]))
    }
  }

  var lines = List<(Int, Int)>()
  for b in 0..spots.size {
    for a in 0..b {
      invariant has_lines_before(lines, spots, a, b)

      if spots[a].touches(spots[b]) { lines.push((a, b)) }
    }
  }

  lines
}

spec fn has_lines_before(lines: [(Int, Int)], spots: [Spot], next_a: Int, next_b: Int) -> Bool {
  every a in 0..spots.size {
    every b in 0..spots.size {
      is_done = b < next_b or (b == next_b and a < next_a)
      lines.has((a, b)) == (is_done and a < b and is_one_step_apart(spots[a], spots[b]))
    }
  }
}

// Each seahorse has taken one of two sides. Neither side is empty, and no line crosses between
// them.
spec fn is_parting(spots: [Spot], sides: [Bool]) -> Bool {
  sides.size == spots.size and sides.has(true) and sides.has(false) and is_uncrossed(spots, sides)
}

spec fn is_uncrossed(spots: [Spot], sides: [Bool]) -> Bool {
  every a in 0..spots.size {
    every b in 0..spots.size {
      if is_one_step_apart(spots[a], spots[b]) { sides[a] == sides[b] }
    }
  }
}

spec fn is_split(spots: [Spot]) -> Bool {
  any sides: List<Bool> { is_parting(spots, sides) }
}

// Spreads out from the first seahorse, to see whether that finds them all.
fn is_one_herd(spots: [Spot]) -> Bool {
  require not spots.is_empty()
  claim result == not is_split(spots)

  var is_found = List.filled(spots.size, false), waiting: List<Int> = [0]
  is_found[0] = true
  while waiting.pop() is some(from) {
    invariant every at in 0..spots.size {
      if is_found[at] and not waiting.has(at) {
        has_neighbors_before(spots, is_found, at, spots.size)
      }
    }

    for to, spot in spots {
      invariant is_found.size == spots.size and is_found[0] and is_found[from]
      invariant every at in waiting { 0 <= at < spots.size and is_found[at] }
      invariant is_with_first(spots, is_found)
      invariant every at in 0..spots.size {
        if is_found[at] and not waiting.has(at) {
          has_neighbors_before(spots, is_found, at, if at == from { to } else { spots.size })
        }
      }

      if not is_found[to] and spots[from].touches(spot) {
        is_found[to] = true
        waiting.push(to)
      }
    }
  }

  prove if is_found.has(false) { is_parting(spots, is_found) }
  not is_found.has(false)
}

// No parting can separate a seahorse that has been found from the first one.
spec fn is_with_first(spots: [Spot], is_found: [Bool]) -> Bool {
  every sides: List<Bool> {
    if is_parting(spots, sides) {
      every at in 0..spots.size {
        if is_found[at] { sides[at] == sides[0] }
      }
    }
  }
}

spec fn has_neighbors_before(spots: [Spot], is_found: [Bool], from: Int, end: Int) -> Bool {
  every to in 0..end {
    if is_one_step_apart(spots[from], spots[to]) { is_found[to] }
  }
}
