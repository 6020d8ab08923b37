// Where the seahorses are, on a triangular grid, and so who can reach whom.
import graph
import random { Rng }
import ./chain { Reach }

// Each herd is even, since the opener could win an odd one whatever the swims did.
pub table Scale | seahorses: Size | rows: Size | spots_per_row: Size | swims_each: Size {
  small         | 10              | 4          | 5                   | 2
  medium        | 14              | 5          | 6                   | 2
  large         | 20              | 5          | 9                   | 3
}

// Columns count half steps, so even rows use the even columns and odd rows the odd ones.
pub data Spot { row: Int, column: Int }

pub table Direction | down: Int | right: Int | in_full: Str {
  e                 | 0         | 2          | "east"
  se                | 1         | 1          | "southeast"
  sw                | 1         | -1         | "southwest"
  w                 | 0         | -2         | "west"
  nw                | -1        | -1         | "northwest"
  ne                | -1        | 1          | "northeast"
}

pub fn Spot.toward(self, direction: Direction) -> Spot {
  claim is_step(self, direction, result)

  Spot { row: @row + direction.down, column: @column + direction.right }
}

fn Spot.touches(self, other: Spot) -> Bool {
  claim result == is_one_step_apart(self, other)

  rows = (@row - other.row).abs()
  columns = (@column - other.column).abs()
  (rows == 0 and columns == 2) or (rows == 1 and columns == 1)
}

// By Pythagoras: a column is half a step wide, and a row is √3 / 2 steps high.
pub spec fn is_one_step_apart(a: Spot, b: Spot) -> Bool {
  rows = a.row - b.row
  columns = a.column - b.column
  3 * rows * rows + columns * columns == 4
}

// By the compass, and not by Direction's columns. Rows count southward, and columns eastward.
pub spec fn is_step(from: Spot, direction: Direction, to: Spot) -> Bool {
  is_one_step_apart(from, to)
    and (to.row < from.row) == (direction is :nw | :ne)
    and (to.row > from.row) == (direction is :sw | :se)
    and (to.column > from.column) == (direction is :ne | :e | :se)
}

// The spots of a row are two columns apart, and every other row starts one column in.
pub spec fn is_inside(scale: Scale, spot: Spot) -> Bool {
  from_first = spot.column - spot.row % 2
  0 <= spot.row < scale.rows and from_first % 2 == 0 and 0 <= from_first / 2 < scale.spots_per_row
}

pub fn Scale.has(self, spot: Spot) -> Bool {
  claim result == is_inside(self, spot)

  0 <= spot.row < @rows
    and 0 <= spot.column < 2 * @spots_per_row
    and spot.row % 2 == spot.column % 2
}

pub type Obstacle = edge | seahorse | splits_herd

// Seahorse n is at `spots[n]`.
pub type Meadow { pub readonly scale: Scale, pub readonly spots: List<Spot> }
  claim @spots.size == @scale.seahorses
  claim every spot in @spots { is_inside(@scale, spot) }
  claim @spots.all_distinct(spot => spot)
  claim is_one_herd(@spots)

// Returns none unless the spots hold one whole herd.
pub fn Meadow.of(scale: Scale, spots: [Spot]) -> Meadow? {
  if spots.size != scale.seahorses or not spots.all(spot => scale.has(spot)) { return none }
  for at, spot in spots {
    if spots[..at].has(spot) { return none }
  }

  if is_one_herd(spots) { Meadow { scale, spots } } else { none }
}

// Grows a herd from a triangle, so there's always a loop of odd length. A newcomer touches at most
// two others if it can, which keeps the herd open enough for one swim to matter.
pub fn Meadow.scatter(scale: Scale, edit rng: Rng) -> Meadow {
  row = scale.rows / 2
  middle = Spot { row, column: scale.spots_per_row / 2 * 2 - row % 2 }
  var spots: List<Spot> = [middle, middle.toward(:w), middle.toward(:nw)]
  while spots.size < scale.seahorses {
    free = spots
      .flat_map(spot => Direction.all.map(direction => spot.toward(direction)))
      .filter(spot => scale.has(spot) and not spots.has(spot))
    roomy = free.filter(spot => spots.count(other => other.touches(spot)) <= 2)
    spots.push(rng.choice(roomy) else rng.choice(free) else panic("the meadow outsizes the herd"))
  }

  spots.sort_by(spot => (spot.row, spot.column))
  Meadow.of(scale, spots) else panic("each newcomer takes a free spot beside the herd")
}

pub fn Meadow.reach(self) -> Reach {
  claim result.count == @spots.size
  claim every a in 0..@spots.size {
    every b in 0..@spots.size {
      result.joins(a, b) == is_one_step_apart(@spots[a], @spots[b])
    }
  }

  Reach { count: @spots.size, lines: lines_among(@spots) }
}

// This seahorse has gone one step that way, and nothing else has changed.
pub spec fn has_swum(before: Meadow, seahorse: Int, direction: Direction, after: Meadow) -> Bool {
  after.scale == before.scale
    and after.spots == before.spots.with_item_at(seahorse, after.spots[seahorse])
    and is_step(before.spots[seahorse], direction, after.spots[seahorse])
}

pub spec fn obstacle_to(meadow: Meadow, seahorse: Int, direction: Direction) -> Obstacle? {
  target = meadow.spots[seahorse].toward(direction)
  if not is_inside(meadow.scale, target) { return :edge }
  if meadow.spots.has(target) { return :seahorse }
  if is_one_herd(meadow.spots.with_item_at(seahorse, target)) { none } else { :splits_herd }
}

// Moves one seahorse by one spot.
pub fn Meadow.swim(edit self, seahorse: Int, direction: Direction) {
  require 0 <= seahorse < @spots.size
  claim if fails { self == old self }
  claim if succeeds { has_swum(old self, seahorse, direction, self) }

  // It's refused just when something is in the way, and the failure says what.
  claim match obstacle_to(old self, seahorse, direction) {
    some(:edge) => fails Obstacle.edge
    some(:seahorse) => fails Obstacle.seahorse
    some(:splits_herd) => fails Obstacle.splits_herd
    none => succeeds
  }

  target = @spots[seahorse].toward(direction)
  if not @scale.has(target) { fail Obstacle.edge }
  if @spots.has(target) { fail Obstacle.seahorse }
  var spots = @spots
  spots[seahorse] = target
  if not is_one_herd(spots) { fail Obstacle.splits_herd }
  @spots = spots
}

fn lines_among(spots: [Spot]) -> List<(Int, Int)> {
  claim every a in 0..spots.size {
    every b in 0..spots.size {
      result.has((a, b)) == (a < b and is_one_step_apart(spots[a], spots[b]))
    }
  }

  var lines = List<(Int, Int)>()
  for b in 0..spots.size {
    for a in 0..b {
      invariant has_lines_before(lines, spots, a, b)

      if spots[a].touches(spots[b]) { lines.push((a, b)) }
    }
  }

  lines
}

spec fn has_lines_before(lines: [(Int, Int)], spots: [Spot], next_a: Int, next_b: Int) -> Bool {
  every a in 0..spots.size {
    every b in 0..spots.size {
      is_done = b < next_b or (b == next_b and a < next_a)
      lines.has((a, b)) == (is_done and a < b and is_one_step_apart(spots[a], spots[b]))
    }
  }
}

fn is_one_herd(spots: [Spot]) -> Bool {
  herd = graph.Graph.from_edges(spots.size, lines_among(spots)) else panic("a line joins two spots")
  herd.connected_components().count == 1
}
