// Searches all the swims that are left, for whether a side can force the chain into its favor.
//
// From the first turn in the large meadow, that's too many positions to build a Meadow and a
// matching for each in the time that a hint has. So here a set of spots is one number with a bit
// for each, and the rules of a swim are applied to those. Tests compare them with the proved rules.
import ./meadow { Meadow, Scale, Spot }

type Spots = u64

// Each row starts this many columns after the last. It's odd, so that the spots of every row fall
// on even numbers. It's also wider than any meadow by a step, so that no row runs on into the next.
const row_length = 21

fn bit(spot: Spot) -> Spots { u64(1) << ((spot.row * row_length + spot.column) / 2) }

// Each spot that's a step from one of these, including some that are outside the meadow.
fn around(spots: Spots) -> Spots {
  (east, southwest, southeast) = (1, row_length / 2, row_length / 2 + 1)
  later = (spots <<% east) | (spots <<% southwest) | (spots <<% southeast)
  later | (spots >> east) | (spots >> southwest) | (spots >> southeast)
}

fn first_of(spots: Spots) -> Spots { spots & (0 -% spots) }

fn any_of(spots: Spots, is_wanted: fn(Spots) -> Bool) -> Bool {
  var left = spots
  while left != 0 {
    spot = first_of(left)
    if is_wanted(spot) { return true }
    left ^= spot
  }

  false
}

fn is_one_herd(herd: Spots) -> Bool {
  var found = first_of(herd)
  loop {
    more = around(found) & herd & ~found
    if more == 0 { return found == herd }
    found |= more
  }
}

// The first seahorse has at most three possible partners, so it's quick to try them all.
fn can_pair_up(herd: Spots) -> Bool {
  first = first_of(herd)
  herd == 0 or any_of(around(first) & herd, partner => can_pair_up(herd ^ first ^ partner))
}

// It doesn't matter who is where, only where the herd is and which of it may still swim.
data Position { herd: Spots, may_swim: Spots, turns_left: Size }

// Remembers its answers, since swims in another order often lead to the same position.
pub type Foresight { inside: Spots, known: Map<Position, Bool> = Map() }

pub fn Foresight.new(scale: Scale) -> Foresight {
  var inside: Spots = 0
  for row in 0..scale.rows {
    for column in row % 2..2 * scale.spots_per_row by 2 { inside |= bit(Spot { row, column }) }
  }

  Foresight { inside }
}

// Whether the side that moves next can make the chain start in its favor, whatever the other does.
// After the last swim, that side is the opener.
pub fn Foresight.mover_wins_whole_game(
  edit self,
  meadow: Meadow,
  resting: [Int],
  turns_left: Size,
) -> Bool {
  var herd: Spots = 0, may_swim: Spots = 0
  for seahorse, spot in meadow.spots {
    herd |= bit(spot)
    if not resting.has(seahorse) { may_swim |= bit(spot) }
  }

  @is_won(Position { herd, may_swim, turns_left })
}

fn Foresight.is_won(edit self, position: Position) -> Bool {
  if position.turns_left == 0 { return not can_pair_up(position.herd) }
  if @known.get(position) is some(answer) { return answer }

  passed = Position { ..position, turns_left: position.turns_left - 1 }
  free = @inside & ~position.herd
  is_won = not @is_won(passed) or any_of(position.may_swim, from => {
    any_of(around(from) & free, to => {
      swum = Position { ..passed, herd: passed.herd ^ from ^ to, may_swim: passed.may_swim ^ from }
      is_one_herd(swum.herd) and not @is_won(swum)
    })
  })

  @known[position] = is_won
  is_won
}
