// A slow model of the swims for other tests, which tries every move on a real meadow.
import ./duel { Side }
import ./meadow { Direction }
import ./verdict { pair_count }
import ./warmup { SwimOrPass, Warmup }

// The moves that the rules allow, found without `outcomes`.
pub fn allowed_moves(warmup: Warmup) -> List<SwimOrPass> {
  var moves: List<SwimOrPass> = [:pass]
  for seahorse in 0..warmup.meadow.scale.seahorses {
    for direction in [Direction.e, :se, :sw, :w, :nw, :ne] {
      var meadow = copy warmup.meadow
      meadow.swim(seahorse, direction) catch _ { continue }
      if not warmup.swimmers.has(seahorse) { moves.push(:swim(seahorse, direction)) }
    }
  }

  moves
}

pub fn after(warmup: Warmup, move: SwimOrPass) -> Warmup {
  var next = warmup
  next.make(move) catch _ { panic("the move is allowed") }
  next
}

// Whether this side can make the chain start in its favor, whatever the other does.
pub fn can_force_favor(warmup: Warmup, side: Side) -> Bool {
  mover = warmup.turn() else {
    is_anyone_left_out = 2 * pair_count(warmup.meadow.reach()) < warmup.meadow.spots.size
    return is_anyone_left_out == (side == warmup.opener)
  }

  if mover == side {
    allowed_moves(warmup).any(move => can_force_favor(after(warmup, move), side))
  } else {
    allowed_moves(warmup).all(move => can_force_favor(after(warmup, move), side))
  }
}

// The move gives away a win that its maker could force.
pub fn is_slip(warmup: Warmup, move: SwimOrPass) -> Bool {
  maker = warmup.turn() else panic("there's a swim left")
  can_force_favor(warmup, maker) and not can_force_favor(after(warmup, move), maker)
}
