// Where a game stands whenever it waits for the player.
import random { Rng }
import ./duel { Duel, Level }
import ./meadow { Meadow }
import ./warmup { SwimOrPass, SwimTurn, Warmup }

pub type Phase =
  | swimming(Warmup)
  | linking(Duel)
  | offering_lesson(Duel)
  | offering_retry(Duel)
  | finished

// All that a move changes, including the computer's luck.
pub data Game {
  meadow: Meadow,
  rng: Rng,
  phase: Phase,
  swims: List<SwimTurn>,  // Both sides', oldest first.
}

// Hints, takebacks and refused lines aren't moves.
pub type Move = swim(SwimOrPass) | link(Int)

// The game at the player's next turn after these swims. On the way, the computer swims if it's due
// to, and the chain starts if no swim is left.
pub fn Game.after_swims(
  take warmup: Warmup,
  take swims: List<SwimTurn>,
  level: Level,
  take rng: Rng,
) -> Game {
  if warmup.turn() == :computer {
    move = warmup.computer_move(level, edit rng)
    swims.push(SwimTurn { before: warmup, move })
    warmup.make(move) catch _ { panic("the computer picks among the legal moves") }
  }

  phase = if warmup.turn() is none {
    phase_of(Duel.start(warmup.meadow.reach(), warmup.opener, level, edit rng))
  } else {
    Phase.swimming(warmup)
  }

  Game { meadow: warmup.meadow, rng, phase, swims }
}

pub fn phase_of(duel: Duel) -> Phase {
  if duel.winner() is none { :linking(duel) } else { :offering_lesson(duel) }
}
