import ./plain { can_force_win }
import ./samples { forked_meadow }

test "the sides take turns, beginning with the opener" (opener: Side) {
  var warmup = Warmup(forked_meadow(), opener)
  for side in [opener, opener.other(), opener, opener.other()] {
    expect warmup.turn() == side
    warmup.make(:pass)
  }

  expect warmup.turn() is none
}

test "a seahorse swims only once, and a refused swim costs no turn" {
  var warmup = Warmup(forked_meadow(), :player)
  expect warmup.make(:swim(2, :e)) fails :edge
  warmup.make(:swim(2, :w))
  expect warmup.make(:swim(2, :e)) fails AlreadySwam {}
  expect warmup.turns_left == 3
}

test "a new meadow favors the opener" (scale: Scale, opener: Side, seed: u32) {
  var rng = random.new(seed)
  expect can_force_win(Warmup.deal(scale, opener, edit rng).meadow.reach(), [])
}

test "the last swim takes the chain whenever one can" (seed: u32) {
  var rng = random.new(seed)
  var warmup = Warmup.deal(:small, :player, edit rng)
  for _ in 0..3 { warmup.make(warmup.computer_move(:easy, edit rng)) }
  can_take = warmup.outcomes().any(outcome => not can_force_win(outcome.warmup.meadow.reach(), []))
  warmup.make(warmup.computer_move(:perfect, edit rng))
  expect can_force_win(warmup.meadow.reach(), []) == not can_take
}
