import ./samples { forked_meadow }
import ./slow_chain_model { can_force_win }
import ./slow_swim_model { after, allowed_moves }

test "the sides take turns, beginning with the opener" {
  (opener, second) = each((Side.player, Side.computer), (:computer, :player))
  (scale, rounds) = each((Scale.small, 2), (:medium, 2), (:large, 3))
  var rng = random.new(1)
  var warmup = Warmup.deal(scale, opener, edit rng)
  for turn in 0..2 * rounds {
    expect warmup.turn() == if turn % 2 == 0 { opener } else { second }
    warmup.make(:pass)
  }

  expect warmup.turn() is none
}

test "a seahorse swims only once, and a refused swim costs no turn" {
  var warmup = Warmup(forked_meadow(), :player)
  expect warmup.make(:swim(2, :e)) fails :edge
  warmup.make(:swim(2, :w))
  expect warmup.make(:swim(2, :e)) fails AlreadySwam {}
  expect warmup.turns_left == 3
}

test "a new meadow favors the opener" (scale: Scale, opener: Side, seed: u32) {
  var rng = random.new(seed)
  expect can_force_win(Warmup.deal(scale, opener, edit rng).meadow.reach(), [])
}

test "the last swim takes the chain whenever one can" (seed: u32) {
  var rng = random.new(seed)
  var warmup = Warmup.deal(:small, :player, edit rng)
  for _ in 0..3 { warmup.make(warmup.computer_move(:easy, edit rng)) }
  can_take = warmup.outcomes().any(outcome => not can_force_win(outcome.warmup.meadow.reach(), []))
  warmup.make(warmup.computer_move(:perfect, edit rng))
  expect can_force_win(warmup.meadow.reach(), []) == not can_take
}

test "every allowed move is considered" (scale: Scale, seed: u32) {
  var rng = random.new(seed)
  var warmup = Warmup.deal(scale, :player, edit rng)
  while warmup.turn() is not none {
    moves = allowed_moves(warmup)
    expect warmup.outcomes().map(outcome => outcome.move) == moves
    warmup.make(moves[rng.below(moves.size)])
  }
}

// The share of the replies after which the chain favors the side that replied.
fn share_of_good_replies(warmup: Warmup) -> F64 {
  replies = allowed_moves(warmup)
  is_openers = warmup.turn() == warmup.opener
  good =
    replies.count(reply => can_force_win(after(warmup, reply).meadow.reach(), []) == is_openers)
  F64(good) / F64(replies.size)
}

test "an earlier swim leaves the smallest share of good replies" (opener: Side, seed: u32) {
  var rng = random.new(seed)
  var warmup = Warmup.deal(:small, opener, edit rng)
  for _ in 0..rng.below(3) { warmup.make(warmup.shortsighted_move(edit rng)) }
  chosen = share_of_good_replies(after(warmup, warmup.computer_move(:perfect, edit rng)))
  expect allowed_moves(warmup).all(move => chosen <= share_of_good_replies(after(warmup, move)))
}

// The computer has the last swim. Only a random one leaves the chain to the player.
test "the lower levels swim at random about as often as they say" {
  (level, share) = each((Level.easy, 0.4), (:medium, 0.15), (:perfect, 0.0))
  var rng = random.new(1), warmup = Warmup(forked_meadow(), :player), seen = 0
  for _ in 0..3 { warmup = after(warmup, :pass) }
  moves = allowed_moves(warmup)
  losing = moves.filter(move => can_force_win(after(warmup, move).meadow.reach(), []))
  expect 0 < losing.size < moves.size
  for _ in 0..1000 {
    if losing.has(warmup.computer_move(level, edit rng)) { seen += 1 }
  }

  expected = 1000.0 * share * F64(losing.size) / F64(moves.size)
  expect 0.75 * expected <= F64(seen) <= 1.25 * expected
}
