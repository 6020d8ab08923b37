// The terms that the session's claims are written in. None of this runs.
part of session

// The game that's played is on the meadow that's shown, and at the level that was chosen.
spec fn is_consistent(game: Game, level: Level) -> Bool {
  match game.phase {
    :swimming(warmup) => warmup.meadow == game.meadow and warmup.turn() == :player
    :linking(duel) =>
      is_played_in(duel, game.meadow, level) and not is_stuck(duel.chain.reach, duel.chain.order)
    :offering_lesson(duel) =>
      is_played_in(duel, game.meadow, level) and is_stuck(duel.chain.reach, duel.chain.order)
    :offering_retry(duel) => is_played_in(duel, game.meadow, level) and duel.winner() == :computer
    :finished => true
  }
}

spec fn is_played_in(duel: Duel, meadow: Meadow, level: Level) -> Bool {
  is_reach_of(meadow, duel.chain.reach) and duel.level == level
}

// A swim was made during the swims, and a link where the chain allowed it.
spec fn is_in_place(turn: Turn) -> Bool {
  match (turn.before.phase, turn.move) {
    (:swimming(_), :swim(_)) => true
    (:linking(duel), :link(link)) => is_legal(duel.chain.reach, duel.chain.order, link)
    else => false
  }
}

spec fn is_legal_move(phase: Phase, command: Command) -> Bool {
  match (phase, command) {
    (:swimming(warmup), :swim(seahorse, direction)) =>
      is_allowed(warmup, :swim(seahorse, direction))
    (:swimming(_), :pass) => true
    (:linking(duel), :link(link)) => is_legal(duel.chain.reach, duel.chain.order, link)
    else => false
  }
}

spec fn command_for(move: Move) -> Command {
  match move {
    :swim(:swim(seahorse, direction)) => :swim(seahorse, direction)
    :swim(:pass) => :pass
    :link(link) => :link(link)
  }
}

// The chain so far, once it has started.
spec fn order_in(phase: Phase) -> [Int] {
  match phase {
    :linking(duel) | :offering_lesson(duel) | :offering_retry(duel) => duel.chain.order
    :swimming(_) | :finished => []
  }
}

// Each side has had one more swim. If that was the last, the side that swam first opens the chain.
spec fn is_one_round_later(before: Warmup, after: Phase) -> Bool {
  match after {
    :swimming(warmup) =>
      warmup.turns_left == before.turns_left - 2 and warmup.opener == before.opener
    :linking(duel) | :offering_lesson(duel) =>
      before.turns_left <= 2 and duel.opener == before.opener
    :offering_retry(_) | :finished => false
  }
}

spec fn is_unchanged(before: Session, after: Session) -> Bool {
  after.game == before.game and after.turns == before.turns
}

// The game is just as it was before this turn's move, and only the earlier moves stand.
spec fn is_back_at(before: Session, at: Int, after: Session) -> Bool {
  0 <= at < before.turns.size
    and after.game == before.turns[at].before
    and after.turns == before.turns[..at]
}

// The turn's move is a link, and a slip.
spec fn has_link_slip(turn: Turn) -> Bool {
  (:linking(duel), :link(link)) = (turn.before.phase, turn.move) else return false
  is_link_slip(duel.chain.reach, duel.chain.order, link)
}

// No link that gave away a win is passed over, and if it goes back to a link, that one did.
spec fn is_retried(before: Session, after: Session) -> Bool {
  at = after.turns.size
  if at == before.turns.size {
    is_unchanged(before, after) and every turn in before.turns { not has_link_slip(turn) }
  } else {
    is_back_at(before, at, after)
      and (before.turns[at].move is :swim(_) or has_link_slip(before.turns[at]))
      and every later in at + 1..before.turns.size { not has_link_slip(before.turns[later]) }
  }
}
