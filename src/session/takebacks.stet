// `undo` and `retry`, which put back the game that one of the player's moves was made in.
part of session

fn Session.undo(edit self) {
  latest = @turns.last() else return @say_and_ask(wording.nothing_to_undo)
  @say(wording.undone(latest.move))
  @go_back_to(@turns.size - 1)
}

fn Session.retry(edit self) {
  claim is_retried(old self, self)

  at = @last_slip() else return @say_and_ask(wording.nothing_to_retry)
  @say(wording.retried(@turns[at].move))
  @go_back_to(at)
}

fn Session.go_back_to(edit self, at: Size) {
  @game = @turns[at].before
  @turns.truncate(at)
  @look()
}

fn Session.last_slip(self) -> Size? {
  claim if result is some(at) {
    at < @turns.size and (@turns[at].move is :swim(_) or has_link_slip(@turns[at]))
  }

  claim every later in (result else -1) + 1..@turns.size { not has_link_slip(@turns[later]) }

  for at in reverse 0..@turns.size {
    if @turns[at].is_slip() { return at }
  }

  none
}

fn Turn.is_slip(self) -> Bool {
  proved require is_in_place(self)
  claim if @move is :link(_) { result == has_link_slip(self) }

  match (@before.phase, @move) {
    (:swimming(warmup), :swim(move)) => warmup.missed_win(move) is not none
    (:linking(duel), :link(link)) => gives_away_win(duel.chain, link)
    else => panic("only a legal move is kept")
  }
}
