// The answers to the two offers after a game: the lesson, and then another try.
part of session

fn Session.hear_lesson_answer(edit self, duel: Duel, answer: Str) {
  proved require @game.phase == :offering_lesson(duel)

  is_curious = parse_consent(answer) else return @ask()
  if not is_curious { return @finish() }
  @say("{lesson.teach(@game.swims, @game.meadow, duel)}\n")
  if duel.winner() == :player or @last_slip() is none { return @finish() }
  @game.phase = :offering_retry(duel)
  @ask()
}

fn Session.hear_retry_answer(edit self, answer: Str) {
  is_willing = parse_consent(answer) else return @ask()
  if is_willing { @retry() } else { @finish() }
}
