// One game as a conversation: a line comes in, and lines to print go out. It uses no ports.
import random { Rng }
import ./chain { is_legal, is_stuck }
import ./command { Command, parse_command, parse_consent }
import ./duel { Duel, Level, Side, favored_side }
import ./game { Game, Move, Phase, phase_of }
import ./lesson
import ./letters { alternatives }
import ./meadow { Meadow, Obstacle, is_reach_of }
import ./picture
import ./verdict { gives_away_win, is_link_slip, winning_links }
import ./warmup { AlreadySwam, SwimOrPass, SwimTurn, Warmup, is_allowed }
import ./wording { move_name, move_verb }

// A move of the player's, with the game as it was when they were asked for it.
data Turn { before: Game, move: Move }

pub type Session {
  level: Level,
  game: Game,
  turns: List<Turn> = [],  // Those whose moves stand, oldest first.
  unsent: List<Text> = [],
}
  claim is_consistent(@game, @level)
  claim every turn in @turns { is_consistent(turn.before, @level) and is_in_place(turn) }
  claim every method { @level == old @level }

// The game that's played is on the meadow that's shown, and at the level that was chosen.
spec fn is_consistent(game: Game, level: Level) -> Bool {
  match game.phase {
    :swimming(warmup) => warmup.meadow == game.meadow and warmup.turn() == :player
    :linking(duel) =>
      is_played_in(duel, game.meadow, level) and not is_stuck(duel.chain.reach, duel.chain.order)
    :offering_lesson(duel) =>
      is_played_in(duel, game.meadow, level) and is_stuck(duel.chain.reach, duel.chain.order)
    :offering_retry(duel) => is_played_in(duel, game.meadow, level) and duel.winner() == :computer
    :finished => true
  }
}

spec fn is_played_in(duel: Duel, meadow: Meadow, level: Level) -> Bool {
  is_reach_of(meadow, duel.chain.reach) and duel.level == level
}

// The chain so far, once it has started.
spec fn order_in(phase: Phase) -> [Int] {
  match phase {
    :linking(duel) | :offering_lesson(duel) | :offering_retry(duel) => duel.chain.order
    :swimming(_) | :finished => []
  }
}

spec fn is_legal_move(phase: Phase, command: Command) -> Bool {
  match (phase, command) {
    (:swimming(warmup), :swim(seahorse, direction)) =>
      is_allowed(warmup, :swim(seahorse, direction))
    (:swimming(_), :pass) => true
    (:linking(duel), :link(link)) => is_legal(duel.chain.reach, duel.chain.order, link)
    else => false
  }
}

spec fn command_for(move: Move) -> Command {
  match move {
    :swim(:swim(seahorse, direction)) => :swim(seahorse, direction)
    :swim(:pass) => :pass
    :link(link) => :link(link)
  }
}

// A swim was made during the swims, and a link where the chain allowed it.
spec fn is_in_place(turn: Turn) -> Bool {
  match (turn.before.phase, turn.move) {
    (:swimming(_), :swim(_)) => true
    (:linking(duel), :link(link)) => is_legal(duel.chain.reach, duel.chain.order, link)
    else => false
  }
}

spec fn is_unchanged(before: Session, after: Session) -> Bool {
  after.game == before.game and after.turns == before.turns
}

// The game is just as it was before this turn's move, and only the earlier moves stand.
spec fn is_back_at(before: Session, at: Int, after: Session) -> Bool {
  0 <= at < before.turns.size
    and after.game == before.turns[at].before
    and after.turns == before.turns[..at]
}

// The turn's move is a link, and a slip.
spec fn has_link_slip(turn: Turn) -> Bool {
  (:linking(duel), :link(link)) = (turn.before.phase, turn.move) else return false
  is_link_slip(duel.chain.reach, duel.chain.order, link)
}

// No link that gave away a win is passed over, and if it goes back to a link, that one did.
spec fn is_retried(before: Session, after: Session) -> Bool {
  at = after.turns.size
  if at == before.turns.size {
    is_unchanged(before, after) and every turn in before.turns { not has_link_slip(turn) }
  } else {
    is_back_at(before, at, after)
      and (before.turns[at].move is :swim(_) or has_link_slip(before.turns[at]))
      and every later in at + 1..before.turns.size { not has_link_slip(before.turns[later]) }
  }
}

// Each side has had one more swim. If that was the last, the side that swam first opens the chain.
spec fn is_one_round_later(before: Warmup, after: Phase) -> Bool {
  match after {
    :swimming(warmup) =>
      warmup.turns_left == before.turns_left - 2 and warmup.opener == before.opener
    :linking(duel) | :offering_lesson(duel) =>
      before.turns_left <= 2 and duel.opener == before.opener
    :offering_retry(_) | :finished => false
  }
}

pub fn Session.start(warmup: Warmup, level: Level, rng: Rng) -> Session {
  claim result.level == level

  var session = Session { level, game: Game.after_swims(warmup, [], level, rng) }
  session.say(wording.welcome)
  session.report_swims()
  session
}

pub fn Session.is_finished(self) -> Bool { @game.phase is :finished }

// Returns what has been said since the last call.
pub fn Session.take_output(edit self) -> List<Text> { replace(edit @unsent, []) }

pub fn Session.hear(edit self, line: Str) {
  spec typed = parse_command(line, old @game.meadow.spots.size)
  spec consent = parse_consent(line)
  spec was_in_play = old @game.phase is :swimming(_) | :linking(_)

  // Quitting cuts a game short, and nothing else does.
  claim if was_in_play { (@game.phase is :finished) == (typed is :quit) }

  // Any other line that isn't a legal move or a takeback leaves the game as it was, and the
  // computer's luck too.
  claim if was_in_play
      and typed is not :quit | :undo | :retry
      and not is_legal_move(old @game.phase, typed) {
    is_unchanged(old self, self)
  }

  // Each legal move is kept, with the game that it was made in, and nothing else is.
  claim if is_legal_move(old @game.phase, typed) {
    @turns.last() is some(turn)
      and @turns == old @turns + [turn]
      and turn.before == old @game
      and command_for(turn.move) == typed
  } else {
    @turns.is_prefix_of(old @turns)
  }

  // At every prompt, undo puts back the game that the latest of them was made in.
  claim if typed is :undo and old @game.phase is not :finished {
    if (old @turns).is_empty() {
      is_unchanged(old self, self)
    } else {
      is_back_at(old self, old @turns.size - 1, self)
    }
  }

  // Retry works at every prompt too, and a yes to the offer of another try does the same.
  claim if typed is :retry and old @game.phase is not :finished { is_retried(old self, self) }
  claim if old @game.phase is :offering_retry(_) and typed is :unknown and consent == true {
    is_retried(old self, self)
  }

  // A question after the game stays open until it's answered, or the player goes back or quits.
  claim if not was_in_play and typed is not :quit | :undo | :retry and consent is none {
    is_unchanged(old self, self)
  }

  // A legal swim or a pass costs one turn, and the seahorse ends up where it was sent.
  claim if old @game.phase is :swimming(warmup) and is_legal_move(old @game.phase, typed) {
    is_one_round_later(warmup, @game.phase)
      and if typed is :swim(seahorse, direction) {
        @game.meadow.spots[seahorse] == warmup.meadow.spots[seahorse].toward(direction)
      }
  }

  // A legal link is always taken, and no link is made for the player.
  claim if typed is :link(link) and is_legal_move(old @game.phase, typed) {
    (order_in(old @game.phase) + [link]).is_prefix_of(order_in(@game.phase))
      and order_in(@game.phase).size <= order_in(old @game.phase).size + 2
  }

  command = parse_command(line, @game.meadow.spots.size)
  match (command, copy @game.phase) {
    (_, :finished) => {}
    (:quit, _) => @finish()
    (:help, _) => @say_and_ask(wording.help)
    (:look, _) => @look()
    (:undo, _) => @undo()
    (:retry, _) => @retry()
    (_, :offering_lesson(duel)) => @offer_lesson(duel, line)
    (_, :offering_retry(_)) => @offer_retry(line)
    (:hint, :swimming(warmup)) => @say_and_ask(swim_hint(warmup, @game.rng))
    (:hint, :linking(duel)) => @say_and_ask(link_hint(duel))
    (:swim(seahorse, direction), :swimming(warmup)) => @swim(warmup, :swim(seahorse, direction))
    (:pass, :swimming(warmup)) => @swim(warmup, :pass)
    (:link(_) | :unknown, :swimming(_)) => @say_and_ask(wording.not_a_swim)
    (:link(seahorse), :linking(duel)) => @link(duel, seahorse)
    (:pass | :swim(_, _), :linking(_)) => @say_and_ask(wording.too_late_to_swim)
    (:unknown, :linking(_)) => @say_and_ask(wording.not_a_link)
  }
}

fn Session.swim(edit self, before: Warmup, move: SwimOrPass) {
  proved require @game.phase == :swimming(before)
  claim if is_allowed(before, move) {
    is_one_round_later(before, @game.phase)
      and if move is :swim(seahorse, direction) {
        @game.meadow.spots[seahorse] == before.meadow.spots[seahorse].toward(direction)
      }
  }

  var warmup = before
  warmup.make(move) catch e {
    @say_and_ask(match e {
      AlreadySwam(_) => wording.already_swam
      Obstacle(obstacle) => wording.swim_refusal(obstacle)
    })

    return
  }

  @turns.push(Turn { before: @game, move: :swim(move) })
  @game = Game.after_swims(warmup, @game.swims + [SwimTurn { before, move }], @level, @game.rng)
  @say(wording.move_made(:player, :swim(move)))
  @report_swims()
}

// Tells the computer's swim, if it has just made one, and the start of the chain, if that's come.
fn Session.report_swims(edit self) {
  if @game.swims.last() is some(latest) and latest.before.turn() == :computer {
    @say(wording.move_made(:computer, :swim(latest.move)))
  }

  if copy @game.phase is :linking(duel) | :offering_lesson(duel) {
    @say(wording.chain_start(favored_side(duel.chain.reach, duel.opener)))
    if duel.chain.order.first() is some(first) { @say(wording.opening(first)) }
  }

  @look()
}

fn Session.link(edit self, take duel: Duel, seahorse: Int) {
  proved require @game.phase == :linking(duel)

  if not duel.chain.can_add(seahorse) {
    return @say_and_ask(wording.link_refusal(duel.chain, seahorse))
  }

  @turns.push(Turn { before: @game, move: :link(seahorse) })
  answer_at = duel.chain.order.size + 1
  duel.play(seahorse, edit @game.rng)
  @say(wording.move_made(:player, :link(seahorse)))
  if duel.chain.order.get(answer_at) is some(answer) {
    @say(wording.move_made(:computer, :link(answer)))
  }

  @game.phase = phase_of(duel)
  @look()
}

fn Session.undo(edit self) {
  latest = @turns.last() else return @say_and_ask(wording.nothing_to_undo)
  @say(wording.undone(latest.move))
  @go_back_to(@turns.size - 1)
}

fn Session.retry(edit self) {
  claim is_retried(old self, self)

  at = @last_slip() else return @say_and_ask(wording.nothing_to_retry)
  @say(wording.retried(@turns[at].move))
  @go_back_to(at)
}

fn Session.last_slip(self) -> Size? {
  claim if result is some(at) {
    at < @turns.size and (@turns[at].move is :swim(_) or has_link_slip(@turns[at]))
  }

  claim every later in (result else -1) + 1..@turns.size { not has_link_slip(@turns[later]) }

  for at in reverse 0..@turns.size {
    if @turns[at].is_slip() { return at }
  }

  none
}

fn Turn.is_slip(self) -> Bool {
  proved require is_in_place(self)
  claim if @move is :link(_) { result == has_link_slip(self) }

  match (@before.phase, @move) {
    (:swimming(warmup), :swim(move)) => warmup.missed_win(move) is not none
    (:linking(duel), :link(link)) => gives_away_win(duel.chain, link)
    else => panic("only a legal move is kept")
  }
}

fn Session.go_back_to(edit self, at: Size) {
  @game = @turns[at].before
  @turns.truncate(at)
  @look()
}

fn Session.offer_lesson(edit self, duel: Duel, answer: Str) {
  proved require @game.phase == :offering_lesson(duel)

  is_curious = parse_consent(answer) else return @ask()
  if not is_curious { return @finish() }
  @say("{lesson.teach(@game.swims, @game.meadow, duel)}\n")
  if duel.winner() == :player or @last_slip() is none { return @finish() }
  @game.phase = :offering_retry(duel)
  @ask()
}

fn Session.offer_retry(edit self, answer: Str) {
  is_willing = parse_consent(answer) else return @ask()
  if is_willing { @retry() } else { @finish() }
}

fn Session.finish(edit self) {
  @say(wording.goodbye)
  @game.phase = :finished
}

fn Session.look(edit self) {
  match copy @game.phase {
    :swimming(_) => @show(picture.of_meadow(@game.meadow))
    :linking(duel) | :offering_lesson(duel) | :offering_retry(duel) => {
      @show(picture.of_chain(@game.meadow, duel.chain))
      if not duel.chain.order.is_empty() { @say(wording.chain_so_far(duel.chain)) }
      if duel.winner() is some(side) { @say(wording.outcome(side)) }
    }
    :finished => {}
  }

  @ask()
}

fn Session.ask(edit self) {
  match @game.phase {
    :swimming(warmup) => @say(wording.swim_prompt(warmup))
    :linking(duel) => @say(wording.link_prompt(duel.chain))
    :offering_lesson(_) => @say(wording.lesson_offer)
    :offering_retry(_) => @say(wording.retry_offer)
    :finished => {}
  }
}

// Draws from a copy of the generator, so that asking doesn't change how the computer plays.
fn swim_hint(warmup: Warmup, game_rng: Rng) -> Text {
  var rng = copy game_rng
  aim = match warmup.opener {
    :player => "You open, so you want a herd that can't all be paired up along the lines."
    :computer => "I open, so you want a herd that can all be paired up along the lines."
  }

  match warmup.advice(edit rng) {
    :wins(move) => "{aim}\nYou can force a win. One way is {move_name(:swim(move))}."
    :loses(move) => "{aim}\nWhatever you do, I can force a win. You might {move_verb(:swim(move))}."
  }
}

fn link_hint(duel: Duel) -> Text {
  links = winning_links(duel.chain)
  if links.is_empty() { return "Whatever you link, I can force a win." }
  "You can force a win with {alternatives(links)}."
}

fn Session.say(edit self, text: Str) { @unsent.push(text) }

fn Session.show(edit self, drawing: Str) { @say("\n{drawing}\n") }

fn Session.say_and_ask(edit self, text: Str) {
  @say(text)
  @ask()
}
