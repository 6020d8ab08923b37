// One game as a conversation: a line comes in, and lines to print go out. It uses no ports.
import random { Rng }
import ./chain { is_legal, is_stuck }
import ./command { Command, parse_command, parse_consent }
import ./duel { Duel, Level, Side, favored_side }
import ./game { Game, Move, Phase, phase_of }
import ./lesson
import ./letters { alternatives, name, names }
import ./meadow { Meadow, Obstacle, is_reach_of }
import ./picture { swim_name }
import ./verdict { gives_away_win, is_link_slip, winning_links }
import ./warmup { AlreadySwam, SwimOrPass, SwimTurn, Warmup, is_allowed }

const rules = """
  Seahorses joined by a line can reach each other. First we take turns moving a
  few of them. Then we take turns adding one to a chain: it must be unused, and
  within reach of the chain's end. Whoever cannot extend the chain loses.
  """

const commands = """
  B ne    swim B one spot: e, se, sw, w, nw or ne
  pass    skip your swim
  B       add B to the chain
  hint    ask who is ahead, and what to play
  undo    take back your last move
  retry   go back to your last slip
  look    show the meadow again
  quit    leave the game
  A seahorse swims only once, and may not split the herd. Whoever swims first
  also opens the chain, with any seahorse.
  """

// A move of the player's, with the game as it was when they were asked for it.
data Turn { before: Game, move: Move }

pub type Session {
  level: Level,
  game: Game,
  turns: List<Turn> = [],  // Those whose moves stand, oldest first.
  unsent: List<Text> = [],
}
  claim is_consistent(@game, @level)
  claim every turn in @turns { is_consistent(turn.before, @level) and is_in_place(turn) }
  claim every method { @level == old @level }

// The game that's played is on the meadow that's shown, and at the level that was chosen.
spec fn is_consistent(game: Game, level: Level) -> Bool {
  match game.phase {
    :swimming(warmup) => warmup.meadow == game.meadow and warmup.turn() == :player
    :linking(duel) =>
      is_played_in(duel, game.meadow, level) and not is_stuck(duel.chain.reach, duel.chain.order)
    :offering_lesson(duel) =>
      is_played_in(duel, game.meadow, level) and is_stuck(duel.chain.reach, duel.chain.order)
    :offering_retry(duel) => is_played_in(duel, game.meadow, level) and duel.winner() == :computer
    :finished => true
  }
}

spec fn is_played_in(duel: Duel, meadow: Meadow, level: Level) -> Bool {
  is_reach_of(meadow, duel.chain.reach) and duel.level == level
}

// The chain so far, once it has started.
spec fn order_in(phase: Phase) -> [Int] {
  match phase {
    :linking(duel) | :offering_lesson(duel) | :offering_retry(duel) => duel.chain.order
    :swimming(_) | :finished => []
  }
}

spec fn is_legal_move(phase: Phase, command: Command) -> Bool {
  match (phase, command) {
    (:swimming(warmup), :swim(seahorse, direction)) =>
      is_allowed(warmup, :swim(seahorse, direction))
    (:swimming(_), :pass) => true
    (:linking(duel), :link(link)) => is_legal(duel.chain.reach, duel.chain.order, link)
    else => false
  }
}

spec fn command_for(move: Move) -> Command {
  match move {
    :swim(:swim(seahorse, direction)) => :swim(seahorse, direction)
    :swim(:pass) => :pass
    :link(link) => :link(link)
  }
}

// A swim was made during the swims, and a link where the chain allowed it.
spec fn is_in_place(turn: Turn) -> Bool {
  match (turn.before.phase, turn.move) {
    (:swimming(_), :swim(_)) => true
    (:linking(duel), :link(link)) => is_legal(duel.chain.reach, duel.chain.order, link)
    else => false
  }
}

spec fn is_unchanged(before: Session, after: Session) -> Bool {
  after.game == before.game and after.turns == before.turns
}

// The game is just as it was before this turn's move, and only the earlier moves stand.
spec fn is_back_at(before: Session, at: Int, after: Session) -> Bool {
  0 <= at < before.turns.size
    and after.game == before.turns[at].before
    and after.turns == before.turns[..at]
}

// The turn's move is a link, and a slip.
spec fn has_link_slip(turn: Turn) -> Bool {
  (:linking(duel), :link(link)) = (turn.before.phase, turn.move) else return false
  is_link_slip(duel.chain.reach, duel.chain.order, link)
}

// No link that gave away a win is passed over, and if it goes back to a link, that one did.
spec fn is_retried(before: Session, after: Session) -> Bool {
  at = after.turns.size
  if at == before.turns.size {
    is_unchanged(before, after) and every turn in before.turns { not has_link_slip(turn) }
  } else {
    is_back_at(before, at, after)
      and (before.turns[at].move is :swim(_) or has_link_slip(before.turns[at]))
      and every later in at + 1..before.turns.size { not has_link_slip(before.turns[later]) }
  }
}

// Each side has had one more swim. If that was the last, the side that swam first opens the chain.
spec fn is_one_round_later(before: Warmup, after: Phase) -> Bool {
  match after {
    :swimming(warmup) =>
      warmup.turns_left == before.turns_left - 2 and warmup.opener == before.opener
    :linking(duel) | :offering_lesson(duel) =>
      before.turns_left <= 2 and duel.opener == before.opener
    :offering_retry(_) | :finished => false
  }
}

pub fn Session.start(warmup: Warmup, level: Level, rng: Rng) -> Session {
  claim result.level == level

  var session = Session { level, game: Game.after_swims(warmup, [], level, rng) }
  session.say("{rules}\nType help for the commands.")
  session.report_swims()
  session
}

pub fn Session.is_finished(self) -> Bool { @game.phase is :finished }

// Returns what has been said since the last call.
pub fn Session.take_output(edit self) -> List<Text> { replace(edit @unsent, []) }

pub fn Session.hear(edit self, line: Str) {
  spec typed = parse_command(line, old @game.meadow.spots.size)
  spec consent = parse_consent(line)
  spec was_in_play = old @game.phase is :swimming(_) | :linking(_)

  // Quitting cuts a game short, and nothing else does.
  claim if was_in_play { (@game.phase is :finished) == (typed is :quit) }

  // Any other line that isn't a legal move or a takeback leaves the game as it was, and the
  // computer's luck too.
  claim if was_in_play
      and typed is not :quit | :undo | :retry
      and not is_legal_move(old @game.phase, typed) {
    is_unchanged(old self, self)
  }

  // Each legal move is kept, with the game that it was made in, and nothing else is.
  claim if is_legal_move(old @game.phase, typed) {
    @turns.last() is some(turn)
      and @turns == old @turns + [turn]
      and turn.before == old @game
      and command_for(turn.move) == typed
  } else {
    @turns.is_prefix_of(old @turns)
  }

  // At every prompt, undo puts back the game that the latest of them was made in.
  claim if typed is :undo and old @game.phase is not :finished {
    if (old @turns).is_empty() {
      is_unchanged(old self, self)
    } else {
      is_back_at(old self, old @turns.size - 1, self)
    }
  }

  // Retry works at every prompt too, and a yes to the offer of another try does the same.
  claim if typed is :retry and old @game.phase is not :finished { is_retried(old self, self) }
  claim if old @game.phase is :offering_retry(_) and typed is :unknown and consent == true {
    is_retried(old self, self)
  }

  // A question after the game stays open until it's answered, or the player goes back or quits.
  claim if not was_in_play and typed is not :quit | :undo | :retry and consent is none {
    is_unchanged(old self, self)
  }

  // A legal swim or a pass costs one turn, and the seahorse ends up where it was sent.
  claim if old @game.phase is :swimming(warmup) and is_legal_move(old @game.phase, typed) {
    is_one_round_later(warmup, @game.phase)
      and if typed is :swim(seahorse, direction) {
        @game.meadow.spots[seahorse] == warmup.meadow.spots[seahorse].toward(direction)
      }
  }

  // A legal link is always taken, and no link is made for the player.
  claim if typed is :link(link) and is_legal_move(old @game.phase, typed) {
    (order_in(old @game.phase) + [link]).is_prefix_of(order_in(@game.phase))
      and order_in(@game.phase).size <= order_in(old @game.phase).size + 2
  }

  command = parse_command(line, @game.meadow.spots.size)
  match (command, copy @game.phase) {
    (_, :finished) => {}
    (:quit, _) => @finish()
    (:help, _) => @say_and_ask("{rules}\n\n{commands}")
    (:look, _) => @look()
    (:undo, _) => @undo()
    (:retry, _) => @retry()
    (_, :offering_lesson(duel)) => @offer_lesson(duel, line)
    (_, :offering_retry(_)) => @offer_retry(line)
    (:hint, :swimming(warmup)) => @say_and_ask(swim_hint(warmup, @game.rng))
    (:hint, :linking(duel)) => @say_and_ask(link_hint(duel))
    (:swim(seahorse, direction), :swimming(warmup)) => @swim(warmup, :swim(seahorse, direction))
    (:pass, :swimming(warmup)) => @swim(warmup, :pass)
    (:link(_) | :unknown, :swimming(_)) =>
      @say_and_ask("I need a seahorse's letter and one of e, se, sw, w, nw and ne.")
    (:link(seahorse), :linking(duel)) => @link(duel, seahorse)
    (:pass | :swim(_, _), :linking(_)) => @say_and_ask("The swims are over.")
    (:unknown, :linking(_)) => @say_and_ask("I need a seahorse's letter, or help.")
  }
}

fn Session.swim(edit self, before: Warmup, move: SwimOrPass) {
  proved require @game.phase == :swimming(before)
  claim if is_allowed(before, move) {
    is_one_round_later(before, @game.phase)
      and if move is :swim(seahorse, direction) {
        @game.meadow.spots[seahorse] == before.meadow.spots[seahorse].toward(direction)
      }
  }

  var warmup = before
  warmup.make(move) catch e {
    @say_and_ask(match e {
      AlreadySwam(_) => "That seahorse has had its swim."
      Obstacle(obstacle) => objection(obstacle)
    })

    return
  }

  @turns.push(Turn { before: @game, move: :swim(move) })
  @game = Game.after_swims(warmup, @game.swims + [SwimTurn { before, move }], @level, @game.rng)
  @say("You {describe(move)}.")
  @report_swims()
}

table objection(obstacle: Obstacle) -> Str {
  :edge        => "That's outside the meadow."
  :seahorse    => "Another seahorse is there."
  :splits_herd => "That would split the herd."
}

fn describe(move: SwimOrPass) -> Text {
  if move is :pass { "pass" } else { "swim {swim_name(move)}" }
}

// Tells the computer's swim, if it has just made one, and the start of the chain, if that's come.
fn Session.report_swims(edit self) {
  if @game.swims.last() is some(latest) and latest.before.turn() == :computer {
    @say("I {describe(latest.move)}.")
  }

  if copy @game.phase is :linking(duel) | :offering_lesson(duel) {
    @say(match favored_side(duel.chain.reach, duel.opener) {
      :player => "The swims are over. The chain starts in your favor, if you can keep it so."
      :computer => "The swims are over. The chain starts in my favor."
    })

    if duel.chain.order.first() is some(first) { @say("I open with {name(first)}.") }
  }

  @look()
}

fn Session.link(edit self, take duel: Duel, seahorse: Int) {
  proved require @game.phase == :linking(duel)

  if not duel.chain.can_add(seahorse) {
    reason = if duel.chain.is_free(seahorse) { "out of reach" } else { "already in the chain" }
    return @say_and_ask("{name(seahorse)} is {reason}.")
  }

  @turns.push(Turn { before: @game, move: :link(seahorse) })
  answer_at = duel.chain.order.size + 1
  duel.play(seahorse, edit @game.rng)
  @say("You link {name(seahorse)}.")
  if duel.chain.order.get(answer_at) is some(answer) { @say("I link {name(answer)}.") }
  @game.phase = phase_of(duel)
  @look()
}

fn Session.undo(edit self) {
  latest = @turns.last() else return @say_and_ask("There's nothing to take back.")
  @say("You take back {play_name(latest.move)}.")
  @go_back_to(@turns.size - 1)
}

fn Session.retry(edit self) {
  claim is_retried(old self, self)

  at = @last_slip() else return @say_and_ask("You haven't given away a win.")
  @say("Back to before {play_name(@turns[at].move)}. You can force a win from here.")
  @go_back_to(at)
}

fn Session.last_slip(self) -> Size? {
  claim if result is some(at) {
    at < @turns.size and (@turns[at].move is :swim(_) or has_link_slip(@turns[at]))
  }

  claim every later in (result else -1) + 1..@turns.size { not has_link_slip(@turns[later]) }

  for at in reverse 0..@turns.size {
    if @turns[at].is_slip() { return at }
  }

  none
}

fn Turn.is_slip(self) -> Bool {
  proved require is_in_place(self)
  claim if @move is :link(_) { result == has_link_slip(self) }

  match (@before.phase, @move) {
    (:swimming(warmup), :swim(move)) => warmup.missed_win(move) is not none
    (:linking(duel), :link(link)) => gives_away_win(duel.chain, link)
    else => panic("only a legal move is kept")
  }
}

fn Session.go_back_to(edit self, at: Size) {
  @game = @turns[at].before
  @turns.truncate(at)
  @look()
}

fn play_name(move: Move) -> Text {
  match move {
    :swim(swim) => swim_name(swim)
    :link(seahorse) => "link {name(seahorse)}"
  }
}

fn Session.offer_lesson(edit self, duel: Duel, answer: Str) {
  proved require @game.phase == :offering_lesson(duel)

  is_curious = parse_consent(answer) else return @ask()
  if not is_curious { return @finish() }
  @say("{lesson.teach(@game.swims, @game.meadow, duel)}\n")
  if duel.winner() == :player or @last_slip() is none { return @finish() }
  @game.phase = :offering_retry(duel)
  @ask()
}

fn Session.offer_retry(edit self, answer: Str) {
  is_willing = parse_consent(answer) else return @ask()
  if is_willing { @retry() } else { @finish() }
}

fn Session.finish(edit self) {
  @say("The seahorses drift away. Goodbye!")
  @game.phase = :finished
}

fn Session.look(edit self) {
  match copy @game.phase {
    :swimming(_) => @show(picture.of_meadow(@game.meadow))
    :linking(duel) | :offering_lesson(duel) | :offering_retry(duel) => {
      @show(picture.of_chain(@game.meadow, duel.chain))
      if not duel.chain.order.is_empty() { @say("Chain: {names(duel.chain.order, "-")}") }
      if duel.winner() is some(side) { @say(outcome(side)) }
    }
    :finished => {}
  }

  @ask()
}

fn Session.ask(edit self) {
  match @game.phase {
    :swimming(warmup) => @say(swim_prompt(warmup))
    :linking(duel) => @say(link_prompt(duel))
    :offering_lesson(_) => @say("Curious about the pairing behind it? Type yes or no.")
    :offering_retry(_) => @say("Try again from your last slip? Type yes or no.")
    :finished => {}
  }
}

fn swim_prompt(warmup: Warmup) -> Text {
  resting = if warmup.swimmers.is_empty() {
    ""
  } else {
    " Resting: {names(warmup.swimmers.sorted())}."
  }

  "Your swim ({warmup.turns_left.ceil_div(2)} left). Type one like \"B ne\", or pass.{resting}"
}

fn link_prompt(duel: Duel) -> Text {
  if duel.chain.order.is_empty() { return "Open the chain with any seahorse." }
  "Your link. Within reach: {names(duel.chain.choices())}"
}

table outcome(winner: Side) -> Str {
  :player   => "I cannot extend the chain. You win!"
  :computer => "You cannot extend the chain. I win!"
}

// Draws from a copy of the generator, so that asking doesn't change how the computer plays.
fn swim_hint(warmup: Warmup, game_rng: Rng) -> Text {
  var rng = copy game_rng
  aim = match warmup.opener {
    :player => "You open, so you want a herd that can't all be paired up along the lines."
    :computer => "I open, so you want a herd that can all be paired up along the lines."
  }

  match warmup.advice(edit rng) {
    :wins(move) => "{aim}\nYou can force a win. One way is {swim_name(move)}."
    :loses(move) => "{aim}\nWhatever you do, I can force a win. You might {describe(move)}."
  }
}

fn link_hint(duel: Duel) -> Text {
  links = winning_links(duel.chain)
  if links.is_empty() { return "Whatever you link, I can force a win." }
  "You can force a win with {alternatives(links)}."
}

fn Session.say(edit self, text: Str) { @unsent.push(text) }

fn Session.show(edit self, drawing: Str) { @say("\n{drawing}\n") }

fn Session.say_and_ask(edit self, text: Str) {
  @say(text)
  @ask()
}
