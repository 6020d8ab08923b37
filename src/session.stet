// One game as a conversation: a line comes in, and lines to print go out. It uses no ports.
// This file has the flow of a game. What it says is in wording.stet.
part session/hints, session/offers, session/specs, session/takebacks

import random { Rng }
import ./chain { is_legal, is_stuck }
import ./command { Command, parse_command, parse_consent }
import ./duel { Duel, Level, Side, favored_side }
import ./game { Game, Move, Phase, phase_of }
import ./lesson
import ./letters { alternatives }
import ./meadow { Meadow, Obstacle, is_reach_of }
import ./picture
import ./verdict { gives_away_win, is_link_slip, winning_links }
import ./warmup { AlreadySwam, SwimOrPass, SwimTurn, Warmup, is_allowed }
import ./wording { move_name, move_verb }

// A move of the player's, with the game as it was when they were asked for it.
data Turn { before: Game, move: Move }

pub type Session {
  level: Level,
  game: Game,
  turns: List<Turn> = [],  // Those whose moves stand, oldest first.
  unsent: List<Text> = [],
}
  claim is_consistent(@game, @level)
  claim every turn in @turns { is_consistent(turn.before, @level) and is_in_place(turn) }
  claim every method { @level == old @level }

pub fn Session.start(warmup: Warmup, level: Level, rng: Rng) -> Session {
  claim result.level == level

  var session = Session { level, game: Game.after_swims(warmup, [], level, rng) }
  session.say(wording.welcome)
  session.report_swims()
  session
}

pub fn Session.is_finished(self) -> Bool { @game.phase is :finished }

// Returns what has been said since the last call.
pub fn Session.take_output(edit self) -> List<Text> { replace(edit @unsent, []) }

pub fn Session.hear(edit self, line: Str) {
  spec typed = parse_command(line, old @game.meadow.spots.size)
  spec consent = parse_consent(line)
  spec was_in_play = old @game.phase is :swimming(_) | :linking(_)

  // Quitting cuts a game short, and nothing else does.
  claim if was_in_play { (@game.phase is :finished) == (typed is :quit) }

  // Any other line that isn't a legal move or a takeback leaves the game as it was, and the
  // computer's luck too.
  claim if was_in_play
      and typed is not :quit | :undo | :retry
      and not is_legal_move(old @game.phase, typed) {
    is_unchanged(old self, self)
  }

  // Each legal move is kept, with the game that it was made in, and nothing else is.
  claim if is_legal_move(old @game.phase, typed) {
    @turns.last() is some(turn)
      and @turns == old @turns + [turn]
      and turn.before == old @game
      and command_for(turn.move) == typed
  } else {
    @turns.is_prefix_of(old @turns)
  }

  // At every prompt, undo puts back the game that the latest of them was made in.
  claim if typed is :undo and old @game.phase is not :finished {
    if (old @turns).is_empty() {
      is_unchanged(old self, self)
    } else {
      is_back_at(old self, old @turns.size - 1, self)
    }
  }

  // Retry works at every prompt too, and a yes to the offer of another try does the same.
  claim if typed is :retry and old @game.phase is not :finished { is_retried(old self, self) }
  claim if old @game.phase is :offering_retry(_) and typed is :unknown and consent == true {
    is_retried(old self, self)
  }

  // A question after the game stays open until it's answered, or the player goes back or quits.
  claim if not was_in_play and typed is not :quit | :undo | :retry and consent is none {
    is_unchanged(old self, self)
  }

  // A legal swim or a pass costs one turn, and the seahorse ends up where it was sent.
  claim if old @game.phase is :swimming(warmup) and is_legal_move(old @game.phase, typed) {
    is_one_round_later(warmup, @game.phase)
      and if typed is :swim(seahorse, direction) {
        @game.meadow.spots[seahorse] == warmup.meadow.spots[seahorse].toward(direction)
      }
  }

  // A legal link is always taken, and no link is made for the player.
  claim if typed is :link(link) and is_legal_move(old @game.phase, typed) {
    (order_in(old @game.phase) + [link]).is_prefix_of(order_in(@game.phase))
      and order_in(@game.phase).size <= order_in(old @game.phase).size + 2
  }

  command = parse_command(line, @game.meadow.spots.size)
  match (command, copy @game.phase) {
    (_, :finished) => {}
    (:quit, _) => @finish()
    (:help, _) => @say_and_ask(wording.help)
    (:look, _) => @look()
    (:undo, _) => @undo()
    (:retry, _) => @retry()
    (_, :offering_lesson(duel)) => @hear_lesson_answer(duel, line)
    (_, :offering_retry(_)) => @hear_retry_answer(line)
    (:hint, :swimming(warmup)) => @say_and_ask(swim_hint(warmup, @game.rng))
    (:hint, :linking(duel)) => @say_and_ask(link_hint(duel))
    (:swim(seahorse, direction), :swimming(warmup)) => @swim(warmup, :swim(seahorse, direction))
    (:pass, :swimming(warmup)) => @swim(warmup, :pass)
    (:link(_) | :unknown, :swimming(_)) => @say_and_ask(wording.not_a_swim)
    (:link(seahorse), :linking(duel)) => @link(duel, seahorse)
    (:pass | :swim(_, _), :linking(_)) => @say_and_ask(wording.too_late_to_swim)
    (:unknown, :linking(_)) => @say_and_ask(wording.not_a_link)
  }
}

fn Session.swim(edit self, before: Warmup, move: SwimOrPass) {
  proved require @game.phase == :swimming(before)
  claim if is_allowed(before, move) {
    is_one_round_later(before, @game.phase)
      and if move is :swim(seahorse, direction) {
        @game.meadow.spots[seahorse] == before.meadow.spots[seahorse].toward(direction)
      }
  }

  var warmup = before
  warmup.make(move) catch e {
    @say_and_ask(match e {
      AlreadySwam(_) => wording.already_swam
      Obstacle(obstacle) => wording.swim_refusal(obstacle)
    })

    return
  }

  @turns.push(Turn { before: @game, move: :swim(move) })
  @game = Game.after_swims(warmup, @game.swims + [SwimTurn { before, move }], @level, @game.rng)
  @say(wording.move_made(:player, :swim(move)))
  @report_swims()
}

// Tells the computer's swim, if it has just made one, and the start of the chain, if that's come.
fn Session.report_swims(edit self) {
  if @game.swims.last() is some(latest) and latest.before.turn() == :computer {
    @say(wording.move_made(:computer, :swim(latest.move)))
  }

  if copy @game.phase is :linking(duel) | :offering_lesson(duel) {
    @say(wording.chain_start(favored_side(duel.chain.reach, duel.opener)))
    if duel.chain.order.first() is some(first) { @say(wording.opening(first)) }
  }

  @look()
}

fn Session.link(edit self, take duel: Duel, seahorse: Int) {
  proved require @game.phase == :linking(duel)

  if not duel.chain.can_add(seahorse) {
    return @say_and_ask(wording.link_refusal(duel.chain, seahorse))
  }

  @turns.push(Turn { before: @game, move: :link(seahorse) })
  answer_position = duel.chain.order.size + 1
  duel.play(seahorse, edit @game.rng)
  @say(wording.move_made(:player, :link(seahorse)))
  if duel.chain.order.get(answer_position) is some(answer) {
    @say(wording.move_made(:computer, :link(answer)))
  }

  @game.phase = phase_of(duel)
  @look()
}

fn Session.finish(edit self) {
  @say(wording.goodbye)
  @game.phase = :finished
}

fn Session.look(edit self) {
  match copy @game.phase {
    :swimming(_) => @show(picture.of_meadow(@game.meadow))
    :linking(duel) | :offering_lesson(duel) | :offering_retry(duel) => {
      @show(picture.of_chain(@game.meadow, duel.chain))
      if not duel.chain.order.is_empty() { @say(wording.chain_so_far(duel.chain)) }
      if duel.winner() is some(side) { @say(wording.outcome(side)) }
    }
    :finished => {}
  }

  @ask()
}

fn Session.ask(edit self) {
  match @game.phase {
    :swimming(warmup) => @say(wording.swim_prompt(warmup))
    :linking(duel) => @say(wording.link_prompt(duel.chain))
    :offering_lesson(_) => @say(wording.lesson_offer)
    :offering_retry(_) => @say(wording.retry_offer)
    :finished => {}
  }
}

fn Session.say(edit self, text: Str) { @unsent.push(text) }

fn Session.show(edit self, drawing: Str) { @say("\n{drawing}\n") }

fn Session.say_and_ask(edit self, text: Str) {
  @say(text)
  @ask()
}
