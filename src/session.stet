// One game as a conversation: a line comes in, and lines to print go out. It uses no ports.
import random { Rng }
import ./command { Command, parse_command }
import ./duel { Duel, Level, Side, favored_side }
import ./meadow { Meadow, Obstacle }
import ./picture { name, names }
import ./warmup { AlreadySwam, Move, Warmup }

const rules = """
  Seahorses joined by a line can reach each other. First we take turns moving a
  few of them. Then we take turns adding one to a chain: it must be unused, and
  within reach of the chain's end. Whoever cannot extend the chain loses.
  """

const commands = """
  B ne    swim B one spot: e, se, sw, w, nw or ne
  pass    skip your swim
  B       add B to the chain
  look    show the meadow again
  quit    leave the game
  A seahorse swims only once, and may not split the herd. Whoever swims first
  also opens the chain, with any seahorse.
  """

type Phase = swimming(Warmup) | linking(Duel) | finished

pub type Session { meadow: Meadow, level: Level, rng: Rng, phase: Phase, unsent: List<Text> = [] }

pub fn Session.start(warmup: Warmup, level: Level, rng: Rng) -> Session {
  var session = Session { meadow: warmup.meadow, level, rng, phase: :finished }
  session.say("{rules}\nType help for the commands.")
  session.continue_swims(warmup)
  session
}

pub fn Session.is_finished(self) -> Bool { @phase is :finished }

// Returns what has been said since the last call.
pub fn Session.take_output(edit self) -> List<Text> { replace(edit @unsent, []) }

pub fn Session.hear(edit self, line: Str) {
  command = parse_command(line, @meadow.spots.size)
  match (command, copy @phase) {
    (_, :finished) => {}
    (:quit, _) => {
      @say("The seahorses drift away. Goodbye!")
      @phase = :finished
    }
    (:help, _) => @say_and_ask("{rules}\n\n{commands}")
    (:look, _) => @look()
    (:swim(seahorse, direction), :swimming(warmup)) => @swim(warmup, :swim(seahorse, direction))
    (:pass, :swimming(warmup)) => @swim(warmup, :pass)
    (:link(_) | :unknown, :swimming(_)) =>
      @say_and_ask("I need a seahorse's letter and one of e, se, sw, w, nw and ne.")
    (:link(seahorse), :linking(duel)) => @link(duel, seahorse)
    (:pass | :swim(_, _), :linking(_)) => @say_and_ask("The swims are over.")
    (:unknown, :linking(_)) => @say_and_ask("I need a seahorse's letter, or help.")
  }
}

fn Session.swim(edit self, take warmup: Warmup, move: Move) {
  warmup.make(move) catch e {
    @say_and_ask(match e {
      AlreadySwam(_) => "That seahorse has had its swim."
      Obstacle(obstacle) => objection(obstacle)
    })

    return
  }

  @say("You {describe(move)}.")
  @continue_swims(warmup)
}

table objection(obstacle: Obstacle) -> Str {
  :edge        => "That's outside the meadow."
  :seahorse    => "Another seahorse is there."
  :splits_herd => "That would split the herd."
}

fn describe(move: Move) -> Text {
  match move {
    :swim(seahorse, direction) => "swim {name(seahorse)} {direction.in_full}"
    :pass => "pass"
  }
}

// Takes the computer's swim if it's due, and starts the chain after the last one.
fn Session.continue_swims(edit self, take warmup: Warmup) {
  if warmup.turn() == :computer {
    move = warmup.computer_move(@level, edit @rng)
    warmup.make(move) catch _ { panic("the computer picks among the legal moves") }
    @say("I {describe(move)}.")
  }

  @meadow = warmup.meadow
  if warmup.turn() is none { return @start_chain(warmup.opener) }
  @phase = :swimming(warmup)
  @look()
}

fn Session.start_chain(edit self, opener: Side) {
  @say(match favored_side(@meadow.reach(), opener) {
    :player => "The swims are over. The chain starts in your favor, if you can keep it so."
    :computer => "The swims are over. The chain starts in my favor."
  })

  duel = Duel.start(@meadow.reach(), opener, @level, edit @rng)
  if duel.chain.order.first() is some(first) { @say("I open with {name(first)}.") }
  @continue_chain(duel)
}

fn Session.link(edit self, take duel: Duel, seahorse: Int) {
  if not duel.chain.can_add(seahorse) {
    reason = if duel.chain.is_free(seahorse) { "out of reach" } else { "already in the chain" }
    return @say_and_ask("{name(seahorse)} is {reason}.")
  }

  answer_at = duel.chain.order.size + 1
  duel.play(seahorse, edit @rng)
  @say("You link {name(seahorse)}.")
  if duel.chain.order.get(answer_at) is some(answer) { @say("I link {name(answer)}.") }
  @continue_chain(duel)
}

fn Session.continue_chain(edit self, duel: Duel) {
  @phase = :linking(duel)
  @look()
  if duel.winner() is not none { @phase = :finished }
}

fn Session.look(edit self) {
  match copy @phase {
    :swimming(_) => @show(picture.of_meadow(@meadow))
    :linking(duel) => {
      @show(picture.of_chain(@meadow, duel.chain))
      if not duel.chain.order.is_empty() { @say("Chain: {names(duel.chain.order, "-")}") }
    }
    :finished => {}
  }

  @ask()
}

fn Session.ask(edit self) {
  match @phase {
    :swimming(warmup) => @say(swim_prompt(warmup))
    :linking(duel) => @say(link_prompt(duel))
    :finished => {}
  }
}

fn swim_prompt(warmup: Warmup) -> Text {
  resting = if warmup.swimmers.is_empty() {
    ""
  } else {
    " Resting: {names(warmup.swimmers.sorted())}."
  }

  "Your swim ({warmup.turns_left.ceil_div(2)} left). Type one like \"B ne\", or pass.{resting}"
}

fn link_prompt(duel: Duel) -> Text {
  match duel.winner() {
    some(:player) => "I cannot extend the chain. You win!"
    some(:computer) => "You cannot extend the chain. I win!"
    none if duel.chain.order.is_empty() => "Open the chain with any seahorse."
    none => "Your link. Within reach: {names(duel.chain.choices())}"
  }
}

fn Session.say(edit self, text: Str) { @unsent.push(text) }

fn Session.show(edit self, drawing: Str) { @say("\n{drawing}\n") }

fn Session.say_and_ask(edit self, text: Str) {
  @say(text)
  @ask()
}
