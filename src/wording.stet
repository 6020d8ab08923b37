// What the game says. The hints and the lesson have their own sentences, but name moves from here.
import ./chain { Chain }
import ./duel { Side }
import ./game { Move }
import ./letters { name, names }
import ./meadow { Obstacle }
import ./warmup { Warmup }

const rules = """
  Seahorses joined by a line can reach each other. First we take turns moving a
  few of them. Then we take turns adding one to a chain: it must be unused, and
  within reach of the chain's end. Whoever cannot extend the chain loses.
  """

const commands = """
  B ne    swim B one spot: e, se, sw, w, nw or ne
  pass    skip your swim
  B       add B to the chain
  hint    ask who is ahead, and what to play
  undo    take back your last move
  retry   go back to your last slip
  look    show the meadow again
  quit    leave the game
  A seahorse swims only once, and may not split the herd. Whoever swims first
  also opens the chain, with any seahorse.
  """

pub const welcome: Text = "{rules}\nType help for the commands."
pub const help: Text = "{rules}\n\n{commands}"
pub const goodbye = "The seahorses drift away. Goodbye!"

// Moves

// As in "B east", "a pass" or "link F".
pub fn move_name(move: Move) -> Text {
  match move {
    :swim(:swim(seahorse, direction)) => "{name(seahorse)} {direction.in_full}"
    :swim(:pass) => "a pass"
    :link(seahorse) => "link {name(seahorse)}"
  }
}

// As in "swim B east", "pass" or "link F".
pub fn move_verb(move: Move) -> Text {
  match move {
    :swim(:swim(_, _)) => "swim {move_name(move)}"
    :swim(:pass) => "pass"
    :link(_) => move_name(move)
  }
}

pub table subject(side: Side) -> Str {
  :player   => "You"
  :computer => "I"
}

pub fn move_made(side: Side, move: Move) -> Text { "{subject(side)} {move_verb(move)}." }

// Prompts

pub fn swim_prompt(warmup: Warmup) -> Text {
  resting = if warmup.swimmers.is_empty() {
    ""
  } else {
    " Resting: {names(warmup.swimmers.sorted())}."
  }

  "Your swim ({warmup.turns_left.ceil_div(2)} left). Type one like \"B ne\", or pass.{resting}"
}

pub fn link_prompt(chain: Chain) -> Text {
  if chain.order.is_empty() { return "Open the chain with any seahorse." }
  "Your link. Within reach: {names(chain.choices())}"
}

pub const lesson_offer = "Curious about the pairing behind it? Type yes or no."
pub const retry_offer = "Try again from your last slip? Type yes or no."

// Refusals

pub const not_a_swim = "I need a seahorse's letter and one of e, se, sw, w, nw and ne."
pub const not_a_link = "I need a seahorse's letter, or help."
pub const too_late_to_swim = "The swims are over."
pub const already_swam = "That seahorse has had its swim."

pub table swim_refusal(obstacle: Obstacle) -> Str {
  :edge        => "That's outside the meadow."
  :seahorse    => "Another seahorse is there."
  :splits_herd => "That would split the herd."
}

pub fn link_refusal(chain: Chain, seahorse: Int) -> Text {
  reason = if chain.is_free(seahorse) { "out of reach" } else { "already in the chain" }
  "{name(seahorse)} is {reason}."
}

// The chain

pub table chain_start(favored: Side) -> Str {
  :player   => "The swims are over. The chain starts in your favor, if you can keep it so."
  :computer => "The swims are over. The chain starts in my favor."
}

pub fn opening(seahorse: Int) -> Text { "I open with {name(seahorse)}." }

pub fn chain_so_far(chain: Chain) -> Text { "Chain: {names(chain.order, "-")}" }

pub table outcome(winner: Side) -> Str {
  :player   => "I cannot extend the chain. You win!"
  :computer => "You cannot extend the chain. I win!"
}

// Takebacks

pub const nothing_to_undo = "There's nothing to take back."
pub const nothing_to_retry = "You haven't given away a win."

pub fn undone(move: Move) -> Text { "You take back {move_name(move)}." }

pub fn retried(move: Move) -> Text {
  "Back to before {move_name(move)}. You can force a win from here."
}
