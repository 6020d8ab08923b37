// What `hint` says, during the swims and during the chain.
part of session

// Draws from a copy of the generator, so that asking doesn't change how the computer plays.
fn swim_hint(warmup: Warmup, game_rng: Rng) -> Text {
  var rng = copy game_rng
  aim = match warmup.opener {
    :player => "You open, so you want a herd that can't all be paired up along the lines."
    :computer => "I open, so you want a herd that can all be paired up along the lines."
  }

  match warmup.advice(edit rng) {
    :wins(move) => "{aim}\nYou can force a win. One way is {move_name(:swim(move))}."
    :loses(move) => "{aim}\nWhatever you do, I can force a win. You might {move_verb(:swim(move))}."
  }
}

fn link_hint(duel: Duel) -> Text {
  links = winning_links(duel.chain)
  if links.is_empty() { return "Whatever you link, I can force a win." }
  "You can force a win with {alternatives(links)}."
}
