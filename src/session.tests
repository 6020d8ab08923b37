import random
import ./plain { can_force_win }
import ./samples { forked_meadow }

fn player_first() -> Session {
  var session = Session.start(Warmup(forked_meadow(), :player), :perfect, random.new(1))
  _ = session.take_output()
  session
}

fn Session.reply(edit self, line: Str) -> Text {
  @hear(line)
  @take_output().join("\n")
}

// The player opens the chain in the sample meadow, with no swims.
fn forked_chain() -> Session {
  var session = player_first()
  session.start_chain(forked_meadow(), :player)
  _ = session.take_output()
  session
}

test "a refused swim says why, and asks again" {
  (line, reason) = each(
    ("a nw", "That's outside the meadow."),
    ("a e", "Another seahorse is there."),
    ("f ne", "That would split the herd."),
    ("a", "I need a seahorse's letter and one of e, se, sw, w, nw and ne."),
  )
  var session = player_first()
  expect session.reply(line) == "{reason}\nYour swim (2 left). Type one like \"B ne\", or pass."
}

test "a swim is answered, and that seahorse then rests" {
  var session = player_first()
  expect session.reply("c w").starts_with("You swim C west.\nI swim ")
  expect session.reply("c e").starts_with("That seahorse has had its swim.\nYour swim (1 left).")
}

test "a refused link says why, and asks again" {
  (line, reason) = each(
    ("g", "G is already in the chain."),
    ("a", "A is out of reach."),
    ("pass", "The swims are over."),
    ("z", "I need a seahorse's letter, or help."),
  )
  var session = forked_chain()
  expect session.reply("c").starts_with("You link C.\nI link G.\n")
  expect session.reply(line) == "{reason}\nYour link. Within reach: F J"
}

test "whoever cannot extend the chain loses" {
  var won = forked_chain(), lost = forked_chain()
  _ = won.reply("c")
  expect won.reply("j").contains("Chain: C-G-J\nI cannot extend the chain. You win!")
  _ = lost.reply("h") + lost.reply("a")
  expect lost.reply("e").contains("Chain: H-D-A-B-E-F\nYour link.")
  expect lost.reply("g").contains("You cannot extend the chain. I win!")
}

test "the verdict that's announced is the model's" (opener: Side, level: Level, seed: u32) {
  var rng = random.new(seed)
  var session = Session.start(Warmup.deal(:small, opener, edit rng), level, rng)
  said = session.reply("pass") + session.reply("pass")
  is_players = can_force_win(session.meadow.reach(), []) == (opener is :player)
  expect said.contains("starts in your favor") == is_players
  expect said.contains("starts in my favor") == not is_players
}

test "whatever is typed gets a reply" (opener: Side, level: Level, seed: u32, noise: List<Text>) {
  var rng = random.new(seed)
  var session = Session.start(Warmup.deal(:small, opener, edit rng), level, rng)
  for junk in noise {
    for _ in 0..20 {
      letter = name(rng.below(11))
      lines = [junk, letter, letter, "{letter} e", "{letter} nw", "pass", "help", "look", "hint"]
      if session.is_finished() { return }
      expect not session.reply(lines[rng.below(lines.size)]).is_empty()
    }
  }
}

test "a hint names every winning link, or says that there's none" {
  var session = forked_chain()
  expect session.reply("hint").starts_with("You can force a win with A, B, C, D, F, I or J.\n")
  _ = session.reply("c")
  expect session.reply("hint").starts_with("You can force a win with F or J.\n")
  var lost = forked_chain()
  _ = lost.reply("h")
  expect lost.reply("hint").starts_with("Whatever you link, I can force a win.\n")
}

test "a hint about the swims says who is ahead, and changes nothing" {
  var asked = player_first(), unasked = player_first()
  expect asked.reply("hint").contains("As it stands, the meadow favors you. You might ")
  expect asked.reply("pass") + asked.reply("pass") == unasked.reply("pass") + unasked.reply("pass")
}

test "the lesson is given only to a player who asks for it" {
  (answer, is_taught) = each(("yes", true), (" Y ", true), ("no", false), ("quit", false))
  var session = forked_chain()
  _ = session.reply("c") + session.reply("j")
  expect session.reply("a") == "Curious about the pairing behind it? Type yes or no."
  expect session.reply(answer).contains("Pairs:") == is_taught
  expect session.is_finished()
}
