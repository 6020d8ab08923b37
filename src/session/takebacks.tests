import random
import ../meadow { Scale }
import ../reader { line_after, name_of, number }
import ../slow_chain_model { can_force_win }
import ../slow_swim_model { allowed_moves, is_slip }

test "undo takes back a move and the answer to it, as far back as the first turn" {
  var session = player_first()
  first = session.reply("look")
  _ = session.reply("c w") + session.reply("hint") + session.reply("c e")
  second = session.reply("look")
  opening = session.reply("pass")
  third = session.reply("look")
  expect opening.ends_with(third) and session.reply("a").starts_with("You link A.")
  expect session.reply("undo") == "You take back link A.\n{third}"
  expect session.reply("Undo") == "You take back a pass.\n{second}"
  expect session.reply("UNDO") == "You take back C west.\n{first}"
  expect session.reply("undo")
    == "There's nothing to take back.\nYour swim (2 left). Type one like \"B ne\", or pass."
}

fn Session.prompt(edit self) -> Text { @reply("look").lines().last() else panic("it always asks") }

// Each item of `straight` is a session that has heard the moves that stand, up to that one, and no
// other line.
test "after any takebacks, the game goes on as if only the moves that stand had been made" (
  scale: Scale,
  opener: Side,
  level: Level,
  seed: u32,
) {
  var session = dealt(scale, opener, level, seed), rng = random.new(u64(seed) + 1)
  var straight: List<Session> = [session], standing = List<Choice>()
  for _ in 0..16 {
    var expected = copy straight[standing.size]
    if rng.below(4) > 0 and session.random_choice(edit rng) is some(choice) {
      expect session.reply(choice.line) == expected.reply(choice.line)
      straight.push(expected)
      standing.push(choice)
    } else if rng.below(2) == 0 {
      // Which slip it goes back to has a test of its own.
      said = session.reply("retry")
      if session.turns.size == standing.size {
        expect said == "You haven't given away a win.\n{expected.prompt()}"
      } else {
        slip = standing.split_off(session.turns.size)[0]
        straight.truncate(standing.size + 1)
        var earlier = copy straight[standing.size]
        expect said
          == "Back to before {slip.name}. You can force a win from here.\n{earlier.reply("look")}"
      }
    } else if standing.pop() is some(choice) {
      straight.truncate(standing.size + 1)
      var earlier = copy straight[standing.size]
      expect session.reply("undo") == "You take back {choice.name}.\n{earlier.reply("look")}"
    } else {
      expect session.reply("undo") == "There's nothing to take back.\n{expected.prompt()}"
    }

    // A search for a hint from the first turns of the large meadow would take most of the time.
    aside = if standing.size > 0 and rng.below(4) == 0 { "hint" } else { "z" }
    var unasked = copy straight[standing.size]
    expect session.reply(aside) == unasked.reply(aside)
  }

  var expected = copy straight[standing.size]
  while session.random_choice(edit rng) is some(choice) {
    expect session.reply(choice.line) == expected.reply(choice.line)
  }

  expect session.reply("yes") == expected.reply("yes")
}

// Whether the legal move on this line gives away a win, by the slow models.
fn Session.would_slip(self, choice: Choice) -> Bool {
  if @game.phase is :linking(duel) {
    return can_force_win(duel.chain.reach, duel.chain.order)
      and can_force_win(duel.chain.reach, duel.chain.order + [number(choice.line[0])])
  }

  :swimming(warmup) = @game.phase else panic("the game is in play")
  move = allowed_moves(warmup).first_where(move => name_of(move) == choice.name)
  is_slip(warmup, move else panic("it's a legal move"))
}

// Types what each hint suggests, in a copy of the game.
fn Session.is_won_by_hints(self) -> Bool {
  var session = copy self
  loop {
    hint = session.reply("hint")
    line = if line_after(hint, "You can force a win with ") is some(links) {
      links[..1]
    } else {
      (_, some(way)) = hint.cut_text("You can force a win. One way is ") else return false
      way.cut('.').0.trim_prefix("a ")
    }

    said = session.reply(line)
    expect said.starts_with("You ")
    if said.contains(" win!\n") { return said.contains("You win!") }
  }
}

test "retry goes back through just the player's slips, latest first, and the hints win from each" (
  is_small: Bool,
  opener: Side,
  level: Level,
  seed: u32,
) {
  var session = dealt(if is_small { :small } else { :medium }, opener, level, seed)
  var rng = random.new(u64(seed) + 1), replies = List<Text>()
  while session.random_choice(edit rng) is some(choice) {
    if session.would_slip(choice) {
      shown = session.reply("look")
      replies.push("Back to before {choice.name}. You can force a win from here.\n{shown}")
    }

    _ = session.reply(choice.line)
  }

  for reply in replies.reversed() {
    expect session.reply("retry") == reply
    expect session.is_won_by_hints()
  }

  refusal = session.reply("retry")
  expect refusal == "You haven't given away a win.\n{session.prompt()}"
}

// Too many swims are left there for the model, but the end of the game shows who was right.
test "following the hints wins after a retry in the large meadow" (
  opener: Side,
  level: Level,
  seed: u32,
) {
  var session = dealt(:large, opener, level, seed), rng = random.new(u64(seed) + 1)
  _ = session.play_out(edit rng)
  while session.reply("retry").starts_with("Back to before ") { expect session.is_won_by_hints() }
}
