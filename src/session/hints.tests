import random
import ../meadow { Scale }
import ../reader { name_of }
import ../slow_swim_model { after, allowed_moves, can_force_favor }

// A link hint

test "a hint names every winning link, or says that there's none" {
  var session = forked_chain()
  expect session.reply("hint").starts_with("You can force a win with A, B, C, D, F, I or J.\n")
  _ = session.reply("c")
  expect session.reply("hint").starts_with("You can force a win with F or J.\n")
  var lost = forked_chain(:medium)
  _ = lost.reply("h")
  expect lost.reply("hint").starts_with("Whatever you link, I can force a win.\n")
}

// A swim hint's verdict

fn Session.expect_models_verdict(edit self) {
  :swimming(warmup) = copy @game.phase else panic("it's the player's swim")
  hint = @hint_told()
  expect hint.is_won == can_force_favor(warmup, :player)
  if hint.is_won { expect can_force_favor(after(warmup, hint.move), :player) }
}

test "a hint about the swims says who is ahead, and changes nothing" {
  var asked = player_first(), unasked = player_first()
  asked.expect_models_verdict()
  expect asked.reply("pass") + asked.reply("pass") == unasked.reply("pass") + unasked.reply("pass")
}

test "a swim hint says that the player can force a win just when they can, and its move keeps it" (
  scale: Scale,
  opener: Side,
  level: Level,
  seed: u32,
) {
  var session = dealt(scale, opener, level, seed), rng = random.new(u64(seed) + 1)
  for left in reverse 1..=scale.swims_each {
    if left <= 2 { session.expect_models_verdict() }
    _ = session.reply((session.random_choice(edit rng) else panic("there's a swim left")).line)
  }
}

// The model is slow there, so it judges only three games. The side that swims second seldom loses.
test "a swim hint's verdict is the model's on the first swim in the large meadow" {
  set_time_limit(120s)
  (opener, seed, is_won) =
    each((Side.player, 484, true), (Side.player, 1, false), (Side.computer, 42, true))
  var session = dealt(:large, opener, :perfect, u32(seed))
  expect session.hint_told().is_won == is_won
  session.expect_models_verdict()
}

// Whether retry would go back to before the move that this line makes.
fn Session.is_retried_after(self, line: Str) -> Bool {
  var session = copy self
  _ = session.reply(line) + session.reply("retry")
  session.turns.size == @turns.size
}

// The computer may slip, so a game that a move gives away needn't be lost by the next turn.
test "hint and retry agree about every swim, from the first in the large meadow on" (
  scale: Scale,
  opener: Side,
  level: Level,
  seed: u32,
) {
  var session = dealt(scale, opener, level, seed), rng = random.new(u64(seed) + 1)
  var hint = session.hint_told()
  for left in reverse 1..=scale.swims_each {
    expect not session.is_retried_after(name_of(hint.move).trim_prefix("a "))
    choice = session.random_choice(edit rng) else panic("there's a swim left")
    was_won = hint.is_won
    is_blamed = session.is_retried_after(choice.line)
    if is_blamed { expect was_won }

    said = session.reply(choice.line)
    if left > 1 { hint = session.hint_told() }
    is_won = if left > 1 { hint.is_won } else { said.contains("starts in your favor") }
    if was_won and not is_won { expect is_blamed }
  }
}

// A swim hint's move

test "the computer swims at its level, and a hint suggests the advised swim at any level" (
  level: Level,
  seed: u32,
) {
  game = deal(:small, :computer, level, seed)
  var session = game.session, warmup = game.warmup, rng = copy game.rng
  move = warmup.computer_move(level, edit rng)
  warmup.make(move)
  expect game.opening_words.lines().has("I {move_verb(:swim(move))}.")
  hint = session.hint_told()
  expect warmup.advice(edit rng) == if hint.is_won { :wins(hint.move) } else { :loses(hint.move) }
}

fn hint_at(warmup: Warmup, level: Level, rng: Rng) -> Hint {
  var session = Session { level, game: Game.after_swims(warmup, [], level, rng) }
  session.hint_told()
}

// The player swims at random, and the computer at its level. Returns the player's last two turns,
// since the model is too slow to search from an earlier one.
fn last_two_turns(scale: Scale, opener: Side, level: Level, edit rng: Rng) -> List<Warmup> {
  var warmup = Warmup.deal(scale, opener, edit rng), turns = List<Warmup>()
  while warmup.turn() is some(side) {
    if side is :player and warmup.turns_left <= 4 { turns.push(warmup) }
    warmup.make(match side {
      :player => rng.choice(allowed_moves(warmup)) else panic("passing is always allowed")
      :computer => warmup.computer_move(level, edit rng)
    })
  }

  turns
}

// Looking one reply ahead is nearly always enough, so this takes more games than would be drawn.
test "a hint is the swim that looks best one reply ahead, unless that gives away a forced win" {
  set_time_limit(120s)
  (scale, opener, level) = (each(Scale.all), each(Side.all), each(Level.all))
  var rng = random.new(u64(Int(level)))
  for _ in 0..30 {
    for warmup in last_two_turns(scale, opener, level, edit rng) {
      hint = hint_at(warmup, level, rng)
      usual = warmup.shortsighted_move(edit rng)
      if can_force_favor(after(warmup, usual), :player) {
        expect hint == Hint { is_won: true, move: usual }
      } else if can_force_favor(warmup, :player) {
        expect hint.is_won and can_force_favor(after(warmup, hint.move), :player)
      } else {
        expect hint == Hint { is_won: false, move: usual }
      }
    }
  }
}

// Tries every swim of the computer's, and ends with the proved verdict.
fn do_hints_win(warmup: Warmup, level: Level, rng: Rng) -> Bool {
  match warmup.turn() {
    some(:player) => do_hints_win(after(warmup, hint_at(warmup, level, rng).move), level, rng)
    some(:computer) =>
      allowed_moves(warmup).all(move => do_hints_win(after(warmup, move), level, rng))
    none => favored_side(warmup.meadow.reach(), warmup.opener) is :player
  }
}

test "a player who can force the chain into their favor does so by following the hints" {
  set_time_limit(120s)
  (scale, opener, level) = (each(Scale.all), each(Side.all), each(Level.all))
  var rng = random.new(u64(3 + Int(level)))
  for _ in 0..30 {
    warmup = last_two_turns(scale, opener, level, edit rng)[0]
    expect do_hints_win(warmup, level, rng) == can_force_favor(warmup, :player)
  }
}
