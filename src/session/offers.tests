import random
import ../meadow { Scale }
import ../reader { name_of, swims_told }
import ../slow_swim_model { after, allowed_moves, can_force_favor, is_slip }

// The lesson. What it says of the chain is tested in lesson.tests.

test "the lesson is given only to a player who asks for it" {
  (answer, is_taught) = each(("yes", true), (" Y ", true), ("no", false), ("quit", false))
  var session = forked_chain()
  _ = session.reply("c") + session.reply("j")
  expect session.reply("a") == "Curious about the pairing behind it? Type yes or no."
  expect session.reply(answer).contains("Pairs:") == is_taught
  expect session.is_finished()
}

// Compares a whole game's lesson with the model, which knows the swims only from what was said.
fn expect_models_slips(scale: Scale, opener: Side, level: Level, seed: u32) {
  game = deal(scale, opener, level, seed)
  var session = game.session, warmup = game.warmup, rng = copy game.rng, expected = ""
  for at, (_, move) in swims_told("{game.opening_words}\n{session.play_out(edit rng)}") {
    maker = warmup.turn() else panic("there's a swim left")
    if is_slip(warmup, move) {
      way = allowed_moves(warmup).first_where(way => can_force_favor(after(warmup, way), maker))
        else panic("some move keeps a win")
      expected.add("{if maker is :player { "You" } else { "I" }} slipped at swim {at + 1}, ")
      expected.add("with {name_of(move)}. One way to win was {name_of(way)}.\n")
    }

    warmup.make(move)
  }

  expect warmup.turn() is none
  lesson = session.reply("yes")
  for line in lesson.lines() {
    if line.contains(" slipped at link ") { expected.add("{line}\n") }
  }

  if expected.is_empty() {
    expected = "Nobody slipped: the winner could force it from the first swim.\n"
  }

  expect lesson.contains("\n\n{expected}\nThe trick is")
  expect lesson.count(" slipped") == expected.lines().size
}

test "the lesson names just the swims that gave away a win, each with the first move that kept it" (
  is_small: Bool,
  opener: Side,
  level: Level,
  seed: u32,
) {
  expect_models_slips(if is_small { :small } else { :medium }, opener, level, seed)
}

// The model is slow over six swims. With the seed 484, the first swim of all can give away a win.
test "the lesson names the swims that gave away a win in the large meadow" {
  set_time_limit(120s)
  expect_models_slips(:large, each(Side.all), :easy, 484)
}

// Another try

const retry_offer = "Try again from your last slip? Type yes or no."
const goodbye = "The seahorses drift away. Goodbye!"

// The player slips with H, loses and hears the lesson.
fn taught_loser() -> Session {
  var session = forked_chain(:medium)
  for line in "h a e g yes".words() { _ = session.reply(line) }
  session
}

test "at the offer of another try, yes does what retry does, and no says goodbye" {
  var agreed = taught_loser(), retried = taught_loser(), declined = taught_loser()
  said = agreed.reply(each("yes", " Y "))
  expect said.starts_with("Back to before link H. You can force a win from here.\n")
  expect said == retried.reply("retry") and agreed.reply("c") == retried.reply("c")
  expect declined.reply(each("no", "N")) == goodbye and declined.is_finished()
}

test "other lines work there as they do at the offer of the lesson, but repeat the new question" {
  line = each("", "look", "help", "hint", "pass", "a", "a e", "maybe", "undo", "retry", "quit")
  var taught = taught_loser(), untaught = forked_chain(:medium)
  for link in "h a e g".words() { _ = untaught.reply(link) }
  expect taught.reply(line) == untaught.reply(line)
    .replace("Curious about the pairing behind it? Type yes or no.", retry_offer)
}

test "a replayed game offers its own lesson, and another try if it's lost again" {
  var session = taught_loser()
  for line in "yes h a e".words() { _ = session.reply(line) }
  expect session.reply("g").ends_with("Curious about the pairing behind it? Type yes or no.")
  expect session.reply("yes").ends_with("\n\n{retry_offer}")
}

test "another try is offered just when a lesson blames a player who lost" (
  scale: Scale,
  opener: Side,
  level: Level,
  seed: u32,
) {
  var session = dealt(scale, opener, level, seed), rng = random.new(u64(seed) + 1)
  has_lost = session.play_out(edit rng).contains("I win!")
  var incurious = copy session
  expect incurious.reply("no") == goodbye and incurious.is_finished()
  lesson = session.reply("yes")
  is_offered = has_lost and lesson.contains("You slipped")
  expect lesson.ends_with("leaves out.\n\n{if is_offered { retry_offer } else { goodbye }}")
  expect session.is_finished() == not is_offered
}
