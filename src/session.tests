import random
import ./meadow { Direction, Scale, Spot }
import ./reader {
  letter, line_after, lines_seen, name_of, number, on_compass, picture_in, seahorses_in, swims_told,
}
import ./samples { forked_meadow }
import ./slow_chain_model { can_force_win, legal_links, links_that_win }
import ./slow_swim_model { after, allowed_moves, can_force_favor, is_slip }

fn player_first() -> Session {
  var session = Session.start(Warmup(forked_meadow(), :player), :perfect, random.new(1))
  _ = session.take_output()
  session
}

// A game as main deals it, with the position before any swim and the generator as it was then.
pub data Deal { session: Session, opening_words: Text, warmup: Warmup, rng: Rng }

pub fn deal(scale: Scale, opener: Side, level: Level, seed: u32) -> Deal {
  var rng = random.new(seed)
  warmup = Warmup.deal(scale, opener, edit rng)
  var session = Session.start(warmup, level, rng)
  opening_words = session.take_output().join("\n")
  Deal { session, opening_words, warmup, rng }
}

fn dealt(scale: Scale, opener: Side, level: Level, seed: u32) -> Session {
  deal(scale, opener, level, seed).session
}

fn Session.reply(edit self, line: Str) -> Text {
  @hear(line)
  @take_output().join("\n")
}

// Both sides pass every time, so the chain is to start in the meadow as it is.
fn without_swims(meadow: Meadow, opener: Side) -> Warmup {
  var warmup = Warmup(meadow, opener)
  while warmup.turn() is not none { warmup = after(warmup, :pass) }
  warmup
}

// The player opens the chain in the sample meadow, with no swims. Opening with H loses at once at
// full strength, and three rounds later at medium.
fn forked_chain(level: Level = :perfect) -> Session {
  var session = Session.start(without_swims(forked_meadow(), :player), level, random.new(1))
  _ = session.take_output()
  session
}

test "a refused swim says why, and asks again" {
  (line, reason) = each(
    ("a nw", "That's outside the meadow."),
    ("a e", "Another seahorse is there."),
    ("f ne", "That would split the herd."),
    ("a", "I need a seahorse's letter and one of e, se, sw, w, nw and ne."),
  )
  var session = player_first()
  expect session.reply(line) == "{reason}\nYour swim (2 left). Type one like \"B ne\", or pass."
}

test "a swim is answered, and that seahorse then rests" {
  var session = player_first()
  expect session.reply("c w").starts_with("You swim C west.\nI swim ")
  expect session.reply("c e").starts_with("That seahorse has had its swim.\nYour swim (1 left).")
}

test "a refused link says why, and asks again" {
  (line, reason) = each(
    ("g", "G is already in the chain."),
    ("a", "A is out of reach."),
    ("pass", "The swims are over."),
    ("z", "I need a seahorse's letter, or help."),
  )
  var session = forked_chain()
  expect session.reply("c").starts_with("You link C.\nI link G.\n")
  expect session.reply(line) == "{reason}\nYour link. Within reach: F J"
}

test "whoever cannot extend the chain loses" {
  var won = forked_chain(), lost = forked_chain(:medium)
  _ = won.reply("c")
  expect won.reply("j").contains("Chain: C-G-J\nI cannot extend the chain. You win!")
  _ = lost.reply("h") + lost.reply("a")
  expect lost.reply("e").contains("Chain: H-D-A-B-E-F\nYour link.")
  expect lost.reply("g").contains("You cannot extend the chain. I win!")
}

test "the verdict that's announced is the model's" (opener: Side, level: Level, seed: u32) {
  var session = dealt(:small, opener, level, seed)
  said = session.reply("pass") + session.reply("pass")
  is_players = can_force_win(session.game.meadow.reach(), []) == (opener is :player)
  expect said.contains("starts in your favor") == is_players
  expect said.contains("starts in my favor") == not is_players
}

test "whatever is typed gets a reply" (opener: Side, level: Level, seed: u32, noise: List<Text>) {
  game = deal(:small, opener, level, seed)
  var session = game.session, rng = copy game.rng
  for junk in noise {
    for _ in 0..20 {
      seahorse = letter(rng.below(11))
      lines = [
        junk,
        seahorse,
        seahorse,
        "{seahorse} e",
        "{seahorse} nw",
        "pass",
        "help",
        "look",
        "hint",
        "undo",
        "retry",
      ]
      if session.is_finished() { return }
      expect not session.reply(lines[rng.below(lines.size)]).is_empty()
    }
  }
}

test "a hint names every winning link, or says that there's none" {
  var session = forked_chain()
  expect session.reply("hint").starts_with("You can force a win with A, B, C, D, F, I or J.\n")
  _ = session.reply("c")
  expect session.reply("hint").starts_with("You can force a win with F or J.\n")
  var lost = forked_chain(:medium)
  _ = lost.reply("h")
  expect lost.reply("hint").starts_with("Whatever you link, I can force a win.\n")
}

test "a hint about the swims says who is ahead, and changes nothing" {
  var asked = player_first(), unasked = player_first()
  asked.expect_models_verdict()
  expect asked.reply("pass") + asked.reply("pass") == unasked.reply("pass") + unasked.reply("pass")
}

test "the lesson is given only to a player who asks for it" {
  (answer, is_taught) = each(("yes", true), (" Y ", true), ("no", false), ("quit", false))
  var session = forked_chain()
  _ = session.reply("c") + session.reply("j")
  expect session.reply("a") == "Curious about the pairing behind it? Type yes or no."
  expect session.reply(answer).contains("Pairs:") == is_taught
  expect session.is_finished()
}

test "look, help and quit work at every stage of a game" {
  var session = Session.start(Warmup(forked_meadow(), :player), :perfect, random.new(1))
  var said = session.take_output().join("\n")
  for line in "pass pass {"a b c d e f g h i j ".repeat(5)}".words() {
    prompt = said.lines().last() else panic("it always asks")
    shown = session.reply("look")
    expect not picture_in(shown).is_blank() and said.ends_with(shown)
    expect session.reply("help") == "{wording.help}\n{prompt}"
    var leaving = copy session
    expect leaving.reply("quit") == "The seahorses drift away. Goodbye!" and leaving.is_finished()

    // Only a move that's taken draws a new picture.
    answer = session.reply(line)
    if answer.starts_with("You ") { said = answer }
  }

  expect session.game.phase is :offering_lesson(_)
}

test "any swim can be typed in the game's own words, in either case, with the short form's effect" {
  (seahorse, direction) = (each(0..10), each(Direction.all))
  words = move_name(:swim(:swim(seahorse, direction)))
  var in_full = if each(true, false) { player_first() } else { forked_chain() }
  var in_short = copy in_full
  expect in_full.reply(each(words, words.lower_ascii(), words.upper_ascii()))
    == in_short.reply("{letter(seahorse)} {direction.name}")
  expect in_full.game.phase == in_short.game.phase
}

// All that a player knows of the swims, from the first picture and the words since.
type Onlooker { scale: Scale, spots: List<Spot>, resting: List<Int> = [], turns: List<Side> = [] }

fn Onlooker.listen(edit self, said: Str) {
  for (side, move) in swims_told(said) {
    @turns.push(side)
    :swim(seahorse, direction) = move else continue
    way = on_compass(direction)
    from = @spots[seahorse]
    @spots[seahorse] = Spot { row: from.row + way.rows, column: from.column + way.columns }
    @resting.push(seahorse)
  }
}

fn Onlooker.meadow(self) -> Meadow {
  Meadow.of(@scale, @spots) else panic("the swims that were told leave one whole herd")
}

// Asks for a hint, checks the aim that it gives, and returns the move that it suggests.
fn Session.checked_swim_hint(edit self, opener: Side) -> SwimOrPass {
  expect @reply("hint").starts_with(match opener {
    :player => "You open, so you want a herd that can't all be paired up"
    :computer => "I open, so you want a herd that can all be paired up"
  })

  @hint_told().move
}

test "the swims are made just as they're told, and the verdict after them is the model's" (
  scale: Scale,
  opener: Side,
  level: Level,
  seed: u32,
) {
  game = deal(scale, opener, level, seed)
  var session = game.session, said = game.opening_words, rng = copy game.rng
  var seen = Onlooker { scale, spots: game.warmup.meadow.spots }
  for left in reverse 1..=scale.swims_each {
    seen.listen(said)
    expect said.contains(picture.of_meadow(seen.meadow()))
    prompt = line_after(said, "Your swim ({left} left).") else panic("it's the player's swim")
    expect seahorses_in(prompt) == seen.resting.sorted()
    if session.checked_swim_hint(opener) is :swim(seahorse, direction) and rng.below(3) > 0 {
      way = on_compass(direction)
      said = session.reply("{letter(seahorse)} {way.name}")
      expect said.starts_with("You swim {letter(seahorse)} {way.word}.\n")
    } else {
      said = session.reply("pass")
      expect said.starts_with("You pass.\n")
    }
  }

  seen.listen(said)
  expect session.game.meadow == seen.meadow()
  expect seen.turns.size == 2 * scale.swims_each and seen.turns[0] == opener
  expect seen.turns.chunks_by(side => side).size == seen.turns.size
  is_players = can_force_win(seen.meadow().reach(), []) == (opener is :player)
  expect said.contains("starts in your favor") == is_players
  expect said.contains("starts in my favor") == not is_players
  expect said.contains("I open with") == (opener is :computer)
}

test "the computer swims at its level, and a hint suggests the advised swim at any level" (
  level: Level,
  seed: u32,
) {
  game = deal(:small, :computer, level, seed)
  var session = game.session, warmup = game.warmup, rng = copy game.rng
  move = warmup.computer_move(level, edit rng)
  warmup.make(move)
  expect game.opening_words.lines().has("I {move_verb(:swim(move))}.")
  hint = session.hint_told()
  expect warmup.advice(edit rng) == if hint.is_won { :wins(hint.move) } else { :loses(hint.move) }
}

fn hint_at(warmup: Warmup, level: Level, rng: Rng) -> Hint {
  var session = Session { level, game: Game.after_swims(warmup, [], level, rng) }
  session.hint_told()
}

// The player swims at random, and the computer at its level. Returns the player's last two turns,
// since the model is too slow to search from an earlier one.
fn last_two_turns(scale: Scale, opener: Side, level: Level, edit rng: Rng) -> List<Warmup> {
  var warmup = Warmup.deal(scale, opener, edit rng), turns = List<Warmup>()
  while warmup.turn() is some(side) {
    if side is :player and warmup.turns_left <= 4 { turns.push(warmup) }
    warmup.make(match side {
      :player => rng.choice(allowed_moves(warmup)) else panic("passing is always allowed")
      :computer => warmup.computer_move(level, edit rng)
    })
  }

  turns
}

// Looking one reply ahead is nearly always enough, so this takes more games than would be drawn.
test "a hint is the swim that looks best one reply ahead, unless that gives away a forced win" {
  set_time_limit(120s)
  (scale, opener, level) = (each(Scale.all), each(Side.all), each(Level.all))
  var rng = random.new(u64(Int(level)))
  for _ in 0..30 {
    for warmup in last_two_turns(scale, opener, level, edit rng) {
      hint = hint_at(warmup, level, rng)
      usual = warmup.shortsighted_move(edit rng)
      if can_force_favor(after(warmup, usual), :player) {
        expect hint == Hint { is_won: true, move: usual }
      } else if can_force_favor(warmup, :player) {
        expect hint.is_won and can_force_favor(after(warmup, hint.move), :player)
      } else {
        expect hint == Hint { is_won: false, move: usual }
      }
    }
  }
}

// Tries every swim of the computer's, and ends with the proved verdict.
fn do_hints_win(warmup: Warmup, level: Level, rng: Rng) -> Bool {
  match warmup.turn() {
    some(:player) => do_hints_win(after(warmup, hint_at(warmup, level, rng).move), level, rng)
    some(:computer) =>
      allowed_moves(warmup).all(move => do_hints_win(after(warmup, move), level, rng))
    none => favored_side(warmup.meadow.reach(), warmup.opener) is :player
  }
}

test "a player who can force the chain into their favor does so by following the hints" {
  set_time_limit(120s)
  (scale, opener, level) = (each(Scale.all), each(Side.all), each(Level.all))
  var rng = random.new(u64(3 + Int(level)))
  for _ in 0..30 {
    warmup = last_two_turns(scale, opener, level, edit rng)[0]
    expect do_hints_win(warmup, level, rng) == can_force_favor(warmup, :player)
  }
}

// The player in these games knows the chain only from what's said.
test "every prompt, hint, refusal and result of a chain is the model's" (
  scale: Scale,
  opener: Side,
  level: Level,
  seed: u32,
) {
  var rng = random.new(seed), order = List<Int>()
  meadow = Meadow.scatter(scale, edit rng)
  reach = meadow.reach()
  var session = Session.start(without_swims(meadow, opener), level, rng)
  var said = session.take_output().join("\n")
  loop {
    if (line_after(said, "I open with ") else line_after(said, "I link ")) is some(answer) {
      expect legal_links(reach, order).has(number(answer[0]))
      order.push(number(answer[0]))
    }

    expect (line_after(said, "Chain: ") else "") == order.map(link => letter(link)).join("-")
    expect lines_seen(picture_in(said), "***").size == max(order.size - 1, 0)
    legal = legal_links(reach, order)
    if legal.is_empty() { break }
    prompt = if order.is_empty() {
      "Open the chain with any seahorse."
    } else {
      "Your link. Within reach: {legal.map(link => letter(link)).join(" ")}"
    }

    expect said.ends_with("\n{prompt}") and not said.contains("win!")
    winning = links_that_win(reach, order)
    hint = session.reply("hint")
    expect seahorses_in(line_after(hint, "You can force a win with ") else "") == winning
    expect hint.starts_with("Whatever you link, I can force a win.") == winning.is_empty()
    for link in 0..reach.count {
      if legal.has(link) { continue }
      reason = if order.has(link) { "already in the chain" } else { "out of reach" }
      expect session.reply(letter(link)) == "{letter(link)} is {reason}.\n{prompt}"
    }

    link = legal[rng.below(legal.size)]
    order.push(link)
    said = session.reply(letter(link))
    expect said.starts_with("You link {letter(link)}.\n")
  }

  is_player_stuck = (order.size % 2 == 0) == (opener is :player)
  expect said.contains("You cannot extend the chain. I win!") == is_player_stuck
  expect said.contains("I cannot extend the chain. You win!") == not is_player_stuck
  :offering_lesson(duel) = copy session.game.phase else panic("the game is over")
  expect duel.chain.order == order
  expect session.reply("yes").starts_with(lesson.teach([], meadow, duel))
}

test "undo takes back a move and the answer to it, as far back as the first turn" {
  var session = player_first()
  first = session.reply("look")
  _ = session.reply("c w") + session.reply("hint") + session.reply("c e")
  second = session.reply("look")
  opening = session.reply("pass")
  third = session.reply("look")
  expect opening.ends_with(third) and session.reply("a").starts_with("You link A.")
  expect session.reply("undo") == "You take back link A.\n{third}"
  expect session.reply("Undo") == "You take back a pass.\n{second}"
  expect session.reply("UNDO") == "You take back C west.\n{first}"
  expect session.reply("undo")
    == "There's nothing to take back.\nYour swim (2 left). Type one like \"B ne\", or pass."
}

// A legal move as it's typed, and as the game should name it.
data Choice { line: Text, name: Text }

fn Session.random_choice(self, edit rng: Rng) -> Choice? {
  if @game.phase is :linking(duel) {
    link = letter(try rng.choice(legal_links(duel.chain.reach, duel.chain.order)))
    return Choice { line: link, name: "link {link}" }
  }

  :swimming(warmup) = @game.phase else return none
  move = try rng.choice(allowed_moves(warmup))
  Choice { line: name_of(move).trim_prefix("a "), name: name_of(move) }
}

// Each item of `straight` is a session that has heard the moves that stand, up to that one, and no
// other line.
test "after any takebacks, the game goes on as if only the moves that stand had been made" (
  scale: Scale,
  opener: Side,
  level: Level,
  seed: u32,
) {
  var session = dealt(scale, opener, level, seed), rng = random.new(u64(seed) + 1)
  var straight: List<Session> = [session], standing = List<Choice>()
  for _ in 0..16 {
    var expected = copy straight[standing.size]
    if rng.below(4) > 0 and session.random_choice(edit rng) is some(choice) {
      expect session.reply(choice.line) == expected.reply(choice.line)
      straight.push(expected)
      standing.push(choice)
    } else if rng.below(2) == 0 {
      // Which slip it goes back to has a test of its own.
      said = session.reply("retry")
      if session.turns.size == standing.size {
        expect said == "You haven't given away a win.\n{expected.prompt()}"
      } else {
        slip = standing.split_off(session.turns.size)[0]
        straight.truncate(standing.size + 1)
        var earlier = copy straight[standing.size]
        expect said
          == "Back to before {slip.name}. You can force a win from here.\n{earlier.reply("look")}"
      }
    } else if standing.pop() is some(choice) {
      straight.truncate(standing.size + 1)
      var earlier = copy straight[standing.size]
      expect session.reply("undo") == "You take back {choice.name}.\n{earlier.reply("look")}"
    } else {
      expect session.reply("undo") == "There's nothing to take back.\n{expected.prompt()}"
    }

    // A search for a hint from the first turns of the large meadow would take most of the time.
    aside = if standing.size > 0 and rng.below(4) == 0 { "hint" } else { "z" }
    var unasked = copy straight[standing.size]
    expect session.reply(aside) == unasked.reply(aside)
  }

  var expected = copy straight[standing.size]
  while session.random_choice(edit rng) is some(choice) {
    expect session.reply(choice.line) == expected.reply(choice.line)
  }

  expect session.reply("yes") == expected.reply("yes")
}

fn Session.prompt(edit self) -> Text { @reply("look").lines().last() else panic("it always asks") }

// Plays at random to the end of the chain, and returns what was said.
fn Session.play_out(edit self, edit rng: Rng) -> Text {
  var said = ""
  while @random_choice(edit rng) is some(choice) { said.add("{@reply(choice.line)}\n") }
  said
}

// Compares a whole game's lesson with the model, which knows the swims only from what was said.
fn expect_models_slips(scale: Scale, opener: Side, level: Level, seed: u32) {
  game = deal(scale, opener, level, seed)
  var session = game.session, warmup = game.warmup, rng = copy game.rng, expected = ""
  for at, (_, move) in swims_told("{game.opening_words}\n{session.play_out(edit rng)}") {
    maker = warmup.turn() else panic("there's a swim left")
    if is_slip(warmup, move) {
      way = allowed_moves(warmup).first_where(way => can_force_favor(after(warmup, way), maker))
        else panic("some move keeps a win")
      expected.add("{if maker is :player { "You" } else { "I" }} slipped at swim {at + 1}, ")
      expected.add("with {name_of(move)}. One way to win was {name_of(way)}.\n")
    }

    warmup.make(move)
  }

  expect warmup.turn() is none
  lesson = session.reply("yes")
  for line in lesson.lines() {
    if line.contains(" slipped at link ") { expected.add("{line}\n") }
  }

  if expected.is_empty() {
    expected = "Nobody slipped: the winner could force it from the first swim.\n"
  }

  expect lesson.contains("\n\n{expected}\nThe trick is")
  expect lesson.count(" slipped") == expected.lines().size
}

test "the lesson names just the swims that gave away a win, each with the first move that kept it" (
  is_small: Bool,
  opener: Side,
  level: Level,
  seed: u32,
) {
  expect_models_slips(if is_small { :small } else { :medium }, opener, level, seed)
}

// The model is slow over six swims. With the seed 484, the first swim of all can give away a win.
test "the lesson names the swims that gave away a win in the large meadow" {
  set_time_limit(120s)
  expect_models_slips(:large, each(Side.all), :easy, 484)
}

// Whether the legal move on this line gives away a win, by the slow models.
fn Session.would_slip(self, choice: Choice) -> Bool {
  if @game.phase is :linking(duel) {
    return can_force_win(duel.chain.reach, duel.chain.order)
      and can_force_win(duel.chain.reach, duel.chain.order + [number(choice.line[0])])
  }

  :swimming(warmup) = @game.phase else panic("the game is in play")
  move = allowed_moves(warmup).first_where(move => name_of(move) == choice.name)
  is_slip(warmup, move else panic("it's a legal move"))
}

// Types what each hint suggests, in a copy of the game.
fn Session.is_won_by_hints(self) -> Bool {
  var session = copy self
  loop {
    hint = session.reply("hint")
    line = if line_after(hint, "You can force a win with ") is some(links) {
      links[..1]
    } else {
      (_, some(way)) = hint.cut_text("You can force a win. One way is ") else return false
      way.cut('.').0.trim_prefix("a ")
    }

    said = session.reply(line)
    expect said.starts_with("You ")
    if said.contains(" win!\n") { return said.contains("You win!") }
  }
}

test "retry goes back through just the player's slips, latest first, and the hints win from each" (
  is_small: Bool,
  opener: Side,
  level: Level,
  seed: u32,
) {
  var session = dealt(if is_small { :small } else { :medium }, opener, level, seed)
  var rng = random.new(u64(seed) + 1), replies = List<Text>()
  while session.random_choice(edit rng) is some(choice) {
    if session.would_slip(choice) {
      shown = session.reply("look")
      replies.push("Back to before {choice.name}. You can force a win from here.\n{shown}")
    }

    _ = session.reply(choice.line)
  }

  for reply in replies.reversed() {
    expect session.reply("retry") == reply
    expect session.is_won_by_hints()
  }

  refusal = session.reply("retry")
  expect refusal == "You haven't given away a win.\n{session.prompt()}"
}

// Too many swims are left there for the model, but the end of the game shows who was right.
test "following the hints wins after a retry in the large meadow" (
  opener: Side,
  level: Level,
  seed: u32,
) {
  var session = dealt(:large, opener, level, seed), rng = random.new(u64(seed) + 1)
  _ = session.play_out(edit rng)
  while session.reply("retry").starts_with("Back to before ") { expect session.is_won_by_hints() }
}

const retry_offer = "Try again from your last slip? Type yes or no."
const goodbye = "The seahorses drift away. Goodbye!"

// The player slips with H, loses and hears the lesson.
fn taught_loser() -> Session {
  var session = forked_chain(:medium)
  for line in "h a e g yes".words() { _ = session.reply(line) }
  session
}

test "at the offer of another try, yes does what retry does, and no says goodbye" {
  var agreed = taught_loser(), retried = taught_loser(), declined = taught_loser()
  said = agreed.reply(each("yes", " Y "))
  expect said.starts_with("Back to before link H. You can force a win from here.\n")
  expect said == retried.reply("retry") and agreed.reply("c") == retried.reply("c")
  expect declined.reply(each("no", "N")) == goodbye and declined.is_finished()
}

test "other lines work there as they do at the offer of the lesson, but repeat the new question" {
  line = each("", "look", "help", "hint", "pass", "a", "a e", "maybe", "undo", "retry", "quit")
  var taught = taught_loser(), untaught = forked_chain(:medium)
  for link in "h a e g".words() { _ = untaught.reply(link) }
  expect taught.reply(line) == untaught.reply(line)
    .replace("Curious about the pairing behind it? Type yes or no.", retry_offer)
}

test "a replayed game offers its own lesson, and another try if it's lost again" {
  var session = taught_loser()
  for line in "yes h a e".words() { _ = session.reply(line) }
  expect session.reply("g").ends_with("Curious about the pairing behind it? Type yes or no.")
  expect session.reply("yes").ends_with("\n\n{retry_offer}")
}

test "another try is offered just when a lesson blames a player who lost" (
  scale: Scale,
  opener: Side,
  level: Level,
  seed: u32,
) {
  var session = dealt(scale, opener, level, seed), rng = random.new(u64(seed) + 1)
  has_lost = session.play_out(edit rng).contains("I win!")
  var incurious = copy session
  expect incurious.reply("no") == goodbye and incurious.is_finished()
  lesson = session.reply("yes")
  is_offered = has_lost and lesson.contains("You slipped")
  expect lesson.ends_with("leaves out.\n\n{if is_offered { retry_offer } else { goodbye }}")
  expect session.is_finished() == not is_offered
}

// A swim hint's verdict, and the move that it names.
data Hint { is_won: Bool, move: SwimOrPass }

fn Session.hint_told(edit self) -> Hint {
  :swimming(warmup) = copy @game.phase else panic("it's the player's swim")
  [_, told, _] = @reply("hint").lines() else panic("a hint has two lines, and then the prompt")
  for move in allowed_moves(warmup) {
    if told == "You can force a win. One way is {name_of(move)}." {
      return Hint { is_won: true, move }
    }

    advice = if move is :pass { "pass" } else { "swim {name_of(move)}" }
    if told == "Whatever you do, I can force a win. You might {advice}." {
      return Hint { is_won: false, move }
    }
  }

  panic("the hint doesn't say who can force a win, and name an allowed move: {told}")
}

fn Session.expect_models_verdict(edit self) {
  :swimming(warmup) = copy @game.phase else panic("it's the player's swim")
  hint = @hint_told()
  expect hint.is_won == can_force_favor(warmup, :player)
  if hint.is_won { expect can_force_favor(after(warmup, hint.move), :player) }
}

test "a swim hint says that the player can force a win just when they can, and its move keeps it" (
  scale: Scale,
  opener: Side,
  level: Level,
  seed: u32,
) {
  var session = dealt(scale, opener, level, seed), rng = random.new(u64(seed) + 1)
  for left in reverse 1..=scale.swims_each {
    if left <= 2 { session.expect_models_verdict() }
    _ = session.reply((session.random_choice(edit rng) else panic("there's a swim left")).line)
  }
}

// The model is slow there, so it judges only three games. The side that swims second seldom loses.
test "a swim hint's verdict is the model's on the first swim in the large meadow" {
  set_time_limit(120s)
  (opener, seed, is_won) =
    each((Side.player, 484, true), (Side.player, 1, false), (Side.computer, 42, true))
  var session = dealt(:large, opener, :perfect, u32(seed))
  expect session.hint_told().is_won == is_won
  session.expect_models_verdict()
}

// Whether retry would go back to before the move that this line makes.
fn Session.is_retried_after(self, line: Str) -> Bool {
  var session = copy self
  _ = session.reply(line) + session.reply("retry")
  session.turns.size == @turns.size
}

// The computer may slip, so a game that a move gives away needn't be lost by the next turn.
test "hint and retry agree about every swim, from the first in the large meadow on" (
  scale: Scale,
  opener: Side,
  level: Level,
  seed: u32,
) {
  var session = dealt(scale, opener, level, seed), rng = random.new(u64(seed) + 1)
  var hint = session.hint_told()
  for left in reverse 1..=scale.swims_each {
    expect not session.is_retried_after(name_of(hint.move).trim_prefix("a "))
    choice = session.random_choice(edit rng) else panic("there's a swim left")
    was_won = hint.is_won
    is_blamed = session.is_retried_after(choice.line)
    if is_blamed { expect was_won }

    said = session.reply(choice.line)
    if left > 1 { hint = session.hint_told() }
    is_won = if left > 1 { hint.is_won } else { said.contains("starts in your favor") }
    if was_won and not is_won { expect is_blamed }
  }
}
