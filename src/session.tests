// The flow of a game. The helpers at the top also serve the tests in session/.
import random
import ./meadow { Direction, Scale, Spot }
import ./reader {
  letter, line_after, lines_seen, name_of, number, on_compass, picture_in, seahorses_in, swims_told,
}
import ./samples { forked_meadow }
import ./slow_chain_model { can_force_win, legal_links, links_that_win }
import ./slow_swim_model { after, allowed_moves }

// Starting a game

// A game as main deals it, with the position before any swim and the generator as it was then.
pub data Deal { session: Session, opening_words: Text, warmup: Warmup, rng: Rng }

pub fn deal(scale: Scale, opener: Side, level: Level, seed: u32) -> Deal {
  var rng = random.new(seed)
  warmup = Warmup.deal(scale, opener, edit rng)
  var session = Session.start(warmup, level, rng)
  opening_words = session.take_output().join("\n")
  Deal { session, opening_words, warmup, rng }
}

fn dealt(scale: Scale, opener: Side, level: Level, seed: u32) -> Session {
  deal(scale, opener, level, seed).session
}

fn player_first() -> Session {
  var session = Session.start(Warmup(forked_meadow(), :player), :perfect, random.new(1))
  _ = session.take_output()
  session
}

// Both sides pass every time, so the chain is to start in the meadow as it is.
fn without_swims(meadow: Meadow, opener: Side) -> Warmup {
  var warmup = Warmup(meadow, opener)
  while warmup.turn() is not none { warmup = after(warmup, :pass) }
  warmup
}

// The player opens the chain in the sample meadow, with no swims. Opening with H loses at once at
// full strength, and three rounds later at medium.
fn forked_chain(level: Level = :perfect) -> Session {
  var session = Session.start(without_swims(forked_meadow(), :player), level, random.new(1))
  _ = session.take_output()
  session
}

// Playing it

fn Session.reply(edit self, line: Str) -> Text {
  @hear(line)
  @take_output().join("\n")
}

// A legal move as it's typed, and as the game should name it.
data Choice { line: Text, name: Text }

fn Session.random_choice(self, edit rng: Rng) -> Choice? {
  if @game.phase is :linking(duel) {
    link = letter(try rng.choice(legal_links(duel.chain.reach, duel.chain.order)))
    return Choice { line: link, name: "link {link}" }
  }

  :swimming(warmup) = @game.phase else return none
  move = try rng.choice(allowed_moves(warmup))
  Choice { line: name_of(move).trim_prefix("a "), name: name_of(move) }
}

// Plays at random to the end of the chain, and returns what was said.
fn Session.play_out(edit self, edit rng: Rng) -> Text {
  var said = ""
  while @random_choice(edit rng) is some(choice) { said.add("{@reply(choice.line)}\n") }
  said
}

// A swim hint's verdict, and the move that it names.
data Hint { is_won: Bool, move: SwimOrPass }

// Asks for a swim hint, checks the aim that it gives, and reads the rest.
fn Session.hint_told(edit self) -> Hint {
  :swimming(warmup) = copy @game.phase else panic("it's the player's swim")
  [aim, told, _] = @reply("hint").lines() else panic("a hint has two lines, and then the prompt")
  expect aim.starts_with(match warmup.opener {
    :player => "You open, so you want a herd that can't all be paired up"
    :computer => "I open, so you want a herd that can all be paired up"
  })

  for move in allowed_moves(warmup) {
    if told == "You can force a win. One way is {name_of(move)}." {
      return Hint { is_won: true, move }
    }

    advice = if move is :pass { "pass" } else { "swim {name_of(move)}" }
    if told == "Whatever you do, I can force a win. You might {advice}." {
      return Hint { is_won: false, move }
    }
  }

  panic("the hint doesn't say who can force a win, and name an allowed move: {told}")
}

// Any stage

test "whatever is typed gets a reply" (opener: Side, level: Level, seed: u32, noise: List<Text>) {
  game = deal(:small, opener, level, seed)
  var session = game.session, rng = copy game.rng
  for junk in noise {
    for _ in 0..20 {
      seahorse = letter(rng.below(11))
      lines = [
        junk,
        seahorse,
        seahorse,
        "{seahorse} e",
        "{seahorse} nw",
        "pass",
        "help",
        "look",
        "hint",
        "undo",
        "retry",
      ]
      if session.is_finished() { return }
      expect not session.reply(lines[rng.below(lines.size)]).is_empty()
    }
  }
}

test "look, help and quit work at every stage of a game" {
  var session = Session.start(Warmup(forked_meadow(), :player), :perfect, random.new(1))
  var said = session.take_output().join("\n")
  for line in "pass pass {"a b c d e f g h i j ".repeat(5)}".words() {
    prompt = said.lines().last() else panic("it always asks")
    shown = session.reply("look")
    expect not picture_in(shown).is_blank() and said.ends_with(shown)
    expect session.reply("help") == "{wording.help}\n{prompt}"
    var leaving = copy session
    expect leaving.reply("quit") == "The seahorses drift away. Goodbye!" and leaving.is_finished()

    // Only a move that's taken draws a new picture.
    answer = session.reply(line)
    if answer.starts_with("You ") { said = answer }
  }

  expect session.game.phase is :offering_lesson(_)
}

// The swims

test "a refused swim says why, and asks again" {
  (line, reason) = each(
    ("a nw", "That's outside the meadow."),
    ("a e", "Another seahorse is there."),
    ("f ne", "That would split the herd."),
    ("a", "I need a seahorse's letter and one of e, se, sw, w, nw and ne."),
  )
  var session = player_first()
  expect session.reply(line) == "{reason}\nYour swim (2 left). Type one like \"B ne\", or pass."
}

test "a swim is answered, and that seahorse then rests" {
  var session = player_first()
  expect session.reply("c w").starts_with("You swim C west.\nI swim ")
  expect session.reply("c e").starts_with("That seahorse has had its swim.\nYour swim (1 left).")
}

test "any swim can be typed in the game's own words, in either case, with the short form's effect" {
  (seahorse, direction) = (each(0..10), each(Direction.all))
  words = move_name(:swim(:swim(seahorse, direction)))
  var in_full = if each(true, false) { player_first() } else { forked_chain() }
  var in_short = copy in_full
  expect in_full.reply(each(words, words.lower_ascii(), words.upper_ascii()))
    == in_short.reply("{letter(seahorse)} {direction.name}")
  expect in_full.game.phase == in_short.game.phase
}

// All that a player knows of the swims, from the first picture and the words since.
type Onlooker { scale: Scale, spots: List<Spot>, resting: List<Int> = [], turns: List<Side> = [] }

fn Onlooker.listen(edit self, said: Str) {
  for (side, move) in swims_told(said) {
    @turns.push(side)
    :swim(seahorse, direction) = move else continue
    way = on_compass(direction)
    from = @spots[seahorse]
    @spots[seahorse] = Spot { row: from.row + way.rows, column: from.column + way.columns }
    @resting.push(seahorse)
  }
}

fn Onlooker.meadow(self) -> Meadow {
  Meadow.of(@scale, @spots) else panic("the swims that were told leave one whole herd")
}

test "the swims are made just as they're told, and the verdict after them is the model's" (
  scale: Scale,
  opener: Side,
  level: Level,
  seed: u32,
) {
  game = deal(scale, opener, level, seed)
  var session = game.session, said = game.opening_words, rng = copy game.rng
  var seen = Onlooker { scale, spots: game.warmup.meadow.spots }
  for left in reverse 1..=scale.swims_each {
    seen.listen(said)
    expect said.contains(picture.of_meadow(seen.meadow())) and not said.contains("starts in")
    prompt = line_after(said, "Your swim ({left} left).") else panic("it's the player's swim")
    expect seahorses_in(prompt) == seen.resting.sorted()
    if session.hint_told().move is :swim(seahorse, direction) and rng.below(3) > 0 {
      way = on_compass(direction)
      said = session.reply("{letter(seahorse)} {way.name}")
      expect said.starts_with("You swim {letter(seahorse)} {way.word}.\n")
    } else {
      said = session.reply("pass")
      expect said.starts_with("You pass.\n")
    }
  }

  seen.listen(said)
  expect session.game.meadow == seen.meadow()
  expect seen.turns.size == 2 * scale.swims_each and seen.turns[0] == opener
  expect seen.turns.chunks_by(side => side).size == seen.turns.size
  is_players = can_force_win(seen.meadow().reach(), []) == (opener is :player)
  expect said.contains("starts in your favor") == is_players
  expect said.contains("starts in my favor") == not is_players
  expect said.contains("I open with") == (opener is :computer)
}

// The chain

test "a refused link says why, and asks again" {
  (line, reason) = each(
    ("g", "G is already in the chain."),
    ("a", "A is out of reach."),
    ("pass", "The swims are over."),
    ("z", "I need a seahorse's letter, or help."),
  )
  var session = forked_chain()
  expect session.reply("c").starts_with("You link C.\nI link G.\n")
  expect session.reply(line) == "{reason}\nYour link. Within reach: F J"
}

test "whoever cannot extend the chain loses" {
  var won = forked_chain(), lost = forked_chain(:medium)
  _ = won.reply("c")
  expect won.reply("j").contains("Chain: C-G-J\nI cannot extend the chain. You win!")
  _ = lost.reply("h") + lost.reply("a")
  expect lost.reply("e").contains("Chain: H-D-A-B-E-F\nYour link.")
  expect lost.reply("g").contains("You cannot extend the chain. I win!")
}

// The player in these games knows the chain only from what's said.
test "every prompt, hint, refusal and result of a chain is the model's" (
  scale: Scale,
  opener: Side,
  level: Level,
  seed: u32,
) {
  var rng = random.new(seed), order = List<Int>()
  meadow = Meadow.scatter(scale, edit rng)
  reach = meadow.reach()
  var session = Session.start(without_swims(meadow, opener), level, rng)
  var said = session.take_output().join("\n")
  loop {
    if (line_after(said, "I open with ") else line_after(said, "I link ")) is some(answer) {
      expect legal_links(reach, order).has(number(answer[0]))
      order.push(number(answer[0]))
    }

    expect (line_after(said, "Chain: ") else "") == order.map(link => letter(link)).join("-")
    expect lines_seen(picture_in(said), "***").size == max(order.size - 1, 0)
    legal = legal_links(reach, order)
    if legal.is_empty() { break }
    prompt = if order.is_empty() {
      "Open the chain with any seahorse."
    } else {
      "Your link. Within reach: {legal.map(link => letter(link)).join(" ")}"
    }

    expect said.ends_with("\n{prompt}") and not said.contains("win!")
    winning = links_that_win(reach, order)
    hint = session.reply("hint")
    expect seahorses_in(line_after(hint, "You can force a win with ") else "") == winning
    expect hint.starts_with("Whatever you link, I can force a win.") == winning.is_empty()
    for link in 0..reach.count {
      if legal.has(link) { continue }
      reason = if order.has(link) { "already in the chain" } else { "out of reach" }
      expect session.reply(letter(link)) == "{letter(link)} is {reason}.\n{prompt}"
    }

    link = legal[rng.below(legal.size)]
    order.push(link)
    said = session.reply(letter(link))
    expect said.starts_with("You link {letter(link)}.\n")
  }

  is_player_stuck = (order.size % 2 == 0) == (opener is :player)
  expect said.contains("You cannot extend the chain. I win!") == is_player_stuck
  expect said.contains("I cannot extend the chain. You win!") == not is_player_stuck
  :offering_lesson(duel) = copy session.game.phase else panic("the game is over")
  expect duel.chain.order == order
  expect session.reply("yes").starts_with(lesson.teach([], meadow, duel))
}
