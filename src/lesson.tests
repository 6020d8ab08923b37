import random
import ./duel { Level, Side }
import ./meadow { Scale }
import ./reader { letter, line_after, lines_seen, number, picture_in, seahorses_in }
import ./samples { forked_meadow }
import ./slow_chain_model { can_force_win, legal_links, links_that_win }
import ./warmup { Warmup }

fn lesson_after(links: [Int], level: Level = :perfect) -> Text {
  var rng = random.new(1)
  var duel = Duel.start(forked_meadow().reach(), :player, level, edit rng)
  for link in links { duel.play(link, edit rng) }
  teach([], forked_meadow(), duel)
}

const computers_lesson = `
  I linked D because a maximum matching could spare it, and paired up the rest:

      A ### B                 C
       \   / \               #
        \ /   \             #
        [D]--- E ### F --- G
        *                   \
       *                     \
      h                       J


         I

  Pairs: A#B C#G E#F
  Left out: I J. These answers never let the other side get there.
  You linked A, so I linked its partner B.
  You linked E, so I linked its partner F.
  You linked G, so I linked its partner C.
  That left you nobody within reach.

  You slipped at link 1, with H. The way to win was A, B, C, D, F, I or J.
  `

test "it shows the computer's pairing, its answers and the player's slip" {
  expect lesson_after([7, 0, 4, 6], :medium) == "\n{computers_lesson}\n\n{principle}"
}

test "a link that wins at once has a pairing of its own if the computer had none" {
  lesson = lesson_after([7])
  expect lesson.starts_with("\nI linked I because a maximum matching could spare it")
  expect lesson.contains("Pairs: A#B C#G D#E\nLeft out: F J.")
  expect lesson.contains("there.\nThat left you nobody within reach.\n\nYou slipped at link 1,")
}

test "a player who never slipped is shown a pairing of their own" {
  lesson = lesson_after([2, 9])
  expect lesson.contains(
    "I never followed a winning pairing. You could have used this one after C:"
  )
  expect lesson.contains("Pairs: A#B D#E F#G H#I\nLeft out: J.")
    and lesson.contains("Nobody slipped")
}

// A game at any size, in which the player now and then plays at random, and otherwise to win.
fn finished_game(scale: Scale, opener: Side, level: Level, seed: u32) -> (Meadow, Duel) {
  var rng = random.new(seed)
  meadow = Meadow.scatter(scale, edit rng)
  var duel = Duel.start(meadow.reach(), opener, level, edit rng)
  while rng.choice(duel.chain.choices()) is some(any_link) {
    best = rng.choice(links_that_win(duel.chain.reach, duel.chain.order)) else any_link
    duel.play(if rng.below(4) == 0 { any_link } else { best }, edit rng)
  }

  (meadow, duel)
}

fn expect_models_link_slips(meadow: Meadow, duel: Duel) {
  lesson = teach([], meadow, duel)
  var slip_count = 0
  for at, link in duel.chain.order {
    winning = links_that_win(duel.chain.reach, duel.chain.order[..at])
    if winning.is_empty() or winning.has(link) { continue }
    slip_count += 1
    who = if (at % 2 == 0) == (duel.opener is :player) { "You" } else { "I" }
    start = "{who} slipped at link {at + 1}, with {letter(link)}. The way to win was "
    expect line_after(lesson, start).map(rest => seahorses_in(rest)) == some(winning)
  }

  expect lesson.count("slipped at link") == slip_count
  expect lesson.contains("Nobody slipped") == (slip_count == 0)
}

test "each slip is put down to the side that made it, with the links that would have won" (
  scale: Scale,
  opener: Side,
  level: Level,
  seed: u32,
) {
  (meadow, duel) = finished_game(scale, opener, level, seed)
  expect_models_link_slips(meadow, duel)
}

// Cuts the lesson at each heading. The last part has the slips and the closing paragraph too.
fn pairings_told(lesson: Str) -> List<Text> {
  var parts = List<Text>()
  for paragraph in lesson.trim_prefix("\n").split_text("\n\n") {
    if ["I linked ", "Before the first ", "I never "].any(words => paragraph.starts_with(words)) {
      parts.push(paragraph)
    } else {
      parts[parts.size - 1].add("\n\n{paragraph}")
    }
  }

  parts
}

// How much of the chain there was at the moment that the lesson's first line names.
fn size_shown(lesson: Str, order: [Int]) -> Int {
  end = line_after(lesson, "I linked ")
    else line_after(
      lesson,
      "I never followed a winning pairing. You could have used this one after ",
    )
    else return 0
  (order.find(number(end[0])) else panic("it's in the chain")) + 1
}

fn pairs_listed(lesson: Str) -> List<(Int, Int)> {
  listed = line_after(lesson, "Pairs: ") else panic("it lists them")
  if listed == "none" { return [] }
  listed.words().map(pair => (number(pair[0]), number(pair[2])))
}

// The size of a maximum matching, by trying each line in and out.
fn most_pairs(lines: [(Int, Int)]) -> Int {
  (a, b) = lines.first() else return 0
  apart = lines.filter(((c, d)) => c != a and c != b and d != a and d != b)
  max(most_pairs(lines[1..]), 1 + most_pairs(apart))
}

fn expect_models_pairs(meadow: Meadow, duel: Duel) {
  lesson = teach([], meadow, duel)
  reach = meadow.reach()
  for part in pairings_told(lesson) {
    used = duel.chain.order[..size_shown(part, duel.chain.order)]
    is_computers_turn = (used.size % 2 == 0) == (duel.opener is :computer)
    expect part.contains("You could have used") == is_computers_turn
    expect part.contains("You could have used") == duel.plans.is_empty()
    expect not can_force_win(reach, used)
    expect part.contains("this one from the start:") == (used.is_empty() and is_computers_turn)
    expect part.contains("Before the first link,") == (used.is_empty() and not is_computers_turn)

    pairs = pairs_listed(part)
    lines = reach.lines.filter(((a, b)) => not used.has(a) and not used.has(b))
    expect pairs.all(pair => lines.has(pair)) and pairs.size == most_pairs(lines)
    expect lines_seen(picture_in(part), "###") == pairs

    // Each seahorse is used, paired or left out, and only one of those.
    left_out = seahorses_in(line_after(part, "Left out: ") else "")
    expect (used + left_out + pairs.flat_map(((a, b)) => [a, b])).sorted()
      == List.filled_by(reach.count, at => at)
    expect part.contains("Nobody was left out") == left_out.is_empty()

    // A maximum matching can spare the end, since counting it would allow no more pairs.
    if used.size > 0 {
      behind = used[..used.size - 1]
      with_end = reach.lines.filter(((a, b)) => not behind.has(a) and not behind.has(b))
      expect most_pairs(with_end) == pairs.size
    }
  }
}

test "the pairs that are listed and drawn are a maximum matching, and win for the side named" (
  scale: Scale,
  opener: Side,
  level: Level,
  seed: u32,
) {
  (meadow, duel) = finished_game(scale, opener, level, seed)
  expect_models_pairs(meadow, duel)
}

// Compares what a game's lesson says of each of the computer's answers with the model.
fn expect_models_answers(meadow: Meadow, duel: Duel) {
  lesson = teach([], meadow, duel)
  if lesson.contains("You could have used") { return }
  order = duel.chain.order
  parts = pairings_told(lesson)
  for index, part in parts {
    pairs = pairs_listed(part)
    var story = List<Text>(), has_strayed = false
    for at in size_shown(part, order)..order.size by 2 {
      (link, answer) = (order[at], order[at + 1])
      (a, b) = pairs.first_where(((a, b)) => a == link or b == link) else panic("it has a partner")
      partner = if a == link { b } else { a }
      winning = links_that_win(duel.chain.reach, order[..at + 1])
      expect winning.has(partner)
      has_strayed = not winning.has(answer)
      if has_strayed {
        story.push("You linked {letter(link)}, and I strayed from my pairing to {letter(answer)}.")
        break
      }

      if answer == partner {
        story.push("You linked {letter(link)}, so I linked its partner {letter(answer)}.")
      } else {
        expect duel.level is :perfect and legal_links(duel.chain.reach, order[..at + 2]).is_empty()
        story.push(
          "You linked {letter(link)}. Its partner {letter(partner)} would have won too,"
            + " but I won at once with {letter(answer)}."
        )
      }
    }

    has_won = index == parts.size - 1 and duel.winner() == :computer
    if has_won { story.push("That left you nobody within reach.") }
    told = part.lines().filter(line => line.starts_with("You linked") or line.starts_with("That"))
    expect told.join("\n") == story.join("\n")
    expect has_strayed == not has_won
    if duel.level is :perfect {
      expect has_won and story.size == (order.size - size_shown(part, order)) / 2 + 1
    }
  }
}

test "the computer's answers are told as they were played, and only a mistake is called straying" (
  scale: Scale,
  opener: Side,
  level: Level,
  seed: u32,
) {
  (meadow, duel) = finished_game(scale, opener, level, seed)
  expect_models_answers(meadow, duel)
}

// Drawn games seldom have a link that wins at once and isn't the partner. It takes a seahorse that
// the pairing leaves out, which a dealt herd always has.
test "at full strength it never strays, and each partner that it passes over would have won" {
  scale = each(Scale.all)
  var rng = random.new(1), passed_over = 0
  for _ in 0..100 {
    meadow = Warmup.deal(scale, :computer, edit rng).meadow
    var duel = Duel.start(meadow.reach(), :computer, :perfect, edit rng)
    while rng.choice(duel.chain.choices()) is some(link) { duel.play(link, edit rng) }
    expect_models_answers(meadow, duel)
    passed_over += teach([], meadow, duel).count("would have won too")
  }

  expect passed_over > 0
}

// The computer has a pairing just while the player can't force a win, so it takes one up whenever
// that becomes so. These are the sizes of the chain at those moments.
fn sizes_when_taken_up(duel: Duel) -> List<Int> {
  order = duel.chain.order
  var sizes = List<Int>(), was_lost = false
  for size in (if duel.opener is :player { 0 } else { 1 })..order.size + 1 by 2 {
    is_lost = not can_force_win(duel.chain.reach, order[..size])
    if is_lost and not was_lost { sizes.push(size) }
    was_lost = is_lost
  }

  sizes
}

test "the lesson tells every pairing that the computer took up, oldest first, as it then held it" (
  scale: Scale,
  opener: Side,
  seed: u32,
) {
  // Random links at easy give the most changes of fortune.
  var rng = random.new(seed)
  meadow = Meadow.scatter(scale, edit rng)
  for _ in 0..5 {
    var duel = Duel.start(meadow.reach(), opener, :easy, edit rng), held = Map<Int, Pairing>()
    loop {
      if duel.plans.last() is some(plan) and plan.since == duel.chain.order.size {
        held[plan.since] = plan.pairing
      }

      duel.play(rng.choice(duel.chain.choices()) else break, edit rng)
    }

    told = pairings_told(teach([], meadow, duel)).filter(part => not part.starts_with("I never"))
    expect told.map(part => size_shown(part, duel.chain.order)) == sizes_when_taken_up(duel)
    for part in told {
      pairing = held.get(size_shown(part, duel.chain.order)) else panic("it was taken up then")
      expect pairs_listed(part).all(((a, b)) => pairing.partner(a) == b)
    }
  }
}

// The player in `finished_game` mostly plays to win, so this one links at random throughout.
test "after a game of random links, the lesson is the model's, and tells each plan on record" (
  opener: Side,
  level: Level,
  seed: u32,
) {
  var rng = random.new(seed)
  meadow = Meadow.scatter(Scale.small, edit rng)
  var duel = Duel.start(meadow.reach(), opener, level, edit rng)
  while rng.choice(duel.chain.choices()) is some(link) { duel.play(link, edit rng) }
  expect_models_link_slips(meadow, duel)
  expect_models_pairs(meadow, duel)
  expect_models_answers(meadow, duel)

  parts = pairings_told(teach([], meadow, duel))
  for at, plan in duel.plans {
    expect size_shown(parts[at], duel.chain.order) == plan.since
    expect parts[at].contains("I strayed") == plan.has_strayed()
  }
}
