import random
import ./duel { Level, Side }
import ./meadow { Scale }
import ./plain { can_force_win }
import ./samples { forked_meadow }

fn lesson_after(links: [Int]) -> Text {
  var rng = random.new(1)
  var duel = Duel.start(forked_meadow().reach(), :player, :perfect, edit rng)
  for link in links { duel.play(link, edit rng) }
  teach(forked_meadow(), duel)
}

const computers_lesson = `
  I linked D because a maximum matching could spare it, and paired up the rest:

      A ### B                 C
       \   / \               #
        \ /   \             #
        [D]--- E ### F --- G
        *                   \
       *                     \
      h                       J


         I

  Pairs: A#B C#G E#F
  Left out: I J. These answers never let the other side get there.
  You linked A, so I linked its partner B.
  You linked E, so I linked its partner F.
  You linked G, so I linked its partner C.
  That left you nobody within reach.

  You slipped at link 1, with H. The way to win was A, B, C, D, F, I or J.
  `

test "it shows the computer's pairing, its answers and the player's slip" {
  expect lesson_after([7, 0, 4, 6]) == "\n{computers_lesson}\n\n{principle}"
}

test "a player who never slipped is shown a pairing of their own" {
  lesson = lesson_after([2, 9])
  expect lesson.contains(
    "I never followed a winning pairing. You could have used this one after C:"
  )
  expect lesson.contains("Pairs: A#B D#E F#G H#I\nLeft out: J.")
    and lesson.contains("Nobody slipped")
}

// The size of a maximum matching, by trying each line in and out.
fn most_pairs(lines: [(Int, Int)]) -> Int {
  (a, b) = lines.first() else return 0
  apart = lines.filter(((c, d)) => c != a and c != b and d != a and d != b)
  max(most_pairs(lines[1..]), 1 + most_pairs(apart))
}

test "after any game, the pairs shown are a maximum matching, and the slips are the model's" (
  opener: Side,
  level: Level,
  seed: u32,
) {
  var rng = random.new(seed)
  meadow = Meadow.scatter(Scale.small, edit rng)
  reach = meadow.reach()
  var duel = Duel.start(reach, opener, level, edit rng)
  while rng.choice(duel.chain.choices()) is some(link) { duel.play(link, edit rng) }
  lesson = teach(meadow, duel)
  order = duel.chain.order
  for at in 0..order.size {
    is_slip = can_force_win(reach, order[..at]) and can_force_win(reach, order[..at + 1])
    expect lesson.contains("slipped at link {at + 1},") == is_slip
  }

  plan = duel.plan else return
  used = order[..plan.since]
  pairs = lesson.lines().first_where(line => line.starts_with("Pairs:")) else panic("it lists them")
  expect pairs.count("#")
    == most_pairs(reach.lines.filter(((a, b)) => not used.has(a) and not used.has(b)))
  expect lesson.contains("I strayed") == (plan.dropped_at is not none)
  for line in lesson.lines() {
    [_, _, link, "so", _, _, _, _, answer] = line.words().list() else continue
    expect pairs.contains("{link[..1]}#{answer[..1]}")
      or pairs.contains("{answer[..1]}#{link[..1]}")
  }
}
