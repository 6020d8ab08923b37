import ./samples { sparse_reach }
import ./slow_chain_model { can_force_win, legal_links, links_that_win, links_that_win_at_once }

type Count = Int where 1 <= it <= 10

// Whether any way of playing on beats the computer.
fn can_be_beaten(duel: Duel, edit rng: Rng) -> Bool {
  if duel.winner() is some(side) { return side is :player }
  for link in legal_links(duel.chain.reach, duel.chain.order) {
    var next = duel
    next.play(link, edit rng)
    if can_be_beaten(next, edit rng) { return true }
  }

  false
}

test "at full strength, it can be beaten just when the chain starts in the player's favor" (
  count: Count,
  opener: Side,
  seed: u32,
) {
  var rng = random.new(seed)
  reach = sparse_reach(count, edit rng)
  duel = Duel.start(reach, opener, :perfect, edit rng)
  expect can_be_beaten(duel, edit rng) == (can_force_win(reach, []) == (opener is :player))
}

test "at full strength, it wins after the player's first mistake" (
  count: Count,
  opener: Side,
  seed: u32,
) {
  var rng = random.new(seed), has_erred = false
  reach = sparse_reach(count, edit rng)
  var duel = Duel.start(reach, opener, :perfect, edit rng)
  while rng.choice(legal_links(reach, duel.chain.order)) is some(link) {
    if can_force_win(reach, duel.chain.order + [link]) { has_erred = true }
    duel.play(link, edit rng)
  }

  if has_erred { expect duel.winner() == :computer }
}

// Tries every way for the player to go on.
fn expect_wins_taken_at_once(duel: Duel, edit rng: Rng) {
  (reach, order) = (duel.chain.reach, duel.chain.order)
  for link in legal_links(reach, order) {
    var next = duel
    next.play(link, edit rng)
    answer = next.chain.order.get(order.size + 1) else continue
    if links_that_win_at_once(reach, order + [link]).first() is some(last) {
      expect answer == last and next.winner() == :computer
      if duel.plans.last() is some(plan) and plan.pairing.partner(link) != last {
        expect next.plans[0].departure == Departure { at: order.size + 1, reason: :won_at_once }
      } else {
        expect next.plans[0].departure is none
      }
    } else if duel.plans.last() is some(plan) {
      expect plan.pairing.partner(link) == answer
    } else if links_that_win(reach, order + [link]).first() is some(first) {
      expect answer == first
    }

    expect_wins_taken_at_once(next, edit rng)
  }
}

test "at full strength, it takes the first link that wins at once, and looks no further ahead" (
  count: Count,
  opener: Side,
  seed: u32,
) {
  var rng = random.new(seed)
  duel = Duel.start(sparse_reach(count, edit rng), opener, :perfect, edit rng)
  expect_wins_taken_at_once(duel, edit rng)
}

// The computer wins by answering 0 with 1, and loses by answering with 2.
fn losses_in_200_games(level: Level) -> Int {
  reach = Reach { count: 4, lines: [(0, 1), (0, 2), (2, 3)] }
  var rng = random.new(1), losses = 0
  for _ in 0..200 {
    var duel = Duel.start(reach, :player, level, edit rng)
    duel.play(0, edit rng)
    if duel.winner() is none {
      expect duel.plans.map(plan => plan.departure) == [some(Departure { at: 1, reason: :strayed })]
      duel.play(3, edit rng)
    }

    if duel.winner() == :player { losses += 1 }
  }

  losses
}

test "the lower levels throw away a won chain about as often as they say" {
  expect 60 <= losses_in_200_games(:easy) <= 100
  expect 15 <= losses_in_200_games(:medium) <= 45
  expect losses_in_200_games(:perfect) == 0
}

test "in a lost chain, it leaves the player a way to go wrong" (seed: u32) {
  // Only the middle of this row of four gives the player a choice.
  var rng = random.new(seed)
  row = Reach { count: 4, lines: [(0, 1), (1, 2), (2, 3)] }
  expect Duel.start(row, :computer, :perfect, edit rng).chain.order[0] is 1 | 2
}

fn share_of_winning_replies(reach: Reach, order: [Int]) -> F64 {
  F64(links_that_win(reach, order).size) / F64(legal_links(reach, order).size)
}

test "in a lost chain, it leaves the smallest share of winning replies" (
  count: Count,
  level: Level,
  seed: u32,
) {
  var rng = random.new(seed)
  reach = sparse_reach(count, edit rng)
  var duel = Duel.start(reach, :player, level, edit rng)
  while rng.choice(links_that_win(reach, duel.chain.order)) is some(link) {
    lost = duel.chain.order + [link]
    duel.play(link, edit rng)
    for other in legal_links(reach, lost) {
      expect share_of_winning_replies(reach, duel.chain.order)
        <= share_of_winning_replies(reach, lost + [other])
    }
  }
}
