import random { Rng }
import ./samples { random_reach, sparse_reach }
import ./slow_chain_model { can_force_win, legal_links, numbered_reach }

fn expect_right_verdict(chain: Chain) {
  expect (judge(chain) is :wins(_, _)) == can_force_win(chain.reach, chain.order)
}

fn ring(count: Size) -> Reach {
  Reach { count, lines: List.filled_by(count, at => (at, (at + 1) % count)) }
}

test "the opener wins a ring just when its length is odd" {
  count = Size(each(3..12))
  expect (judge(Chain(ring(count))) is :wins(_, _)) == (count % 2 == 1)
}

test "an odd loop has to be walked the long way round" {
  // A stem 0 1 2 leads to the loop 2 3 4 5 6, and 7 hangs from 3. Going on by 3 loses to 7, but
  // going on by 6 reaches 3 on the other side's turn.
  lines: List<(Int, Int)> = [(0, 1), (1, 2), (2, 3), (3, 4), (4, 5), (5, 6), (6, 2), (3, 7)]
  start = Chain(Reach { count: 8, lines }).extended(0)
  expect winning_links(start) == [1]
  expect winning_links(start.extended(1).extended(2)) == [6]
}

test "the opener wins three triangles that hang from one seahorse" {
  var lines = List<(Int, Int)>()
  for a in [1, 4, 7] { lines += [(0, a), (a, a + 1), (a + 1, a + 2), (a + 2, a)] }
  expect winning_links(Chain(Reach { count: 10, lines })) == [1, 2, 3, 4, 5, 6, 7, 8, 9]
}

test "every set of lines among up to six seahorses is judged as the model judges it" {
  set_time_limit(120s)
  for count in 0..=6 {
    for number in 0..(1 << (count * (count - 1) / 2)) {
      start = Chain(numbered_reach(count, number))
      expect_right_verdict(start)

      // The other openings are this one with the seahorses renumbered.
      if count > 0 { expect_right_verdict(start.extended(0)) }
    }
  }
}

type Count = Int where 1 <= it <= 14

test "the winning links are the model's, all along a random chain" (count: Count, seed: u32) {
  var rng = random.new(seed)
  reach = sparse_reach(count, edit rng)
  var chain = Chain(reach)
  loop {
    links = legal_links(reach, chain.order)
    expect_right_verdict(chain)
    expect winning_links(chain)
      == links.filter(link => not can_force_win(reach, chain.order + [link]))
    chain.add(rng.choice(links) else break)
  }
}

// A verdict is proved to be right, so these need no model. They look for a position that has none.
type LargeCount = Int where 15 <= it <= 20

fn judge_along_a_chain(reach: Reach, edit rng: Rng) {
  var chain = Chain(reach)
  loop {
    // `winning_links` judges each position that's one link further on.
    expect (judge(chain) is :loses(_)) == winning_links(chain).is_empty()
    chain.add(rng.choice(chain.choices()) else break)
  }
}

test "there's a verdict for any lines among up to 20 seahorses, sparse or dense" (
  count: LargeCount,
  seed: u32,
) {
  var rng = random.new(seed)
  reach = random_reach(count, count / 2 + rng.below(3 * count), edit rng)
  judge_along_a_chain(reach, edit rng)
}

// Each detour adds an even number of seahorses between two earlier ones, which makes odd loops
// inside odd loops. Those are the hard case for a matching, and random lines seldom nest deeply.
test "there's a verdict where odd loops nest, and tails hang from them" (
  count: LargeCount,
  seed: u32,
) {
  var rng = random.new(seed), lines = List<(Int, Int)>(), size = 1
  while size < count {
    added = min(1 + rng.below(4), count - size)
    lines.push((rng.below(size), size))
    for at in size + 1..size + added { lines.push((at - 1, at)) }
    if added % 2 == 0 { lines.push((size + added - 1, rng.below(size))) }
    size += added
  }

  var numbers = List.filled_by(count, at => at)
  rng.shuffle(edit numbers)
  renumbered = lines.map(((a, b)) => (numbers[a], numbers[b]))
  judge_along_a_chain(Reach { count, lines: renumbered }, edit rng)
}

// A wrong gate only rarely leaves a position without a verdict, so the tests above can miss one.
// But the lines alone decide who is a gate, and that can be checked in every position.
test "the gates and the number of pairs don't depend on how the seahorses are numbered" (
  count: LargeCount,
  seed: u32,
) {
  var rng = random.new(seed)
  reach = random_reach(count, count / 2 + rng.below(count), edit rng)
  end = rng.below(count)
  gates = propose(Chain(reach).extended(end)).groups.map(group => group is none)
  var numbers = List.filled_by(count, at => at)
  for _ in 0..20 {
    rng.shuffle(edit numbers)
    renumbered = Reach { count, lines: reach.lines.map(((a, b)) => (numbers[a], numbers[b])) }
    groups = propose(Chain(renumbered).extended(numbers[end])).groups
    expect numbers.map(number => groups[number] is none) == gates
    expect pair_count(renumbered) == pair_count(reach)
  }
}
