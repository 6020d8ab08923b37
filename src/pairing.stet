// Why a pairing wins the chain.
//
// Whoever holds the pairing answers each link with that seahorse's partner, and so is never stuck.
// That only needs the other side never to reach a seahorse without a partner. The groups are the
// evidence for that, in a form that's quick to check.
import ./chain { Chain, Reach, is_legal, is_unused }

// The meaning of a verdict, straight from the rules: whoever moves next can force a win if some
// legal link leaves the other side unable to.
pub spec fn mover_wins(reach: Reach, order: [Int]) -> Bool {
  decreases reach.count - order.size

  // A chain that has every seahorse is over.
  order.size < reach.count and any seahorse in 0..reach.count {
    is_legal(reach, order, seahorse) and not mover_wins(reach, order + [seahorse])
  }
}

// Each list has an item for every seahorse.
pub data Pairing {
  partners: List<Int?>,
  // A seahorse without a group is a gate, and the only way from one group to another is through a
  // gate. A loop of odd length that could be paired in several ways lies inside one group.
  groups: List<Int?>,
}

pub fn Pairing.partner(self, seahorse: Int) -> Int? { try @partners.get(seahorse) }

fn Pairing.group(self, seahorse: Int) -> Int? { try @groups.get(seahorse) }

// The seahorse's partner, if it has one, is a legal answer to it.
spec fn is_answerable(pairing: Pairing, reach: Reach, order: [Int], seahorse: Int) -> Bool {
  partner = pairing.partner(seahorse) else return true
  partner != seahorse
    and is_unused(reach, order, partner)
    and reach.joins(seahorse, partner)
    and pairing.partner(partner) == seahorse
}

spec fn is_paired_in_group(pairing: Pairing, seahorse: Int) -> Bool {
  partner = pairing.partner(seahorse) else return false
  pairing.group(partner) == pairing.group(seahorse)
}

// It's safe to leave the chain ending here: every link from it leads to a gate or stays in its
// group, and the rest of that group is paired among itself.
spec fn is_safe_end(pairing: Pairing, reach: Reach, order: [Int], end: Int) -> Bool {
  pairing.group(end) is not none and every other in 0..reach.count {
    if not order.has(other) and other != end and pairing.group(other) == pairing.group(end) {
      is_paired_in_group(pairing, other)
    }
  }
}

spec fn is_fenced(pairing: Pairing, reach: Reach, order: [Int], seahorse: Int) -> Bool {
  every other in 0..reach.count {
    if not order.has(other) and reach.joins(seahorse, other) {
      pairing.group(other) is none or pairing.group(other) == pairing.group(seahorse)
    }
  }
}

spec fn is_covered(pairing: Pairing, reach: Reach, order: [Int], seahorse: Int) -> Bool {
  is_answerable(pairing, reach, order, seahorse)
    and (order.size > 0 or is_paired_in_group(pairing, seahorse))
    and if pairing.group(seahorse) is none {
      pairing.partner(seahorse) is some(partner) and is_safe_end(pairing, reach, order, partner)
    } else {
      is_fenced(pairing, reach, order, seahorse)
    }
}

// The pairing beats whoever moves next.
pub spec fn beats_mover(pairing: Pairing, reach: Reach, order: [Int]) -> Bool {
  (every seahorse in 0..reach.count {
    if not order.has(seahorse) { is_covered(pairing, reach, order, seahorse) }
  })
    and (order.size == 0
      or is_safe_end(pairing, reach, order, order[order.size - 1])
        and is_fenced(pairing, reach, order, order[order.size - 1]))
}

// Whatever the mover links, its partner is a legal answer, and the same pairing still wins.
pub proof fn partner_answers(pairing: Pairing, reach: Reach, order: [Int], link: Int) {
  require beats_mover(pairing, reach, order), is_legal(reach, order, link)
  claim pairing.partner(link) is some(answer)
    and is_legal(reach, order + [link], answer)
    and beats_mover(pairing, reach, order + [link] + [answer])
}

pub proof fn pairing_wins(pairing: Pairing, reach: Reach, order: [Int]) {
  require beats_mover(pairing, reach, order), order.all_distinct(seahorse => seahorse)
  require every seahorse in order { 0 <= seahorse < reach.count }
  decreases reach.count - order.size
  claim not mover_wins(reach, order)

  prove every link in 0..reach.count {
    if order.size < reach.count and is_legal(reach, order, link) {
      mover_wins(reach, order + [link])
    }
  } by {
    // Answering with the partner leaves the same situation, two seahorses later.
    partner_answers(pairing, reach, order, link)
    if pairing.partner(link) is some(answer) {
      pigeonhole_in_range(order + [link] + [answer], seahorse => seahorse, 0, reach.count)
      pairing_wins(pairing, reach, order + [link] + [answer])
    }
  }
}

// Tests a pairing that came from a search which isn't proved.
pub fn Pairing.beats(self, chain: Chain) -> Bool {
  claim result == beats_mover(self, chain.reach, chain.order)

  for seahorse in 0..chain.reach.count {
    if chain.is_free(seahorse) and not @covers(chain, seahorse) { return false }
  }

  end = chain.order.last() else return true
  @can_end_at(chain, end) and @fences(chain, end)
}

fn Pairing.covers(self, chain: Chain, seahorse: Int) -> Bool {
  claim result == is_covered(self, chain.reach, chain.order, seahorse)

  is_gate = @group(seahorse) is none
  if not is_gate and not @fences(chain, seahorse) { return false }
  partner = @partner(seahorse) else return not is_gate and not chain.order.is_empty()
  if partner == seahorse or @partner(partner) != seahorse { return false }
  if not chain.is_free(partner) or not chain.reach.joins(seahorse, partner) { return false }
  if chain.order.is_empty() and @group(partner) != @group(seahorse) { return false }
  not is_gate or @can_end_at(chain, partner)
}

fn Pairing.can_end_at(self, chain: Chain, end: Int) -> Bool {
  claim result == is_safe_end(self, chain.reach, chain.order, end)

  group = @group(end) else return false
  for other in 0..chain.reach.count {
    if other == end or not chain.is_free(other) or @group(other) != group { continue }
    partner = @partner(other) else return false
    if @group(partner) != group { return false }
  }

  true
}

fn Pairing.fences(self, chain: Chain, seahorse: Int) -> Bool {
  claim result == is_fenced(self, chain.reach, chain.order, seahorse)

  for other in 0..chain.reach.count {
    if not chain.is_free(other) or not chain.reach.joins(seahorse, other) { continue }
    if @group(other) is some(group) and @group(seahorse) != group { return false }
  }

  true
}
