// Works out who can force a win, by maximum matching. The matching only proposes a pairing, and
// nothing is concluded from it until `Pairing.beats` has accepted it.
import graph
import ./chain { Chain, Reach, is_legal }
import ./pairing { Pairing, beats_mover, mover_wins, pairing_wins }

// For the side that moves next. The pairing is the winner's.
pub type Verdict = wins(link: Int, Pairing) | loses(Pairing)

pub fn judge(chain: Chain) -> Verdict {
  claim (result is :wins(_, _)) == mover_wins(chain.reach, chain.order)
  claim match result {
    :wins(link, pairing) => is_legal(chain.reach, chain.order, link)
      and beats_mover(pairing, chain.reach, chain.order + [link])
    :loses(pairing) => beats_mover(pairing, chain.reach, chain.order)
  }

  if pairing_against_mover(chain) is some(pairing) { return :loses(pairing) }
  for link in chain.choices() {
    longer = chain.extended(link)
    if pairing_against_mover(longer) is some(pairing) {
      proof pigeonhole_in_range(longer.order, seahorse => seahorse, 0, chain.reach.count)
      return :wins(link, pairing)
    }
  }

  panic("a maximum matching always gives one side a winning pairing")
}

// Every link with which the mover can force a win, and no other.
pub spec fn are_winning_links(reach: Reach, order: [Int], links: [Int]) -> Bool {
  (every link in links { is_legal(reach, order, link) }) and every link in 0..reach.count {
    links.has(link) == (is_legal(reach, order, link) and not mover_wins(reach, order + [link]))
  }
}

pub fn winning_links(chain: Chain) -> List<Int> {
  claim are_winning_links(chain.reach, chain.order, result)

  var links = List<Int>()
  for link in 0..chain.reach.count {
    if chain.can_add(link) and judge(chain.extended(link)) is :loses(_) { links.push(link) }
  }

  links
}

// The mover could force a win before this link, and the other side could after it.
pub spec fn is_link_slip(reach: Reach, order: [Int], link: Int) -> Bool {
  mover_wins(reach, order) and mover_wins(reach, order + [link])
}

pub fn gives_away_win(chain: Chain, link: Int) -> Bool {
  proved require is_legal(chain.reach, chain.order, link)
  claim result == is_link_slip(chain.reach, chain.order, link)

  judge(chain) is :wins(_, _) and judge(chain.extended(link)) is :wins(_, _)
}

fn pairing_against_mover(chain: Chain) -> Pairing? {
  claim if result is some(pairing) { beats_mover(pairing, chain.reach, chain.order) }
  claim if result is not none { not mover_wins(chain.reach, chain.order) }

  pairing = propose(chain)
  if not pairing.beats(chain) { return none }
  proof pairing_wins(pairing, chain.reach, chain.order)
  pairing
}

// Pairs up as many unused seahorses as possible. That beats the mover just when counting the
// chain's end too would allow no more pairs, or before the first link, when nobody is left out.
//
// The groups are the Gallai-Edmonds decomposition: a seahorse is spare if some maximum matching
// leaves it out, and the gates are the others that are within reach of a spare one.
fn propose(chain: Chain) -> Pairing {
  in_play =
    among(chain.reach, seahorse => chain.is_free(seahorse) or chain.order.last() == seahorse)
  most = pair_count(in_play)
  is_spare = List.filled_by(in_play.count, seahorse => {
    pair_count(among(in_play, other => other != seahorse)) == most
  })

  var is_gate = List.filled(in_play.count, false)
  for (a, b) in in_play.lines {
    if is_spare[a] and not is_spare[b] { is_gate[b] = true }
    if is_spare[b] and not is_spare[a] { is_gate[a] = true }
  }

  parts = network(among(in_play, seahorse => not is_gate[seahorse])).graph.connected_components()
  Pairing {
    partners: maximum_matching(among(chain.reach, seahorse => chain.is_free(seahorse))),
    groups: List.filled_by(in_play.count, seahorse => {
      if is_gate[seahorse] { none } else { some(Int(parts.labels[seahorse])) }
    }),
  }
}

// Keeps the numbering, and drops the lines of the seahorses that are left out.
fn among(reach: Reach, is_kept: fn(Int) -> Bool) -> Reach {
  Reach { count: reach.count, lines: reach.lines.filter(((a, b)) => is_kept(a) and is_kept(b)) }
}

// The size of a maximum matching.
pub fn pair_count(reach: Reach) -> Int {
  maximum_matching(reach).count(partner => partner is not none) / 2
}

fn maximum_matching(reach: Reach) -> List<Int?> {
  network(reach).maximum_matching().map(partner => partner.map(seahorse => Int(seahorse)))
}

fn network(reach: Reach) -> graph.Network {
  graph.Network.undirected(reach.count, reach.lines) else panic("a line joins two seahorses")
}
