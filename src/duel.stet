// The chain as a game between the player and the computer.
import random { Rng }
import ./chain { Chain, Reach, is_legal, is_stuck, wins_at_once }
import ./pairing { Pairing, beats_mover, mover_wins, pairing_wins, partner_answers }
import ./verdict { Verdict, judge, winning_links }

pub type Side = player | computer

pub table Side.other(self) -> Side {
  :player   => :computer
  :computer => :player
}

// On a careless turn, the computer swims at random, or throws away a won chain if some link does.
pub table Level | careless_in_100: Int {
  easy          | 40
  medium        | 15
  perfect       | 0
}

// This draws a number even at full strength, and a seed's game depends on that.
pub fn Level.roll_careless(self, edit rng: Rng) -> Bool { rng.below(100) < @careless_in_100 }

// The computer took up this pairing when the chain had `since` seahorses, and answered each link
// with its partner until its departure, or else to this moment.
pub data Plan { pairing: Pairing, since: Size, departure: Departure? = none }

// The computer's link at this position in the chain wasn't the partner.
pub data Departure { at: Size, reason: Reason }

pub type Reason =
  | strayed      // On a careless turn, it gave the win away.
  | won_at_once  // At full strength, it saw a link that ended the game.

// Takes up a pairing as the chain stands, with the player to link.
fn Plan.new(pairing: Pairing, chain: Chain) -> Plan { Plan { pairing, since: chain.order.size } }

pub fn Plan.has_strayed(self) -> Bool { @departure?.reason == :strayed }

// Each of the computer's links in the plan's stretch is the partner of the link before it.
spec fn was_followed(plan: Plan, order: [Int]) -> Bool {
  until = plan.departure?.at else order.size
  plan.since <= until <= order.size and every at in plan.since + 1..until {
    if (at - plan.since) % 2 == 1 { plan.pairing.partner(order[at - 1]) == order[at] }
  }
}

// The plan's pairing was a winning one when it was taken up. It was only left on the computer's
// turn, for another link than the partner, and for the reason that's recorded.
spec fn was_sound(plan: Plan, level: Level, reach: Reach, order: [Int]) -> Bool {
  plan.since <= order.size
    and beats_mover(plan.pairing, reach, order[..plan.since])
    and if plan.departure is some(Departure { at, reason }) {
      plan.since < at < order.size
        and (at - plan.since) % 2 == 1
        and plan.pairing.partner(order[at - 1]) != order[at]
        and match reason {
          :strayed => level is not :perfect and mover_wins(reach, order[..at + 1])
          :won_at_once => level is :perfect and at == order.size - 1 and is_stuck(reach, order)
        }
    }
}

// The computer had taken up this plan when the chain had this many seahorses, and hadn't strayed.
spec fn was_held(plan: Plan, size: Int) -> Bool {
  plan.since <= size and if plan.departure is some(Departure { at, reason: :strayed }) { size < at }
}

// The computer still has the win that its latest plan gave it.
spec fn is_live(plans: [Plan]) -> Bool {
  plans.last() is some(latest) and latest.departure is not some(Departure { reason: :strayed, .. })
}

pub spec fn is_players_turn(opener: Side, size: Int) -> Bool {
  (size % 2 == 0) == (opener is :player)
}

pub spec fn starts_in_computers_favor(reach: Reach, opener: Side) -> Bool {
  mover_wins(reach, []) == (opener is :computer)
}

// Who can force a win of a chain that starts on these lines, with no more swims.
pub fn favored_side(reach: Reach, opener: Side) -> Side {
  claim (result is :computer) == starts_in_computers_favor(reach, opener)

  if judge(Chain(reach)) is :wins(_, _) { opener } else { opener.other() }
}

// The computer answers at once, so it's always the player's turn unless the computer is stuck.
pub type Duel {
  pub readonly chain: Chain,
  pub readonly opener: Side,
  pub readonly level: Level,
  pub readonly plans: List<Plan>,  // Every one that the computer has taken up, oldest first.
}
  claim is_players_turn(@opener, @chain.order.size) or is_stuck(@chain.reach, @chain.order)
  claim every plan in @plans {
    is_players_turn(@opener, plan.since) and was_followed(plan, @chain.order)
  }
  claim every plan in @plans { was_sound(plan, @level, @chain.reach, @chain.order) }
  // The computer strayed from each before it took up the next.
  claim every next in 1..@plans.size {
    @plans[next - 1].departure is some(Departure { at, reason: :strayed })
      and at < @plans[next].since
  }
  claim if is_live(@plans) { is_players_turn(@opener, @chain.order.size) }
  claim if @plans.last() is some(plan) and plan.departure is none {
    beats_mover(plan.pairing, @chain.reach, @chain.order)
  }
  claim if @level is :perfect and starts_in_computers_favor(@chain.reach, @opener) {
    is_live(@plans)
  }
  claim if @level is :perfect and not @plans.is_empty() { is_live(@plans) }
  // At any level, the computer holds a pairing whenever the player is lost.
  claim if is_players_turn(@opener, @chain.order.size)
      and not mover_wins(@chain.reach, @chain.order) {
        is_live(@plans)
      }
  // None is forgotten: each turn on which the player was lost has its pairing on record.
  claim every size in 0..@chain.order.size + 1 {
    if is_players_turn(@opener, size) and not mover_wins(@chain.reach, @chain.order[..size]) {
      @plans.any(plan => was_held(plan, size))
    }
  }

pub fn Duel.start(reach: Reach, opener: Side, level: Level, edit rng: Rng) -> Duel {
  claim result.chain.reach == reach and result.opener == opener and result.level == level
  claim result.chain.order.size <= if opener is :player { 0 } else { 1 }

  var chain = Chain(reach)
  plan = match opener {
    :computer => answer_afresh(edit chain, level, edit rng)
    :player => if judge(chain) is :loses(pairing) { Plan(pairing, chain) } else { none }
  }

  Duel { chain, opener, level, plans: if plan is some(first) { [first] } else { [] } }
}

// Whose link is at this position in the chain.
pub fn Duel.side_at(self, position: Int) -> Side {
  claim (result is :player) == is_players_turn(@opener, position)

  if position % 2 == 0 { @opener } else { @opener.other() }
}

pub fn Duel.winner(self) -> Side? {
  // The game ends just when the chain can't be extended, and whoever's turn it is then loses.
  claim (result is not none) == is_stuck(@chain.reach, @chain.order)
  claim if result is some(side) {
    (side is :computer) == is_players_turn(@opener, @chain.order.size)
  }

  // At full strength, the computer never loses a chain that starts in its favor.
  claim if @level is :perfect and starts_in_computers_favor(@chain.reach, @opener) {
    result != :player
  }

  // It never loses while it holds a pairing, and never wins without one to teach.
  claim if result is some(side) { (side is :computer) == is_live(@plans) }

  if @chain.choices().is_empty() { @side_at(@chain.order.size).other() } else { none }
}

// If any link would win at once, the chain has grown by the first of them.
spec fn takes_win_at_once(reach: Reach, before: [Int], after: [Int]) -> Bool {
  every last in 0..reach.count {
    if wins_at_once(reach, before, last) {
      after.size == before.size + 1 and is_stuck(reach, after) and after[before.size] <= last
    }
  }
}

// Adds the player's link, and the computer's answer if it has one.
pub fn Duel.play(edit self, link: Int, edit rng: Rng) {
  proved require is_legal(@chain.reach, @chain.order, link)
  claim (old @chain.order + [link]).is_prefix_of(@chain.order)
  claim @chain.order.size <= old @chain.order.size + 2
  claim @chain.reach == old @chain.reach and @opener == old @opener and @level == old @level

  // At full strength it takes any win that the player gives away, and keeps it.
  claim if @level is :perfect and mover_wins(@chain.reach, old @chain.order + [link]) {
    is_live(@plans)
  }

  claim if @level is :perfect and is_live(old @plans) {
    is_live(@plans) and @plans.size == old @plans.size
  }

  // At full strength, if any link wins at once, it answers with the first that does.
  claim if @level is :perfect {
    takes_win_at_once(@chain.reach, old @chain.order + [link], @chain.order)
  }

  // No plan is forgotten or rewritten, and a new one dates from now.
  claim @plans.size >= old @plans.size
  claim every at, plan in @plans {
    match (old @plans).get(at) {
      some(earlier) => plan.since == earlier.since
        and plan.pairing == earlier.pairing
        and (earlier.departure is none or plan.departure == earlier.departure)
      none => plan.since == @chain.order.size
    }
  }

  spec before = @chain.order
  @chain.add(link)
  if edit @plans.last() is some(plan) and plan.departure is none {
    proof partner_answers(plan.pairing, @chain.reach, before, link)
    partner = plan.pairing.partner(link) else panic("a winning pairing answers every link")

    // The partner would win and a careless link loses, so they differ.
    proof pairing_wins(plan.pairing, @chain.reach, @chain.order + [partner])
    plan.departure = answer_by_plan(edit @chain, partner, @level, edit rng)
  } else if answer_afresh(edit @chain, @level, edit rng) is some(new_plan) {
    @plans.push(new_plan)
  }
}

// Makes the computer's link while it has a plan. Returns its departure if that isn't the partner.
fn answer_by_plan(edit chain: Chain, partner: Int, level: Level, edit rng: Rng) -> Departure? {
  proved require is_legal(chain.reach, chain.order, partner)

  at = chain.order.size
  if link_to_win_at_once(chain, level) is some(last) and last != partner {
    chain.add(last)
    Departure { at, reason: :won_at_once }
  } else if careless_link(chain, level, edit rng) is some(mistake) {
    chain.add(mistake)
    Departure { at, reason: :strayed }
  } else {
    chain.add(partner)
    none
  }
}

// Makes the computer's link when it has no plan, unless it's stuck. Returns the plan to follow if
// that link wins.
fn answer_afresh(edit chain: Chain, level: Level, edit rng: Rng) -> Plan? {
  claim chain.reach == old chain.reach and (old chain.order).is_prefix_of(chain.order)
  claim chain.order.size == old chain.order.size + 1
    or (result is none and chain.order == old chain.order and is_stuck(chain.reach, chain.order))
  claim if result is some(plan) {
    plan.since == chain.order.size
      and plan.departure is none
      and beats_mover(plan.pairing, chain.reach, chain.order)
  }

  claim if level is :perfect and mover_wins(chain.reach, old chain.order) { result is not none }
  claim if result is none and chain.order != old chain.order {
    mover_wins(chain.reach, chain.order)
  }

  claim if level is :perfect and old chain.order.size > 0 {
    takes_win_at_once(chain.reach, old chain.order, chain.order)
  }

  :wins(link, pairing) = judge_at_level(chain, level) else {
    if trickiest_link(chain, edit rng) is some(best_hope) {
      chain.add(best_hope)
      proof pigeonhole_in_range(chain.order, seahorse => seahorse, 0, chain.reach.count)
    }

    return none
  }

  if careless_link(chain, level, edit rng) is some(mistake) {
    chain.add(mistake)
    return none
  }

  chain.add(link)
  Plan(pairing, chain)
}

// The same as `judge`, except that at full strength it names a link that wins at once if it can.
fn judge_at_level(chain: Chain, level: Level) -> Verdict {
  last = link_to_win_at_once(chain, level) else return judge(chain)
  :loses(pairing) = judge(chain.extended(last)) else panic("the player has no link")
  :wins(last, pairing)
}

// Only at full strength does the computer look for such a link. It needn't when it opens the chain,
// since everyone in a herd has a neighbor.
fn link_to_win_at_once(chain: Chain, level: Level) -> Int? {
  if level is :perfect and not chain.order.is_empty() { chain.finishing_link() } else { none }
}

// On a careless turn, picks a link that loses, if there is one.
fn careless_link(chain: Chain, level: Level, edit rng: Rng) -> Int? {
  claim if level is :perfect { result is none }
  claim if result is some(link) { mover_wins(chain.reach, chain.order + [link]) }

  if not level.roll_careless(edit rng) { return none }
  winning = winning_links(chain)
  rng.choice(chain.choices().filter(link => not winning.has(link)))
}

// In a lost chain, picks the link after which the player is likeliest to go wrong.
fn trickiest_link(chain: Chain, edit rng: Rng) -> Int? {
  claim (result is none) == chain.choices().is_empty()

  var links = chain.choices()
  rng.shuffle(edit links)
  links.min_by(link => {
    longer = chain.extended(link)
    F64(winning_links(longer).size) / F64(longer.choices().size)
  })
}

// The link at this position is one that the computer made while it held this plan.
pub spec fn is_answer_under(plan: Plan, order: [Int], at: Int) -> Bool {
  plan.since < at < order.size and (at - plan.since) % 2 == 1 and was_held(plan, at - 1)
}

// Whatever the computer linked there, the partner was a legal answer, and a winning one.
pub proof fn partner_would_win(duel: Duel, plan: Plan, at: Int) {
  require duel.plans.has(plan), is_answer_under(plan, duel.chain.order, at)
  decreases at

  spec reach = duel.chain.reach
  spec order = duel.chain.order
  claim plan.pairing.partner(order[at - 1]) is some(partner)
    and is_legal(reach, order[..at], partner)
    and beats_mover(plan.pairing, reach, order[..at] + [partner])
    and not mover_wins(reach, order[..at] + [partner])

  // The answer before this one was the partner, so the pairing still won when the player linked.
  if at > plan.since + 1 { partner_would_win(duel, plan, at - 2) }
  partner_answers(plan.pairing, reach, order[..at - 1], order[at - 1])
  if plan.pairing.partner(order[at - 1]) is some(partner) {
    pairing_wins(plan.pairing, reach, order[..at] + [partner])
  }
}
