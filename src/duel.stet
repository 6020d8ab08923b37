// The chain as a game between the player and the computer.
import random { Rng }
import ./chain { Chain, Reach, is_legal, is_stuck, wins_at_once }
import ./pairing { Pairing, beats_mover, mover_wins, pairing_wins, partner_answers }
import ./verdict { judge, winning_links }

pub type Side = player | computer

pub table Side.other(self) -> Side {
  :player   => :computer
  :computer => :player
}

// On a careless turn, the computer swims at random, or throws away a won chain if some link does.
pub table Level | careless_in_100: Int {
  easy          | 40
  medium        | 15
  perfect       | 0
}

// This draws a number even at full strength, and a seed's game depends on that.
pub fn Level.roll_careless(self, edit rng: Rng) -> Bool { rng.below(100) < @careless_in_100 }

// The computer took up this pairing when the chain had `since` seahorses, and followed it until it
// had `dropped_at`, or else to this moment. A link that wins at once doesn't drop the plan, though
// at full strength it needn't be the partner.
pub data Plan { pairing: Pairing, since: Size, dropped_at: Size? = none }

// The computer is at full strength, and the chain can't be extended.
spec fn is_finished_off(level: Level, reach: Reach, order: [Int]) -> Bool {
  level is :perfect and is_stuck(reach, order)
}

// Each of the computer's links in the plan's stretch is the partner of the link before it, but for
// one that ends the game at full strength.
spec fn was_followed(plan: Plan, level: Level, reach: Reach, order: [Int]) -> Bool {
  until = plan.dropped_at else order.size
  plan.since <= until <= order.size and every at in plan.since + 1..until {
    if (at - plan.since) % 2 == 1 {
      plan.pairing.partner(order[at - 1]) == order[at]
        or (at == order.size - 1 and is_finished_off(level, reach, order))
    }
  }
}

// The plan's pairing was a winning one when it was taken up, and was only left on the computer's
// turn, for another link than the partner, after which the player could force a win.
spec fn was_sound(plan: Plan, reach: Reach, order: [Int]) -> Bool {
  plan.since <= order.size
    and beats_mover(plan.pairing, reach, order[..plan.since])
    and if plan.dropped_at is some(at) {
      plan.since < at < order.size
        and (at - plan.since) % 2 == 1
        and plan.pairing.partner(order[at - 1]) != order[at]
        and mover_wins(reach, order[..at + 1])
    }
}

// The computer held this plan when the chain had this many seahorses.
spec fn was_held(plan: Plan, size: Int) -> Bool {
  plan.since <= size and if plan.dropped_at is some(at) { size < at }
}

spec fn is_live(plans: [Plan]) -> Bool {
  plans.last() is some(latest) and latest.dropped_at is none
}

pub spec fn is_players_turn(opener: Side, size: Int) -> Bool {
  (size % 2 == 0) == (opener is :player)
}

pub spec fn starts_in_computers_favor(reach: Reach, opener: Side) -> Bool {
  mover_wins(reach, []) == (opener is :computer)
}

// Who can force a win of a chain that starts on these lines, with no more swims.
pub fn favored_side(reach: Reach, opener: Side) -> Side {
  claim (result is :computer) == starts_in_computers_favor(reach, opener)

  if judge(Chain(reach)) is :wins(_, _) { opener } else { opener.other() }
}

// The computer answers at once, so it's always the player's turn unless the computer is stuck.
pub type Duel {
  pub readonly chain: Chain,
  pub readonly opener: Side,
  pub readonly level: Level,
  pub readonly plans: List<Plan>,  // Every one that the computer has taken up, oldest first.
}
  claim is_players_turn(@opener, @chain.order.size) or is_stuck(@chain.reach, @chain.order)
  claim every plan in @plans {
    is_players_turn(@opener, plan.since) and was_followed(plan, @level, @chain.reach, @chain.order)
  }
  claim every plan in @plans { was_sound(plan, @chain.reach, @chain.order) }
  // Each was dropped before the next was taken up.
  claim every next in 1..@plans.size {
    @plans[next - 1].dropped_at is some(at) and at < @plans[next].since
  }
  claim if @plans.last() is some(plan) and plan.dropped_at is none {
    is_players_turn(@opener, @chain.order.size)
      and (beats_mover(plan.pairing, @chain.reach, @chain.order)
        or is_finished_off(@level, @chain.reach, @chain.order))
  }
  claim if @level is :perfect and starts_in_computers_favor(@chain.reach, @opener) {
    is_live(@plans)
  }
  claim if @level is :perfect and not @plans.is_empty() { is_live(@plans) }
  // At any level, the computer holds a pairing whenever the player is lost.
  claim if is_players_turn(@opener, @chain.order.size)
      and not mover_wins(@chain.reach, @chain.order) {
        is_live(@plans)
      }
  // None is forgotten: each turn on which the player was lost has its pairing on record.
  claim every size in 0..@chain.order.size + 1 {
    if is_players_turn(@opener, size) and not mover_wins(@chain.reach, @chain.order[..size]) {
      @plans.any(plan => was_held(plan, size))
    }
  }

pub fn Duel.start(reach: Reach, opener: Side, level: Level, edit rng: Rng) -> Duel {
  claim result.chain.reach == reach and result.opener == opener and result.level == level
  claim result.chain.order.size <= if opener is :player { 0 } else { 1 }

  var chain = Chain(reach)
  plan: Plan? = match opener {
    :computer => answer_afresh(edit chain, level, edit rng)
    :player => if judge(chain) is :loses(pairing) { Plan { pairing, since: 0 } } else { none }
  }

  Duel { chain, opener, level, plans: if plan is some(first) { [first] } else { [] } }
}

// Whose link is at this position in the chain.
pub fn Duel.side_at(self, position: Int) -> Side {
  claim (result is :player) == is_players_turn(@opener, position)

  if position % 2 == 0 { @opener } else { @opener.other() }
}

pub fn Duel.winner(self) -> Side? {
  // The game ends just when the chain can't be extended, and whoever's turn it is then loses.
  claim (result is not none) == is_stuck(@chain.reach, @chain.order)
  claim if result is some(side) {
    (side is :computer) == is_players_turn(@opener, @chain.order.size)
  }

  // At full strength, the computer never loses a chain that starts in its favor.
  claim if @level is :perfect and starts_in_computers_favor(@chain.reach, @opener) {
    result != :player
  }

  // It never loses while it holds a pairing, and never wins without one to teach.
  claim if result is some(side) { (side is :computer) == is_live(@plans) }

  if @chain.choices().is_empty() { @side_at(@chain.order.size).other() } else { none }
}

// Adds the player's link, and the computer's answer if it has one.
pub fn Duel.play(edit self, link: Int, edit rng: Rng) {
  proved require is_legal(@chain.reach, @chain.order, link)
  claim (old @chain.order + [link]).is_prefix_of(@chain.order)
  claim @chain.order.size <= old @chain.order.size + 2
  claim @chain.reach == old @chain.reach and @opener == old @opener and @level == old @level

  // At full strength it takes any win that the player gives away, and keeps it.
  claim if @level is :perfect and mover_wins(@chain.reach, old @chain.order + [link]) {
    is_live(@plans)
  }

  claim if @level is :perfect and is_live(old @plans) { @plans == old @plans }

  // At full strength, if any link wins at once, it answers with the first that does.
  claim every last in 0..@chain.reach.count {
    if @level is :perfect and wins_at_once(@chain.reach, old @chain.order + [link], last) {
      @chain.order.size == old @chain.order.size + 2
        and is_stuck(@chain.reach, @chain.order)
        and @chain.order[@chain.order.size - 1] <= last
    }
  }

  // No plan is forgotten or rewritten, and a new one dates from now.
  claim @plans.size >= old @plans.size
  claim every at, plan in @plans {
    match (old @plans).get(at) {
      some(earlier) => plan.since == earlier.since and plan.pairing == earlier.pairing
      none => plan.since == @chain.order.size
    }
  }

  spec before = @chain.order
  @chain.add(link)
  if @level is :perfect and @chain.finishing_link() is some(last) {
    @chain.add(last)

    // A plan that it holds ends here. Without one, the lesson needs a pairing for this link.
    if @plans.is_empty() {
      :loses(pairing) = judge(@chain) else panic("the player has no link")
      @plans.push(Plan { pairing, since: @chain.order.size })
    }
  } else if edit @plans.last() is some(plan) and plan.dropped_at is none {
    proof partner_answers(plan.pairing, @chain.reach, before, link)
    if careless_link(@chain, @level, edit rng) is some(mistake) {
      // The partner would have won and the mistake loses, so they differ.
      proof if plan.pairing.partner(link) is some(answer) {
        pairing_wins(plan.pairing, @chain.reach, @chain.order + [answer])
      }

      plan.dropped_at = @chain.order.size
      @chain.add(mistake)
    } else {
      @chain.add(plan.pairing.partner(link) else panic("a winning pairing answers every link"))
    }
  } else if answer_afresh(edit @chain, @level, edit rng) is some(new_plan) {
    @plans.push(new_plan)
  }
}

// The link at this position is one that the computer made while it held this plan.
pub spec fn is_answer_under(plan: Plan, order: [Int], at: Int) -> Bool {
  plan.since < at < order.size and (at - plan.since) % 2 == 1 and was_held(plan, at - 1)
}

// Whatever the computer linked there, the partner was a legal answer, and a winning one.
pub proof fn partner_would_win(duel: Duel, plan: Plan, at: Int) {
  require duel.plans.has(plan), is_answer_under(plan, duel.chain.order, at)
  decreases at

  spec reach = duel.chain.reach
  spec order = duel.chain.order
  claim plan.pairing.partner(order[at - 1]) is some(partner)
    and is_legal(reach, order[..at], partner)
    and beats_mover(plan.pairing, reach, order[..at] + [partner])
    and not mover_wins(reach, order[..at] + [partner])

  // The answer before this one was the partner, so the pairing still won when the player linked.
  if at > plan.since + 1 { partner_would_win(duel, plan, at - 2) }
  partner_answers(plan.pairing, reach, order[..at - 1], order[at - 1])
  if plan.pairing.partner(order[at - 1]) is some(partner) {
    pairing_wins(plan.pairing, reach, order[..at] + [partner])
  }
}

// Makes the computer's link, unless it's stuck. Returns the plan to follow if that link wins.
fn answer_afresh(edit chain: Chain, level: Level, edit rng: Rng) -> Plan? {
  claim chain.reach == old chain.reach and (old chain.order).is_prefix_of(chain.order)
  claim chain.order.size == old chain.order.size + 1
    or (result is none and chain.order == old chain.order and is_stuck(chain.reach, chain.order))
  claim if result is some(plan) {
    plan.since == chain.order.size
      and plan.dropped_at is none
      and beats_mover(plan.pairing, chain.reach, chain.order)
  }

  claim if level is :perfect and mover_wins(chain.reach, old chain.order) { result is not none }
  claim if result is none and chain.order != old chain.order {
    mover_wins(chain.reach, chain.order)
  }

  :wins(link, pairing) = judge(chain) else {
    if trickiest_link(chain, edit rng) is some(best_hope) {
      chain.add(best_hope)
      proof pigeonhole_in_range(chain.order, seahorse => seahorse, 0, chain.reach.count)
    }

    return none
  }

  if careless_link(chain, level, edit rng) is some(mistake) {
    chain.add(mistake)
    return none
  }

  chain.add(link)
  Plan { pairing, since: chain.order.size }
}

// On a careless turn, picks a link that loses, if there is one.
fn careless_link(chain: Chain, level: Level, edit rng: Rng) -> Int? {
  claim if level is :perfect { result is none }
  claim if result is some(link) { mover_wins(chain.reach, chain.order + [link]) }

  if not level.roll_careless(edit rng) { return none }
  winning = winning_links(chain)
  rng.choice(chain.choices().filter(link => not winning.has(link)))
}

// In a lost chain, picks the link after which the player is likeliest to go wrong.
fn trickiest_link(chain: Chain, edit rng: Rng) -> Int? {
  claim (result is none) == chain.choices().is_empty()

  var links = chain.choices()
  rng.shuffle(edit links)
  links.min_by(link => {
    longer = chain.extended(link)
    F64(winning_links(longer).size) / F64(longer.choices().size)
  })
}
