// What the computer explains after a game.
import ./chain { Chain, is_legal, wins_at_once }
import ./duel { Duel, Plan, Side, is_answer_under, is_players_turn, partner_would_win }
import ./letters { alternatives, name, names }
import ./meadow { Meadow }
import ./pairing { Pairing, beats_mover, mover_wins }
import ./picture
import ./verdict { are_winning_links, gives_away_win, is_link_slip, judge, winning_links }
import ./warmup { SwimTurn }
import ./wording { move_name, subject }

const principle = """
  The trick is a maximum matching: as many separate pairs as the lines allow.
  Answer each link with its partner, and you always have a move. To get there,
  link a seahorse that some maximum matching of the unused ones leaves out.
  """

pub fn teach(swims: [SwimTurn], meadow: Meadow, duel: Duel) -> Text {
  require duel.winner() is not none

  story = if duel.plans.is_empty() {
    players_pairing(meadow, duel)
  } else {
    duel.plans.map(plan => computers_pairing(meadow, duel, plan)).join("\n\n")
  }

  "\n{story}\n\n{turning_points(swims, duel)}\n\n{principle}"
}

fn computers_pairing(meadow: Meadow, duel: Duel, plan: Plan) -> Text {
  proved require duel.plans.has(plan)

  start = duel.chain.as_it_was(plan.since)
  heading = match start.order.last() {
    some(end) =>
      "I linked {name(end)} because a maximum matching could spare it, and paired up the rest:"
    none => "Before the first link, I paired up the dancers:"
  }

  var lines: List<Text> = [heading, exhibit(meadow, start, plan.pairing)]
  order = duel.chain.order
  for at in plan.since + 1..=(plan.departure?.at else order.size - 1) by 2 {
    (link, answer) = (name(order[at - 1]), name(order[at]))
    lines.push(match answer_at(duel, plan, at) {
      :partner => "You linked {link}, so I linked its partner {answer}."
      :strayed => "You linked {link}, and I strayed from my pairing to {answer}."
      :won_at_once(partner) => "You linked {link}. Its partner {name(partner)} would have won too,"
        + " but I won at once with {answer}."
    })
  }

  if not plan.has_strayed() { lines.push("That left you nobody within reach.") }
  lines.join("\n")
}

// What the computer did with a link of the player's, while it held a pairing.
type Answer = partner | strayed | won_at_once(passed_over: Int)

fn answer_at(duel: Duel, plan: Plan, at: Int) -> Answer {
  proved require duel.plans.has(plan) and is_answer_under(plan, duel.chain.order, at)
  spec order = duel.chain.order
  claim (result is :partner) == (plan.pairing.partner(order[at - 1]) == order[at])

  // Only a mistake is called one.
  claim (result is :strayed) == has_slip_at(duel.chain, at)

  // The link did end the game, and the partner that's named would have won too.
  claim if result is :won_at_once(partner) {
    wins_at_once(duel.chain.reach, order[..at], order[at])
      and plan.pairing.partner(order[at - 1]) == partner
      and is_legal(duel.chain.reach, order[..at], partner)
      and not mover_wins(duel.chain.reach, order[..at] + [partner])
  }

  proof partner_would_win(duel, plan, at)
  departure = plan.departure else return :partner
  if departure.at != at { return :partner }
  match departure.reason {
    :strayed => :strayed
    :won_at_once => :won_at_once(
      plan.pairing.partner(duel.chain.order[at - 1])
        else panic("a winning pairing answers every link")
    )
  }
}

// The computer never had a plan, so this shows the first pairing that would have beaten it.
fn players_pairing(meadow: Meadow, duel: Duel) -> Text {
  (start, pairing) = first_chance(duel) else panic("the computer has a plan whenever it wins")
  moment = start.order.last().map(end => "after {name(end)}") else "from the start"
  heading = "I never followed a winning pairing. You could have used this one {moment}:"
  "{heading}\n{exhibit(meadow, start, pairing)}"
}

// When the chain had this many seahorses, it was the computer's turn and the player could win.
spec fn was_computer_lost(duel: Duel, size: Int) -> Bool {
  not is_players_turn(duel.opener, size)
    and not mover_wins(duel.chain.reach, duel.chain.order[..size])
}

// The chain as it was when a pairing would first have won it for the player, and that pairing.
fn first_chance(duel: Duel) -> (Chain, Pairing)? {
  claim if result is some((start, pairing)) {
    start.reach == duel.chain.reach
      and start.order.is_prefix_of(duel.chain.order)
      and not is_players_turn(duel.opener, start.order.size)
      and beats_mover(pairing, start.reach, start.order)
      and every size in 0..start.order.size { not was_computer_lost(duel, size) }
  }

  // So there's always a pairing to teach.
  claim if duel.winner() is not none and duel.plans.is_empty() { result is not none }

  for size in 0..duel.chain.order.size + 1 {
    start = duel.chain.as_it_was(size)
    if duel.side_at(size) is :computer and judge(start) is :loses(pairing) {
      return (start, pairing)
    }
  }

  none
}

fn exhibit(meadow: Meadow, chain: Chain, pairing: Pairing) -> Text {
  var pairs = List<(Int, Int)>(), left_out = List<Int>()
  for seahorse in 0..chain.reach.count {
    if not chain.is_free(seahorse) { continue }
    match pairing.partner(seahorse) {
      some(partner) => if seahorse < partner { pairs.push((seahorse, partner)) }
      none => left_out.push(seahorse)
    }
  }

  listed = if pairs.is_empty() {
    "none"
  } else {
    pairs.map(((a, b)) => "{name(a)}#{name(b)}").join(" ")
  }

  remark = if left_out.is_empty() {
    "Nobody was left out, so every link had an answer."
  } else {
    "Left out: {names(left_out)}. These answers never let the other side get there."
  }

  "\n{picture.of_chain(meadow, chain, pairs)}\n\nPairs: {listed}\n{remark}"
}

fn turning_points(swims: [SwimTurn], duel: Duel) -> Text {
  lines = swim_slips_told(swims) + link_slips_told(duel)
  if lines.is_empty() {
    return "Nobody slipped: the winner could force it from the first swim."
  }

  lines.join("\n")
}

fn swim_slips_told(swims: [SwimTurn]) -> List<Text> {
  var lines = List<Text>()
  for at, SwimTurn { before, move } in swims {
    way = before.missed_win(move) else continue
    side = before.turn() else panic("it was someone's swim")
    lines.push(
      "{subject(side)} slipped at swim {at + 1}, with {move_name(:swim(move))}."
        + " One way to win was {move_name(:swim(way))}."
    )
  }

  lines
}

fn link_slips_told(duel: Duel) -> List<Text> {
  slips(duel).map(slip => {
    "{subject(slip.side)} slipped at link {slip.at + 1}, with {name(duel.chain.order[slip.at])}."
      + " The way to win was {alternatives(slip.winning)}."
  })
}

// The link at this position gave away a forced win, which any of `winning` would have kept.
data Slip { at: Int, side: Side, winning: List<Int> }

spec fn has_slip_at(chain: Chain, at: Int) -> Bool {
  is_link_slip(chain.reach, chain.order[..at], chain.order[at])
}

spec fn is_fair_blame(duel: Duel, slip: Slip) -> Bool {
  0 <= slip.at < duel.chain.order.size
    and has_slip_at(duel.chain, slip.at)
    and (slip.side is :player) == is_players_turn(duel.opener, slip.at)
    and are_winning_links(duel.chain.reach, duel.chain.order[..slip.at], slip.winning)
}

fn slips(duel: Duel) -> List<Slip> {
  claim every slip in result { is_fair_blame(duel, slip) }
  claim every at in 0..duel.chain.order.size {
    if has_slip_at(duel.chain, at) { result.any(slip => slip.at == at) }
  }

  var found = List<Slip>()
  for at, link in duel.chain.order {
    before = duel.chain.as_it_was(at)
    if gives_away_win(before, link) {
      found.push(Slip { at, side: duel.side_at(at), winning: winning_links(before) })
    }
  }

  found
}
