// What the computer explains after a game.
import ./chain { Chain }
import ./duel { Duel, Plan }
import ./meadow { Meadow }
import ./pairing { Pairing }
import ./picture { alternatives, name, names }
import ./verdict { judge, winning_links }

const principle = """
  The trick is a maximum matching: as many separate pairs as the lines allow.
  Answer each link with its partner, and you always have a move. To get there,
  link a seahorse that some maximum matching of the unused ones leaves out.
  """

pub fn teach(meadow: Meadow, duel: Duel) -> Text {
  require duel.winner() is not none

  story = match duel.plan {
    some(plan) => computers_pairing(meadow, duel, plan)
    none => players_pairing(meadow, duel)
  }

  "\n{story}\n\n{turning_points(duel)}\n\n{principle}"
}

fn computers_pairing(meadow: Meadow, duel: Duel, plan: Plan) -> Text {
  start = duel.chain.as_it_was(plan.since)
  heading = match start.order.last() {
    some(end) =>
      "I linked {name(end)} because a maximum matching could spare it, and paired up the rest:"
    none => "Before the first link, I paired up the dancers:"
  }

  var lines: List<Text> = [heading, exhibit(meadow, start, plan.pairing)]
  order = duel.chain.order
  for at in plan.since + 1..order.size by 2 {
    if plan.dropped_at == at {
      lines.push(
        "You linked {name(order[at - 1])}, and I strayed from my pairing to {name(order[at])}."
      )
      break
    }

    lines.push("You linked {name(order[at - 1])}, so I linked its partner {name(order[at])}.")
  }

  if plan.dropped_at is none { lines.push("That left you nobody within reach.") }
  lines.join("\n")
}

// The computer never had a plan, so this shows the first pairing that would have beaten it.
fn players_pairing(meadow: Meadow, duel: Duel) -> Text {
  for size in 0..=duel.chain.order.size {
    start = duel.chain.as_it_was(size)
    if duel.side_at(size) is :computer and judge(start) is :loses(pairing) {
      moment = start.order.last().map(end => "after {name(end)}") else "from the start"
      heading = "I never followed a winning pairing. You could have used this one {moment}:"
      return "{heading}\n{exhibit(meadow, start, pairing)}"
    }
  }

  panic("the computer has a plan whenever it wins")
}

fn exhibit(meadow: Meadow, chain: Chain, pairing: Pairing) -> Text {
  var pairs = List<(Int, Int)>(), left_out = List<Int>()
  for seahorse in 0..chain.reach.count {
    if not chain.is_free(seahorse) { continue }
    match pairing.partner(seahorse) {
      some(partner) => if seahorse < partner { pairs.push((seahorse, partner)) }
      none => left_out.push(seahorse)
    }
  }

  listed = if pairs.is_empty() {
    "none"
  } else {
    pairs.map(((a, b)) => "{name(a)}#{name(b)}").join(" ")
  }

  remark = if left_out.is_empty() {
    "Nobody was left out, so every link had an answer."
  } else {
    "Left out: {names(left_out)}. These answers never let the other side get there."
  }

  "\n{picture.of_chain(meadow, chain, pairs)}\n\nPairs: {listed}\n{remark}"
}

// Each link that gave away a forced win.
fn turning_points(duel: Duel) -> Text {
  var lines = List<Text>()
  for at, link in duel.chain.order {
    winning = winning_links(duel.chain.as_it_was(at))
    if winning.is_empty() or winning.has(link) { continue }
    who = match duel.side_at(at) {
      :player => "You"
      :computer => "I"
    }

    lines.push(
      "{who} slipped at link {at + 1}, with {name(link)}. The way to win was {alternatives(winning)}."
    )
  }

  if lines.is_empty() { "Nobody slipped: the swims decided this chain." } else { lines.join("\n") }
}
