import random
import ./chain { Chain }
import ./duel { Side }
import ./meadow { Direction }
import ./slow_swim_model { after, allowed_moves, can_force_favor }
import ./verdict { judge }
import ./warmup { Warmup }

fn set_of(spots: [Spot]) -> Spots {
  var set: Spots = 0
  for spot in spots { set |= bit(spot) }
  set
}

test "each spot has its own bit, and the spots around it are the ones a step away" {
  scale = each(Scale.all)
  var spots = List<Spot>()
  for row in -1..20 {
    for column in -1..40 {
      if scale.has(Spot { row, column }) { spots.push(Spot { row, column }) }
    }
  }

  inside = Foresight(scale).inside
  expect inside == set_of(spots) and inside.count_ones() == spots.size
  for spot in spots {
    near = Direction.all.map(direction => spot.toward(direction)).filter(to => scale.has(to))
    expect (around(bit(spot)) & inside) == set_of(near)
  }
}

test "a wandering herd is whole, and can be paired up, just when the proved rules say so" (
  scale: Scale,
  seed: u32,
) {
  var rng = random.new(seed)
  var meadow = Meadow.scatter(scale, edit rng)
  for _ in 0..100 {
    (seahorse, direction) = (rng.below(scale.seahorses), Direction.all[rng.below(6)])
    var spots = copy meadow.spots
    spots[seahorse] = spots[seahorse].toward(direction)
    meadow.swim(seahorse, direction) catch obstacle {
      if obstacle is :splits_herd { expect not is_one_herd(set_of(spots)) }
      continue
    }

    expect is_one_herd(set_of(spots))
    expect can_pair_up(set_of(spots)) == (judge(Chain(meadow.reach())) is :loses(_))
  }
}

fn Foresight.expect_models_answer(edit self, warmup: Warmup) {
  mover = warmup.turn() else warmup.opener
  expect @mover_wins_whole_game(warmup.meadow, warmup.swimmers, warmup.turns_left)
    == can_force_favor(warmup, mover)
}

test "in the last three turns, each move leads where the model says" (
  scale: Scale,
  opener: Side,
  seed: u32,
) {
  var rng = random.new(seed), foresight = Foresight(scale)
  var warmup = Warmup.deal(scale, opener, edit rng)
  while warmup.turn() is not none {
    moves = allowed_moves(warmup)
    if warmup.turns_left <= 3 {
      for move in moves { foresight.expect_models_answer(after(warmup, move)) }
    }

    warmup.make(moves[rng.below(moves.size)])
  }
}

// With the seeds 484 and 481, the side that swims first can force a win, which is rare.
test "from the first turn on, the answer is the model's" {
  set_time_limit(120s)
  (scale, seed) = each((Scale.large, u64(1)), (:large, 484), (:medium, 481))
  var rng = random.new(seed), foresight = Foresight(scale)
  var warmup = Warmup.deal(scale, :player, edit rng)
  while warmup.turn() is not none {
    foresight.expect_models_answer(warmup)
    warmup.make(warmup.shortsighted_move(edit rng))
  }
}
