// The turns before the chain, in which the two sides move seahorses. The opener goes first.
//
// There are three ways to ask who is ahead:
// - `duel.favored_side` judges the chain as the meadow stands. It's proved, and is what's announced
//   when the chain starts.
// - `leader_by_pair_count` answers the same question, quickly and without a proof. It only guides
//   the dealing and `shortsighted_move`.
// - `Foresight.mover_wins_whole_game` counts all the swims that are left too, and is only tested.
//   Swim hints, `retry` and the lesson rest on it.
import random { Rng }
import ./duel { Level, Side }
import ./foresight { Foresight }
import ./meadow { Direction, Meadow, Scale, has_swum, obstacle_to }
import ./verdict { pair_count }

// A move in this part of the game.
pub type SwimOrPass = swim(Int, Direction) | pass

// Each seahorse swims only once, so that a move can't simply be undone.
pub type AlreadySwam {}

pub type Warmup {
  pub readonly meadow: Meadow,
  pub readonly opener: Side,
  pub readonly turns_left: Size,
  pub readonly swimmers: List<Int> = [],
}
  claim @swimmers.all_distinct(seahorse => seahorse)

// A swim or a pass that was made, with the position that it was made in.
pub data SwimTurn { before: Warmup, move: SwimOrPass }

pub fn Warmup.new(meadow: Meadow, opener: Side) -> Warmup {
  Warmup { meadow, opener, turns_left: 2 * meadow.scale.swims_each }
}

// Most herds can be paired in full, which would leave the side with the last swim little to do. So
// this looks for one that can't.
pub fn Warmup.deal(scale: Scale, opener: Side, edit rng: Rng) -> Warmup {
  loop {
    warmup = Warmup(Meadow.scatter(scale, edit rng), opener)
    if warmup.leader_by_pair_count() == opener { return warmup }
  }
}

// Whose swim it is, or none once the chain is to start.
pub fn Warmup.turn(self) -> Side? {
  if @turns_left == 0 { return none }
  if @turns_left % 2 == 0 { @opener } else { @opener.other() }
}

pub spec fn is_allowed(warmup: Warmup, move: SwimOrPass) -> Bool {
  :swim(seahorse, direction) = move else return true
  not warmup.swimmers.has(seahorse) and obstacle_to(warmup.meadow, seahorse, direction) is none
}

pub fn Warmup.make(edit self, move: SwimOrPass) {
  require @turns_left > 0
  claim if fails { self == old self } else { @turns_left == old @turns_left - 1 }
  claim @opener == old @opener
  claim succeeds == is_allowed(old self, move)
  claim if succeeds {
    match move {
      :swim(seahorse, direction) => has_swum(old @meadow, seahorse, direction, @meadow)
        and @swimmers == old @swimmers + [seahorse]
      :pass => @meadow == old @meadow and @swimmers == old @swimmers
    }
  }

  if move is :swim(seahorse, direction) {
    if @swimmers.has(seahorse) { fail AlreadySwam {} }
    @meadow.swim(seahorse, direction)
    @swimmers.push(seahorse)
  }

  @turns_left -= 1
}

pub fn Warmup.computer_move(self, level: Level, edit rng: Rng) -> SwimOrPass {
  if not level.roll_careless(edit rng) { return @shortsighted_move(edit rng) }
  (rng.choice(@outcomes()) else panic("passing is always allowed")).move
}

// Looks one reply ahead, for the move that leaves the other side the smallest share of good ones.
// It can give away a forced win. The computer plays it anyway, so that a careful player can
// sometimes outswim it.
pub fn Warmup.shortsighted_move(self, edit rng: Rng) -> SwimOrPass {
  side = @turn() else panic("there's a swim left")
  var outcomes = @outcomes()
  rng.shuffle(edit outcomes)
  best = outcomes.min_by(outcome => (outcome.warmup.risk_for(side), outcome.move is :pass))
  (best else panic("passing is always allowed")).move
}

// Whether the side that moves next can force a win of the whole game, and a move for it to make.
pub type Advice = wins(SwimOrPass) | loses(SwimOrPass)

// The move is `shortsighted_move`, unless that gives away a win that another keeps.
pub fn Warmup.advice(self, edit rng: Rng) -> Advice {
  usual = @shortsighted_move(edit rng)
  if @way_to_win(usual) is some(way) { :wins(way) } else { :loses(usual) }
}

// If this legal move gives away a forced win, returns the first move that would keep it.
pub fn Warmup.missed_win(self, chosen: SwimOrPass) -> SwimOrPass? {
  way = try @way_to_win(chosen)
  if way == chosen { none } else { way }
}

// A move that keeps a forced win, or none if there's no win to keep. It's the preferred move if
// that will do, and otherwise the first in the order of `outcomes`.
fn Warmup.way_to_win(self, preferred: SwimOrPass) -> SwimOrPass? {
  var foresight = Foresight(@meadow.scale)
  outcomes = @outcomes()
  if outcomes.any(outcome => outcome.move == preferred and outcome.keeps_win(edit foresight)) {
    return preferred
  }

  outcomes.first_where(outcome => outcome.keeps_win(edit foresight))?.move
}

data Outcome { move: SwimOrPass, warmup: Warmup }

// The side that made the move can force a win of the game after it.
fn Outcome.keeps_win(self, edit foresight: Foresight) -> Bool {
  not foresight.mover_wins_whole_game(@warmup.meadow, @warmup.swimmers, @warmup.turns_left)
}

// Every legal move, with what it leads to: a pass, and then by letter, and clockwise from east.
fn Warmup.outcomes(self) -> List<Outcome> {
  var moves: List<SwimOrPass> = [:pass]
  for seahorse in 0..@meadow.spots.size {
    for direction in Direction.all { moves.push(:swim(seahorse, direction)) }
  }

  moves.filter_map(move => {
    var warmup = self
    warmup.make(move) catch _ { return none }
    Outcome { move, warmup }
  })
}

// From 0 to 1, after a move by this side.
fn Warmup.risk_for(self, side: Side) -> F64 {
  if @turns_left == 0 {
    return if @leader_by_pair_count() == side { 0.0 } else { 1.0 }
  }

  replies = @outcomes()
  F64(replies.count(reply => reply.warmup.leader_by_pair_count() != side)) / F64(replies.size)
}

// Who would win the chain if it started now. It's much quicker than `duel.favored_side`, but isn't
// proved, so it's never announced.
fn Warmup.leader_by_pair_count(self) -> Side {
  if 2 * pair_count(@meadow.reach()) == @meadow.spots.size { @opener.other() } else { @opener }
}
