// The rules of the chain, for any set of lines between seahorses. Seahorses are numbered from 0.

// Who can reach whom. A line works in both directions.
pub data Reach { count: Size, lines: List<(Int, Int)> }

pub fn Reach.joins(self, a: Int, b: Int) -> Bool { @lines.has((a, b)) or @lines.has((b, a)) }

pub spec fn is_unused(reach: Reach, order: [Int], seahorse: Int) -> Bool {
  0 <= seahorse < reach.count and not order.has(seahorse)
}

// The first seahorse may be any of them.
pub spec fn is_legal(reach: Reach, order: [Int], seahorse: Int) -> Bool {
  is_unused(reach, order, seahorse)
    and (order.size == 0 or reach.joins(order[order.size - 1], seahorse))
}

pub spec fn is_stuck(reach: Reach, order: [Int]) -> Bool {
  every seahorse in 0..reach.count { not is_legal(reach, order, seahorse) }
}

// The link leaves the other side nobody within reach.
pub spec fn wins_at_once(reach: Reach, order: [Int], link: Int) -> Bool {
  is_legal(reach, order, link) and is_stuck(reach, order + [link])
}

pub type Chain { pub readonly reach: Reach, pub readonly order: List<Int> = [] }
  claim every seahorse in @order { 0 <= seahorse < @reach.count }
  // No seahorse joins twice.
  claim every later in 0..@order.size {
    every earlier in 0..later { @order[earlier] != @order[later] }
  }
  // Each link is within reach.
  claim every at in 1..@order.size { @reach.joins(@order[at - 1], @order[at]) }

pub fn Chain.new(reach: Reach) -> Chain { Chain { reach } }

pub fn Chain.is_free(self, seahorse: Int) -> Bool {
  0 <= seahorse < @reach.count and not @order.has(seahorse)
}

pub fn Chain.can_add(self, seahorse: Int) -> Bool {
  claim result == is_legal(@reach, @order, seahorse)

  if not @is_free(seahorse) { return false }
  end = @order.last() else return true
  @reach.joins(end, seahorse)
}

// The seahorses that could join next.
pub fn Chain.choices(self) -> List<Int> {
  claim every seahorse in result { is_legal(@reach, @order, seahorse) }
  claim every seahorse in 0..@reach.count {
    if is_legal(@reach, @order, seahorse) { result.has(seahorse) }
  }

  var choices = List<Int>()
  for seahorse in 0..@reach.count {
    if @can_add(seahorse) { choices.push(seahorse) }
  }

  choices
}

pub fn Chain.add(edit self, seahorse: Int) {
  proved require is_legal(@reach, @order, seahorse)
  claim @order == old @order + [seahorse] and @reach == old @reach

  @order.push(seahorse)
}

// A copy of the chain that's one link longer.
pub fn Chain.extended(self, seahorse: Int) -> Chain {
  proved require is_legal(@reach, @order, seahorse)
  claim result.order == @order + [seahorse] and result.reach == @reach

  var longer = self
  longer.add(seahorse)
  longer
}

// The first link that wins at once.
pub fn Chain.finishing_link(self) -> Int? {
  claim if result is some(link) { wins_at_once(@reach, @order, link) }
  claim every earlier in 0..(result else @reach.count) { not wins_at_once(@reach, @order, earlier) }

  for link in 0..@reach.count {
    if @can_add(link) and @extended(link).choices().is_empty() { return link }
  }

  none
}

// The chain when it had this many seahorses.
pub fn Chain.as_it_was(self, size: Size) -> Chain {
  require size <= @order.size

  Chain { reach: @reach, order: @order[..size] }
}
