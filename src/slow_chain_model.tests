// A slow model of the chain for other tests, which tries every way to play and knows no matching.
import ./chain { Reach }

pub fn legal_links(reach: Reach, order: [Int]) -> List<Int> {
  var links = List<Int>()
  for link in 0..reach.count {
    is_near = order.is_empty()
      or reach.lines.any(
        line => line == (order[order.size - 1], link) or line == (link, order[order.size - 1])
      )
    if is_near and not order.has(link) { links.push(link) }
  }

  links
}

pub fn can_force_win(reach: Reach, order: [Int]) -> Bool {
  legal_links(reach, order).any(link => not can_force_win(reach, order + [link]))
}

// Every possible set of lines has a number, with a bit for each line.
pub fn numbered_reach(count: Size, number: Int) -> Reach {
  var lines = List<(Int, Int)>(), bits = number
  for b in 0..count {
    for a in 0..b {
      if bits % 2 == 1 { lines.push((a, b)) }
      bits /= 2
    }
  }

  Reach { count, lines }
}

pub fn links_that_win_at_once(reach: Reach, order: [Int]) -> List<Int> {
  legal_links(reach, order).filter(link => legal_links(reach, order + [link]).is_empty())
}

pub fn links_that_win(reach: Reach, order: [Int]) -> List<Int> {
  legal_links(reach, order).filter(link => not can_force_win(reach, order + [link]))
}
