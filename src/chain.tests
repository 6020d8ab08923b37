import ./samples { kite }

test "any seahorse can open the chain, but a stranger can't" {
  expect kite().choices() == [0, 1, 2, 3]
  expect not kite().can_add(each(-1, 4))
}

test "the chain grows at its newest end, along a line in either direction" {
  expect kite().extended(0).choices() == [1, 2]
  expect kite().extended(2).extended(1).choices() == [0]
}

test "a loop doesn't let a seahorse join again" {
  expect kite().extended(2).extended(1).extended(0).choices().is_empty()
}

test "a finishing link leaves nobody within reach" {
  expect kite().extended(2).finishing_link() == 3
  expect kite().extended(0).finishing_link() is none
  expect kite().extended(2).extended(3).finishing_link() is none
}

test "of several finishing links, it's the first by number, whatever the order of the lines" {
  star = Chain(Reach { count: 5, lines: [(2, 4), (2, 3), (2, 0), (0, 1)] })
  expect star.extended(2).finishing_link() == 3
}
