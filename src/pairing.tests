import ./samples { kite }

fn in_one_group(partners: List<Int?>) -> Pairing { Pairing { partners, groups: [0, 0, 0, 0] } }

test "pairing everyone beats the opener" { expect in_one_group([1, 0, 3, 2]).beats(kite()) }

test "a pairing that leaves someone out doesn't beat the opener" {
  expect not in_one_group([1, 0, none, none]).beats(kite())
}

test "partners have to be mutual, within reach and unused" {
  expect not in_one_group([1, 2, 3, 2]).beats(kite())
  expect not in_one_group([3, 2, 1, 0]).beats(kite())
  expect not in_one_group([1, 0, 3, 2]).beats(kite().extended(0))
}

test "a seahorse without a partner is harmless only behind a gate" {
  // After 0, the answer to 1 is 2, and then the mover takes 3.
  expect not Pairing { partners: [none, 2, 1, none], groups: [0, 0, 0, 1] }.beats(
    kite().extended(0)
  )

  // In a star, the answer to the middle is a tip, and the last tip can't be reached from there.
  star = Chain(Reach { count: 4, lines: [(0, 1), (1, 2), (1, 3)] }).extended(0)
  expect Pairing { partners: [none, 2, 1, none], groups: [0, none, 1, 2] }.beats(star)
}
