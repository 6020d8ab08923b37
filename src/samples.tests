// Meadows and lines that several modules' tests use.
import random { Rng }
import ./chain { Chain, Reach }
import ./meadow { Meadow, Spot }

// Not everyone can be paired here, because C and J can both reach only G.
//
//     A---B   .   .   C
//      \ / \         /
//       D---E---F---G   .
//      /             \
//     H   .   .   .   J
//      \
//       I   .   .   .   .
pub fn forked_meadow() -> Meadow {
  places: List<(Int, Int)> = [
    (0, 0),
    (0, 2),
    (0, 8),
    (1, 1),
    (1, 3),
    (1, 5),
    (1, 7),
    (2, 0),
    (3, 1),
    (2, 8),
  ]
  Meadow.of(:small, places.map(((row, column)) => Spot { row, column })) else panic("it's one herd")
}

// A triangle 0 1 2, with 3 hanging from 2.
pub fn kite() -> Chain {
  Chain(Reach { count: 4, lines: [(0, 1), (1, 2), (2, 0), (2, 3)] })
}

// A line may be drawn twice, or join a seahorse to itself.
pub fn random_reach(count: Size, line_count: Int, edit rng: Rng) -> Reach {
  var lines = List<(Int, Int)>()
  for _ in 0..line_count { lines.push((rng.below(count), rng.below(count))) }
  Reach { count, lines }
}

// From no lines at all to nearly two for each seahorse.
pub fn sparse_reach(count: Size, edit rng: Rng) -> Reach {
  random_reach(count, rng.below(2 * count), edit rng)
}
