// A meadow that several modules' tests use.
import ./meadow { Meadow, Spot }

// Not everyone can be paired here, because C and J can both reach only G.
//
//     A---B   .   .   C
//      \ / \         /
//       D---E---F---G   .
//      /             \
//     H   .   .   .   J
//      \
//       I   .   .   .   .
pub fn forked_meadow() -> Meadow {
  places: List<(Int, Int)> = [
    (0, 0),
    (0, 2),
    (0, 8),
    (1, 1),
    (1, 3),
    (1, 5),
    (1, 7),
    (2, 0),
    (3, 1),
    (2, 8),
  ]
  Meadow.of(:small, places.map(((row, column)) => Spot { row, column })) else panic("it's one herd")
}
