// The player knows each seahorse by a letter, and the code by its number from 0.

const letters = "ABCDEFGHIJKLMNOPQRSTUVWXYZ"

pub fn name(seahorse: Int) -> Text { letters[seahorse..seahorse + 1] }

pub fn names(seahorses: [Int], separator: Str = " ") -> Text {
  seahorses.map(seahorse => name(seahorse)).join(separator)
}

// As in "A, B or C".
pub fn alternatives(seahorses: [Int]) -> Text {
  if seahorses.size <= 1 { return names(seahorses) }
  last = seahorses.size - 1
  "{names(seahorses[..last], ", ")} or {name(seahorses[last])}"
}

// The number of the seahorse with this letter, in either case.
pub fn seahorse_named(word: Str, count: Size) -> Int? {
  if word.size != 1 { return none }
  letters[..count].find(word.upper_ascii()[0])
}
