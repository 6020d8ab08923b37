import ./reader { letter }

test "letters name the herd's seahorses, and nothing else does" {
  expect seahorse_named("a", 10) == 0 and seahorse_named("J", 10) == 9
  expect seahorse_named(each("K", "", "AB", "é", "1"), 10) is none
}

test "every seahorse of the largest herd is named, and read back" {
  expect names(List.filled_by(20, at => at), "") == "ABCDEFGHIJKLMNOPQRST"
  seahorse = each(0..20)
  expect seahorse_named(letter(seahorse), 20) == seahorse
}

test alternatives {
  [19]           => "T"
  [0, 14]        => "A or O"
  [1, 2, 15, 16] => "B, C, P or Q"
}
