// What the player can type. In play, single letters name seahorses, so other commands are words.
import ./letters { seahorse_named }
import ./meadow { Direction }

pub type Command =
  | link(Int)
  | swim(Int, Direction)
  | pass
  | hint
  | undo
  | retry
  | look
  | help
  | quit
  | unknown

pub fn parse_command(line: Str, herd_size: Size) -> Command {
  lower = line.lower_ascii()
  match lower.words().list() {
    [] | ["look"] => :look
    ["pass"] => :pass
    ["hint"] => :hint
    ["undo"] => :undo
    ["retry"] => :retry
    ["help"] | ["?"] => :help
    ["quit"] => :quit
    [letter] => :link(seahorse_named(letter, herd_size) else return :unknown)
    [letter, way] => {
      seahorse = seahorse_named(letter, herd_size) else return :unknown
      direction = Direction.all.first_where(known => way == known.name or way == known.in_full)
      :swim(seahorse, direction else return :unknown)
    }
    else => :unknown
  }
}

// Reads the answer to a yes-or-no question.
pub fn parse_consent(line: Str) -> Bool? {
  lower = line.lower_ascii()
  match lower.trim() {
    "y" | "yes" => true
    "n" | "no" => false
    else => none
  }
}

test "commands are read in either case, with any spacing" {
  expect parse_command("  b \t NE ", 10) == :swim(1, :ne)
  expect parse_command("E e", 10) == :swim(4, :e)
  expect parse_command("Q", 20) == :link(16)
  expect parse_command("Quit", 20) == :quit
  expect parse_command(" UNDO ", 20) == :undo
  expect parse_command("Retry", 20) == :retry
  expect parse_command("", 10) == :look
}

test "anything else is unknown" {
  expect parse_command(each("k", "k e", "a n", "a e e", "ab", "é"), 10) == :unknown
  expect parse_command(each("a north", "a south", "a eas", "a north east", "east"), 10) == :unknown
}
