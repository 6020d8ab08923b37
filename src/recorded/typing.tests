// What can be typed, and the replies to lines that aren't moves.
import server/scenarios
import ../main { with_game }
import ./replay { replay }

test "a direction in full gets the replies that its short form does" with scenarios {
  with_game(() => {
    said = replay("--seed 5", "H north, H East, h west, d NORTHEAST, K east, quit")
    expect said == replay("--seed 5", "H n, H e, h w, d ne, K e, quit")
    for reply in [
      "I need a seahorse's letter and one of e, se, sw, w, nw and ne.",
      "You swim H east.\nI swim M west.",
      "That seahorse has had its swim.",
      "You swim D northeast.",
      "The swims are over.",
    ] {
      expect said.contains("\n{reply}\n")
    }
  })
}

test "the swim that a hint suggests can be typed as it's worded" with scenarios {
  with_game(() => {
    said = replay("--seed 80", "hint, G southeast")
    expect said.contains("You swim G southeast.\nI swim E southeast.\n")
  })
}
