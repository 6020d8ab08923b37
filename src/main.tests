// These tests run the real main on a simulated machine, for its options and how it reads input.
// Whole games that go through it are in recorded/.
import server/scenarios { CommandResult, becomes_true, run_command, start_command }
import ./duel { Side }
import ./session { deal }

pub fn with_game(scene: fn()) { scenarios.run(main, autostart: false, scene) }

test "each line is answered before the next is typed" with scenarios {
  with_game(() => {
    game = start_command("--seed 1")
    expect becomes_true(1s, () => game.stdout().contains("Your swim (2 left)."))
    game.type_text("pass\r\n")
    expect becomes_true(1s, () => game.stdout().contains("Your swim (1 left)."))
    game.type_text("quit\n")
    expect game.wait_for_exit(1s) == 0
    expect game.stdout().ends_with("Goodbye!\n")
  })
}

test "the seed that's printed plays the same game again" with scenarios {
  with_game(() => {
    played = run_command("", input: "pass\npass\n")
    seed = played.stdout.words().get(4) else panic("the title has the seed")
    expect played.exit_code == 0 and played.stdout.contains("I open with")
    expect run_command("--seed {seed.trim_suffix(",")}", input: "pass\npass\n") == played
  })
}

test "with --first, the player swims first and opens the chain" with scenarios {
  with_game(() => {
    expect not run_command("--first").stdout.contains("I swim")
    expect run_command("--first", input: "pass\npass\n").stdout
      .ends_with("Open the chain with any seahorse.\n")
  })
}

// The level shows only in how the computer plays, so this plays whole games.
test "the options and their defaults reach the game" with scenarios {
  (arguments, level, scale, opener) = each(
    ("", Level.perfect, Scale.medium, Side.computer),
    ("--level easy --size small", :easy, :small, :computer),
    ("--level medium --size large --first", :medium, :large, :player),
  )
  seed = u32(each(0..6))
  typed =
    "pass\n".repeat(3) + "a b c d e f g h i j k l m n o p q r s t ".replace(" ", "\n").repeat(10)
  game = deal(scale, opener, level, seed)
  var session = game.session
  for line in typed.lines() { session.hear(line) }
  title = "THE SEAHORSE CHAIN (seed {seed}, level {level.name})"
  expected = "{title}\n\n{game.opening_words}\n{session.take_output().join("\n")}\n"
  with_game(() => {
    expect run_command("--seed {seed} {arguments}", input: typed)
      == CommandResult { exit_code: 0, stdout: expected }
  })
}

test "a line that isn't text is only an unknown command" with scenarios {
  with_game(() => {
    played = run_command("", input: [0xff, 0, '\n'])
    expect played.exit_code == 0 and played.stdout.contains("I need a seahorse's letter")
  })
}

test "a line may end with CR LF, and the last needs no ending" with scenarios {
  with_game(() => {
    played = run_command("--seed 5", input: "h e\r\nd ne\r\nk")
    expect played == run_command("--seed 5", input: "h e\nd ne\nk\n")
    expect played.exit_code == 0 and played.stdout.contains("\nYou link K.\nI link G.\n")
    expect played.stdout.ends_with("\nChain: J-K-G\nYour link. Within reach: C F\n")
  })
}

test "--help lists the options" with scenarios {
  usage = `
    usage: seahorse-chain [options]
    A duel of linked tails. Whoever cannot extend the chain loses.
      --level NAME  how well the computer plays (one of easy, medium, perfect) (perfect by default)
      --size NAME   a herd of 10, 14 or 20 (one of small, medium, large) (medium by default)
      --first       swim first and open the chain, which is the harder side
      --seed N      play the meadow with this number
      -h, --help
    `
  with_game(() => {
    expect run_command("--help") == CommandResult { exit_code: 0, stdout: "{usage}\n" }
  })
}

test "a bad option is refused, and the message says what's wrong" with scenarios {
  (arguments, fault) = each(
    ("--level hard", "--level"),
    ("--size 12", "--size"),
    ("--seed -1", "--seed"),
    ("extra", "operands"),
  )
  with_game(() => {
    played = run_command(arguments)
    expect played.exit_code == 2 and played.stdout == ""
    expect played.stderr.contains(fault)
  })
}
