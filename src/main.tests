// These tests run the real main on a simulated machine.
import server/scenarios { becomes_true, run_command, start_command }

fn with_game(scene: fn()) { scenarios.run(main, autostart: false, scene) }

test "each line is answered before the next is typed" with scenarios {
  with_game(() => {
    game = start_command("--seed 1")
    expect becomes_true(1s, () => game.stdout().contains("Your swim (2 left)."))
    game.type_text("pass\r\n")
    expect becomes_true(1s, () => game.stdout().contains("Your swim (1 left)."))
    game.type_text("quit\n")
    expect game.wait_for_exit(1s) == 0
    expect game.stdout().ends_with("Goodbye!\n")
  })
}

test "the seed that's printed plays the same game again" with scenarios {
  with_game(() => {
    played = run_command("", input: "pass\npass\n")
    seed = played.stdout.words().get(4) else panic("the title has the seed")
    expect played.exit_code == 0 and played.stdout.contains("I open with")
    expect run_command("--seed {seed.trim_suffix(",")}", input: "pass\npass\n") == played
  })
}

test "with --first, the player swims first and opens the chain" with scenarios {
  with_game(() => {
    expect not run_command("--first").stdout.contains("I swim")
    expect run_command("--first", input: "pass\npass\n").stdout
      .ends_with("Open the chain with any seahorse.\n")
  })
}

test "a line that isn't text is only an unknown command" with scenarios {
  with_game(() => {
    played = run_command("", input: [0xff, 0, '\n'])
    expect played.exit_code == 0 and played.stdout.contains("I need a seahorse's letter")
  })
}

test "a bad option is refused" with scenarios {
  arguments = each("--level hard", "--size 12", "--seed -1", "extra")
  with_game(() => {
    played = run_command(arguments)
    expect played.exit_code == 2 and played.stdout == ""
  })
}
