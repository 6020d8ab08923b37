// These tests run the real main on a simulated machine.
import server/scenarios { CommandResult, becomes_true, run_command, start_command }
import ./duel { Side }
import ./reader { line_after }

fn with_game(scene: fn()) { scenarios.run(main, autostart: false, scene) }

test "each line is answered before the next is typed" with scenarios {
  with_game(() => {
    game = start_command("--seed 1")
    expect becomes_true(1s, () => game.stdout().contains("Your swim (2 left)."))
    game.type_text("pass\r\n")
    expect becomes_true(1s, () => game.stdout().contains("Your swim (1 left)."))
    game.type_text("quit\n")
    expect game.wait_for_exit(1s) == 0
    expect game.stdout().ends_with("Goodbye!\n")
  })
}

test "the seed that's printed plays the same game again" with scenarios {
  with_game(() => {
    played = run_command("", input: "pass\npass\n")
    seed = played.stdout.words().get(4) else panic("the title has the seed")
    expect played.exit_code == 0 and played.stdout.contains("I open with")
    expect run_command("--seed {seed.trim_suffix(",")}", input: "pass\npass\n") == played
  })
}

test "with --first, the player swims first and opens the chain" with scenarios {
  with_game(() => {
    expect not run_command("--first").stdout.contains("I swim")
    expect run_command("--first", input: "pass\npass\n").stdout
      .ends_with("Open the chain with any seahorse.\n")
  })
}

// The level shows only in how the computer plays, so this plays whole games.
test "the options and their defaults reach the game" with scenarios {
  (arguments, level, scale, opener) = each(
    ("", Level.perfect, Scale.medium, Side.computer),
    ("--level easy --size small", :easy, :small, :computer),
    ("--level medium --size large --first", :medium, :large, :player),
  )
  seed = u64(each(0..6))
  typed =
    "pass\n".repeat(3) + "a b c d e f g h i j k l m n o p q r s t ".replace(" ", "\n").repeat(10)
  var rng = random.new(seed)
  warmup = Warmup.deal(scale, opener, edit rng)
  var session = Session.start(warmup, level, rng)
  for line in typed.lines() { session.hear(line) }
  title = "THE SEAHORSE CHAIN (seed {seed}, level {level.name})"
  expected = "{title}\n\n{session.take_output().join("\n")}\n"
  with_game(() => {
    expect run_command("--seed {seed} {arguments}", input: typed)
      == CommandResult { exit_code: 0, stdout: expected }
  })
}

test "a line that isn't text is only an unknown command" with scenarios {
  with_game(() => {
    played = run_command("", input: [0xff, 0, '\n'])
    expect played.exit_code == 0 and played.stdout.contains("I need a seahorse's letter")
  })
}

test "a bad option is refused" with scenarios {
  arguments = each("--level hard", "--size 12", "--seed -1", "extra")
  with_game(() => {
    played = run_command(arguments)
    expect played.exit_code == 2 and played.stdout == ""
  })
}

// Plays a game to its end, and compares the lesson as far as its closing paragraph.
fn expect_lesson(arguments: Str, typed: Str, lesson: Str) {
  with_game(() => {
    played = run_command(arguments, input: "{typed}\nyes\n")
    expect played.exit_code == 0
    expect played.stdout.contains("Type yes or no.\n\n{lesson}\n\nThe trick is a maximum matching")
    expect played.stdout.count("The trick is") == 1
  })
}

test "the lesson shows a pairing that was used, before one that came with the last link"
    with scenarios {
  lesson = `
    Before the first link, I paired up the dancers:

        A           B --- C ### D
         #         #
          #       #
           G --- E
          / \   / \
         /   \ /   \
        F ### J --- H
                     #
                      #
                       I

    Pairs: A#G B#E C#D F#J H#I
    Nobody was left out, so every link had an answer.
    You linked B, so I linked its partner E.
    You linked G, and I strayed from my pairing to J.

    I linked I because a maximum matching could spare it, and paired up the rest:

        A           b     C ### D
                   *
                  *
           g *** e
            *
             *
        F     j *** h
                     *
                      *
                      [I]

    Pairs: C#D
    Left out: A F. These answers never let the other side get there.
    That left you nobody within reach.

    I slipped at link 4, with J. The way to win was A.
    You slipped at link 5, with H. The way to win was F.
    `
  expect_lesson("--size small --level easy --seed 1404 --first", "g nw\ni sw\nb\ng\nh", lesson)
}

test "the lesson shows a pairing that was dropped at once, before one with no pairs"
    with scenarios {
  lesson = `
    I linked E because a maximum matching could spare it, and paired up the rest:

                    A


           d *** b           C
            *               #
             *             #
             [E]--- F --- G
               \   #       \
                \ #         \
                 H           I ### J

    Pairs: C#G F#H I#J
    Left out: A. These answers never let the other side get there.
    You linked F, and I strayed from my pairing to G.

    I linked J because a maximum matching could spare it, and paired up the rest:

                    A


           d *** b           C
            *
             *
              e *** f *** g
                           *
                            *
                 H           i ***[J]

    Pairs: none
    Left out: A C H. These answers never let the other side get there.
    That left you nobody within reach.

    You slipped at link 2, with D. The way to win was A.
    I slipped at link 5, with G. The way to win was H.
    You slipped at link 6, with I. The way to win was C.
    `
  expect_lesson("--size small --level easy --seed 1059", "pass\npass\nD\nF\nI", lesson)
}

test "the lesson shows both pairings of a computer that strayed twice and lost" with scenarios {
  lesson = `
    Before the first link, I paired up the dancers:

                                A
                               #
                              #
                 C ### D --- E
                / \   / \   / \
               /   \ /   \ /   \
        B ### F --- G --- J ### H
               \   #
                \ #
                 I

    Pairs: A#E B#F C#D G#I H#J
    Nobody was left out, so every link had an answer.
    You linked F, and I strayed from my pairing to G.

    I linked H because a maximum matching could spare it, and paired up the rest:

                                A
                               #
                              #
                 C ### D --- E
                              \
                               \
        B     f *** g *** j ***[H]


                 I

    Pairs: A#E C#D
    Left out: B I. These answers never let the other side get there.
    You linked E, and I strayed from my pairing to D.

    I slipped at link 2, with G. The way to win was B.
    You slipped at link 3, with J. The way to win was I.
    I slipped at link 6, with D. The way to win was A.
    `
  expect_lesson("--size small --level easy --seed 1631 --first", "pass\npass\nF\nJ\nE\nC", lesson)
}

// Looking one reply ahead gives away the first three. In the last, no swim keeps the win.
test "the hint suggests the swim that keeps a win" with scenarios {
  (arguments, typed, standing, advice) = each(
    ("--seed 80", "", "me", "G southeast"),
    ("--seed 481 --first", "", "you", "K west"),
    ("--size large --seed 19", "pass\n", "me", "A southeast"),
    ("--size large --seed 0 --first", "", "you", "B east"),
  )
  with_game(() => {
    said = run_command(arguments, input: "{typed}hint\n").stdout
    expect line_after(said, "As it stands, ")
      == "the meadow favors {standing}. You might swim {advice}."
  })
}

test "the swim that a hint suggests can be typed as it's worded" with scenarios {
  with_game(() => {
    said = run_command("--seed 80", input: "hint\nG southeast\n").stdout
    expect said.contains("You swim G southeast.\nI swim E southeast.\n")
  })
}

test "a direction in full gets the replies that its short form does" with scenarios {
  with_game(() => {
    played = run_command("--seed 5", input: "H north\nH East\nh west\nd NORTHEAST\nK east\nquit\n")
    expect played == run_command("--seed 5", input: "H n\nH e\nh w\nd ne\nK e\nquit\n")
    for reply in [
      "I need a seahorse's letter and one of e, se, sw, w, nw and ne.",
      "You swim H east.\nI swim M west.",
      "That seahorse has had its swim.",
      "You swim D northeast.",
      "The swims are over.",
    ] {
      expect played.stdout.contains("\n{reply}\n")
    }
  })
}
