// These tests run the real main on a simulated machine.
import server/scenarios { CommandResult, becomes_true, run_command, start_command }
import ./duel { Side }
import ./recorded/replay { expect_lesson, expect_words, replay }

pub fn with_game(scene: fn()) { scenarios.run(main, autostart: false, scene) }

test "each line is answered before the next is typed" with scenarios {
  with_game(() => {
    game = start_command("--seed 1")
    expect becomes_true(1s, () => game.stdout().contains("Your swim (2 left)."))
    game.type_text("pass\r\n")
    expect becomes_true(1s, () => game.stdout().contains("Your swim (1 left)."))
    game.type_text("quit\n")
    expect game.wait_for_exit(1s) == 0
    expect game.stdout().ends_with("Goodbye!\n")
  })
}

test "the seed that's printed plays the same game again" with scenarios {
  with_game(() => {
    played = run_command("", input: "pass\npass\n")
    seed = played.stdout.words().get(4) else panic("the title has the seed")
    expect played.exit_code == 0 and played.stdout.contains("I open with")
    expect run_command("--seed {seed.trim_suffix(",")}", input: "pass\npass\n") == played
  })
}

test "with --first, the player swims first and opens the chain" with scenarios {
  with_game(() => {
    expect not run_command("--first").stdout.contains("I swim")
    expect run_command("--first", input: "pass\npass\n").stdout
      .ends_with("Open the chain with any seahorse.\n")
  })
}

// The level shows only in how the computer plays, so this plays whole games.
test "the options and their defaults reach the game" with scenarios {
  (arguments, level, scale, opener) = each(
    ("", Level.perfect, Scale.medium, Side.computer),
    ("--level easy --size small", :easy, :small, :computer),
    ("--level medium --size large --first", :medium, :large, :player),
  )
  seed = u64(each(0..6))
  typed =
    "pass\n".repeat(3) + "a b c d e f g h i j k l m n o p q r s t ".replace(" ", "\n").repeat(10)
  var rng = random.new(seed)
  warmup = Warmup.deal(scale, opener, edit rng)
  var session = Session.start(warmup, level, rng)
  for line in typed.lines() { session.hear(line) }
  title = "THE SEAHORSE CHAIN (seed {seed}, level {level.name})"
  expected = "{title}\n\n{session.take_output().join("\n")}\n"
  with_game(() => {
    expect run_command("--seed {seed} {arguments}", input: typed)
      == CommandResult { exit_code: 0, stdout: expected }
  })
}

test "a line that isn't text is only an unknown command" with scenarios {
  with_game(() => {
    played = run_command("", input: [0xff, 0, '\n'])
    expect played.exit_code == 0 and played.stdout.contains("I need a seahorse's letter")
  })
}

test "a bad option is refused" with scenarios {
  arguments = each("--level hard", "--size 12", "--seed -1", "extra")
  with_game(() => {
    played = run_command(arguments)
    expect played.exit_code == 2 and played.stdout == ""
  })
}

test "the lesson shows a pairing that was used, before one that came with the last link"
    with scenarios {
  lesson = `
    Before the first link, I paired up the dancers:

        A           B --- C ### D
         #         #
          #       #
           G --- E
          / \   / \
         /   \ /   \
        F ### J --- H
                     #
                      #
                       I

    Pairs: A#G B#E C#D F#J H#I
    Nobody was left out, so every link had an answer.
    You linked B, so I linked its partner E.
    You linked G, and I strayed from my pairing to J.

    I linked I because a maximum matching could spare it, and paired up the rest:

        A           b     C ### D
                   *
                  *
           g *** e
            *
             *
        F     j *** h
                     *
                      *
                      [I]

    Pairs: C#D
    Left out: A F. These answers never let the other side get there.
    That left you nobody within reach.

    I slipped at link 4, with J. The way to win was A.
    You slipped at link 5, with H. The way to win was F.
    `
  expect_lesson("--size small --level easy --seed 1404 --first", "g nw, i sw, b, g, h, yes", lesson)
}

test "the lesson shows a pairing that was dropped at once, before one with no pairs"
    with scenarios {
  lesson = `
    I linked E because a maximum matching could spare it, and paired up the rest:

                    A


           d *** b           C
            *               #
             *             #
             [E]--- F --- G
               \   #       \
                \ #         \
                 H           I ### J

    Pairs: C#G F#H I#J
    Left out: A. These answers never let the other side get there.
    You linked F, and I strayed from my pairing to G.

    I linked J because a maximum matching could spare it, and paired up the rest:

                    A


           d *** b           C
            *
             *
              e *** f *** g
                           *
                            *
                 H           i ***[J]

    Pairs: none
    Left out: A C H. These answers never let the other side get there.
    That left you nobody within reach.

    You slipped at link 2, with D. The way to win was A.
    I slipped at link 5, with G. The way to win was H.
    You slipped at link 6, with I. The way to win was C.
    `
  expect_lesson("--size small --level easy --seed 1059", "pass, pass, D, F, I, yes", lesson)
}

test "the lesson shows both pairings of a computer that strayed twice and lost" with scenarios {
  lesson = `
    Before the first link, I paired up the dancers:

                                A
                               #
                              #
                 C ### D --- E
                / \   / \   / \
               /   \ /   \ /   \
        B ### F --- G --- J ### H
               \   #
                \ #
                 I

    Pairs: A#E B#F C#D G#I H#J
    Nobody was left out, so every link had an answer.
    You linked F, and I strayed from my pairing to G.

    I linked H because a maximum matching could spare it, and paired up the rest:

                                A
                               #
                              #
                 C ### D --- E
                              \
                               \
        B     f *** g *** j ***[H]


                 I

    Pairs: A#E C#D
    Left out: B I. These answers never let the other side get there.
    You linked E, and I strayed from my pairing to D.

    I slipped at link 2, with G. The way to win was B.
    You slipped at link 3, with J. The way to win was I.
    I slipped at link 6, with D. The way to win was A.
    `
  expect_lesson(
    "--size small --level easy --seed 1631 --first",
    "pass, pass, F, J, E, C, yes",
    lesson,
  )
}

test "the lesson says that the computer left its pairing to win at once, which is no slip"
    with scenarios {
  lesson = `
    I linked A because a maximum matching could spare it, and paired up the rest:

                   [A]
                   /
                  /
           B ### C           D ### H
            \   / \         /
             \ /   \       /
              E ### F --- G
             /             #
            /               #
           I                 J

    Pairs: B#C D#H E#F G#J
    Left out: I. These answers never let the other side get there.
    You linked C, so I linked its partner B.
    You linked E. Its partner F would have won too, but I won at once with I.
    That left you nobody within reach.

    You slipped at swim 4, with a pass. One way to win was A southeast.
    `
  expect_lesson("--size small --seed 162", "pass, pass, C, E, yes", lesson)
}

// Looking one reply ahead gives away the first three. In the last, no swim keeps the win.
test "the hint suggests the swim that keeps a win" with scenarios {
  (arguments, typed, hint) = each(
    ("--seed 80", "hint", "You can force a win. One way is G southeast."),
    ("--seed 481 --first", "hint", "You can force a win. One way is K west."),
    ("--size large --seed 19", "pass, hint", "You can force a win. One way is A southeast."),
    (
      "--size large --seed 0 --first",
      "hint",
      "Whatever you do, I can force a win. You might swim B east.",
    ),
  )
  with_game(() => {
    expect replay(arguments, typed).contains(" along the lines.\n{hint}\nYour swim")
  })
}

test "the swim that a hint suggests can be typed as it's worded" with scenarios {
  with_game(() => {
    said = replay("--seed 80", "hint, G southeast")
    expect said.contains("You swim G southeast.\nI swim E southeast.\n")
  })
}

test "a direction in full gets the replies that its short form does" with scenarios {
  with_game(() => {
    said = replay("--seed 5", "H north, H East, h west, d NORTHEAST, K east, quit")
    expect said == replay("--seed 5", "H n, H e, h w, d ne, K e, quit")
    for reply in [
      "I need a seahorse's letter and one of e, se, sw, w, nw and ne.",
      "You swim H east.\nI swim M west.",
      "That seahorse has had its swim.",
      "You swim D northeast.",
      "The swims are over.",
    ] {
      expect said.contains("\n{reply}\n")
    }
  })
}

test "undo goes back out of the chain, and retry finds no slip in a game that's still won"
    with scenarios {
  words = `
    I swim L southeast.
    Your swim (2 left). Type one like "B ne", or pass. Resting: L.
    There's nothing to take back.
    Your swim (2 left). Type one like "B ne", or pass. Resting: L.
    You haven't given away a win.
    Your swim (2 left). Type one like "B ne", or pass. Resting: L.
    You swim H east.
    I swim M west.
    Your swim (1 left). Type one like "B ne", or pass. Resting: H L M.
    You take back H east.
    Your swim (2 left). Type one like "B ne", or pass. Resting: L.
    Seahorses joined by a line can reach each other. First we take turns moving a
    few of them. Then we take turns adding one to a chain: it must be unused, and
    within reach of the chain's end. Whoever cannot extend the chain loses.
    B ne    swim B one spot: e, se, sw, w, nw or ne
    pass    skip your swim
    B       add B to the chain
    hint    ask who is ahead, and what to play
    undo    take back your last move
    retry   go back to your last slip
    look    show the meadow again
    quit    leave the game
    A seahorse swims only once, and may not split the herd. Whoever swims first
    also opens the chain, with any seahorse.
    Your swim (2 left). Type one like "B ne", or pass. Resting: L.
    You swim H east.
    I swim M west.
    Your swim (1 left). Type one like "B ne", or pass. Resting: H L M.
    You swim D northeast.
    The swims are over. The chain starts in your favor, if you can keep it so.
    I open with J.
    Chain: J
    Your link. Within reach: F G I K
    You link F.
    I link B.
    Chain: J-F-B
    Your link. Within reach: D E
    You take back link F.
    Chain: J
    Your link. Within reach: F G I K
    You take back D northeast.
    Your swim (1 left). Type one like "B ne", or pass. Resting: H L M.
    You swim D northeast.
    The swims are over. The chain starts in your favor, if you can keep it so.
    I open with J.
    Chain: J
    Your link. Within reach: F G I K
    You haven't given away a win.
    Your link. Within reach: F G I K
    The seahorses drift away. Goodbye!
    `
  expect_words(
    "--seed 5",
    "undo, retry, H e, undo, help, H e, D ne, F, UNDO, undo, D ne, retry, quit",
    words,
  )
}

test "a game that was lost by a link is tried again and won" with scenarios {
  words = `
    I swim C northeast.
    Your swim (2 left). Type one like "B ne", or pass. Resting: C.
    You swim J east.
    I swim I west.
    Your swim (1 left). Type one like "B ne", or pass. Resting: C I J.
    You swim B east.
    The swims are over. The chain starts in your favor, if you can keep it so.
    I open with E.
    Chain: E
    Your link. Within reach: A D H
    You link H.
    I link J.
    Chain: E-H-J
    You cannot extend the chain. I win!
    Curious about the pairing behind it? Type yes or no.
    I linked J because a maximum matching could spare it, and paired up the rest:
    Pairs: B#C D#G F#I
    Left out: A. These answers never let the other side get there.
    That left you nobody within reach.
    You slipped at link 2, with H. The way to win was A.
    Try again from your last slip? Type yes or no.
    Back to before link H. You can force a win from here.
    Chain: E
    Your link. Within reach: A D H
    You can force a win with A.
    Your link. Within reach: A D H
    You link A.
    Chain: E-A
    I cannot extend the chain. You win!
    Curious about the pairing behind it? Type yes or no.
    I never followed a winning pairing. You could have used this one from the start:
    Pairs: A#E B#C D#G F#I H#J
    Nobody was left out, so every link had an answer.
    Nobody slipped: the winner could force it from the first swim.
    The seahorses drift away. Goodbye!
    `
  expect_words("--size small --seed 7", "J e, B e, H, yes, yes, hint, A, yes", words)
}

test "the offer of another try is repeated until it's answered" with scenarios {
  words = `
    I swim G southwest.
    Your swim (2 left). Type one like "B ne", or pass. Resting: G.
    You swim E southeast.
    I swim I southwest.
    Your swim (1 left). Type one like "B ne", or pass. Resting: E G I.
    You pass.
    The swims are over. The chain starts in my favor.
    I open with A.
    Chain: A
    Your link. Within reach: D
    You link D.
    I link C.
    Chain: A-D-C
    You cannot extend the chain. I win!
    Curious about the pairing behind it? Type yes or no.
    I linked A because a maximum matching could spare it, and paired up the rest:
    Pairs: B#F C#D E#H G#J
    Left out: I. These answers never let the other side get there.
    You linked D, so I linked its partner C.
    That left you nobody within reach.
    You slipped at swim 4, with a pass. One way to win was A southeast.
    Try again from your last slip? Type yes or no.
    Try again from your last slip? Type yes or no.
    Chain: A-D-C
    You cannot extend the chain. I win!
    Try again from your last slip? Type yes or no.
    Back to before a pass. You can force a win from here.
    Your swim (1 left). Type one like "B ne", or pass. Resting: E G I.
    I open, so you want a herd that can all be paired up along the lines.
    You can force a win. One way is A west.
    Your swim (1 left). Type one like "B ne", or pass. Resting: E G I.
    The seahorses drift away. Goodbye!
    `
  expect_words("--size small --seed 4", "E se, pass, D, yes, hint, look, y, hint, quit", words)
}

test "retry and undo go back to the first turn, and the same moves get the same replies at easy"
    with scenarios {
  words = `
    I swim B northeast.
    Your swim (2 left). Type one like "B ne", or pass. Resting: B.
    You swim E southeast.
    I swim F west.
    Your swim (1 left). Type one like "B ne", or pass. Resting: B E F.
    You pass.
    The swims are over. The chain starts in my favor.
    I open with G.
    Chain: G
    Your link. Within reach: C H I
    You link H.
    I link D.
    Chain: G-H-D
    You cannot extend the chain. I win!
    Curious about the pairing behind it? Type yes or no.
    I linked D because a maximum matching could spare it, and paired up the rest:
    Pairs: A#B E#F
    Left out: C I J. These answers never let the other side get there.
    That left you nobody within reach.
    You slipped at swim 4, with a pass. One way to win was D west.
    I slipped at link 1, with G. The way to win was A, C, D, F, I or J.
    You slipped at link 2, with H. The way to win was C or I.
    Try again from your last slip? Type yes or no.
    Back to before link H. You can force a win from here.
    Chain: G
    Your link. Within reach: C H I
    Back to before a pass. You can force a win from here.
    Your swim (1 left). Type one like "B ne", or pass. Resting: B E F.
    You haven't given away a win.
    Your swim (1 left). Type one like "B ne", or pass. Resting: B E F.
    You take back E southeast.
    Your swim (2 left). Type one like "B ne", or pass. Resting: B.
    There's nothing to take back.
    Your swim (2 left). Type one like "B ne", or pass. Resting: B.
    You swim E southeast.
    I swim F west.
    Your swim (1 left). Type one like "B ne", or pass. Resting: B E F.
    You pass.
    The swims are over. The chain starts in my favor.
    I open with G.
    Chain: G
    Your link. Within reach: C H I
    You link C.
    I link B.
    Chain: G-C-B
    Your link. Within reach: A
    You link A.
    Chain: G-C-B-A
    I cannot extend the chain. You win!
    Curious about the pairing behind it? Type yes or no.
    I never followed a winning pairing. You could have used this one after C:
    Pairs: A#B D#H E#F
    Left out: I J. These answers never let the other side get there.
    You slipped at swim 4, with a pass. One way to win was D west.
    I slipped at link 1, with G. The way to win was A, C, D, F, I or J.
    The seahorses drift away. Goodbye!
    `
  expect_words(
    "--size small --level easy --seed 24",
    "E se, pass, H, yes, Retry, retry, retry, undo, undo, E se, pass, C, A, yes",
    words,
  )
}

test "the lesson names both sides' slips in the swims, and another try can be declined"
    with scenarios {
  words = `
    Your swim (2 left). Type one like "B ne", or pass.
    You swim G west.
    I swim J west.
    Your swim (1 left). Type one like "B ne", or pass. Resting: G J.
    You swim A east.
    I swim B southeast.
    The swims are over. The chain starts in my favor.
    Open the chain with any seahorse.
    You link G.
    I link C.
    Chain: G-C
    Your link. Within reach: A D
    You link A.
    I link D.
    Chain: G-C-A-D
    Your link. Within reach: E H
    You link H.
    I link J.
    Chain: G-C-A-D-H-J
    You cannot extend the chain. I win!
    Curious about the pairing behind it? Type yes or no.
    Before the first link, I paired up the dancers:
    Pairs: A#D B#I C#G E#F H#J
    Nobody was left out, so every link had an answer.
    You linked G, so I linked its partner C.
    You linked A, so I linked its partner D.
    You linked H, so I linked its partner J.
    That left you nobody within reach.
    I slipped at swim 2, with J west. One way to win was A east.
    You slipped at swim 3, with A east. One way to win was a pass.
    Try again from your last slip? Type yes or no.
    The seahorses drift away. Goodbye!
    `
  expect_words("--size small --level easy --seed 37 --first", "G w, A e, G, A, H, yes, no", words)
}

test "undo works once the chain is decided, and the lesson tells only the game that stands"
    with scenarios {
  words = `
    Your swim (2 left). Type one like "B ne", or pass.
    You swim G northwest.
    I swim J northwest.
    Your swim (1 left). Type one like "B ne", or pass. Resting: G J.
    You swim I southwest.
    I swim A west.
    The swims are over. The chain starts in my favor.
    Open the chain with any seahorse.
    You link B.
    I link E.
    Chain: B-E
    Your link. Within reach: G H J
    You link G.
    I link J.
    Chain: B-E-G-J
    Your link. Within reach: F H
    You link H.
    I link I.
    Chain: B-E-G-J-H-I
    You cannot extend the chain. I win!
    Curious about the pairing behind it? Type yes or no.
    You take back link H.
    Chain: B-E-G-J
    Your link. Within reach: F H
    You link F.
    Chain: B-E-G-J-F
    I cannot extend the chain. You win!
    Curious about the pairing behind it? Type yes or no.
    Before the first link, I paired up the dancers:
    Pairs: A#G B#E C#D F#J H#I
    Nobody was left out, so every link had an answer.
    You linked B, so I linked its partner E.
    You linked G, and I strayed from my pairing to J.
    I slipped at link 4, with J. The way to win was A.
    The seahorses drift away. Goodbye!
    `
  expect_words(
    "--size small --level easy --seed 1404 --first",
    "g nw, i sw, b, g, h, undo, F, yes",
    words,
  )
}

test "a game that was lost from the first swim has no slip to retry" with scenarios {
  words = `
    Your swim (2 left). Type one like "B ne", or pass.
    You swim J west.
    I swim C west.
    Your swim (1 left). Type one like "B ne", or pass. Resting: C J.
    That seahorse has had its swim.
    Your swim (1 left). Type one like "B ne", or pass. Resting: C J.
    You take back J west.
    Your swim (2 left). Type one like "B ne", or pass.
    You swim J west.
    I swim C west.
    Your swim (1 left). Type one like "B ne", or pass. Resting: C J.
    You pass.
    I swim E east.
    The swims are over. The chain starts in my favor.
    Open the chain with any seahorse.
    You link H.
    I link G.
    Chain: H-G
    Your link. Within reach: D F J
    You link F.
    I link J.
    Chain: H-G-F-J
    You cannot extend the chain. I win!
    Curious about the pairing behind it? Type yes or no.
    You haven't given away a win.
    Curious about the pairing behind it? Type yes or no.
    You take back link F.
    Chain: H-G
    Your link. Within reach: D F J
    You link F.
    I link J.
    Chain: H-G-F-J
    You cannot extend the chain. I win!
    Curious about the pairing behind it? Type yes or no.
    Before the first link, I paired up the dancers:
    Pairs: A#B C#D E#I F#J G#H
    Nobody was left out, so every link had an answer.
    You linked H, so I linked its partner G.
    You linked F, so I linked its partner J.
    That left you nobody within reach.
    Nobody slipped: the winner could force it from the first swim.
    The seahorses drift away. Goodbye!
    `
  expect_words(
    "--size small --seed 3 --first",
    "J w, J e, undo, J w, pass, H, F, retry, undo, F, yes",
    words,
  )
}

test "undo and retry work at the offer of another try, in the large meadow" with scenarios {
  words = `
    I swim O northwest.
    Your swim (3 left). Type one like "B ne", or pass. Resting: O.
    You swim I southeast.
    I swim E southwest.
    Your swim (2 left). Type one like "B ne", or pass. Resting: E I O.
    You swim L east.
    I swim H southwest.
    Your swim (1 left). Type one like "B ne", or pass. Resting: E H I L O.
    You pass.
    The swims are over. The chain starts in my favor.
    I open with A.
    Chain: A
    Your link. Within reach: D
    You link D.
    I link C.
    Chain: A-D-C
    You cannot extend the chain. I win!
    Curious about the pairing behind it? Type yes or no.
    I linked A because a maximum matching could spare it, and paired up the rest:
    Pairs: B#G C#D E#I F#J H#L K#O M#R N#S P#Q
    Left out: T. These answers never let the other side get there.
    You linked D, so I linked its partner C.
    That left you nobody within reach.
    You slipped at swim 4, with L east. One way to win was F southeast.
    Try again from your last slip? Type yes or no.
    You take back link D.
    Chain: A
    Your link. Within reach: D
    Back to before L east. You can force a win from here.
    Your swim (2 left). Type one like "B ne", or pass. Resting: E I O.
    The seahorses drift away. Goodbye!
    `
  expect_words("--size large --seed 4", "I se, L e, pass, D, yes, undo, retry, quit", words)
}

test "a lesson with several pairings ends with the offer too" with scenarios {
  (arguments, typed) = each(
    ("--size small --level easy --seed 1404 --first", "g nw, i sw, b, g, h, yes"),
    ("--size small --level easy --seed 1059", "pass, pass, D, F, I, yes"),
  )
  with_game(() => {
    expect replay(arguments, typed)
      .ends_with("leaves out.\n\nTry again from your last slip? Type yes or no.\n")
  })
}

test "a link that wins at once is taken as soon as the player slips" with scenarios {
  words = `
    I swim G southeast.
    Your swim (2 left). Type one like "B ne", or pass. Resting: G.
    You swim B southeast.
    I swim N east.
    Your swim (1 left). Type one like "B ne", or pass. Resting: B G N.
    You swim H west.
    The swims are over. The chain starts in your favor, if you can keep it so.
    I open with H.
    Chain: H
    Your link. Within reach: C F G J
    You link G.
    I link N.
    Chain: H-G-N
    You cannot extend the chain. I win!
    Curious about the pairing behind it? Type yes or no.
    The seahorses drift away. Goodbye!
    `
  expect_words("--seed 7", "B se, H w, G, no", words)
}

test "a link that wins at once is taken again after undo, and retry still finds the slip"
    with scenarios {
  words = `
    I swim E east.
    Your swim (2 left). Type one like "B ne", or pass. Resting: E.
    You swim C southwest.
    I swim D northeast.
    Your swim (1 left). Type one like "B ne", or pass. Resting: C D E.
    You swim B southwest.
    The swims are over. The chain starts in your favor, if you can keep it so.
    I open with H.
    Chain: H
    Your link. Within reach: C G I J
    You link G.
    I link J.
    Chain: H-G-J
    You cannot extend the chain. I win!
    Curious about the pairing behind it? Type yes or no.
    You take back link G.
    Chain: H
    Your link. Within reach: C G I J
    You link G.
    I link J.
    Chain: H-G-J
    You cannot extend the chain. I win!
    Curious about the pairing behind it? Type yes or no.
    Back to before link G. You can force a win from here.
    Chain: H
    Your link. Within reach: C G I J
    You can force a win with J.
    Your link. Within reach: C G I J
    The seahorses drift away. Goodbye!
    `
  expect_words("--size small --seed 1", "C sw, B sw, G, undo, G, retry, hint, quit", words)
}

test "of two links that win at once, the first by letter is taken" with scenarios {
  words = `
    Your swim (3 left). Type one like "B ne", or pass.
    You swim M west.
    I swim S northwest.
    Your swim (2 left). Type one like "B ne", or pass. Resting: M S.
    You swim N southwest.
    I swim E east.
    Your swim (1 left). Type one like "B ne", or pass. Resting: E M N S.
    You swim I northwest.
    I swim O northeast.
    The swims are over. The chain starts in your favor, if you can keep it so.
    Open the chain with any seahorse.
    You link S.
    I link M.
    Chain: S-M
    You cannot extend the chain. I win!
    Curious about the pairing behind it? Type yes or no.
    The seahorses drift away. Goodbye!
    `
  expect_words("--size large --seed 987 --first", "M w, N sw, I nw, S, no", words)
}

test "a link that wins at once is taken after either of two openings" with scenarios {
  words = `
    Your swim (2 left). Type one like "B ne", or pass.
    You swim N west.
    I swim J southwest.
    Your swim (1 left). Type one like "B ne", or pass. Resting: J N.
    You swim I east.
    I swim L northeast.
    The swims are over. The chain starts in your favor, if you can keep it so.
    Open the chain with any seahorse.
    You link G.
    I link K.
    Chain: G-K
    You cannot extend the chain. I win!
    Curious about the pairing behind it? Type yes or no.
    You take back link G.
    Open the chain with any seahorse.
    You link J.
    I link N.
    Chain: J-N
    You cannot extend the chain. I win!
    Curious about the pairing behind it? Type yes or no.
    The seahorses drift away. Goodbye!
    `
  expect_words("--seed 774 --first", "N w, I e, G, undo, J, quit", words)
}

test "a link that wins at once is taken late in the chain" with scenarios {
  words = `
    I swim C west.
    Your swim (2 left). Type one like "B ne", or pass. Resting: C.
    You swim A southwest.
    I swim G northeast.
    Your swim (1 left). Type one like "B ne", or pass. Resting: A C G.
    You swim D west.
    The swims are over. The chain starts in your favor, if you can keep it so.
    I open with C.
    Chain: C
    Your link. Within reach: A B F G
    You link B.
    I link G.
    Chain: C-B-G
    Your link. Within reach: H
    You link H.
    I link I.
    Chain: C-B-G-H-I
    Your link. Within reach: D J L
    You link L.
    I link N.
    Chain: C-B-G-H-I-L-N
    You cannot extend the chain. I win!
    Curious about the pairing behind it? Type yes or no.
    The seahorses drift away. Goodbye!
    `
  expect_words("--seed 64", "A sw, D w, B, H, L, no", words)
}

test "at medium, the computer may still pass over a link that wins at once" with scenarios {
  words = `
    I pass.
    Your swim (2 left). Type one like "B ne", or pass.
    You swim B southeast.
    I swim C northeast.
    Your swim (1 left). Type one like "B ne", or pass. Resting: B C.
    You swim E northeast.
    The swims are over. The chain starts in your favor, if you can keep it so.
    I open with G.
    Chain: G
    Your link. Within reach: B F H I
    You link F.
    I link E.
    Chain: G-F-E
    Your link. Within reach: A
    The seahorses drift away. Goodbye!
    `
  expect_words("--size small --level medium --seed 21", "B se, E ne, F, quit", words)
}

test "at easy, the computer may still pass over a link that wins at once" with scenarios {
  words = `
    I swim M east.
    Your swim (2 left). Type one like "B ne", or pass. Resting: M.
    You pass.
    I swim C east.
    Your swim (1 left). Type one like "B ne", or pass. Resting: C M.
    You pass.
    The swims are over. The chain starts in my favor.
    I open with F.
    Chain: F
    Your link. Within reach: E G J
    You link J.
    I link G.
    Chain: F-J-G
    Your link. Within reach: C H
    The seahorses drift away. Goodbye!
    `
  expect_words("--level easy --seed 63", "pass, pass, J, quit", words)
}

test "a swim hint says of a turn what retry does, and turns against a player who slips"
    with scenarios {
  words = `
    I swim D west.
    Your swim (2 left). Type one like "B ne", or pass. Resting: D.
    I open, so you want a herd that can all be paired up along the lines.
    You can force a win. One way is G southeast.
    Your swim (2 left). Type one like "B ne", or pass. Resting: D.
    You pass.
    I swim N east.
    Your swim (1 left). Type one like "B ne", or pass. Resting: D N.
    I open, so you want a herd that can all be paired up along the lines.
    Whatever you do, I can force a win. You might swim J northwest.
    Your swim (1 left). Type one like "B ne", or pass. Resting: D N.
    Back to before a pass. You can force a win from here.
    Your swim (2 left). Type one like "B ne", or pass. Resting: D.
    I open, so you want a herd that can all be paired up along the lines.
    You can force a win. One way is G southeast.
    Your swim (2 left). Type one like "B ne", or pass. Resting: D.
    The seahorses drift away. Goodbye!
    `
  expect_words("--seed 80", "hint, pass, hint, retry, hint, quit", words)
}

test "a swim hint says that a game is lost, though the chain would be won if it started now"
    with scenarios {
  words = `
    Your swim (2 left). Type one like "B ne", or pass.
    You open, so you want a herd that can't all be paired up along the lines.
    Whatever you do, I can force a win. You might swim E east.
    Your swim (2 left). Type one like "B ne", or pass.
    You swim E east.
    I swim C southwest.
    Your swim (1 left). Type one like "B ne", or pass. Resting: C E.
    You open, so you want a herd that can't all be paired up along the lines.
    Whatever you do, I can force a win. You might swim D northeast.
    Your swim (1 left). Type one like "B ne", or pass. Resting: C E.
    The seahorses drift away. Goodbye!
    `
  expect_words("--size small --first --seed 1", "hint, E east, hint, quit", words)
}

test "a swim hint counts all the swims of the large meadow" with scenarios {
  words = `
    I swim G southeast.
    Your swim (3 left). Type one like "B ne", or pass. Resting: G.
    I open, so you want a herd that can all be paired up along the lines.
    You can force a win. One way is I northwest.
    Your swim (3 left). Type one like "B ne", or pass. Resting: G.
    You pass.
    I swim S northwest.
    Your swim (2 left). Type one like "B ne", or pass. Resting: G S.
    I open, so you want a herd that can all be paired up along the lines.
    Whatever you do, I can force a win. You might swim O east.
    Your swim (2 left). Type one like "B ne", or pass. Resting: G S.
    Back to before a pass. You can force a win from here.
    Your swim (3 left). Type one like "B ne", or pass. Resting: G.
    I open, so you want a herd that can all be paired up along the lines.
    You can force a win. One way is I northwest.
    Your swim (3 left). Type one like "B ne", or pass. Resting: G.
    The seahorses drift away. Goodbye!
    `
  expect_words("--size large --seed 42", "hint, pass, hint, retry, hint, quit", words)
}

test "a swim hint turns to the player when the computer slips, and a pass can be the way to win"
    with scenarios {
  words = `
    Your swim (2 left). Type one like "B ne", or pass.
    You open, so you want a herd that can't all be paired up along the lines.
    Whatever you do, I can force a win. You might swim F west.
    Your swim (2 left). Type one like "B ne", or pass.
    You pass.
    I swim F west.
    Your swim (1 left). Type one like "B ne", or pass. Resting: F.
    You open, so you want a herd that can't all be paired up along the lines.
    You can force a win. One way is a pass.
    Your swim (1 left). Type one like "B ne", or pass. Resting: F.
    You pass.
    I swim B east.
    The swims are over. The chain starts in your favor, if you can keep it so.
    Open the chain with any seahorse.
    The seahorses drift away. Goodbye!
    `
  expect_words(
    "--size small --level easy --seed 4671 --first",
    "hint, pass, hint, pass, quit",
    words,
  )
}

test "a swim hint can suggest a pass in a game that's lost" with scenarios {
  words = `
    Your swim (2 left). Type one like "B ne", or pass.
    You open, so you want a herd that can't all be paired up along the lines.
    Whatever you do, I can force a win. You might pass.
    Your swim (2 left). Type one like "B ne", or pass.
    The seahorses drift away. Goodbye!
    `
  expect_words("--size small --level easy --seed 21 --first", "hint, quit", words)
}

test "the lesson names the partner that was passed over for a link that won at once"
    with scenarios {
  words = `
    I swim B east.
    Your swim (2 left). Type one like "B ne", or pass. Resting: B.
    You swim E southwest.
    I swim J northwest.
    Your swim (1 left). Type one like "B ne", or pass. Resting: B E J.
    You swim N west.
    The swims are over. The chain starts in my favor.
    I open with A.
    Chain: A
    Your link. Within reach: D
    You link D.
    I link I.
    Chain: A-D-I
    Your link. Within reach: E
    You link E.
    I link M.
    Chain: A-D-I-E-M
    You cannot extend the chain. I win!
    Curious about the pairing behind it? Type yes or no.
    I linked A because a maximum matching could spare it, and paired up the rest:
    Pairs: B#C D#I E#J F#G H#L K#N
    Left out: M. These answers never let the other side get there.
    You linked D, so I linked its partner I.
    You linked E. Its partner J would have won too, but I won at once with M.
    That left you nobody within reach.
    You slipped at swim 4, with N west. One way to win was A east.
    Try again from your last slip? Type yes or no.
    The seahorses drift away. Goodbye!
    `
  expect_words("--seed 90", "E sw, N w, D, E, yes, no", words)
}

test "the lesson says that it linked the partner, if that's the link that won at once"
    with scenarios {
  words = `
    I swim G east.
    Your swim (2 left). Type one like "B ne", or pass. Resting: G.
    You pass.
    I swim D southeast.
    Your swim (1 left). Type one like "B ne", or pass. Resting: D G.
    You pass.
    The swims are over. The chain starts in my favor.
    I open with C.
    Chain: C
    Your link. Within reach: G
    You link G.
    I link D.
    Chain: C-G-D
    You cannot extend the chain. I win!
    Curious about the pairing behind it? Type yes or no.
    I linked C because a maximum matching could spare it, and paired up the rest:
    Pairs: A#B D#G E#F H#I J#K L#N
    Left out: M. These answers never let the other side get there.
    You linked G, so I linked its partner D.
    That left you nobody within reach.
    You slipped at swim 2, with a pass. One way to win was B east.
    Try again from your last slip? Type yes or no.
    The seahorses drift away. Goodbye!
    `
  expect_words("--seed 2", "pass, pass, G, yes, no", words)
}
