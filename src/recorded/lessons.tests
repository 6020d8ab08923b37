// What the lesson tells: first the pairings, then a link that won at once, and then the slips.
import server/scenarios
import ./replay { expect_lesson, expect_words }

test "the lesson shows a pairing that was used, before one that came with the last link"
    with scenarios {
  lesson = `
    Before the first link, I paired up the dancers:

        A           B --- C ### D
         #         #
          #       #
           G --- E
          / \   / \
         /   \ /   \
        F ### J --- H
                     #
                      #
                       I

    Pairs: A#G B#E C#D F#J H#I
    Nobody was left out, so every link had an answer.
    You linked B, so I linked its partner E.
    You linked G, and I strayed from my pairing to J.

    I linked I because a maximum matching could spare it, and paired up the rest:

        A           b     C ### D
                   *
                  *
           g *** e
            *
             *
        F     j *** h
                     *
                      *
                      [I]

    Pairs: C#D
    Left out: A F. These answers never let the other side get there.
    That left you nobody within reach.

    I slipped at link 4, with J. The way to win was A.
    You slipped at link 5, with H. The way to win was F.
    `
  expect_lesson("--size small --level easy --seed 1404 --first", "g nw, i sw, b, g, h, yes", lesson)
}

test "the lesson shows a pairing that was dropped at once, before one with no pairs"
    with scenarios {
  lesson = `
    I linked E because a maximum matching could spare it, and paired up the rest:

                    A


           d *** b           C
            *               #
             *             #
             [E]--- F --- G
               \   #       \
                \ #         \
                 H           I ### J

    Pairs: C#G F#H I#J
    Left out: A. These answers never let the other side get there.
    You linked F, and I strayed from my pairing to G.

    I linked J because a maximum matching could spare it, and paired up the rest:

                    A


           d *** b           C
            *
             *
              e *** f *** g
                           *
                            *
                 H           i ***[J]

    Pairs: none
    Left out: A C H. These answers never let the other side get there.
    That left you nobody within reach.

    You slipped at link 2, with D. The way to win was A.
    I slipped at link 5, with G. The way to win was H.
    You slipped at link 6, with I. The way to win was C.
    `
  expect_lesson("--size small --level easy --seed 1059", "pass, pass, D, F, I, yes", lesson)
}

test "the lesson shows both pairings of a computer that strayed twice and lost" with scenarios {
  lesson = `
    Before the first link, I paired up the dancers:

                                A
                               #
                              #
                 C ### D --- E
                / \   / \   / \
               /   \ /   \ /   \
        B ### F --- G --- J ### H
               \   #
                \ #
                 I

    Pairs: A#E B#F C#D G#I H#J
    Nobody was left out, so every link had an answer.
    You linked F, and I strayed from my pairing to G.

    I linked H because a maximum matching could spare it, and paired up the rest:

                                A
                               #
                              #
                 C ### D --- E
                              \
                               \
        B     f *** g *** j ***[H]


                 I

    Pairs: A#E C#D
    Left out: B I. These answers never let the other side get there.
    You linked E, and I strayed from my pairing to D.

    I slipped at link 2, with G. The way to win was B.
    You slipped at link 3, with J. The way to win was I.
    I slipped at link 6, with D. The way to win was A.
    `
  expect_lesson(
    "--size small --level easy --seed 1631 --first",
    "pass, pass, F, J, E, C, yes",
    lesson,
  )
}

test "the lesson says that the computer left its pairing to win at once, which is no slip"
    with scenarios {
  lesson = `
    I linked A because a maximum matching could spare it, and paired up the rest:

                   [A]
                   /
                  /
           B ### C           D ### H
            \   / \         /
             \ /   \       /
              E ### F --- G
             /             #
            /               #
           I                 J

    Pairs: B#C D#H E#F G#J
    Left out: I. These answers never let the other side get there.
    You linked C, so I linked its partner B.
    You linked E. Its partner F would have won too, but I won at once with I.
    That left you nobody within reach.

    You slipped at swim 4, with a pass. One way to win was A southeast.
    `
  expect_lesson("--size small --seed 162", "pass, pass, C, E, yes", lesson)
}

test "the lesson names the partner that was passed over for a link that won at once"
    with scenarios {
  words = `
    I swim B east.
    Your swim (2 left). Type one like "B ne", or pass. Resting: B.
    You swim E southwest.
    I swim J northwest.
    Your swim (1 left). Type one like "B ne", or pass. Resting: B E J.
    You swim N west.
    The swims are over. The chain starts in my favor.
    I open with A.
    Chain: A
    Your link. Within reach: D
    You link D.
    I link I.
    Chain: A-D-I
    Your link. Within reach: E
    You link E.
    I link M.
    Chain: A-D-I-E-M
    You cannot extend the chain. I win!
    Curious about the pairing behind it? Type yes or no.
    I linked A because a maximum matching could spare it, and paired up the rest:
    Pairs: B#C D#I E#J F#G H#L K#N
    Left out: M. These answers never let the other side get there.
    You linked D, so I linked its partner I.
    You linked E. Its partner J would have won too, but I won at once with M.
    That left you nobody within reach.
    You slipped at swim 4, with N west. One way to win was A east.
    Try again from your last slip? Type yes or no.
    The seahorses drift away. Goodbye!
    `
  expect_words("--seed 90", "E sw, N w, D, E, yes, no", words)
}

test "the lesson names a partner that was passed over in the large meadow" with scenarios {
  words = `
    I swim T east.
    Your swim (3 left). Type one like "B ne", or pass. Resting: T.
    You pass.
    I swim K southeast.
    Your swim (2 left). Type one like "B ne", or pass. Resting: K T.
    You pass.
    I swim H southwest.
    Your swim (1 left). Type one like "B ne", or pass. Resting: H K T.
    You pass.
    The swims are over. The chain starts in my favor.
    I open with K.
    Chain: K
    Your link. Within reach: R
    You link R.
    I link T.
    Chain: K-R-T
    You cannot extend the chain. I win!
    Curious about the pairing behind it? Type yes or no.
    I linked K because a maximum matching could spare it, and paired up the rest:
    Pairs: A#G B#C D#I E#F H#L J#N M#O P#S Q#R
    Left out: T. These answers never let the other side get there.
    You linked R. Its partner Q would have won too, but I won at once with T.
    That left you nobody within reach.
    You slipped at swim 4, with a pass. One way to win was E southeast.
    Try again from your last slip? Type yes or no.
    The seahorses drift away. Goodbye!
    `
  expect_words("--size large --seed 13", "pass, pass, pass, R, yes, n", words)
}

test "the lesson says that it linked the partner, if that's the link that won at once"
    with scenarios {
  words = `
    I swim G east.
    Your swim (2 left). Type one like "B ne", or pass. Resting: G.
    You pass.
    I swim D southeast.
    Your swim (1 left). Type one like "B ne", or pass. Resting: D G.
    You pass.
    The swims are over. The chain starts in my favor.
    I open with C.
    Chain: C
    Your link. Within reach: G
    You link G.
    I link D.
    Chain: C-G-D
    You cannot extend the chain. I win!
    Curious about the pairing behind it? Type yes or no.
    I linked C because a maximum matching could spare it, and paired up the rest:
    Pairs: A#B D#G E#F H#I J#K L#N
    Left out: M. These answers never let the other side get there.
    You linked G, so I linked its partner D.
    That left you nobody within reach.
    You slipped at swim 2, with a pass. One way to win was B east.
    Try again from your last slip? Type yes or no.
    The seahorses drift away. Goodbye!
    `
  expect_words("--seed 2", "pass, pass, G, yes, no", words)
}

test "the lesson names both sides' slips in the swims, and another try can be declined"
    with scenarios {
  words = `
    Your swim (2 left). Type one like "B ne", or pass.
    You swim G west.
    I swim J west.
    Your swim (1 left). Type one like "B ne", or pass. Resting: G J.
    You swim A east.
    I swim B southeast.
    The swims are over. The chain starts in my favor.
    Open the chain with any seahorse.
    You link G.
    I link C.
    Chain: G-C
    Your link. Within reach: A D
    You link A.
    I link D.
    Chain: G-C-A-D
    Your link. Within reach: E H
    You link H.
    I link J.
    Chain: G-C-A-D-H-J
    You cannot extend the chain. I win!
    Curious about the pairing behind it? Type yes or no.
    Before the first link, I paired up the dancers:
    Pairs: A#D B#I C#G E#F H#J
    Nobody was left out, so every link had an answer.
    You linked G, so I linked its partner C.
    You linked A, so I linked its partner D.
    You linked H, so I linked its partner J.
    That left you nobody within reach.
    I slipped at swim 2, with J west. One way to win was A east.
    You slipped at swim 3, with A east. One way to win was a pass.
    Try again from your last slip? Type yes or no.
    The seahorses drift away. Goodbye!
    `
  expect_words("--size small --level easy --seed 37 --first", "G w, A e, G, A, H, yes, no", words)
}
