// What can be typed, and the replies to lines that aren't moves.
import server/scenarios
import ../main { with_game }
import ./replay { expect_words, replay }

test "a direction in full gets the replies that its short form does" with scenarios {
  with_game(() => {
    said = replay("--seed 5", "H north, H East, h west, d NORTHEAST, K east, quit")
    expect said == replay("--seed 5", "H n, H e, h w, d ne, K e, quit")
    for reply in [
      "I need a seahorse's letter and one of e, se, sw, w, nw and ne.",
      "You swim H east.\nI swim M west.",
      "That seahorse has had its swim.",
      "You swim D northeast.",
      "The swims are over.",
    ] {
      expect said.contains("\n{reply}\n")
    }
  })
}

test "the swim that a hint suggests can be typed as it's worded" with scenarios {
  with_game(() => {
    said = replay("--seed 80", "hint, G southeast")
    expect said.contains("You swim G southeast.\nI swim E southeast.\n")
  })
}

test "each refused swim or link says why, and costs no turn" with scenarios {
  words = `
    I swim L southeast.
    Your swim (2 left). Type one like "B ne", or pass. Resting: L.
    That's outside the meadow.
    Your swim (2 left). Type one like "B ne", or pass. Resting: L.
    Another seahorse is there.
    Your swim (2 left). Type one like "B ne", or pass. Resting: L.
    That would split the herd.
    Your swim (2 left). Type one like "B ne", or pass. Resting: L.
    That seahorse has had its swim.
    Your swim (2 left). Type one like "B ne", or pass. Resting: L.
    I need a seahorse's letter and one of e, se, sw, w, nw and ne.
    Your swim (2 left). Type one like "B ne", or pass. Resting: L.
    I need a seahorse's letter and one of e, se, sw, w, nw and ne.
    Your swim (2 left). Type one like "B ne", or pass. Resting: L.
    You swim H east.
    I swim M west.
    Your swim (1 left). Type one like "B ne", or pass. Resting: H L M.
    You swim D northeast.
    The swims are over. The chain starts in your favor, if you can keep it so.
    I open with J.
    Chain: J
    Your link. Within reach: F G I K
    J is already in the chain.
    Your link. Within reach: F G I K
    A is out of reach.
    Your link. Within reach: F G I K
    The swims are over.
    Your link. Within reach: F G I K
    The swims are over.
    Your link. Within reach: F G I K
    I need a seahorse's letter, or help.
    Your link. Within reach: F G I K
    The seahorses drift away. Goodbye!
    `
  expect_words(
    "--seed 5",
    "A nw, E e, C e, L w, H, Z e, H e, D ne, J, A, pass, E w, Z, quit",
    words,
  )
}

test "an empty line looks, ? helps, and the offer of the lesson waits for an answer"
    with scenarios {
  words = `
    I swim J east.
    Your swim (2 left). Type one like "B ne", or pass. Resting: J.
    Your swim (2 left). Type one like "B ne", or pass. Resting: J.
    You pass.
    I swim H northeast.
    Your swim (1 left). Type one like "B ne", or pass. Resting: H J.
    Seahorses joined by a line can reach each other. First we take turns moving a
    few of them. Then we take turns adding one to a chain: it must be unused, and
    within reach of the chain's end. Whoever cannot extend the chain loses.
    B ne    swim B one spot: e, se, sw, w, nw or ne
    pass    skip your swim
    B       add B to the chain
    hint    ask who is ahead, and what to play
    undo    take back your last move
    retry   go back to your last slip
    look    show the meadow again
    quit    leave the game
    A seahorse swims only once, and may not split the herd. Whoever swims first
    also opens the chain, with any seahorse.
    Your swim (1 left). Type one like "B ne", or pass. Resting: H J.
    You pass.
    The swims are over. The chain starts in my favor.
    I open with A.
    Chain: A
    Your link. Within reach: C
    You link C.
    I link B.
    Chain: A-C-B
    Your link. Within reach: E
    You link E.
    I link I.
    Chain: A-C-B-E-I
    You cannot extend the chain. I win!
    Curious about the pairing behind it? Type yes or no.
    Curious about the pairing behind it? Type yes or no.
    Curious about the pairing behind it? Type yes or no.
    Chain: A-C-B-E-I
    You cannot extend the chain. I win!
    Curious about the pairing behind it? Type yes or no.
    Seahorses joined by a line can reach each other. First we take turns moving a
    few of them. Then we take turns adding one to a chain: it must be unused, and
    within reach of the chain's end. Whoever cannot extend the chain loses.
    B ne    swim B one spot: e, se, sw, w, nw or ne
    pass    skip your swim
    B       add B to the chain
    hint    ask who is ahead, and what to play
    undo    take back your last move
    retry   go back to your last slip
    look    show the meadow again
    quit    leave the game
    A seahorse swims only once, and may not split the herd. Whoever swims first
    also opens the chain, with any seahorse.
    Curious about the pairing behind it? Type yes or no.
    I linked A because a maximum matching could spare it, and paired up the rest:
    Pairs: B#C D#H E#F G#J
    Left out: I. These answers never let the other side get there.
    You linked C, so I linked its partner B.
    You linked E. Its partner F would have won too, but I won at once with I.
    That left you nobody within reach.
    You slipped at swim 4, with a pass. One way to win was A southeast.
    Try again from your last slip? Type yes or no.
    The seahorses drift away. Goodbye!
    `
  expect_words(
    "--size small --seed 162",
    ", pass, ?, pass, C, E, maybe, A, , help,  Y , quit",
    words,
  )
}
