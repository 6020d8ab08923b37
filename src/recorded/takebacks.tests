// What `undo` and `retry` do, and then the offer of another try.
import server/scenarios
import ../main { with_game }
import ./replay { expect_words, replay }

test "undo goes back out of the chain, and retry finds no slip in a game that's still won"
    with scenarios {
  words = `
    I swim L southeast.
    Your swim (2 left). Type one like "B ne", or pass. Resting: L.
    There's nothing to take back.
    Your swim (2 left). Type one like "B ne", or pass. Resting: L.
    You haven't given away a win.
    Your swim (2 left). Type one like "B ne", or pass. Resting: L.
    You swim H east.
    I swim M west.
    Your swim (1 left). Type one like "B ne", or pass. Resting: H L M.
    You take back H east.
    Your swim (2 left). Type one like "B ne", or pass. Resting: L.
    Seahorses joined by a line can reach each other. First we take turns moving a
    few of them. Then we take turns adding one to a chain: it must be unused, and
    within reach of the chain's end. Whoever cannot extend the chain loses.
    B ne    swim B one spot: e, se, sw, w, nw or ne
    pass    skip your swim
    B       add B to the chain
    hint    ask who is ahead, and what to play
    undo    take back your last move
    retry   go back to your last slip
    look    show the meadow again
    quit    leave the game
    A seahorse swims only once, and may not split the herd. Whoever swims first
    also opens the chain, with any seahorse.
    Your swim (2 left). Type one like "B ne", or pass. Resting: L.
    You swim H east.
    I swim M west.
    Your swim (1 left). Type one like "B ne", or pass. Resting: H L M.
    You swim D northeast.
    The swims are over. The chain starts in your favor, if you can keep it so.
    I open with J.
    Chain: J
    Your link. Within reach: F G I K
    You link F.
    I link B.
    Chain: J-F-B
    Your link. Within reach: D E
    You take back link F.
    Chain: J
    Your link. Within reach: F G I K
    You take back D northeast.
    Your swim (1 left). Type one like "B ne", or pass. Resting: H L M.
    You swim D northeast.
    The swims are over. The chain starts in your favor, if you can keep it so.
    I open with J.
    Chain: J
    Your link. Within reach: F G I K
    You haven't given away a win.
    Your link. Within reach: F G I K
    The seahorses drift away. Goodbye!
    `
  expect_words(
    "--seed 5",
    "undo, retry, H e, undo, help, H e, D ne, F, UNDO, undo, D ne, retry, quit",
    words,
  )
}

test "undo works once the chain is decided, and the lesson tells only the game that stands"
    with scenarios {
  words = `
    Your swim (2 left). Type one like "B ne", or pass.
    You swim G northwest.
    I swim J northwest.
    Your swim (1 left). Type one like "B ne", or pass. Resting: G J.
    You swim I southwest.
    I swim A west.
    The swims are over. The chain starts in my favor.
    Open the chain with any seahorse.
    You link B.
    I link E.
    Chain: B-E
    Your link. Within reach: G H J
    You link G.
    I link J.
    Chain: B-E-G-J
    Your link. Within reach: F H
    You link H.
    I link I.
    Chain: B-E-G-J-H-I
    You cannot extend the chain. I win!
    Curious about the pairing behind it? Type yes or no.
    You take back link H.
    Chain: B-E-G-J
    Your link. Within reach: F H
    You link F.
    Chain: B-E-G-J-F
    I cannot extend the chain. You win!
    Curious about the pairing behind it? Type yes or no.
    Before the first link, I paired up the dancers:
    Pairs: A#G B#E C#D F#J H#I
    Nobody was left out, so every link had an answer.
    You linked B, so I linked its partner E.
    You linked G, and I strayed from my pairing to J.
    I slipped at link 4, with J. The way to win was A.
    The seahorses drift away. Goodbye!
    `
  expect_words(
    "--size small --level easy --seed 1404 --first",
    "g nw, i sw, b, g, h, undo, F, yes",
    words,
  )
}

test "retry and undo go back to the first turn, and the same moves get the same replies at easy"
    with scenarios {
  words = `
    I swim B northeast.
    Your swim (2 left). Type one like "B ne", or pass. Resting: B.
    You swim E southeast.
    I swim F west.
    Your swim (1 left). Type one like "B ne", or pass. Resting: B E F.
    You pass.
    The swims are over. The chain starts in my favor.
    I open with G.
    Chain: G
    Your link. Within reach: C H I
    You link H.
    I link D.
    Chain: G-H-D
    You cannot extend the chain. I win!
    Curious about the pairing behind it? Type yes or no.
    I linked D because a maximum matching could spare it, and paired up the rest:
    Pairs: A#B E#F
    Left out: C I J. These answers never let the other side get there.
    That left you nobody within reach.
    You slipped at swim 4, with a pass. One way to win was D west.
    I slipped at link 1, with G. The way to win was A, C, D, F, I or J.
    You slipped at link 2, with H. The way to win was C or I.
    Try again from your last slip? Type yes or no.
    Back to before link H. You can force a win from here.
    Chain: G
    Your link. Within reach: C H I
    Back to before a pass. You can force a win from here.
    Your swim (1 left). Type one like "B ne", or pass. Resting: B E F.
    You haven't given away a win.
    Your swim (1 left). Type one like "B ne", or pass. Resting: B E F.
    You take back E southeast.
    Your swim (2 left). Type one like "B ne", or pass. Resting: B.
    There's nothing to take back.
    Your swim (2 left). Type one like "B ne", or pass. Resting: B.
    You swim E southeast.
    I swim F west.
    Your swim (1 left). Type one like "B ne", or pass. Resting: B E F.
    You pass.
    The swims are over. The chain starts in my favor.
    I open with G.
    Chain: G
    Your link. Within reach: C H I
    You link C.
    I link B.
    Chain: G-C-B
    Your link. Within reach: A
    You link A.
    Chain: G-C-B-A
    I cannot extend the chain. You win!
    Curious about the pairing behind it? Type yes or no.
    I never followed a winning pairing. You could have used this one after C:
    Pairs: A#B D#H E#F
    Left out: I J. These answers never let the other side get there.
    You slipped at swim 4, with a pass. One way to win was D west.
    I slipped at link 1, with G. The way to win was A, C, D, F, I or J.
    The seahorses drift away. Goodbye!
    `
  expect_words(
    "--size small --level easy --seed 24",
    "E se, pass, H, yes, Retry, retry, retry, undo, undo, E se, pass, C, A, yes",
    words,
  )
}

test "a game that was lost from the first swim has no slip to retry" with scenarios {
  words = `
    Your swim (2 left). Type one like "B ne", or pass.
    You swim J west.
    I swim C west.
    Your swim (1 left). Type one like "B ne", or pass. Resting: C J.
    That seahorse has had its swim.
    Your swim (1 left). Type one like "B ne", or pass. Resting: C J.
    You take back J west.
    Your swim (2 left). Type one like "B ne", or pass.
    You swim J west.
    I swim C west.
    Your swim (1 left). Type one like "B ne", or pass. Resting: C J.
    You pass.
    I swim E east.
    The swims are over. The chain starts in my favor.
    Open the chain with any seahorse.
    You link H.
    I link G.
    Chain: H-G
    Your link. Within reach: D F J
    You link F.
    I link J.
    Chain: H-G-F-J
    You cannot extend the chain. I win!
    Curious about the pairing behind it? Type yes or no.
    You haven't given away a win.
    Curious about the pairing behind it? Type yes or no.
    You take back link F.
    Chain: H-G
    Your link. Within reach: D F J
    You link F.
    I link J.
    Chain: H-G-F-J
    You cannot extend the chain. I win!
    Curious about the pairing behind it? Type yes or no.
    Before the first link, I paired up the dancers:
    Pairs: A#B C#D E#I F#J G#H
    Nobody was left out, so every link had an answer.
    You linked H, so I linked its partner G.
    You linked F, so I linked its partner J.
    That left you nobody within reach.
    Nobody slipped: the winner could force it from the first swim.
    The seahorses drift away. Goodbye!
    `
  expect_words(
    "--size small --seed 3 --first",
    "J w, J e, undo, J w, pass, H, F, retry, undo, F, yes",
    words,
  )
}

test "a game that was lost by a link is tried again and won" with scenarios {
  words = `
    I swim C northeast.
    Your swim (2 left). Type one like "B ne", or pass. Resting: C.
    You swim J east.
    I swim I west.
    Your swim (1 left). Type one like "B ne", or pass. Resting: C I J.
    You swim B east.
    The swims are over. The chain starts in your favor, if you can keep it so.
    I open with E.
    Chain: E
    Your link. Within reach: A D H
    You link H.
    I link J.
    Chain: E-H-J
    You cannot extend the chain. I win!
    Curious about the pairing behind it? Type yes or no.
    I linked J because a maximum matching could spare it, and paired up the rest:
    Pairs: B#C D#G F#I
    Left out: A. These answers never let the other side get there.
    That left you nobody within reach.
    You slipped at link 2, with H. The way to win was A.
    Try again from your last slip? Type yes or no.
    Back to before link H. You can force a win from here.
    Chain: E
    Your link. Within reach: A D H
    You can force a win with A.
    Your link. Within reach: A D H
    You link A.
    Chain: E-A
    I cannot extend the chain. You win!
    Curious about the pairing behind it? Type yes or no.
    I never followed a winning pairing. You could have used this one from the start:
    Pairs: A#E B#C D#G F#I H#J
    Nobody was left out, so every link had an answer.
    Nobody slipped: the winner could force it from the first swim.
    The seahorses drift away. Goodbye!
    `
  expect_words("--size small --seed 7", "J e, B e, H, yes, yes, hint, A, yes", words)
}

test "the offer of another try is repeated until it's answered" with scenarios {
  words = `
    I swim G southwest.
    Your swim (2 left). Type one like "B ne", or pass. Resting: G.
    You swim E southeast.
    I swim I southwest.
    Your swim (1 left). Type one like "B ne", or pass. Resting: E G I.
    You pass.
    The swims are over. The chain starts in my favor.
    I open with A.
    Chain: A
    Your link. Within reach: D
    You link D.
    I link C.
    Chain: A-D-C
    You cannot extend the chain. I win!
    Curious about the pairing behind it? Type yes or no.
    I linked A because a maximum matching could spare it, and paired up the rest:
    Pairs: B#F C#D E#H G#J
    Left out: I. These answers never let the other side get there.
    You linked D, so I linked its partner C.
    That left you nobody within reach.
    You slipped at swim 4, with a pass. One way to win was A southeast.
    Try again from your last slip? Type yes or no.
    Try again from your last slip? Type yes or no.
    Chain: A-D-C
    You cannot extend the chain. I win!
    Try again from your last slip? Type yes or no.
    Back to before a pass. You can force a win from here.
    Your swim (1 left). Type one like "B ne", or pass. Resting: E G I.
    I open, so you want a herd that can all be paired up along the lines.
    You can force a win. One way is A west.
    Your swim (1 left). Type one like "B ne", or pass. Resting: E G I.
    The seahorses drift away. Goodbye!
    `
  expect_words("--size small --seed 4", "E se, pass, D, yes, hint, look, y, hint, quit", words)
}

test "undo and retry work at the offer of another try, in the large meadow" with scenarios {
  words = `
    I swim O northwest.
    Your swim (3 left). Type one like "B ne", or pass. Resting: O.
    You swim I southeast.
    I swim E southwest.
    Your swim (2 left). Type one like "B ne", or pass. Resting: E I O.
    You swim L east.
    I swim H southwest.
    Your swim (1 left). Type one like "B ne", or pass. Resting: E H I L O.
    You pass.
    The swims are over. The chain starts in my favor.
    I open with A.
    Chain: A
    Your link. Within reach: D
    You link D.
    I link C.
    Chain: A-D-C
    You cannot extend the chain. I win!
    Curious about the pairing behind it? Type yes or no.
    I linked A because a maximum matching could spare it, and paired up the rest:
    Pairs: B#G C#D E#I F#J H#L K#O M#R N#S P#Q
    Left out: T. These answers never let the other side get there.
    You linked D, so I linked its partner C.
    That left you nobody within reach.
    You slipped at swim 4, with L east. One way to win was F southeast.
    Try again from your last slip? Type yes or no.
    You take back link D.
    Chain: A
    Your link. Within reach: D
    Back to before L east. You can force a win from here.
    Your swim (2 left). Type one like "B ne", or pass. Resting: E I O.
    The seahorses drift away. Goodbye!
    `
  expect_words("--size large --seed 4", "I se, L e, pass, D, yes, undo, retry, quit", words)
}

test "a lesson with several pairings ends with the offer too" with scenarios {
  (arguments, typed) = each(
    ("--size small --level easy --seed 1404 --first", "g nw, i sw, b, g, h, yes"),
    ("--size small --level easy --seed 1059", "pass, pass, D, F, I, yes"),
  )
  with_game(() => {
    expect replay(arguments, typed)
      .ends_with("leaves out.\n\nTry again from your last slip? Type yes or no.\n")
  })
}
