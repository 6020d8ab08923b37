// What `hint` says.
import server/scenarios
import ../main { with_game }
import ./replay { expect_words, replay }

// Looking one reply ahead gives away the first three. In the last, no swim keeps the win.
test "the hint suggests the swim that keeps a win" with scenarios {
  (arguments, typed, hint) = each(
    ("--seed 80", "hint", "You can force a win. One way is G southeast."),
    ("--seed 481 --first", "hint", "You can force a win. One way is K west."),
    ("--size large --seed 19", "pass, hint", "You can force a win. One way is A southeast."),
    (
      "--size large --seed 0 --first",
      "hint",
      "Whatever you do, I can force a win. You might swim B east.",
    ),
  )
  with_game(() => {
    expect replay(arguments, typed).contains(" along the lines.\n{hint}\nYour swim")
  })
}

test "a swim hint says of a turn what retry does, and turns against a player who slips"
    with scenarios {
  words = `
    I swim D west.
    Your swim (2 left). Type one like "B ne", or pass. Resting: D.
    I open, so you want a herd that can all be paired up along the lines.
    You can force a win. One way is G southeast.
    Your swim (2 left). Type one like "B ne", or pass. Resting: D.
    You pass.
    I swim N east.
    Your swim (1 left). Type one like "B ne", or pass. Resting: D N.
    I open, so you want a herd that can all be paired up along the lines.
    Whatever you do, I can force a win. You might swim J northwest.
    Your swim (1 left). Type one like "B ne", or pass. Resting: D N.
    Back to before a pass. You can force a win from here.
    Your swim (2 left). Type one like "B ne", or pass. Resting: D.
    I open, so you want a herd that can all be paired up along the lines.
    You can force a win. One way is G southeast.
    Your swim (2 left). Type one like "B ne", or pass. Resting: D.
    The seahorses drift away. Goodbye!
    `
  expect_words("--seed 80", "hint, pass, hint, retry, hint, quit", words)
}

test "a swim hint says that a game is lost, though the chain would be won if it started now"
    with scenarios {
  words = `
    Your swim (2 left). Type one like "B ne", or pass.
    You open, so you want a herd that can't all be paired up along the lines.
    Whatever you do, I can force a win. You might swim E east.
    Your swim (2 left). Type one like "B ne", or pass.
    You swim E east.
    I swim C southwest.
    Your swim (1 left). Type one like "B ne", or pass. Resting: C E.
    You open, so you want a herd that can't all be paired up along the lines.
    Whatever you do, I can force a win. You might swim D northeast.
    Your swim (1 left). Type one like "B ne", or pass. Resting: C E.
    The seahorses drift away. Goodbye!
    `
  expect_words("--size small --first --seed 1", "hint, E east, hint, quit", words)
}

test "a swim hint counts all the swims of the large meadow" with scenarios {
  words = `
    I swim G southeast.
    Your swim (3 left). Type one like "B ne", or pass. Resting: G.
    I open, so you want a herd that can all be paired up along the lines.
    You can force a win. One way is I northwest.
    Your swim (3 left). Type one like "B ne", or pass. Resting: G.
    You pass.
    I swim S northwest.
    Your swim (2 left). Type one like "B ne", or pass. Resting: G S.
    I open, so you want a herd that can all be paired up along the lines.
    Whatever you do, I can force a win. You might swim O east.
    Your swim (2 left). Type one like "B ne", or pass. Resting: G S.
    Back to before a pass. You can force a win from here.
    Your swim (3 left). Type one like "B ne", or pass. Resting: G.
    I open, so you want a herd that can all be paired up along the lines.
    You can force a win. One way is I northwest.
    Your swim (3 left). Type one like "B ne", or pass. Resting: G.
    The seahorses drift away. Goodbye!
    `
  expect_words("--size large --seed 42", "hint, pass, hint, retry, hint, quit", words)
}

test "a swim hint turns to the player when the computer slips, and a pass can be the way to win"
    with scenarios {
  words = `
    Your swim (2 left). Type one like "B ne", or pass.
    You open, so you want a herd that can't all be paired up along the lines.
    Whatever you do, I can force a win. You might swim F west.
    Your swim (2 left). Type one like "B ne", or pass.
    You pass.
    I swim F west.
    Your swim (1 left). Type one like "B ne", or pass. Resting: F.
    You open, so you want a herd that can't all be paired up along the lines.
    You can force a win. One way is a pass.
    Your swim (1 left). Type one like "B ne", or pass. Resting: F.
    You pass.
    I swim B east.
    The swims are over. The chain starts in your favor, if you can keep it so.
    Open the chain with any seahorse.
    The seahorses drift away. Goodbye!
    `
  expect_words(
    "--size small --level easy --seed 4671 --first",
    "hint, pass, hint, pass, quit",
    words,
  )
}

test "a swim hint can suggest a pass in a game that's lost" with scenarios {
  words = `
    Your swim (2 left). Type one like "B ne", or pass.
    You open, so you want a herd that can't all be paired up along the lines.
    Whatever you do, I can force a win. You might pass.
    Your swim (2 left). Type one like "B ne", or pass.
    The seahorses drift away. Goodbye!
    `
  expect_words("--size small --level easy --seed 21 --first", "hint, quit", words)
}

test "a pass can be the way to win from the first swim in the large meadow" with scenarios {
  words = `
    I swim M southeast.
    Your swim (3 left). Type one like "B ne", or pass. Resting: M.
    I open, so you want a herd that can all be paired up along the lines.
    You can force a win. One way is a pass.
    Your swim (3 left). Type one like "B ne", or pass. Resting: M.
    The seahorses drift away. Goodbye!
    `
  expect_words("--size large --seed 629", "hint, quit", words)
}

test "following every hint wins a whole game in the large meadow" with scenarios {
  words = `
    I swim S northwest.
    Your swim (3 left). Type one like "B ne", or pass. Resting: S.
    I open, so you want a herd that can all be paired up along the lines.
    You can force a win. One way is D southwest.
    Your swim (3 left). Type one like "B ne", or pass. Resting: S.
    You swim D southwest.
    I swim I northwest.
    Your swim (2 left). Type one like "B ne", or pass. Resting: D I S.
    I open, so you want a herd that can all be paired up along the lines.
    You can force a win. One way is R northeast.
    Your swim (2 left). Type one like "B ne", or pass. Resting: D I S.
    You swim R northeast.
    I swim E west.
    Your swim (1 left). Type one like "B ne", or pass. Resting: D E I R S.
    I open, so you want a herd that can all be paired up along the lines.
    You can force a win. One way is K southeast.
    Your swim (1 left). Type one like "B ne", or pass. Resting: D E I R S.
    You swim K southeast.
    The swims are over. The chain starts in your favor, if you can keep it so.
    I open with L.
    Chain: L
    Your link. Within reach: G M Q S
    You can force a win with M.
    Your link. Within reach: G M Q S
    You link M.
    I link Q.
    Chain: L-M-Q
    Your link. Within reach: S T
    You can force a win with T.
    Your link. Within reach: S T
    You link T.
    Chain: L-M-Q-T
    I cannot extend the chain. You win!
    Curious about the pairing behind it? Type yes or no.
    I never followed a winning pairing. You could have used this one from the start:
    Pairs: A#C B#E D#I F#G H#N J#R K#S L#M O#P Q#T
    Nobody was left out, so every link had an answer.
    Nobody slipped: the winner could force it from the first swim.
    The seahorses drift away. Goodbye!
    `
  expect_words(
    "--size large --seed 487",
    "hint, D southwest, hint, R northeast, hint, K southeast, hint, M, hint, T, yes",
    words,
  )
}
