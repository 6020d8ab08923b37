// When the computer takes a link that leaves the player nobody within reach.
import server/scenarios
import ./replay { expect_words }

test "a link that wins at once is taken as soon as the player slips" with scenarios {
  words = `
    I swim G southeast.
    Your swim (2 left). Type one like "B ne", or pass. Resting: G.
    You swim B southeast.
    I swim N east.
    Your swim (1 left). Type one like "B ne", or pass. Resting: B G N.
    You swim H west.
    The swims are over. The chain starts in your favor, if you can keep it so.
    I open with H.
    Chain: H
    Your link. Within reach: C F G J
    You link G.
    I link N.
    Chain: H-G-N
    You cannot extend the chain. I win!
    Curious about the pairing behind it? Type yes or no.
    The seahorses drift away. Goodbye!
    `
  expect_words("--seed 7", "B se, H w, G, no", words)
}

test "a link that wins at once is taken late in the chain" with scenarios {
  words = `
    I swim C west.
    Your swim (2 left). Type one like "B ne", or pass. Resting: C.
    You swim A southwest.
    I swim G northeast.
    Your swim (1 left). Type one like "B ne", or pass. Resting: A C G.
    You swim D west.
    The swims are over. The chain starts in your favor, if you can keep it so.
    I open with C.
    Chain: C
    Your link. Within reach: A B F G
    You link B.
    I link G.
    Chain: C-B-G
    Your link. Within reach: H
    You link H.
    I link I.
    Chain: C-B-G-H-I
    Your link. Within reach: D J L
    You link L.
    I link N.
    Chain: C-B-G-H-I-L-N
    You cannot extend the chain. I win!
    Curious about the pairing behind it? Type yes or no.
    The seahorses drift away. Goodbye!
    `
  expect_words("--seed 64", "A sw, D w, B, H, L, no", words)
}

test "a link that wins at once is taken after either of two openings" with scenarios {
  words = `
    Your swim (2 left). Type one like "B ne", or pass.
    You swim N west.
    I swim J southwest.
    Your swim (1 left). Type one like "B ne", or pass. Resting: J N.
    You swim I east.
    I swim L northeast.
    The swims are over. The chain starts in your favor, if you can keep it so.
    Open the chain with any seahorse.
    You link G.
    I link K.
    Chain: G-K
    You cannot extend the chain. I win!
    Curious about the pairing behind it? Type yes or no.
    You take back link G.
    Open the chain with any seahorse.
    You link J.
    I link N.
    Chain: J-N
    You cannot extend the chain. I win!
    Curious about the pairing behind it? Type yes or no.
    The seahorses drift away. Goodbye!
    `
  expect_words("--seed 774 --first", "N w, I e, G, undo, J, quit", words)
}

test "of two links that win at once, the first by letter is taken" with scenarios {
  words = `
    Your swim (3 left). Type one like "B ne", or pass.
    You swim M west.
    I swim S northwest.
    Your swim (2 left). Type one like "B ne", or pass. Resting: M S.
    You swim N southwest.
    I swim E east.
    Your swim (1 left). Type one like "B ne", or pass. Resting: E M N S.
    You swim I northwest.
    I swim O northeast.
    The swims are over. The chain starts in your favor, if you can keep it so.
    Open the chain with any seahorse.
    You link S.
    I link M.
    Chain: S-M
    You cannot extend the chain. I win!
    Curious about the pairing behind it? Type yes or no.
    The seahorses drift away. Goodbye!
    `
  expect_words("--size large --seed 987 --first", "M w, N sw, I nw, S, no", words)
}

test "a link that wins at once is taken again after undo, and retry still finds the slip"
    with scenarios {
  words = `
    I swim E east.
    Your swim (2 left). Type one like "B ne", or pass. Resting: E.
    You swim C southwest.
    I swim D northeast.
    Your swim (1 left). Type one like "B ne", or pass. Resting: C D E.
    You swim B southwest.
    The swims are over. The chain starts in your favor, if you can keep it so.
    I open with H.
    Chain: H
    Your link. Within reach: C G I J
    You link G.
    I link J.
    Chain: H-G-J
    You cannot extend the chain. I win!
    Curious about the pairing behind it? Type yes or no.
    You take back link G.
    Chain: H
    Your link. Within reach: C G I J
    You link G.
    I link J.
    Chain: H-G-J
    You cannot extend the chain. I win!
    Curious about the pairing behind it? Type yes or no.
    Back to before link G. You can force a win from here.
    Chain: H
    Your link. Within reach: C G I J
    You can force a win with J.
    Your link. Within reach: C G I J
    The seahorses drift away. Goodbye!
    `
  expect_words("--size small --seed 1", "C sw, B sw, G, undo, G, retry, hint, quit", words)
}

test "at medium, the computer may still pass over a link that wins at once" with scenarios {
  words = `
    I pass.
    Your swim (2 left). Type one like "B ne", or pass.
    You swim B southeast.
    I swim C northeast.
    Your swim (1 left). Type one like "B ne", or pass. Resting: B C.
    You swim E northeast.
    The swims are over. The chain starts in your favor, if you can keep it so.
    I open with G.
    Chain: G
    Your link. Within reach: B F H I
    You link F.
    I link E.
    Chain: G-F-E
    Your link. Within reach: A
    The seahorses drift away. Goodbye!
    `
  expect_words("--size small --level medium --seed 21", "B se, E ne, F, quit", words)
}

test "at easy, the computer may still pass over a link that wins at once" with scenarios {
  words = `
    I swim M east.
    Your swim (2 left). Type one like "B ne", or pass. Resting: M.
    You pass.
    I swim C east.
    Your swim (1 left). Type one like "B ne", or pass. Resting: C M.
    You pass.
    The swims are over. The chain starts in my favor.
    I open with F.
    Chain: F
    Your link. Within reach: E G J
    You link J.
    I link G.
    Chain: F-J-G
    Your link. Within reach: C H
    The seahorses drift away. Goodbye!
    `
  expect_words("--level easy --seed 63", "pass, pass, J, quit", words)
}
