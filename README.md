# The Seahorse Chain

The Seahorse Chain is a game against the computer, which you play a line at a time in a terminal.
It teaches a trick from graph theory by using it against you. After each game, it offers a lesson
that shows you the trick, and where either side went wrong.

## The game
A herd of seahorses sits in a meadow, and lines show which of them can reach each other. A game has
two parts.

First come the **swims**. A swim moves one seahorse to a free spot beside it, which changes who can
reach whom. You and the computer take turns, with two swims each, or three in the large meadow, and
you may pass instead. A seahorse swims only once, and may not split the herd.

Then comes the **chain**. Whoever swam first opens it with any seahorse. You then take turns adding
a **link**: an unused seahorse within reach of the chain's newest end. Whoever cannot add one loses.
The chain starts **in your favor** if you can force a win of it from the meadow that the swims left.

The trick is a **pairing**, which is a set of separate pairs of seahorses, each joined by a line. If
the computer can answer each of your links with that seahorse's partner, it's never stuck. It finds
such a pairing by looking for a **maximum matching**, which is a pairing with as many pairs as the
lines allow.

A **move** is a swim, a pass or a link, and a **slip** is a move that gives away a win that could
have been forced. At **full strength**, which is the default, the computer never slips in the chain,
and it takes any link that **wins at once** by leaving you nobody within reach. But its swims look
only one reply ahead, so a careful player can sometimes outswim it.

## Build it and play
With Stet installed, run `stet build` in this folder, and then start a game with `tmp/main`.

Here is a whole game with its lesson. `>` marks the lines that you type. In a picture, a dot is a
free spot, `[A]` is the end of the chain, and small letters are already in it. Links are drawn with
`*`, and pairs with `#`.

```
$ tmp/main --size small --seed 4
THE SEAHORSE CHAIN (seed 4, level perfect)

Seahorses joined by a line can reach each other. First we take turns moving a
few of them. Then we take turns adding one to a chain: it must be unused, and
within reach of the chain's end. Whoever cannot extend the chain loses.
Type help for the commands.
I swim G southwest.

    .     .     A     .     B
               / \         /
              /   \       /
       C --- D --- E --- F     .
              \   /       \
               \ /         \
    .     .     H     .     I
               /
              /
       G --- J     .     .     .

Your swim (2 left). Type one like "B ne", or pass. Resting: G.
> E se
You swim E southeast.
I swim I southwest.

    .     .     A     .     B
               /           /
              /           /
       C --- D     .     F     .
              \         /
               \       /
    .     .     H --- E     .
               /       \
              /         \
       G --- J     .     I     .

Your swim (1 left). Type one like "B ne", or pass. Resting: E G I.
> pass
You pass.
The swims are over. The chain starts in my favor.
I open with A.

               [A]          B
               /           /
              /           /
       C --- D           F
              \         /
               \       /
                H --- E
               /       \
              /         \
       G --- J           I

Chain: A
Your link. Within reach: D
> D
You link D.
I link C.

                a           B
               *           /
              *           /
      [C]*** d           F
                        /
                       /
                H --- E
               /       \
              /         \
       G --- J           I

Chain: A-D-C
You cannot extend the chain. I win!
Curious about the pairing behind it? Type yes or no.
> yes

I linked A because a maximum matching could spare it, and paired up the rest:

               [A]          B
               /           #
              /           #
       C ### D           F
              \         /
               \       /
                H ### E
               /       \
              /         \
       G ### J           I

Pairs: B#F C#D E#H G#J
Left out: I. These answers never let the other side get there.
You linked D, so I linked its partner C.
That left you nobody within reach.

You slipped at swim 4, with a pass. One way to win was A southeast.

The trick is a maximum matching: as many separate pairs as the lines allow.
Answer each link with its partner, and you always have a move. To get there,
link a seahorse that some maximum matching of the unused ones leaves out.

Try again from your last slip? Type yes or no.
> no
The seahorses drift away. Goodbye!
```

The pass lost this game, because it left a herd in which the computer had an answer to every link.
Typing `yes` at the last question would go back to that turn.

| Type | To |
|-|-|
| `B ne` | swim B one spot: `e`, `se`, `sw`, `w`, `nw` or `ne` |
| `B northeast` | do the same, with the direction in full |
| `pass` | skip a swim |
| `B` | add B to the chain |
| `hint` | hear who can force a win, and the links that win or a swim that keeps a win if any does |
| `undo` | take back your last move, and whatever the computer did after it |
| `retry` | go back to just before your last slip |
| `look`, `help`, `quit` | see the meadow again, read the rules, or leave |

You can type in either case, and a move that's refused costs no turn. `undo` and `retry` work at
every prompt, as often as you like. During the swims, `hint` judges the whole game, counting all the
swims that are left. It assumes the computer's best play, so it turns to you if the computer slips.

| Option | What it does |
|-|-|
| `--level` | `perfect` is full strength. At `medium` and `easy`, the computer makes mistakes. |
| `--size` | `small`, `medium` (the default) or `large` gives you 10, 14 or 20 seahorses. |
| `--first` | You swim first and open the chain. Otherwise the computer does. |
| `--seed` | The same seed, options and moves play the same game again. |

At full strength, `--first` can seldom be won, because the last swim nearly always decides the
chain, and that swim is the computer's. To go first, add `--level easy` or `--level medium`.

## What's proved
Stet's prover has shown that these hold in every game, even if the meadow has loops of odd length:

- No seahorse joins the chain twice, and each link is within reach.
- You lose only when you can't extend the chain, and a legal link of yours is always taken.
- At full strength, the computer never loses a chain that starts in its favor, or one whose win you
  give away.
- A verdict on who can force a win of the chain is never wrong, and a hint's list of winning links
  is exact.
- `undo` puts the game back exactly as it was before your last move, including the computer's luck.

The proofs cover the game, and not its text: reading your line is only tested, and so is whether
what's printed is the proved answer for your game. Nor do they say that the program never panics or
hangs. In particular, the search for a maximum matching isn't proved. Each pairing that a verdict
rests on is checked on every call, and that check is proved to accept only pairings that win. If
neither side's passed, the program would stop and not guess.

The rest of what's proved is finer detail:

- **The meadow.** Two seahorses are within reach just when they're one step apart, and the chain is
  played on those lines, at the level that the game began with. The herd is never split. A swim
  moves only the seahorse that was asked, one step that way. It's refused just when that seahorse
  has swum already, or would leave the meadow, land on another or split the herd.
- **Your turn.** A legal swim costs one turn, as a pass does, and passing is always allowed. The
  side that's to open the chain never changes. Only the computer's answer is added after your link.
  A refused move, `hint`, `look` or `help` changes neither the game nor how the computer will play,
  and no command but `quit` cuts a game short.
- **The computer's turn.** It links whenever it can, and loses when it can't. At full strength, it
  answers your link with the first by letter that wins at once, if any does.
- **Takebacks.** With no move to take back, `undo` changes nothing. `retry` either changes nothing,
  or puts the game back exactly as it was before one of your moves. It never passes over a link of
  yours that was a slip, and if it goes back to a link, that was one.
- **The pairings in the lesson.** The computer's record has a winning pairing for every link on
  which you were lost, oldest first, and none is forgotten or rewritten. It answered each link with
  its partner until the game ended or it left that pairing, which at full strength it does only to
  win at once. If it never had a pairing, the lesson takes one that would have won for you, from the
  first moment that any would have.
- **The blame in the lesson.** The slips that it finds in the chain are just the links that gave
  away a win, each with its side and the links that would have won. It finds that the computer
  "strayed" from a pairing just where its answer was a slip. Where it finds that another link than
  the partner won at once, that link did, and the partner would have won too.

## What's only tested
`stet test --scripts` runs the tests. Most compare the game with slow models that try every way to
play, and test/play.py plays the built program, knowing only what it prints. They cover these:

- **There's always a verdict.** It's tried on every set of lines among up to six seahorses, along
  random chains among up to 20, with odd loops inside odd loops and under renumbering, and by
  test/positions.stet in every position of five herds of each size.
- **The text is right.** That's the commands, options, pictures and wording, the offer of another
  try, what's printed after a takeback, and the game above.
- **The swims lead to the chain.** The opener swims first, each side has its number of swims, the
  chain starts from the meadow that they leave, and no link is made for you as it starts.
- **Swim hints are right.** One says that you can force a win just when you can, its move keeps the
  win, and following them starts the chain in your favor. The model judges your last two swims at
  every size, and the first of three in three large games.
- **Slips in the swims are found,** for the lesson and `retry`, with a way to win. The model judges
  random small and medium games, and two large ones. At every size, `hint` and `retry` have to
  agree, and following the hints after a `retry` has to win.
- **The computer's other choices follow their rules.** Those are dealing the herd, its swims, its
  link in a lost chain, how often it's careless, and showing as many pairs as possible. Recorded
  games check that a seed keeps its game.
- **Every reply comes within two seconds.** Hints, retries and lessons are timed in the meadows
  whose search is slowest.
