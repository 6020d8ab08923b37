# The Seahorse Chain

A duel against the computer, played a line at a time in a terminal. Lines in the meadow show which
seahorses can reach each other. First you take turns moving a few of them. Then you take turns
adding an unused one, within reach of the end, to a chain. Whoever cannot extend it loses. The
computer plays by maximum matching, and afterward offers to show each pairing that it followed.

    stet build
    tmp/main
    tmp/main --level easy --size small
    tmp/main --seed 5

In that last game, typing `H e` and then `D ne` leads here, where only one link wins:

    The swims are over. The chain starts in your favor, if you can keep it so.
    I open with J.

        A --- D --- B           C
               \   / \         /
                \ /   \       /
                 E --- F --- G
                / \   / \   / \
               /   \ /   \ /   \
              H --- I ---[J]--- K
               \   /
                \ /
                 M
                  \
                   \
                    L --- N

    Chain: J
    Your link. Within reach: F G I K

If you pick the wrong one, you get a second chance. Here `>` marks what you type, and the pictures
are left out:

    > F
    You link F.
    I link B.
    Chain: J-F-B
    Your link. Within reach: D E
    > retry
    Back to before link F. You can force a win from here.
    Chain: J
    Your link. Within reach: F G I K
    > hint
    You can force a win with K.

A *slip* is a swim, a pass or a link that gives away a win that could have been forced. The lesson
names both sides' slips, and if you lost after one of yours, it offers another try. `undo` and
`retry` work at every prompt, as often as you like, and what you take back leaves no trace.

| Type | To |
|-|-|
| `B ne` | swim B one spot: `e`, `se`, `sw`, `w`, `nw` or `ne` |
| `B northeast` | the same, in full: `east`, `southeast`, `southwest`, `west`, `northwest` or `northeast` |
| `pass` | skip a swim |
| `B` | add B to the chain |
| `hint` | hear who can force a win, and the links that win or a swim that keeps a win if any does |
| `undo` | take back your last move, and whatever the computer did after it |
| `retry` | go back to just before your last slip |
| `look`, `help`, `quit` | see the meadow again, read the rules, or leave |

`--level` is `easy`, `medium` or `perfect` (the default). `--size` is `small`, `medium` (the
default) or `large`, for 10, 14 or 20 seahorses. The computer swims first and opens the chain,
unless you pass `--first`. `--seed` repeats a game that has the same options.

During the swims, `hint` says who can force a win of the whole game, counting all the swims that are
left. It assumes the computer's best play at every level, so it turns to you if the computer slips.
After a line on what kind of herd you want, it reads like one of these:

    You can force a win. One way is G southeast.
    Whatever you do, I can force a win. You might swim E east.

At full strength, if the computer can add a link that leaves you nobody within reach, it takes that
link, or the first by letter if there are several.

At full strength, `--first` can seldom be won, because the last swim nearly always decides the
chain, and that swim is the computer's. To go first, add `--level easy` or `--level medium`.

## What's proved
The proofs cover the game, and not its text. Reading a line is only tested, and so is whether the
verdict, hint, picture or lesson that's printed is the proved one for your game. They also don't say
that the program never panics or hangs. In particular, the computer's search for a win is checked on
every call, and not proved, as the next section explains.

The chain, for any lines between any number of seahorses, so for loops of odd length too:

- No seahorse joins the chain twice, and each link is within reach.
- The game is decided just when the chain can't be extended, and the side whose turn it is loses.
- A verdict on who can force a win of the chain is never wrong, and a hint's list of winning links
  is exact.
- At full strength the computer never loses a chain that starts in its favor, or one whose win you
  give away.
- At any level it links whenever it can.
- At full strength, whenever it can answer your link with one that wins at once, it answers with the
  first such link.

The meadow:

- Two seahorses are within reach just when they're one step apart. The chain is played on those
  lines, in the meadow that the picture is drawn from, and at the level that the game began with.
- A swim moves one seahorse by one step, in the direction that was asked, and no other seahorse.
- A swim is refused just when that seahorse has swum already, or would leave the meadow, land on
  another or split the herd. Passing is always allowed.
- The herd is never split: however it's parted in two, some line joins the parts.

Your turn, once your line has been read as a command:

- A legal link is always taken, and only the computer's answer is added after it. That no link is
  made for you as the chain starts is only tested.
- A legal swim takes that seahorse where you sent it. It costs one turn, as a pass does.
- The side that's to open the chain never changes. That it also swims first is only tested.
- A refused move, a hint, `look` or `help` costs no turn, and changes neither the game nor how the
  computer will play.
- No command but `quit` cuts a game short.

Takebacks, at any prompt, once your line has been read as a command:

- `undo` puts the game back exactly as it was before your latest move that stands, including the
  computer's luck and what the lesson will draw on. With no such move, it changes nothing.
- `retry` either changes nothing, or puts the game back exactly as it was before one of your moves.
- If any link of yours gave away a win, `retry` goes back to before the latest that did, and you can
  force a win from there. It goes back to no other link. Which swim it goes back to is only tested.

The lesson:

- The computer keeps a record of its pairings, oldest first, and never forgets or rewrites one.
  Whenever it was your link and you couldn't force a win, the record has a pairing for that moment.
  So the computer never wins without one.
- Each pairing was a winning one. The computer answered each of your links with its partner, until
  the game ended or it left that pairing. At full strength it leaves one only to win at once.
- Of the computer's answers while it held a pairing, the lesson finds that it "strayed" with just
  those that gave away a win. Where it finds that another link than the partner won at once, that
  link did, and the partner would have won too.
- If the computer never had a pairing, there's one that would have won for you, and the lesson takes
  it from the first moment that one would have.
- The slips that the lesson finds in the chain are just the links that gave away a win, each with
  the side that made it and the links that would have won.

## What's checked as it runs
The matching algorithm isn't proved. Each pairing that a verdict rests on goes through a check,
which is proved to accept only pairings that win. If neither side's passed, the program would stop
and not guess. So the computer can't lose a chain in its favor, but that it gets to finish one is
only tested:

- on every set of lines among up to six seahorses
- along random chains, on random lines among up to 20, including odd loops inside odd loops
- in every position that a game could reach in five herds of each size, by test/positions.stet,
  which can be asked for more
- by renumbering up to 20 seahorses, which mustn't change what the search finds out about them

## What's only tested
- Reading commands and options, the pictures, and the wording of swims, prompts, hints, verdicts
  and the lesson. Tests read these back from whole games at every size, and compare them with a
  slow model that tries every way to play.
- Who swims first, how many swims there are, and that the chain starts from the meadow they leave.
- The swims that the computer makes. It looks just one reply ahead, so an early one can give away a
  forced win.
- That a swim hint says that you can force a win just when you can, that its move then keeps the
  win, and that following the hints gets the chain to start in your favor. Hints are compared with a
  slow model over your last two swims at every size, and on the first of three in three large games.
- That `hint` and `retry` agree about each of your swims, in random games at every size.
- Which swims were slips, for the lesson and for `retry`, and the way to win that's named. They come
  from the same search. Lessons are compared with the slow model in random small and medium games,
  and in two large ones. At every size, following the hints after a `retry` has to win.
- When the lesson offers another try, and that what's printed after a takeback is what a game of
  just the standing moves prints.
- That every reply comes within two seconds.
- Dealing the herd, the choice of link in a lost chain, and how often the lower levels slip.
- That a link that wins at once changes nothing earlier in a seed's game, and nothing at easy or
  medium. Tests replay some recorded games.
- That the pairs shown are as many as possible.

test/play.py also plays the built program at every size, knowing only what it prints, and times
hints, retries and lessons in the meadows whose search is slowest.
