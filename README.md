# The Seahorse Chain

A duel against the computer, played a line at a time in a terminal. Lines in the meadow show which
seahorses can reach each other. First you take turns moving a few of them. Then you take turns
adding an unused one, within reach of the end, to a chain. Whoever cannot extend it loses. The
computer plays by maximum matching, and afterward offers to show the pairing that it followed.

    stet build
    tmp/main
    tmp/main --level easy --size small
    tmp/main --seed 5

In that last game, typing `H e` and then `D ne` leads here, where only one link wins:

    The swims are over. The chain starts in your favor, if you can keep it so.
    I open with J.

        A --- D --- B           C
               \   / \         /
                \ /   \       /
                 E --- F --- G
                / \   / \   / \
               /   \ /   \ /   \
              H --- I ---[J]--- K
               \   /
                \ /
                 M
                  \
                   \
                    L --- N

    Chain: J
    Your link. Within reach: F G I K

| Type | To |
|-|-|
| `B ne` | swim B one spot: `e`, `se`, `sw`, `w`, `nw` or `ne` |
| `pass` | skip a swim |
| `B` | add B to the chain |
| `hint` | hear who is ahead, and what to play |
| `look`, `help`, `quit` | see the meadow again, read the rules, or leave |

`--level` is `easy`, `medium` or `perfect` (the default). `--size` is `small`, `medium` (the
default) or `large`, for 10, 14 or 20 seahorses. The computer swims first and opens the chain,
unless you pass `--first`, which is much the harder side. `--seed` repeats a game that has the same
options.

## What's proved
These hold for any lines between any number of seahorses, so for loops of odd length too.

- No seahorse joins the chain twice, and each link is within reach. Every link that meets those two
  rules is allowed.
- The game ends just when the chain can't be extended, and the side whose turn it is loses.
- A verdict on who can force a win is never wrong, and a hint's list of winning links is exact.
- At full strength the computer never loses a chain that starts in its favor, and it always links
  when it can.
- From taking up the pairing that it records until it slips or wins, each of the computer's links is
  the partner of yours.

In the meadow, it's proved that two seahorses are within reach just when they're one step apart, and
that a swim moves one seahorse by one step, to a free spot inside the meadow.

## What's checked as it runs
- The matching algorithm isn't proved. Each pairing that a verdict rests on goes through a check,
  which is proved to accept only pairings that win. If neither side's passed, the program would stop
  and not guess. That one always passes is only tested: on every set of lines among up to six
  seahorses, and on random ones of up to 14.
- Each swim is checked for splitting the herd. That check is itself only tested.

## What's only tested
Reading commands, the pictures, turning verdicts and pairings into words, the turns of swimming, the
choice of swims (which looks one reply ahead, and isn't perfect), how often the lower levels slip,
and that the pairs shown are as many as possible. test/play.py plays the built program at every
size, and compares what it prints with a search of every way to play.
