# Notes

## Open questions about the spec
None.

## Rules that must always hold
1. No seahorse joins the chain twice. Each link is within reach, and the lines in the picture show
   just who can reach whom.
2. The player loses only when they can't extend the chain, and no legal link is refused.
3. A swim never loses a seahorse, puts two on one spot or splits the herd.
4. At full strength, the computer always wins a chain that starts in its favor, and never passes
   over a link that wins at once.
5. When the computer says who can force a win, it's right, even with loops of odd length.
6. A swim hint says that the player can force a win just when they can, and `retry` never disagrees
   with a hint about a turn, from the first swim in the large meadow on. Once either has said so,
   each hint's move keeps the win: following them starts any chain that's still to come in the
   player's favor, and wins the game.
7. Hints and takebacks leave no trace: the game goes on exactly as if the player had made only the
   moves that stand.
8. The lesson shows every pairing that the computer took up, in order, and each is the one that it
   really followed.
9. The lesson names every swim that gave away a win and no other, and says "strayed" only of a link
   that gave one away. Any swim or partner that it says would have won really would.

## Other rules that a player would notice
The meadow:

- It's a triangular grid, and a seahorse reaches the six spots around it, so lines never cross.
- A new herd has a triangle, and can't all be paired up, so it favors the opener until swims change
  that. `--first` has the same meadows.

The computer:

- It's careless on 40% of its turns at easy, and 15% at medium. It then swims at random, or picks a
  losing link in a won chain if there is one.
- In a lost chain, it picks the link that leaves the smallest share of winning replies.
- In a won chain it keeps to its pairing, even if another link would win sooner. The one exception
  is the win at once at full strength, where the partner gets no preference among several.

What's said during a game:

- Who the chain favors is announced when it starts. At any other time, only `hint` or `retry` says
  who is ahead.
- A swim hint names the swim that the computer would pick at full strength, unless that gives away
  a win that another move keeps. Then it's the first move that keeps it: a pass, or else by letter,
  and clockwise from east.
- `undo` and `retry` show what `look` did on the turn that they go back to. With nothing to go back
  to, they say so and ask again.
- The prompts and the help name only the short forms of the directions.

The lesson:

- It tells each pairing up to where the computer strayed or won, with one empty line between them.
  Then it names each slip of either side's, oldest first.
- If the computer left its pairing to win at once, it names that link and says that the partner
  would have won too, in the same words whether or not the partner would have won at once. That's no
  slip, and no new pairing is shown for it.
- It numbers the swims from 1, counting both sides' turns and passes. The way to win that it names
  is the first in the order above, so a hint may name another.
- It ends by offering a retry if the player lost and a slip of theirs stands. Otherwise it says
  goodbye, as declining it does. A replayed game offers its own lesson.

The program:

- A line may be of any length.
- The end of input leaves the game quietly, with exit code 0. A bad option exits with 2, and input
  that can't be read with 1.
- There's always a verdict. The owner has settled that this needs no proof.
