# Notes

## Open questions about the spec
None.

## Rules that must always hold
1. No seahorse joins the chain twice.
2. Each link is within reach, and the lines in the picture show just who can reach whom.
3. I lose only when I can't extend the chain, and no legal link of mine is refused.
4. At full strength, the computer always wins a chain that starts in its favor.
5. When the computer says who can force a win, it's right, even with loops of odd length.
6. The lesson shows every pairing that the computer took up, in order, and each is the one that it
   really followed.
7. A swim never loses a seahorse, puts two on one spot or splits the herd.
8. If I can force the chain to start in my favor, and I follow every swim hint from then on, it does.
9. Asking for a hint never changes how the computer plays.
10. After any takebacks, the game goes on exactly as if I had made only the moves that stand.
11. When `retry` says that I can force a win, I can, and following every hint wins.
12. The lesson names every swim that gave away a win and no other, and the way it names really wins.
13. At full strength, the computer never passes over a link that wins at once.
14. Until such a link comes up, a seed plays the game that it did before rule 13. At easy and medium
    it does so to the end.
15. A swim hint says that I can force a win just when I can, and then the move that it names keeps
    the win.
16. `hint` and `retry` never disagree about a turn, from my first swim in the large meadow on.
17. The lesson says "strayed" only of a link that gave away a win, and a partner that it says would
    have won really would.

## Other rules that a player would notice
- The meadow is a triangular grid, and a seahorse reaches the six spots around it. So lines never
  cross, and loops of odd length are common.
- A swim moves one seahorse by one spot. It may not split the herd, or the opener could strand a
  seahorse and win with it at once.
- Each side has two swims, or three in the large meadow. A seahorse swims only once, and a refused
  swim or link costs no turn.
- A direction in full works wherever its short form does, in either case. The prompts and the help
  name only the short forms.
- Whoever swam first opens the chain, with any seahorse. It grows at its newest end only.
- A chain starts in a side's favor if that side can force a win of it, from the meadow as it stands
  after the last swim.
- A new herd has a triangle, and can't all be paired up, so it favors the opener until swims change
  that. Herds are even, since the opener wins any odd one.
- `--first` has the same rules and meadows, though at full strength it can seldom be won.
- A seed keeps the game that it plays, given the same options and moves.
- The computer's swims look just one reply ahead, so that a careful player can sometimes outswim it.
- A swim hint names the swim that the computer would pick at full strength, unless that gives away
  a win that another move keeps, whatever the computer does. Then it's the first move that keeps it:
  a pass, or else by letter, and clockwise from east.
- On 40% of its turns at easy, and 15% at medium, the computer swims at random, or picks a losing
  link in a won chain if there is one.
- In a lost chain, the computer picks the link that leaves the smallest share of winning replies.
- In a won chain it keeps to its pairing, even if another link would win sooner. The one exception
  is at full strength, for a link that wins at once: one that leaves me nobody within reach. It
  takes the first of those by letter, even if the partner is another of them.
- Who the chain favors is announced when it starts. At any other time in a game, only a hint or
  `retry` says who is ahead.
- The lesson tells each pairing up to where the computer strayed or won, with one empty line
  between them. If it never had one, the lesson shows one that the player could have used. After
  the last, it names each slip of either side's, oldest first, so the swims come before the links.
- If the computer left its pairing to win at once, the lesson names that link, and says that the
  partner would have won too, in the same words whether or not it would have won at once. That's no
  slip, and no new pairing is shown for it.
- A move is a swim, a pass or a link. It's a slip if its maker could force a win of the game before
  it, and couldn't after it. Hints and refused lines aren't moves.
- The lesson numbers the swims from 1, counting both sides' turns and passes. The way to win that it
  names is the first: a pass, or else by letter, and clockwise from east. A hint may name another.
- `undo` and `retry` work at every prompt and without limit. Each shows what `look` did on the turn
  that it goes back to. With nothing to go back to, it says so and asks again.
- If I lost and a slip of mine stands, the lesson ends by offering a retry. Otherwise it says
  goodbye, as declining it does. A replayed game offers its own lesson.
- Every reply comes within two seconds, at every size.
- In a picture of the chain, `[B]` is the end, small letters are used, `*` is a link and `#` a pair.
- A line may be of any length.
- There's always a verdict. The owner has settled that this needs no proof.
- The end of input leaves the game quietly, with exit code 0. A bad option exits with 2, and input
  that can't be read with 1.
