# Reviews

## 2027-01-09, of commit 3e58677
No bug found.

What I tried, on the built program:

- 24,000 games through pipes, at every size and level, with and without `--first`, against a
  separate solver that tries every swim and every chain. They had good and random moves, refused
  moves, and 30,000 takebacks at all the prompts. Every picture of the lines, verdict, hint,
  pairing, slip and offer of another try was right, and the same moves got the same replies after
  a takeback. At full strength a link won at once 10,000 times, 441 of them with several to choose
  from, and the computer always took the first.
- 6,000 games against the build from before that rule. All at easy and medium were the same. The 76
  at full strength that differed first did so at the link that ended the game. Adding hints to
  1,200 of the games changed no move.
- Time. The slowest reply in the 24,000 games took 0.26 s, and the slowest first hint in 6,000 more
  large meadows took 0.18 s.
- The 23 given cases, and the game in README.md.
- CRLF, bytes that aren't UTF-8, a last line with no newline, a line of 100 MB, 3,000 undos, the
  program piped into itself, closed input, odd options, the largest seed, and moves and hints typed
  at the questions after a game.

For the owner to decide:

- When the computer leaves its pairing to win at once, the lesson says that it "strayed", which is
  also its word for a mistake, and doesn't say that the partner would have won too. With
  `--size small --seed 162`, type `pass`, `pass`, `C`, `E`, `yes`. It says "Left out: I. These
  answers never let the other side get there.", and then "You linked E, and I strayed from my
  pairing to I." That's true, and NOTES.md gives the rule, but a learner could conclude that the
  pairing had failed.

Two things that README.md called proved are true of the program, but the claims don't cover them.
In a scratch copy, all 120 claims were still proved after each of these changes:

- The side that doesn't open the chain swims first.
- A link is made for the player as soon as the chain starts.
