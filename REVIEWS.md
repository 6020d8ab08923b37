# Reviews

## 2027-01-09, of commit 3e58677
No bug found.

What I tried, on the built program:

- 24,000 games through pipes, at every size and level, with and without `--first`, against a
  separate solver that tries every swim and every chain. They had good and random moves, refused
  moves, and 30,000 takebacks at all the prompts. Every picture of the lines, verdict, hint,
  pairing, slip and offer of another try was right, and the same moves got the same replies after
  a takeback. At full strength a link won at once 10,000 times, 441 of them with several to choose
  from, and the computer always took the first.
- 6,000 games against the build from before that rule. All at easy and medium were the same. The 76
  at full strength that differed first did so at the link that ended the game. Adding hints to
  1,200 of the games changed no move.
- Time. The slowest reply in the 24,000 games took 0.26 s, and the slowest first hint in 6,000 more
  large meadows took 0.18 s.
- The 23 given cases, and the game in README.md.
- CRLF, bytes that aren't UTF-8, a last line with no newline, a line of 100 MB, 3,000 undos, the
  program piped into itself, closed input, odd options, the largest seed, and moves and hints typed
  at the questions after a game.

For the owner to decide:

- When the computer leaves its pairing to win at once, the lesson says that it "strayed", which is
  also its word for a mistake, and doesn't say that the partner would have won too. With
  `--size small --seed 162`, type `pass`, `pass`, `C`, `E`, `yes`. It says "Left out: I. These
  answers never let the other side get there.", and then "You linked E, and I strayed from my
  pairing to I." That's true, and NOTES.md gives the rule, but a learner could conclude that the
  pairing had failed.

Two things that README.md called proved are true of the program, but the claims don't cover them.
In a scratch copy, all 120 claims were still proved after each of these changes:

- The side that doesn't open the chain swims first.
- A link is made for the player as soon as the chain starts.

## 2027-01-09, of commit 23284f0
No bug found. The code is the same as in the review above, so I looked where that one didn't.

What I tried:

- A terminal in place of pipes: a whole game, pasted lines, backspace, an arrow key, Ctrl-D on an
  empty line and in the middle of one, Ctrl-C, stopping and resuming, a hangup, and non-blocking
  input. Also a no-break space, a byte order mark and a NUL in a line, and output to a full disk.
- The computer's unproved choices, in 6,000 games at every size and level, with and without
  `--first`, against a separate model. Each swim at full strength was a best one by the look-ahead
  in NOTES.md, and each of 5,485 links in a lost chain left the smallest share of winning replies.
  Where it could throw away a won chain, it did on 41% of turns at easy, 14% at medium and none at
  full strength. Its random swims came at about those rates too.
- In the same games, every picture of the chain and of 6,109 pairings, character for character. Each
  pairing had as many pairs as possible. On 6,000 or so turns the model also judged the swim hint,
  and on about 2,200 I tried every swim. Each was taken, or refused for the right reason.
- All 1,000,000 seeds that a new game can get, at each size, through a caller that I didn't commit.
  Each deals a herd that favors the opener. In 200 games with no `--seed`, the seed that was printed
  gave the same start again.
- test/positions.stet on 1,000 herds of each size. All 20 million positions had a verdict.
- The slowest reply. I timed the first hint of 56,000 more seeds with `--size large --first`, and
  played every first swim in the five slowest. The worst was a lesson of about 0.8 s, with
  `--seed 501990`, on a busy machine.
- 20,000 rounds of losing, reading the lesson and going back to the start. Memory stayed under 1 MB.

For the owner to decide:

- The help and README.md say that `hint` tells "who is ahead". During the swims it tells who would
  win if the chain started now, which is often the side that's losing. With `--seed 80`, `hint` says
  "As it stands, the meadow favors me." Then type `pass` and `retry`, and it says of the same turn,
  "You can force a win from here." With `--size small --first --seed 1`, it says "favors you" in a
  game that's already lost. Over the last three swims of the games above, the player could force a
  win after 4,007 of 4,235 "favors me" hints without `--first`, and couldn't after 318 of 400
  "favors you" hints with it. The words are true, and a ticket kept them, but a player could give up
  a won game.
