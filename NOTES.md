# Notes

## Open questions about the spec
SPEC.md is a short brief. These are the readings that were chosen where it's silent.

- **What is "within reach"?** The meadow is a triangular grid, and a seahorse reaches the six spots
  around it. So lines never cross, and loops of odd length are common.
- **What is "moving a few of them"?** Each side gets a few swims, of one seahorse by one spot. A
  swim may not split the herd, or the opener could strand a seahorse and win with it at once.
- **Where does the chain start?** Whoever swam first opens it, with any seahorse. It grows at its
  newest end only.
- **What is "a chain that starts in its favor"?** One that the computer can force a win of, from
  the meadow as it stands after the last swim. Perfect play isn't promised for the swims.

## Rules that must always hold
1. No seahorse joins the chain twice.
2. Each link is within reach, and the lines in the picture show just who can reach whom.
3. I lose only when I can't extend the chain, and no legal link of mine is refused.
4. At full strength, the computer always wins a chain that starts in its favor.
5. When the computer says who can force a win, it's right, even with loops of odd length.
6. The pairing that it teaches me as its own is the one that it really followed.
7. A swim never loses a seahorse, puts two on one spot or splits the herd.
