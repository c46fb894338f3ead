# Notes

## Open questions
- **Should the board remember its position across a restart?** SPEC.md doesn't ask for saved data, so it doesn't. It starts in the opening position, and a caller sends the position that it wants.
- **Who may connect?** SPEC.md has no sign-in, so anyone who can reach the address may move pieces.
- **Can a hand leave a piece between points?** The sensors are taken to be under the points and the parking slots, so a hand sets a piece down on one of those.
- **If a hand moves a piece while the magnet is working, whose word counts?** The order's, for the pieces that it's about, and the hand's for all the others. A whole position is about every piece.

## Rules that must always hold
1. A moving piece never touches another piece.
2. Every nudged piece ends up back on its point.
3. Nothing moves while a hand is on the board, and the motion goes on from where the pieces really are.
4. No piece is ever created or lost.
5. A move or a position that the board has accepted does appear, however crowded the board is.
6. A piece that's moved by hand is reported, and one that's moved by the magnet isn't mistaken for it.
