# Notes

## Open questions
- **Should the board remember its position across a restart?** SPEC.md doesn't ask for saved data, so it doesn't. It starts in the opening position, and a caller sends the position that it wants. Orders and reports are numbered from 1 again, so a caller that goes on with `SENSORS n` misses the first n reports, and gets `ERR ahead` only while there are fewer than n. The alternative is to save the board, or to give each run a name that replies show.
- **Who may connect?** SPEC.md has no sign-in, so anyone who can reach the address may move pieces, or stop the board by lifting one.
- **Can a hand leave a piece between points?** The sensors are taken to be under the points and the parking slots, so a hand sets a piece down on one of those. While another piece is in the gap beside it, a lifted piece doesn't fit back on its own point, and the magnet waits. The hand has to lift that one too, or choose another spot. The alternative is to let it be set down just where it was.
- **If a hand moves a piece while the magnet is working, whose word counts?** The order's, for the pieces that it's about, and the hand's for all the others. A whole position is about every piece.
- **Does the speed have to be exact?** A step's time is rounded down to a microsecond. That's exact at the default, and up to 1% fast near 10,000 mm a second. The alternative is to carry the remainder from step to step.

## Rules that must always hold
1. A moving piece never touches another piece.
2. Every nudged piece ends up back on its point, or in its own slot.
3. Nothing moves while a hand is on the board, and the motion goes on from where the pieces really are.
4. No piece is ever created or lost.
5. A move or a position that the board has accepted does appear, however crowded the board is.
6. A piece that's moved by hand is reported, and one that's moved by the magnet isn't mistaken for it.

## Other rules
- The board carries out one order at a time. Another gets `ERR busy` until it's idle, and an order can't be withdrawn.
- `MOVE` may capture a piece of either side, and may begin or end in a slot. A slot's occupant is moved to another slot.
- Red's pieces are parked beside file a and Black's beside file i, in the nearest free slot of the outer column, and then of the inner one. If that side is full, they use the other.
- A piece is parked once it reaches the slot that was chosen for it, or a hand puts it in one. One that a pause stops over some other slot is still on its way.
- `SETUP` leaves a piece that's in place where it is, and brings a parked piece back only if there are too few of its kind in play.
- The magnet goes around blockers if the detour is shorter than the work of nudging them.
- After a pause, a piece that's between spots first goes to the nearest spot, even if that's backward, and that stroke is called `restore`. If it's halfway between two files or ranks, it goes to the middle of a square instead, where there is one.
- While a piece is in a hand, `PLAN` is empty. The total in `steps=` changes with the new plan.
- A move is finished even if a hand puts its piece or its capture somewhere else. A piece that a hand leaves on its destination is parked.
- An order is accepted while a piece is in a hand, and waits. For `MOVE`, a lifted piece counts as being on the spot where it belongs, unless another has been put there since, even briefly.
- A lifted piece stays in the hand if its connection closes. Any caller may set it down.
- A sensor sees a piece whose center is within 14 mm, so `POSITION` shows a nudged piece on its point, and a traveling one on a point that it's passing.
- The latest 1,000 sensor reports are kept. `SENSORS` alone lists those, and asking for older ones gets `ERR forgotten`.
- The server closes a connection after `ERR unknown`, after a line of over 1,024 bytes (`ERR too_long`), when it has too many (`ERR full`), and after 30 minutes of silence. It also does if a line takes over 30 seconds to arrive, or a reply goes unread for a minute. A blank line is unknown, and a last line with no newline is ignored.
- The server lets in one caller for each 512 KB of its memory limit, if it has the file descriptors for them.
