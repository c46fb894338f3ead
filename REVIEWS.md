# Reviews

## 2027-01-08, after `STOP` was added

**No bug found.**

### What was tried
- About 8,000 random sessions, with about 200,000 stops, on a copy of the server whose clock the caller sets. A separate checker followed the gaps between pieces, each entry, each `UNDO`, and where each `STOP` left the pieces. Another 1,500 orders were drawn, to compare a stop after a pause with one without.
- On the server as built: hands before and after a `STOP`, a stop in a gap, stopped undos, a restart, a caller who leaves with a piece in hand, odd numbers, FENs and bytes, and lines at the size limit.
- Also as built: 16 callers ordering, stopping and undoing at once, 5,000 requests in one write, and 240,000 requests on one connection, which left the server at 4 MB.

### For the owner to decide
NOTES.md allows each of these, but each could hurt a player. Each was seen on the server as built, from the opening. The worst is first.

1. **`STOP` and then `UNDO` can play the very move that was stopped.** Send `LIFT e6`, `MOVE b2 b9`, `PLACE black-soldier-3 e5`, `STOP` and `UNDO`. The cannon hadn't moved, but now the magnet takes the horse with it, and ends on `rCbakabnr/9/1c5c1/p1p1p1p1p/9/9/P1P1P1P1P/7C1/9/RNBAKABNR`. NOTES.md's third question says that the hand's entry is taken back, but not that the stopped order comes back. Tidying up by hand does harm too: after the ticket's case 3, put the horse back on b9, and `UNDO` parks it again. Should `UNDO` keep a stopped order stopped?
2. **`STOP` and then `UNDO` can take back a good move.** Send `MOVE b2 b9`, and once it's done, `MOVE z9 z0`, `STOP` and `UNDO`. The second move made no entry, so the capture is taken back.
3. **After an `UNDO` is stopped in time, the next goes back two moves.** Play `MOVE h2 e2` and `MOVE h9 g7`, then send `UNDO` and at once `STOP`. Both moves are still on the board, and the next `UNDO` goes to the opening. The ticket asks for this.
4. **After a pause, `STOP` can leave a piece in mid-board, though no hand took its destination.** Send `SETUP rnbaka1nr/9/1c5c1/p1p1p3b/9/9/P1P1P1P1P/1C5C1/9/RNBAKABNp`. At step 290, `black-soldier-4` is heading for z6, and `STOP` takes it there. But send `LIFT e9` and `PLACE black-general-1 e9` first, and `STOP` leaves it on h5, where the new plan has it wait. NOTES.md's second question covers only a taken destination.
5. **A hand's move during a `SETUP` is listed as the order's, if that's stopped.** Send `SETUP 9/9/9/9/9/9/9/9/9/9`, `LIFT e6`, `PLACE black-soldier-3 e5` and `STOP`. The soldier's move stands, but only in `2 order stop`, and `UNDO` can't take back the `SETUP` without it.
6. **A late `STOP` ends the other player's order,** since it can't name the order that it means. If `MOVE h2 e2` has finished and a friend has sent `AT 1 MOVE h9 g7`, it stops that. Only the reply's number tells.
7. **The board isn't always idle at once with no piece on its way,** as the ticket says it is. After a hand takes a piece out of a gap, `STOP` first restores the two nudged pieces, and `UNDO` gets `ERR busy` meanwhile. That's NOTES.md's first question, and SPEC.md favors what's built.
8. **A restart loses the game, and `AT n` can't tell.** Once the new record reaches n, an order meant for the old game is accepted.
9. **Anyone who can connect can halt the board.** After a caller sends `LIFT a0` and leaves, an order waits, and even `STOP` is refused, until someone sets the piece down.

### A gap in the claims
No claim says that a new order can be stopped afresh. In a scratch copy without `@is_stopped = false` in `Board.start`, only the server's first `STOP` does anything, and all 302 claims are still proved. A test does fail.
