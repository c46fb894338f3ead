# Reviews

## 2027-01-08, after `STOP` was added

**No bug found.**

### What was tried
- About 8,000 random sessions, with about 200,000 stops, on a copy of the server whose clock the caller sets. A separate checker followed the gaps between pieces, each entry, each `UNDO`, and where each `STOP` left the pieces. Another 1,500 orders were drawn, to compare a stop after a pause with one without.
- On the server as built: hands before and after a `STOP`, a stop in a gap, stopped undos, a restart, a caller who leaves with a piece in hand, odd numbers, FENs and bytes, and lines at the size limit.
- Also as built: 16 callers ordering, stopping and undoing at once, 5,000 requests in one write, and 240,000 requests on one connection, which left the server at 4 MB.

### For the owner to decide
NOTES.md allows each of these, but each could hurt a player. Each was seen on the server as built, from the opening. The worst is first.

1. **`STOP` and then `UNDO` can play the very move that was stopped.** Send `LIFT e6`, `MOVE b2 b9`, `PLACE black-soldier-3 e5`, `STOP` and `UNDO`. The cannon hadn't moved, but now the magnet takes the horse with it, and ends on `rCbakabnr/9/1c5c1/p1p1p1p1p/9/9/P1P1P1P1P/7C1/9/RNBAKABNR`. NOTES.md's third question says that the hand's entry is taken back, but not that the stopped order comes back. Tidying up by hand does harm too: after the ticket's case 3, put the horse back on b9, and `UNDO` parks it again. Should `UNDO` keep a stopped order stopped?
2. **`STOP` and then `UNDO` can take back a good move.** Send `MOVE b2 b9`, and once it's done, `MOVE z9 z0`, `STOP` and `UNDO`. The second move made no entry, so the capture is taken back.
3. **After an `UNDO` is stopped in time, the next goes back two moves.** Play `MOVE h2 e2` and `MOVE h9 g7`, then send `UNDO` and at once `STOP`. Both moves are still on the board, and the next `UNDO` goes to the opening. The ticket asks for this.
4. **After a pause, `STOP` can leave a piece in mid-board, though no hand took its destination.** Send `SETUP rnbaka1nr/9/1c5c1/p1p1p3b/9/9/P1P1P1P1P/1C5C1/9/RNBAKABNp`. At step 290, `black-soldier-4` is heading for z6, and `STOP` takes it there. But send `LIFT e9` and `PLACE black-general-1 e9` first, and `STOP` leaves it on h5, where the new plan has it wait. NOTES.md's second question covers only a taken destination.
5. **A hand's move during a `SETUP` is listed as the order's, if that's stopped.** Send `SETUP 9/9/9/9/9/9/9/9/9/9`, `LIFT e6`, `PLACE black-soldier-3 e5` and `STOP`. The soldier's move stands, but only in `2 order stop`, and `UNDO` can't take back the `SETUP` without it.
6. **A late `STOP` ends the other player's order,** since it can't name the order that it means. If `MOVE h2 e2` has finished and a friend has sent `AT 1 MOVE h9 g7`, it stops that. Only the reply's number tells.
7. **The board isn't always idle at once with no piece on its way,** as the ticket says it is. After a hand takes a piece out of a gap, `STOP` first restores the two nudged pieces, and `UNDO` gets `ERR busy` meanwhile. That's NOTES.md's first question, and SPEC.md favors what's built.
8. **A restart loses the game, and `AT n` can't tell.** Once the new record reaches n, an order meant for the old game is accepted.
9. **Anyone who can connect can halt the board.** After a caller sends `LIFT a0` and leaves, an order waits, and even `STOP` is refused, until someone sets the piece down.

### A gap in the claims
No claim says that a new order can be stopped afresh. In a scratch copy without `@is_stopped = false` in `Board.start`, only the server's first `STOP` does anything, and all 302 claims are still proved. A test does fail.

## 2027-01-08, a second look: routes, parking, hands and connections

**One small bug found.** It costs time and needless nudges, and every piece still ends up in the right place.

### The bug: the magnet nudges blockers when going around them is shorter
- **Input.** On a new server, send `SETUP 9/9/9/9/9/9/5Rcp1/5npRN/5n3/9`, and once the board is idle, `MOVE g2 g4`.
- **The right answer** is a route with no nudge, of at most 400 steps. NOTES.md says: "The magnet goes around blockers if the detour is shorter than the work of nudging them." The server itself shows that there's such a detour. From the same position, `MOVE g2 y2` and then `MOVE y2 g4` take 280 and 120 steps, and nudge nothing.
- **What it did.** It nudged the pieces on f3 and g3, and took 480 steps. Leaving out the 160 steps that fetch the piece, that's 320 against 240. The detour is shorter by a ruler too: the magnet goes 306 mm, and not 365.
- **How often.** Of 20,000 random moves among 32 scattered or crowded pieces, 1,836 nudged, and 427 of those had a detour that was shorter by both measures. The worst took 640 steps where 440 would do. It never happened in 20,000 moves of random games that were played from the opening by the pieces' own moves.

### What else was tried
All of it was on the server as built, and none of it found a fault.
- About 3,700 random orders, with 5,200 pauses in which hands moved up to five pieces. A separate checker followed each plan's clearances, the words on its strokes and its total in `steps=`, the nearest slot for 18,000 parkings, and the idle board against the record.
- The time limits, in real time: silence for 29 and 30 minutes, lines typed slowly or split across writes, and replies left unread for 50 and 140 seconds.
- Replies that are still owed when a line is too long, unknown or cut off, callers that half close or speak HTTP, CR LF, bad options, and the limit on callers with 16 MB of memory.
- 5,000 replans of a large `SETUP` in one write, which didn't hold up another caller. Also 60,000 moves that one caller lifted and another set down, and 20,000 short connections, which left the server at 5 MB.

### For the owner to decide
README.md or NOTES.md allows each of these, but each could hurt a player. Each was seen from the opening, and none needs `STOP`. The worst is first.

1. **A move in the park is reversed during any `SETUP` or `UNDO`, and the record never shows it.** That holds even for a `SETUP` that changes nothing, and `AT` doesn't guard against it. Send `LIFT e6`, `AT 0 SETUP` with the opening's FEN, and `PLACE black-soldier-3 e5`. Each gets `OK`, the magnet puts the soldier back, and `GAME` is empty. Only `SENSORS` tells. Should such an order be refused while a piece is in a hand?
2. **A quick recapture loses the piece that recaptures.** Send `MOVE b2 b9`. Once the horse is parked, but before the cannon has arrived, send `LIFT red-cannon-1`, `PLACE red-cannon-1 w9`, `LIFT a9` and `PLACE black-chariot-1 b9`. The magnet parks the chariot and brings the cannon to b9, and the friend reads `hand remove a9`.
3. **Moves after a FEN are dropped without a word.** Xiangqi engines write a position as a FEN followed by moves. `SETUP` with the opening's FEN and `w - - 0 1 moves h2e2 h9g7` gets `OK 1`, and the board shows the position before those moves.
