# Self-moving game board

A TCP server that simulates a xiangqi board with a magnet hidden under it, so that an absent friend's moves appear on the board in the park. Give it a move or a whole position. It slides the pieces through the gaps, parks captures at the edge, and nudges blockers aside and back. It keeps a record of the game and can stop an order or take moves back, but knows nothing of the game's rules.

    stet build
    tmp/main --listen 127.0.0.1:9000

`--speed N` sets the magnet's speed along each axis, from 1 to 10,000 mm a second. The default is 200. The board starts in the opening position and saves nothing. There's no sign-in, so listen only where you trust every caller.

## The board

    w9 x9 | a9 … i9 | y9 z9      Black's back rank
     ⋮  ⋮  |  ⋮    ⋮  |  ⋮  ⋮
    w0 x0 | a0 … i0 | y0 z0      Red's back rank

A *spot* is one of the game's 90 points, or one of the 40 parking slots in columns w, x, y and z. Spots are 40 mm apart, with a0 at `0,0` and i9 at `320,360`, and a piece is 28 mm across. So a piece just fits between diagonal neighbors, and two that are side by side are each nudged 10 mm to let it through.

The 32 pieces have names such as `red-horse-1` and `black-soldier-5`. The other roles are general, advisor, elephant, chariot and cannon.

## The protocol

A request is one line. The reply is `OK …` or `ERR word`, and a listing is `OK n` followed by n lines. [src/refusal.stet](src/refusal.stet) explains the words.

| Request | What it does |
|-|-|
| `MOVE from to` | Orders a move between two spots. A piece on `to` is parked first. Replies at once, with the order's number. |
| `SETUP fen` | Orders a whole position, and parks the pieces that it leaves out. The FEN's letters are `kabnrcp`, in capitals for Red, and only its first field is read. Up to five words may follow that, and are ignored. With more, or if one of them is `moves`, the reply is `ERR args`. |
| `UNDO` | Orders the position before the latest entry of the record that hasn't been taken back. Repeat it to go further back. |
| `AT n order` | Gives a `MOVE`, `SETUP` or `UNDO` only if the latest entry's number is n, or 0 with no entry. Otherwise the reply is `ERR stale`. |
| `STOP` | Ends the current order early, and replies with its number. A piece that's on its way goes on to its spot, and the others stay where they are. If a `MOVE` or `SETUP` and its `STOP` both made entries, one `UNDO` takes back the order and all that hands did between the two. Entries after the `stop` are taken back first. If either made no entry, `UNDO` takes back the latest entry as usual, so check with `GAME`. An `UNDO` whose `STOP` makes an entry has taken nothing back, so the next `UNDO` tries the same again. |
| `POLL` | Shows whether the magnet is `idle`, `moving` or `paused`, the latest order and its progress in steps of a millimeter, and where the magnet is. While it's moving, `seek`, `carry`, `nudge` or `restore` names its piece. |
| `PLAN` | Lists the straight strokes that the magnet has yet to finish: purpose, piece, start and end. |
| `POSITION` | Gives the FEN of what's over the points right now. |
| `PIECES` | Lists each piece, its spot (or `between`, or `hand`) and its center. |
| `LIFT spot` or `LIFT piece` | A simulated hand picks up a piece, even a moving one. Replies with its name. |
| `PLACE piece spot` | The hand sets it down. |
| `SENSORS [n]` | Lists what hands have done, after report number n. |
| `GAME [n]` | Lists the record's entries after number n, each as `number who what fen`. `who` is `order` or `hand`, and `what` is `move from to`, `capture from to`, `remove point`, `add point`, `setup`, `undo` or `stop`. `fen` is the game's position afterward, once the magnet has finished. |

Here a cannon takes a horse, and someone in the park moves a soldier meanwhile. The polls' numbers depend on when you ask.

    > MOVE b2 b9
    OK 1
    > POLL
    OK moving order=1 steps=420/1360 magnet=100,320 carry=black-horse-1
    > LIFT e6
    OK black-soldier-3
    > POLL
    OK paused order=1 steps=420/1360 magnet=100,320
    > PLACE black-soldier-3 e5
    OK
    > SENSORS 0
    OK 2
    1 lifted black-soldier-3 e6
    2 placed black-soldier-3 e5

Six seconds later:

    > POSITION
    OK rCbakabnr/9/1c5c1/p1p3p1p/4p4/9/P1P1P1P1P/7C1/9/RNBAKABNR

The friend reads what was played, and takes the soldier's move back:

    > GAME 0
    OK 2
    1 order capture b2 b9 rCbakabnr/9/1c5c1/p1p1p1p1p/9/9/P1P1P1P1P/7C1/9/RNBAKABNR
    2 hand move e6 e5 rCbakabnr/9/1c5c1/p1p3p1p/4p4/9/P1P1P1P1P/7C1/9/RNBAKABNR
    > AT 2 UNDO
    OK 2

Players should know two things:

- **Don't move by hand during a `SETUP` or `UNDO`.** The magnet reverses the move, and the record gets no entry for it. That holds even if the order changes nothing, and only `SENSORS` shows what happened.
- **Wait until the magnet has finished before you recapture.** Until then it goes on with its move, and parks the piece that you set on that move's destination.

[NOTES.md](NOTES.md) has the finer rules.

## What's proved

- **Pieces never touch,** at any instant of any step. Every stroke that the planner asks for is clear, and is still clear when its turn comes. That holds wherever a hand stops the magnet, and wherever it sets a piece down.
- **No piece is created or lost.** Each of the 32 is always either on the board or in a hand. The magnet never changes which, and a hand changes only the piece that it takes or sets down.
- **Every nudged piece goes back.** When the board is idle, every piece that isn't in a hand is exactly on the spot where it belongs. A piece that an order isn't about keeps its own point or slot, whatever hands do to the others, and is never taken more than 10 mm from it on either axis. For `SETUP`, those are the pieces that are already in place, and the parked ones that it doesn't call into play.
- **An idle board accepts any `MOVE` or `SETUP`** that isn't stale: a move of any piece to any other spot, or any position that the set can make.
- **A finished order is the one that was given,** whatever hands did meanwhile, unless it was stopped. After `MOVE`, its piece is on its spot and its capture is in a slot. After `SETUP`, each point of the position has a piece of the right kind, and every other piece is in a slot.
- **Parking follows the rules,** in every plan, even one that's made after a pause. Red's pieces fill the columns from w to z and Black's from z to w, passing over only the slots that other pieces are parked in or bound for. `SETUP` never brings a parked piece back while it parks one of the same kind that's in play. `STOP` is the exception: a piece that it leaves in a slot is parked there, whichever slot that is.
- **The magnet gets there,** however crowded the board is. There's always a free slot and a route, and planning always ends. Once no piece is in a hand, an order is finished in just the steps that `steps=` has left, at the set speed, however often it's polled, and no step is early. A step's time is rounded down to a microsecond.
- **The magnet never nudges where going around takes fewer steps.** No trip takes more steps, as `POLL` counts them, than any way by neighboring spots and middles of squares that nudges nothing. After a pause, that's counted from when the pieces are back on spots or middles. This rests on the check below.
- **Nothing moves while a piece is in a hand,** or for a second after one is set down. A step moves only the piece over the magnet, by at most a millimeter on each axis.
- **Each lift and placing adds exactly one report,** and nothing else adds any. A lift's report names a spot whose sensor saw the piece, or none if no sensor did. A lift is refused only if the piece is in a hand already or the spot's sensor sees none, and a placing only if the piece isn't in a hand or there's no room.
- **The record never misleads.** Whenever the board is idle with no piece in a hand, its pieces are in the latest entry's position, or the opening if there's no entry.
- **A `MOVE`, `SETUP`, `STOP` or `PLACE` adds one entry if it changes the game's position,** and none if it doesn't. An `UNDO` always adds one. Nothing else adds any, and no entry changes. Only a placing is listed as a hand's.
- **Each entry is true.** A `move`, `capture`, `remove` or `add` changes the points that it names as it says, and no others. A piece that goes from point to point is listed as a `capture` only if its destination was taken, or a hand's move follows a hand's removal of it, and as a `move` only if not.
- **`UNDO` takes back the latest entry that still stands,** and orders the position before it. It passes over `undo` and `stop` entries, and takes back a hand's capture together with the removal that began it. What's proved of `SETUP` holds for `UNDO` too. It never takes back an entry that's no longer kept.
- **A stopped order is taken back whole.** If a `MOVE` or `SETUP` and its `STOP` both made entries, the next step back is to the position before that order, whatever hands did between the two. None of those hands' entries is left to take back, and what stood before the order still stands, unless it's no longer kept.
- **Calling off an `UNDO` loses no step of the way back.** If its `STOP` makes an entry, just the same entries stand as before the `UNDO`, though these two new ones may make the record forget the oldest. If it makes none, the `UNDO` is done.
- **After an order's first `STOP`, at most one more piece reaches a new spot,** unless a hand interferes. The piece that's on its way finishes its trip as planned, and what's proved of `MOVE` holds for that trip. Every other piece is at most nudged, and ends exactly on its spot. With none on its way and none nudged, the board is idle at once.
- **The record says where a stopped order leaves the pieces,** from the moment of the `STOP`.
- **`STOP` is refused only if there's no order or a piece is in a hand,** and a repeat changes nothing. Telling an order's first `STOP` from a repeat, which this rule and the two above rest on, is only tested.
- **An order after `AT n` is only accepted if the latest entry is n.**
- **Each request does what it says,** to the board as it is at that moment. One that only looks gives no order, adds no report or entry and is never refused, apart from `SENSORS n` or `GAME n` with a number that's out of range.
- **Reading a request and carrying it out can't panic,** unless a 64-bit count overflows, memory runs out or the check below fails.

The proofs of the board's rules begin at a request that has been read, and end at the board's state.

## What's checked at run time

**That the path from the graph library joins up,** from the piece to its goal, and costs what the library says. It's proved that the search reaches the goal, and that no way around is cheaper, but the library doesn't claim that the edges it returns form that path. So it's checked on every trip. If the check ever failed, the request would end its caller's connection and change nothing.

Each stroke is also still rehearsed before anything moves, though it's proved that the rehearsal passes.

## What's only tested

- That a request's words, including a FEN, are read as the right order, that none is dropped but the five that may follow a position, and that the replies show the board's state. Random sessions give orders and move hands at any moment, and compare every reply with a model.
- Which word a refusal has, such as `nothing` or `forgotten`.
- That `STOP` leaves alone a piece that hasn't set out, and carries on with one that's passing over a spot. It's proved only that a piece more than 10 mm from every spot counts as on its way.
- That a `MOVE` is never listed as a `setup`, and that a piece which takes one just like it is listed as a `capture` and not a `remove`.
- That a piece is parked in the nearest slot of its column, that `SETUP` chooses the nearest of several like pieces, that a trip which nudges takes the fewest steps of all that do, and the words `carry`, `nudge` and `restore` on strokes.
- Connections, callers that act at the same time, slow readers where memory is short, and shutdown.
