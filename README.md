# Self-moving game board

This program simulates a board for xiangqi, or Chinese chess, with a magnet hidden under it, so that an absent friend's moves can appear on the board in the park. It's a TCP server. You give it a move or a whole position, and it slides the pieces through the gaps, parks captures at the edge, and nudges blockers aside and back. It keeps a record of the game and can take moves back, but it knows nothing of the game's rules.

## Playing a move

Build the server and start it:

    stet build
    tmp/main --listen 127.0.0.1:9000

Once it prints `listening on`, connect from another terminal with any program that sends lines over TCP, such as netcat:

    nc 127.0.0.1 9000

Type what follows each `>` below. First the friend has a cannon take a horse:

    > MOVE b2 b9
    OK 1

The reply comes at once, but the magnet needs about seven seconds. Wait for ten, and then look at the board:

    > POLL
    OK idle order=1 steps=1360/1360 magnet=40,360
    > POSITION
    OK rCbakabnr/9/1c5c1/p1p1p1p1p/9/9/P1P1P1P1P/7C1/9/RNBAKABNR

Now someone in the park moves a soldier by hand. The friend reads what was played, and takes that move back:

    > LIFT e6
    OK black-soldier-3
    > PLACE black-soldier-3 e5
    OK
    > GAME
    OK 2
    1 order capture b2 b9 rCbakabnr/9/1c5c1/p1p1p1p1p/9/9/P1P1P1P1P/7C1/9/RNBAKABNR
    2 hand move e6 e5 rCbakabnr/9/1c5c1/p1p3p1p/4p4/9/P1P1P1P1P/7C1/9/RNBAKABNR
    > UNDO
    OK 2

The option `--speed N` sets the magnet's speed along each axis, from 1 to 10,000 mm a second, and the default is 200. The board starts in the opening position and saves nothing. There's no sign-in, so anyone who can connect may move pieces, take moves back or halt the board by lifting a piece. Listen only where you trust every caller.

## The board

    w9 x9 | a9 … i9 | y9 z9      Black's back rank
     ⋮  ⋮  |  ⋮    ⋮  |  ⋮  ⋮
    w0 x0 | a0 … i0 | y0 z0      Red's back rank

A *spot* is one of the game's 90 points, or one of the 40 parking slots in columns w, x, y and z. Spots are 40 mm apart, with a0 at `0,0` and i9 at `320,360`, and a piece is 28 mm across. So a piece just fits between diagonal neighbors, and two that are side by side are each nudged 10 mm to let it through.

The 32 pieces have names such as `red-horse-1` and `black-soldier-5`. The other roles are general, advisor, elephant, chariot and cannon.

## The protocol

A request is one line. The reply is `OK …` or `ERR word`, and a listing is `OK n` followed by n lines. [src/refusal.stet](src/refusal.stet) explains the words. Positions are written in FEN, which lists the ranks from 9 down to 0, with a letter for each piece and a digit for each run of empty points.

| Request | What it does |
|-|-|
| `MOVE from to` | Orders a move between two spots. A piece on `to` is parked first. Replies at once, with the order's number. |
| `SETUP fen` | Orders a whole position, and parks the pieces that it leaves out. The FEN's letters are `kabnrcp`, in capitals for Red, and only its first field is read. Up to five words may follow that, and are ignored. With more, or if one of them is `moves`, the reply is `ERR args`. |
| `UNDO` | Orders the position before the latest entry of the record that hasn't been taken back. Repeat it to go further back. |
| `AT n order` | Gives a `MOVE`, `SETUP` or `UNDO` only if the latest entry's number is n, or 0 with no entry. Otherwise the reply is `ERR stale`. |
| `STOP` | Ends the current order early, and replies with its number. A piece that's on its way goes on to its spot, and the others stay where they are. |
| `POLL` | Shows whether the magnet is `idle`, `moving` or `paused`, the latest order and its progress in steps of a millimeter, and where the magnet is. While it's moving, `seek`, `carry`, `nudge` or `restore` names its piece. |
| `PLAN` | Lists the straight strokes that the magnet has yet to finish: purpose, piece, start and end. |
| `POSITION` | Gives the FEN of what's over the points right now. |
| `PIECES` | Lists each piece, its spot (or `between`, or `hand`) and its center. |
| `LIFT spot` or `LIFT piece` | A simulated hand picks up a piece, even a moving one. Replies with its name. |
| `PLACE piece spot` | The hand sets the piece down on that spot. |
| `SENSORS [n]` | Lists what hands have done, after report number n. |
| `GAME [n]` | Lists the record's entries after number n, each as `number who what fen`. `who` is `order` or `hand`, and `what` is `move from to`, `capture from to`, `remove point`, `add point`, `setup`, `undo` or `stop`. `fen` is the game's position afterward, once the magnet has finished. |

Players should know two things:

- **Don't move by hand during a `SETUP` or `UNDO`.** The magnet reverses the move, and the record gets no entry for it. That holds even if the order changes nothing, and only `SENSORS` shows what happened.
- **Wait until the magnet has finished before you recapture.** Until then it goes on with its move, and parks the piece that you set on that move's destination.

[NOTES.md](NOTES.md) has the finer rules, such as what `UNDO` takes back after a `STOP`.

## What's proved

The three promises of [SPEC.md](SPEC.md) are proved for every order, whatever hands do and whenever they do it.

1. **Moving pieces never touch other pieces, and every nudged piece ends up back on its point.** No two pieces touch at any instant of any step. When the board is idle, every piece that isn't in a hand is exactly on the spot where it belongs, and a nudge never changes where that is.
2. **Motion pauses when a hand disturbs the board, and is planned again from the sensed position.** Nothing moves while a piece is in a hand, or for a second after one is set down. The new plan begins where the pieces really are, and still carries out the order.
3. **No piece is ever created or lost.** Each of the 32 is always either on the board or in a hand. The magnet never changes which, and a hand changes only the piece that it takes or sets down.

These are proved too:

- **Orders are carried out.** An idle board accepts a move of any piece to any other spot, or any position that the set can make, unless `AT` makes it stale. However crowded the board is, an order that isn't stopped or disturbed is finished in just the steps that `POLL` says are left, at the set speed. The pieces that it isn't about are at most nudged, and those that it parks fill the columns in the order that NOTES.md gives.
- **The magnet never nudges where going around takes fewer steps.** This rests on the check below.
- **The sensors and the record are true.** Each lift and placing adds one report, and nothing else adds any. Each entry says truly how the game's position changed, and an idle board with no piece in a hand shows the latest entry's position.
- **`UNDO` and `STOP` keep their rules.** `UNDO` orders the position before the latest entry that still stands, or before a group of entries that go together. `STOP` neither splits nor loses a step of that way back. After an order's first `STOP`, at most one more piece reaches a new spot, unless a hand interferes.
- **Each request does what it says, or is refused for a reason that the board shows.** Reading it and carrying it out can't panic, unless a 64-bit count overflows, memory runs out or the check below fails.

The proofs of the board's rules begin at a request that has been read, and end at the board's state. `stet prove` checks them, and `stet prove --list-claims` lists every claim.

One thing is checked on every trip instead of being proved: that the path from the graph library joins up from the piece to its goal, and costs what the library says. If that check ever failed, the request would end its caller's connection and change nothing.

## What's only tested

`stet test --scripts` runs the tests. Among them are random sessions that give orders and move hands at any moment, and compare every reply with a model. The following are tested but not proved:

- A request's words, including a FEN, are read as the right order, and none is dropped but the five that may follow a position.
- The replies show the board's state, each refusal has the right word, and each stroke is rightly called `carry`, `nudge` or `restore`.
- An order's first `STOP` is told from a repeat. It leaves alone a piece that hasn't set out, and carries on with one that's passing over a spot.
- A `MOVE` is never listed as a `setup`, and a piece that takes one just like it is listed as a `capture` and not a `remove`.
- A piece is parked in the nearest slot of its column, `SETUP` chooses the nearest of several like pieces, and a trip that nudges takes the fewest steps of all that do.
- The server starts, shuts down, and copes with callers that act at the same time or are slow to read.
