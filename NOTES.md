# Notes

## Rules that must always hold
1. A moving piece never touches another piece.
2. Every nudged piece ends up back on its point, or in its own slot.
3. Nothing moves while a hand is on the board, and the motion goes on from where the pieces really are.
4. No piece is ever created or lost.
5. A move or a position that the board has accepted does appear, however crowded the board is, unless its order is stopped.
6. A piece that's moved by hand is reported, and one that's moved by the magnet isn't mistaken for it.
7. The record never misleads, even about a stopped order. Whenever the board is idle with no piece in a hand, it shows the latest entry's position, or the opening if there's no entry.
8. Each entry says truly how its position follows from the one before, and never changes. The magnet's work is never listed as a hand's.
9. After `STOP`, unless a hand interferes, at most one more piece reaches a new spot before the board is idle.
10. `STOP` neither splits nor loses a step of the way back. If an order and its `STOP` both made entries, then once any later entries are taken back, the next `UNDO` takes back a stopped `MOVE` or `SETUP` whole, with all that hands did between the two, or tries a stopped `UNDO` again. If either made no entry, the `STOP` doesn't affect what's taken back, and a stopped `UNDO` counts as done.
11. The magnet never nudges where going around takes fewer steps.

## Other rules

### Orders
- The board carries out one order at a time. Another gets `ERR busy` until it's idle.
- `MOVE` may capture a piece of either side, and may begin or end in a slot. A slot's occupant is moved to another slot.
- `SETUP` leaves a piece that's in place where it is, and brings a parked piece back only if there are too few of its kind in play.
- Red's pieces are parked beside file a and Black's beside file i, in the nearest free slot of the outer column, and then of the inner one. If that side is full, they use the other, beginning with its inner column.
- A piece is parked once it reaches the slot that was chosen for it, or a hand puts it in one, or `STOP` leaves it in one. One that a pause stops over some other slot is still on its way.
- Each trip takes the fewest steps, as `POLL` counts them, of any way by spots and middles of squares. Opening a gap, passing through and closing it takes 280. After a pause, the count begins where the magnet is once the pieces are on spots or middles again. Of ways that tie, the magnet takes the shortest by a rough ruler, which may be the one that nudges.
- A step's time is rounded down to a microsecond. That's exact at the default speed, and up to 1% fast near 10,000 mm a second.

### Hands
- A sensor sees a piece whose center is within 14 mm, so `POSITION` shows a nudged piece on its point, and a traveling one on a point that it's passing.
- A hand sets a piece down only on a spot with room. While another piece is in the gap beside it, a lifted piece doesn't fit back on its own point, so the hand has to lift that one too, or choose another spot.
- A lifted piece stays in the hand if its connection closes. Any caller may set it down.
- An order is accepted while a piece is in a hand, and waits. For `MOVE`, a lifted piece counts as being on the spot where it belongs, unless another has been put there since, even briefly.
- While a piece is in a hand, `PLAN` is empty. The total in `steps=` changes with the new plan.
- If a hand moves a piece while the magnet is working, the order's word counts for the pieces that it's about, and the hand's for all the others. So a move is finished wherever a hand puts its piece or its capture, and a piece that's left on its destination is parked. A whole position is about every piece.
- After a pause, a piece that's between spots first goes to the nearest spot, even if that's backward, and that stroke is called `restore`. If it's halfway between two files or ranks, it goes to the middle of a square instead, where there is one.

### `STOP`
- A piece is on its way from its first step, until it reaches the spot where the plan leaves it, or a hand lifts it. That may be a spot where it was only meant to wait, as in a swap, or because a hand has put another piece on its destination. A pause doesn't end the trip, even with the piece exactly over a spot, unless the new plan leaves it there.
- After `STOP`, the piece that's on its way goes on by the same strokes. Toward hands and other orders, that last trip is a `MOVE` of that piece with no capture, under the same number. The total in `steps=` becomes the steps that are done plus those that are left.
- If a hand has taken the traveling piece out of a gap, the board isn't idle at once after `STOP`. The magnet first puts back the nudged pieces.
- `STOP` is refused with `ERR idle` if there's no current order, else with `ERR lifted` while a piece is in a hand. Otherwise a second `STOP` of one order replies as the first did and changes nothing, even if a hand has disturbed the last trip.

### The record and `UNDO`
- The game's position is the FEN of the points as they will be once the current order is finished. A lifted piece counts as on its point until it's set down, or another is put or ordered there. It then leaves play whichever piece was put there, even one that the magnet will take away again.
- Each request that changes the game's position adds one entry, at once. An accepted `UNDO` adds one even if the position stays the same, and nothing else adds any. So a placing that the current order will wholly reverse adds none, and nor does a parked piece that takes the place of one like it.
- An entry is a `move` if a piece went to an empty point, and a `capture` if another counted there, even one in a hand. It's a `remove` if a piece left play, and an `add` if one came into play, in place of any that was there.
- A hand's move is also a `capture` if the entry just before it is a `hand remove` of its destination. `UNDO` takes those two back together.
- `UNDO` takes back an entry whoever made it, but passes over `undo` and `stop` entries. It works in every way as a `SETUP` of the position before that entry. It's refused with `ERR busy`, else with `ERR nothing`, else with `ERR forgotten` if an entry that it would take back is no longer kept.
- The latest 1,000 sensor reports are kept, and the latest 1,000 entries of the record. An `undo` and its `stop` count toward those, so calling off an `UNDO` can make the record forget what it was taking back. `SENSORS` or `GAME` alone lists all that's kept. Asking for older ones gets `ERR forgotten`, and a number past the latest gets `ERR ahead`.
- After a restart, orders, reports and entries are numbered from 1 again, so a number from before it may mean something else to `SENSORS`, `GAME` or `AT`.

### Requests and connections
- An order with several faults is refused for the first of these: a malformed number after `AT`, the words after `SETUP`'s position, a malformed order or a position with too many pieces, `stale`, and then `same`, `busy`, `empty`, `nothing` or `forgotten`.
- `AT` without both a number and an order gets `ERR args`. A malformed number or any other word in the order's place, even `STOP`, gets `ERR bad`.
- A line may end in a carriage return and a newline, and have spaces around it. A blank line is unknown, and a last line with no newline is ignored.
- The server closes a connection after `ERR unknown`, after a line of over 1,024 bytes (`ERR too_long`), when it has too many (`ERR full`), and after 30 minutes of silence. It also does if a line takes over 30 seconds to arrive, or a reply goes unread for a minute.
- The server lets in one caller for each 512 KB of its memory limit, if it has the file descriptors for them.
- The program exits with code 2 for a bad option, and with code 1 if it can't listen on its address.
