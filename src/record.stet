// The record of the game: an entry for each request that changed the game's position.
import ./geometry { Spot }
import ./journal { Journal, max_kept }
import ./pieces
import ./position { Position }
import ./refusal { Refusal }

pub type Who = order | hand

pub type Change =
  | move(from: Spot, to: Spot)
  | capture(from: Spot, to: Spot)
  | remove(Spot)
  | add(Spot)
  | set_up
  | undo

pub data Entry { who: Who, change: Change, position: Frozen<Position> }

// What one `UNDO` takes back: the entry with this number, and any capture that completes it.
data Takeback { number: Int, before: Frozen<Position> }

// Each request copies the board, so whatever is large here is frozen, and the copies share it.
pub type Record {
  pub readonly entries: Frozen<Journal<Entry>> = Frozen.of(Journal()),
  pub readonly position: Frozen<Position>,  // The game's position.

  // What hasn't been taken back, with the latest last.
  takebacks: Frozen<List<Takeback>> = Frozen.of([]),
}

pub fn Record.new() -> Record {
  Record { position: Frozen.of(Position.of_pieces(pieces.map(it => some(pieces.opening[it])))) }
}

// Notes that a piece has gone from one point to another. None stands for being out of play.
pub fn Record.note_move(edit self, who: Who, from: Spot?, to: Spot?, take position: Position) {
  completes_capture = who is :hand and from is not none and to is some(end) and @has_put_aside(end)
  change: Change = match (from, to) {
    (some(start), some(end)) => if @position.is_taken(end) or completes_capture {
      :capture(start, end)
    } else {
      :move(start, end)
    }
    (some(start), none) => :remove(start)
    (none, some(end)) => :add(end)
    (none, none) => return
  }

  if position.matches(@position.value) { return }
  if not completes_capture { @allow_takeback() }
  @add(who, change, Frozen.of(position))
}

pub fn Record.note_set_up(edit self, take position: Position) {
  if position.matches(@position.value) { return }
  @allow_takeback()
  @add(:order, :set_up, Frozen.of(position))
}

pub spec fn Record.can_undo(self) -> Bool {
  @takebacks.last() is some(next) and next.number > @entries.latest - 1_000
}

// Goes back to the position before the latest entry that can be taken back.
pub fn Record.undo(edit self) {
  takeback = copy @takebacks.last() else fail Refusal.nothing
  if takeback.number <= @entries.forgotten() { fail Refusal.forgotten }
  @takebacks.edit_value(takebacks => _ = takebacks.pop())
  @add(:order, :undo, takeback.before)
}

// Whether the latest entry is a hand's removal of the piece on this point.
fn Record.has_put_aside(self, point: Spot) -> Bool {
  @entries.kept.last() is some(last) and last.who is :hand and last.change == :remove(point)
}

// Lets `undo` take back the entry that's about to be added.
fn Record.allow_takeback(edit self) {
  takeback = Takeback { number: @entries.latest + 1, before: @position }
  @takebacks.edit_value(takebacks => {
    // This leaves one whose entry is forgotten, so `undo` can tell that from having nothing left.
    if takebacks.size > max_kept { _ = takebacks.remove(0) }
    takebacks.push(takeback)
  })
}

fn Record.add(edit self, who: Who, change: Change, take position: Frozen<Position>) {
  @position = position
  entry = Entry { who, change, position }
  @entries.edit_value(entries => entries.add(entry))
}
