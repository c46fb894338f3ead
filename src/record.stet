// The record of the game: an entry for each request that changed the game's position.
//
// The claims on what's kept say 1_000 on purpose, where the code says `max_kept`. That's the limit
// in NOTES.md, so a slip in the constant fails a proof.
part proofs/record

import ./geometry { Spot }
import ./journal { Journal, max_kept }
import ./pieces
import ./position { Position }
import ./refusal { Refusal }

pub type Who = order | hand

pub type Change =
  | move(from: Spot, to: Spot)
  | capture(from: Spot, to: Spot)
  | remove(Spot)
  | add(Spot)
  | set_up
  | undo
  | stop

pub data Entry { who: Who, change: Change, position: Frozen<Position> }

// What one `UNDO` takes back: the entry with this number, and any that go with it. Those are the
// capture that completes a removal, or the hands' entries between an order and its `stop`.
data Takeback { number: Int, before: Frozen<Position> }

// Each request copies the board, so whatever is large here is frozen, and the copies share it.
pub type Record {
  pub readonly entries: Frozen<Journal<Entry>> = Frozen.of(Journal()),
  pub readonly position: Frozen<Position>,  // The game's position.

  // What hasn't been taken back, with the latest last.
  takebacks: Frozen<List<Takeback>> = Frozen.of([]),

  // What's next to take back if the latest order is stopped. Each order sets it: a `MOVE` or
  // `SETUP` to its own entry, or none if it made none, and an `UNDO` to what it's taking back.
  after_stop: Takeback? = none,
}
  claim @takebacks.size <= max_kept + 1 and are_in_order(@takebacks.value, @entries.latest)
  claim if @after_stop is some(next) { next.number <= @entries.latest }
  claim every pub method except [note_move, note_set_up, undo] { @after_stop == old @after_stop }

  // The position is the latest entry's, or the opening if there's no entry.
  claim if @entries.kept.last() is some(entry) {
    entry.position == @position
  } else {
    @position.is_done_at(pieces.opening)
  }

spec fn are_in_order(takebacks: [Takeback], latest: Int) -> Bool {
  every index, it in takebacks {
    it.number <= latest and every earlier in 0..index { takebacks[earlier].number < it.number }
  }
}

// Whether the record has one more entry if the position has changed, and else has no news.
// That entry is the next to be taken back, along with any removal that it completes.
pub spec fn Record.notes(self, who: Who, before: Record) -> Bool {
  opaque
  if @position.matches(before.position.value) {
    @entries == before.entries
      and @position == before.position
      and @takebacks == before.takebacks
      and @after_stop == if who is :order { none } else { before.after_stop }
  } else {
    @entries.kept.last() is some(entry)
      and @entries.adds(entry, before.entries.value)
      and entry.who == who
      and entry.is_true_after(before)
      and @takebacks.value
        == if entry.completes_capture(before) {
          before.takebacks.value
        } else {
          before.takebacks.last_items(1_000)
            + [Takeback { number: @entries.latest, before: before.position }]
        }
      and @after_stop == if who is :order { @takebacks.last() } else { before.after_stop }
  }
}

// Whether an entry says truly how its position follows from the one before.
spec fn Entry.is_true_after(self, record: Record) -> Bool {
  (before, after) = (record.position.value, @position.value)
  match @change {
    :move(from, to) => after.is_one_move_from(before, from, to)
      and not before.is_taken(to)
      and not @follows_removal(to, record)
    :capture(from, to) => after.is_one_move_from(before, from, to)
      and (before.is_taken(to) or @follows_removal(to, record))
    :remove(point) => after.is_one_move_from(before, point, none)
    :add(point) => after.is_one_move_from(before, none, point)
    :set_up => @who is :order
    :undo | :stop => false  // `undoes` and `notes_stop` describe those.
  }
}

spec fn Entry.completes_capture(self, record: Record) -> Bool {
  @change is :capture(_, to) and @follows_removal(to, record)
}

spec fn Entry.follows_removal(self, point: Spot, record: Record) -> Bool {
  @who is :hand
    and record.entries.kept.last() is some(Entry { who: :hand, change: :remove(removed), .. })
    and removed == point
}

// Whether the only news is an `undo`, with the position before what it takes back.
pub spec fn Record.undoes(self, before: Record) -> Bool {
  before.takebacks.last() is some(takeback)
    and @entries.adds(
      Entry { who: :order, change: :undo, position: takeback.before },
      before.entries.value,
    )
    and @takebacks.value + [takeback] == before.takebacks.value
    and @after_stop == takeback
}

// Whether the only news is a `stop`, if the position has changed. `after_stop` is then the
// next to be taken back, and any later entry goes with it.
pub spec fn Record.notes_stop(self, before: Record) -> Bool {
  opaque
  if @position.matches(before.position.value) {
    self == before
  } else {
    @entries.adds(Entry { who: :order, change: :stop, position: @position }, before.entries.value)
      and @takebacks.value
        == if before.after_stop is some(next) {
          before.takebacks.filter(it => it.number < next.number).last_items(1_000) + [next]
        } else {
          before.takebacks.value
        }
  }
}

pub fn Record.new() -> Record {
  Record { position: Frozen.of(Position.of_pieces(pieces.map(it => some(pieces.opening[it])))) }
}

// Notes a `MOVE` from one point to another. None stands for being out of play.
pub fn Record.note_move(edit self, from: Spot?, to: Spot?, take position: Position) {
  proved require position.matches(@position.value)
    or position.is_one_move_from(@position.value, from, to)

  claim @position.matches(position) and @notes(:order, old self)

  @after_stop = @note(:order, @describe_move(from, to), position)
}

pub fn Record.note_set_up(edit self, take position: Position) {
  claim @position.matches(position) and @notes(:order, old self)

  @after_stop = @note(:order, :set_up, position)
}

// Notes that a hand has taken a piece from one point to another, or into or out of play.
pub fn Record.note_hand(edit self, from: Spot?, to: Spot?, take position: Position) {
  proved require position.matches(@position.value)
    or position.is_one_move_from(@position.value, from, to)

  claim @position.matches(position) and @notes(:hand, old self)

  if (from, to) is (some(start), some(end)) and @has_put_aside(end) {
    // This goes with the removal that it completes, so it has no takeback of its own.
    if not position.matches(@position.value) {
      @add(:hand, :capture(start, end), Frozen.of(position))
    }
  } else {
    _ = @note(:hand, @describe_move(from, to), position)
  }
}

pub fn Record.note_stop(edit self, take position: Position) {
  claim @position.matches(position) and @notes_stop(old self)

  if position.matches(@position.value) { return }
  if copy @after_stop is some(next) {
    @takebacks.edit_value(takebacks => takebacks.retain(it => it.number < next.number))
    @push_takeback(next)
  }

  @add(:order, :stop, Frozen.of(position))
}

pub spec fn Record.can_undo(self) -> Bool {
  @takebacks.last() is some(next) and next.number > max(0, @entries.latest - 1_000)
}

// Goes back to the position before the latest entry that can be taken back.
pub fn Record.undo(edit self) {
  claim succeeds == (old self).can_undo()
  claim if succeeds { @undoes(old self) } else { self == old self }

  takeback = copy @takebacks.last() else fail Refusal.nothing
  if takeback.number <= @entries.forgotten() { fail Refusal.forgotten }
  @takebacks.edit_value(takebacks => _ = takebacks.pop())
  @after_stop = takeback
  @add(:order, :undo, takeback.before)
}

// Whether the latest entry is a hand's removal of the piece on this point.
fn Record.has_put_aside(self, point: Spot) -> Bool {
  @entries.kept.last() is some(last) and last.who is :hand and last.change == :remove(point)
}

fn Record.describe_move(self, from: Spot?, to: Spot?) -> Change? {
  match (from, to) {
    (some(start), some(end)) => if @position.is_taken(end) {
      :capture(start, end)
    } else {
      :move(start, end)
    }
    (some(start), none) => :remove(start)
    (none, some(end)) => :add(end)
    (none, none) => none
  }
}

// Adds an entry that `undo` can take back, if anything has changed. Returns what takes it back.
fn Record.note(edit self, who: Who, change: Change?, take position: Position) -> Takeback? {
  if position.matches(@position.value) { return none }
  before = copy @position
  @add(who, try change, Frozen.of(position))
  takeback = Takeback { number: @entries.latest, before }
  @push_takeback(takeback)
  takeback
}

fn Record.push_takeback(edit self, take takeback: Takeback) {
  proved require takeback.number <= @entries.latest
  proved require every it in @takebacks.value { it.number < takeback.number }

  @takebacks.edit_value(takebacks => {
    // This leaves one whose entry is forgotten, so `undo` can tell that from having nothing left.
    if takebacks.size > max_kept { _ = takebacks.remove(0) }
    takebacks.push(takeback)
  })
}

fn Record.add(edit self, who: Who, change: Change, take position: Frozen<Position>) {
  @position = position
  entry = Entry { who, change, position }
  @entries.edit_value(entries => entries.add(entry))
}
