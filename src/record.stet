// The record of the game: an entry for each request that changed the game's position.
import ./geometry { Spot }
import ./journal { Journal }
import ./pieces
import ./position { Position }

pub type Who = order | hand

pub type Change =
  | move(from: Spot, to: Spot)
  | capture(from: Spot, to: Spot)
  | remove(Spot)
  | add(Spot)
  | set_up

pub data Entry { who: Who, change: Change, position: Frozen<Position> }

// Each request copies the board, so whatever is large here is frozen, and the copies share it.
pub type Record {
  pub readonly entries: Frozen<Journal<Entry>> = Frozen.of(Journal()),
  pub readonly position: Frozen<Position>,  // The game's position.
}

pub fn Record.new() -> Record {
  Record { position: Frozen.of(Position.of_pieces(pieces.map(it => some(pieces.opening[it])))) }
}

// Notes that a piece has gone from one point to another. None stands for being out of play.
pub fn Record.note_move(edit self, who: Who, from: Spot?, to: Spot?, take position: Position) {
  change: Change = match (from, to) {
    (some(start), some(end)) => if @position.is_taken(end) or @has_put_aside(who, end) {
      :capture(start, end)
    } else {
      :move(start, end)
    }
    (some(start), none) => :remove(start)
    (none, some(end)) => :add(end)
    (none, none) => return
  }

  @note(who, change, position)
}

pub fn Record.note_set_up(edit self, take position: Position) { @note(:order, :set_up, position) }

// Whether a move to this point completes a capture, whose victim was put aside first.
fn Record.has_put_aside(self, who: Who, point: Spot) -> Bool {
  last = @entries.kept.last() else return false
  who is :hand and last.who is :hand and last.change == :remove(point)
}

fn Record.note(edit self, who: Who, change: Change, take position: Position) {
  if position.matches(@position.value) { return }

  @position = Frozen.of(position)
  entry = Entry { who, change, position: @position }
  @entries.edit_value(entries => entries.add(entry))
}
