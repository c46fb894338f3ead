// The game as the board understands it: where each piece belongs, and the order that's under way.
// The game's position, which the record lists, follows from those.
part proofs/game

import ./geometry { Spot }
import ./journal { Journal }
import ./layout { Layout }
import ./orders { Move, Order }
import ./pieces { Piece, piece_count }
import ./position { Position, pieces_share_no_point }
import ./record { Record }

pub data Game {
  // Where each piece belongs. An order or a hand changes that, and a nudge doesn't.
  homes: [Spot; piece_count] = pieces.opening,

  // Whether a piece is in a hand, and another has been put on its home since it was lifted.
  is_ousted: [Bool; piece_count] = [false; piece_count],

  order: Order? = none,  // It's none once it has been carried out.
}

// A piece that a hand is only toying with still counts as being on its spot.
pub spec fn Game.counts_as_on(self, piece: Piece, spot: Spot) -> Bool {
  @homes[piece] == spot and not @is_ousted[piece]
}

pub fn Game.occupant(self, spot: Spot) -> Piece? {
  claim if result is some(piece) {
    @counts_as_on(piece, spot)
  } else {
    every piece: Piece { not @counts_as_on(piece, spot) }
  }

  pieces.all.first_where(piece => @homes[piece] == spot and not @is_ousted[piece])
}

// ## The game's position

// Whether this is the position that the order will leave.
pub spec fn Game.foresees(self, position: Position) -> Bool {
  opaque
  if @order is some(:set_up(wanted)) {
    position.matches(wanted)
  } else {
    position.shows(points_of(self)) and pieces_share_no_point(points_of(self))
  }
}

// The claims have their own wording of `game_points`.
pub spec fn points_of(game: Game) -> [Spot?; piece_count] {
  opaque

  claim every piece: Piece { result[piece] == point_of(game, piece) }

  pieces.map(piece => point_of(game, piece))
}

spec fn point_of(game: Game, piece: Piece) -> Spot? {
  home = game.homes[piece]
  if game.order is some(:move(move)) {
    if piece == move.piece {
      return if move.to.is_slot() { none } else { move.to }
    }

    if move.captured == piece or home == move.to { return none }
  }

  if game.is_ousted[piece] or home.is_slot() { none } else { home }
}

// The point where each piece counts once the current move, if there is one, is finished.
fn game_points(game: Game) -> [Spot?; piece_count] {
  claim result == points_of(game)

  pieces.map(piece => {
    spot: Spot? = if game.is_ousted[piece] { none } else { game.homes[piece] }
    if game.order is some(:move(move)) { move.point_for(piece, spot) } else { spot?.unless_slot() }
  })
}

// ## Entries

// Adds the entry for a move that's about to begin.
pub fn Game.note_move(self, move: Move, edit record: Record) {
  proved require @order is none and @foresees(record.position.value)
  proved require not @is_ousted[move.piece]
    and every piece: Piece { (move.captured == piece) == @counts_as_on(piece, move.to) }

  claim never panics except [Journal.add]
  claim Game { ..self, order: :move(move) }.foresees(record.position.value)
  claim record.notes(:order, old record)

  points = game_points(Game { ..self, order: :move(move) })
  position = Position.of_pieces(points)
  proof one_piece_moves(record.position.value, position, points_of(self), points, move.piece)
  record.note_move(@homes[move.piece].unless_slot(), move.to.unless_slot(), position)
}

// Adds the entry for a `STOP`, which has just given the pieces the homes that they'll be left on.
pub fn Game.note_stop(self, edit record: Record) {
  proved require pieces.share_no_home(@homes) and @order is not some(:set_up(_))
  proved require every piece: Piece { point_of(self, piece) == @homes[piece].unless_slot() }

  claim never panics except [Journal.add]
  claim @foresees(record.position.value) and record.position.is_done_at(@homes)
  claim record.notes_stop(old record)

  record.note_stop(Position.of_pieces(game_points(self)))
  proof shows_homes(record.position.value, points_of(self), @homes)
}

// Whether a piece that's put on this spot can only displace one that's in a hand. A move's own
// piece is excepted, since it counts on its destination before it gets there.
pub spec fn Game.is_vacant(self, spot: Spot, now: Layout, placed: Piece) -> Bool {
  @order is some(:set_up(_)) or every other: Piece {
    other == placed
      or point_of(self, other) != spot
      or now.centers[other] is none
      or (@order is some(:move(move)) and other == move.piece)
  }
}

// Takes a hand's word that a piece belongs on this spot, and adds the entry for that. It's already
// there in `now`.
pub fn Game.place(edit self, piece: Piece, spot: Spot, now: Layout, edit record: Record) {
  proved require now.centers[piece] is not none and @is_vacant(spot, now, piece)
  proved require @foresees(record.position.value)
  proved require every other: Piece {
    if other != piece and @is_ousted[other] { now.centers[other] is none }
  }

  claim never panics except [Journal.add]
  claim @order == old @order
  claim every other: Piece {
    @homes[other] == (if other == piece { spot } else { (old @homes)[other] })
      and @is_ousted[other]
        == (now.centers[other] is none and ((old @is_ousted)[other] or @homes[other] == spot))
  }

  claim @foresees(record.position.value) and record.notes(:hand, old record)
  claim if @order is some(:set_up(_)) { record == old record }

  // A whole position is about every piece, so a hand can't change how it ends.
  if @order is some(:set_up(_)) { return @rehome(piece, spot, now) }

  was = game_points(self)
  @rehome(piece, spot, now)
  note_placing(edit record, piece, spot, was, game_points(self))
}

fn Game.rehome(edit self, piece: Piece, spot: Spot, now: Layout) {
  @homes[piece] = spot
  @is_ousted =
    pieces.map(other => now.centers[other] is none and (@is_ousted[other] or @homes[other] == spot))
}

// `was` and `points` are where the pieces counted before and after this one was set on `spot`.
fn note_placing(
  edit record: Record,
  piece: Piece,
  spot: Spot,
  was: [Spot?; piece_count],
  points: [Spot?; piece_count],
) {
  proved require record.position.shows(was)
    and pieces_share_no_point(was)
    and pieces_share_no_point(points)
  proved require every other: Piece {
    other == piece or points[other] == was[other] or (was[other] == spot and points[other] is none)
  }

  proved require points[piece] == was[piece] or every other: Piece {
    other == piece or points[other] == if was[other] == points[piece] { none } else { was[other] }
  }

  claim never panics except [Journal.add]
  claim record.position.shows(points) and record.notes(:hand, old record)

  position = Position.of_pieces(points)
  if points[piece] != was[piece] {
    proof one_piece_moves(record.position.value, position, was, points, piece)
    record.note_hand(was[piece], points[piece], position)
  } else {
    // It ends up where it would have, so it can only have ousted a lifted piece.
    proof one_piece_may_leave(record.position.value, position, was, points, spot)
    record.note_hand(spot.unless_slot(), none, position)
  }
}
