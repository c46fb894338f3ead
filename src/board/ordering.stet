// Begins a `MOVE`, a `SETUP` or an `UNDO`, and cuts one short for `STOP`.
part of board

// Begins to move the piece on `from`. If there's one on `to`, it's captured.
pub fn Board.move(edit self, from: Spot, to: Spot) {
  claim if succeeds and not @mechanism.now.has_piece_in_hand() { @sets_out_at_once() }

  // An idle board accepts a move of any piece, to any other spot.
  claim if old @game.order is none and from != to and not (old @mechanism).now.is_free(from) {
    succeeds
  }

  claim if succeeds {
    @game.order is some(:move(move))
      and (old @game.homes)[move.piece] == from
      and move.to == to
      and ((old @mechanism).now.is_free(to) or move.captured == (old @mechanism).now.piece_on(to))
  }

  // That goes for a piece that a hand is toying with, too.
  claim succeeds
    == (old @game.order is none
      and from != to
      and any piece: Piece { (old @game).counts_as_on(piece, from) })
  claim if succeeds and @game.order is some(:move(move)) {
    (old @game).counts_as_on(move.piece, from) and every piece: Piece {
      (move.captured == piece) == (old @game).counts_as_on(piece, to)
    }
  }

  // **A move leaves the rest of the game alone,** and the parked pieces too.
  claim every piece: Piece {
    spec home = (old @game.homes)[piece]
    home == from or home == to or @game.homes[piece] == home
  }

  claim if succeeds { @respects_all_but(none, old self) } else { self == old self }

  claim if succeeds { @record.notes(:order, old @record) }

  if from == to { fail Refusal.same }
  if @game.order is not none { fail Refusal.busy }
  piece = @game.occupant(from) else fail Refusal.empty
  move = Move { piece, to, captured: @game.occupant(to) }
  var record = @record
  @game.note_move(move, edit record)
  @start(:move(move), record)
}

// Begins to set up a whole position. The pieces that it leaves out are parked.
pub fn Board.set_up(edit self, wanted: Position) {
  claim if succeeds and not @mechanism.now.has_piece_in_hand() { @sets_out_at_once() }

  // An idle board accepts any position.
  claim succeeds == (old @game.order is none)
  claim if succeeds { @game.order == :set_up(wanted) } else { self == old self }

  // **A piece that's in place stays there,** and a parked one keeps its slot or comes into play.
  claim if succeeds { @respects_all_but(none, old self) }

  claim if succeeds { @record.notes(:order, old @record) }

  if @game.order is not none { fail Refusal.busy }
  var record = @record
  record.note_set_up(wanted)
  @start(:set_up(wanted), record)
}

// Begins to set up the position before the latest entry that can be taken back.
pub fn Board.undo(edit self) {
  claim if succeeds and not @mechanism.now.has_piece_in_hand() { @sets_out_at_once() }
  claim succeeds == (old @game.order is none and (old @record).can_undo())

  // **It works as a `SETUP` does.**
  claim if succeeds {
    @record.undoes(old @record)
      and @game.order == :set_up(@record.position.value)
      and @respects_all_but(none, old self)
  } else {
    self == old self
  }

  if @game.order is not none { fail Refusal.busy }
  var record = @record
  record.undo()
  @start(:set_up(record.position.value), record)
}

// `record` has this order's entry, if it makes one.
fn Board.start(edit self, take order: Order, take record: Record) {
  proved require @game.order is none
  proved require Game { ..@game, order }.foresees(record.position.value)

  @game.order = order
  plan(edit @game, edit @mechanism, edit @parking)
  @record = record
  @order_number = count_on(@order_number, 1)
  @is_stopped = false
  @steps_done = 0
  @steps_planned = @mechanism.steps_left()
  @last_step = max(@time, @hand_gone)
}

// Ends the order early. A piece that's on its way goes on, and the others stay where they are.
pub fn Board.stop(edit self) {
  claim succeeds == (old @game.order is not none and not @mechanism.now.has_piece_in_hand())
  claim if fails or old @is_stopped { self == old self }
  claim @order_number == old @order_number and @steps_done == old @steps_done
  claim @last_step == old @last_step
  claim if succeeds { @is_stopped and @record.notes_stop(old @record) }

  spec traveler = (old @mechanism).traveler
  claim if succeeds and not old @is_stopped {
    // The piece that's on its way keeps its strokes, and that trip is a move.
    @mechanism.is_cut_from(old @mechanism)
      and if traveler is some(piece) {
        @game.order == :move(Move { piece, to: @game.homes[piece], captured: none })
      } else {
        @game.order is none | some(:put_back)
          and (@game.order is none) == @mechanism.now.is_on_spots()
      }
  }

  // **At most that one piece reaches a new spot.**
  claim if succeeds and not old @is_stopped {
    every piece: Piece { traveler == piece or @is_resting(piece) }
  }

  // **The record says where the pieces will be left.**
  claim if succeeds and not old @is_stopped { @record.position.is_done_at(@game.homes) }

  if @game.order is none { fail Refusal.idle }
  if @mechanism.now.has_piece_in_hand() { fail Refusal.lifted }
  if @is_stopped { return }

  @mechanism.cut_short()
  @game.homes = @mechanism.planned.spots()
  @parking.update(@mechanism.planned, @game.homes)
  @game.order = if @mechanism.traveler is some(piece) {
    :move(Move { piece, to: @game.homes[piece], captured: none })
  } else if @mechanism.strokes.is_empty() {
    none
  } else {
    :put_back
  }

  @is_stopped = true
  @steps_planned = count_on(@steps_done, @mechanism.steps_left())
  @game.note_stop(edit @record)
}
