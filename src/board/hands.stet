// Hands lift pieces and set them down, which pauses the magnet.
part of board

// How long the magnet waits for a hand to withdraw, after it has set a piece down.
const withdrawal_time = 1s

pub fn Board.lift(edit self, piece: Piece) {
  claim @game == old @game
  claim if succeeds { @mechanism.now.centers[piece] is none }
  claim @mechanism.now.differs_only_in(piece, old @mechanism.now)
  claim succeeds == ((old @mechanism).now.centers[piece] is not none)
  claim if fails { self == old self }

  // A piece that had arrived, or was only nudged, is resting now that the plan is gone.
  claim every other: Piece {
    if succeeds
        and other != piece
        and @mechanism.now.centers[other] is some(center)
        and tracks.is_by(center, @game.homes[other]) {
      @is_resting(other)
    }
  }

  // **It's reported once,** with the spot whose sensor the piece was over, if there was one.
  claim if succeeds {
    @sensors.kept.last() is some(:lifted(_, from))
      and @sensors.adds(:lifted(piece, from), old @sensors)
      and layout.is_reading_for((old @mechanism).now.centers[piece], from)
  }

  if @mechanism.now.centers[piece] is none { fail Refusal.lifted }
  @sensors.add(:lifted(piece, @mechanism.now.spot_under(piece)))
  @mechanism.lift(piece)
}

pub fn Board.place(edit self, piece: Piece, spot: Spot) {
  claim @game.order == old @game.order
  claim if succeeds {
    @mechanism.now.centers[piece] == spot.center() and @hand_gone == @time + 1s
  }

  claim @mechanism.now.differs_only_in(piece, old @mechanism.now)
  claim if succeeds { @sensors.adds(:placed(piece, spot), old @sensors) } else { self == old self }

  claim if succeeds and not @mechanism.now.has_piece_in_hand() { @sets_out_at_once() }

  // A lifted piece may be set down wherever there's room for it.
  claim succeeds
    == ((old @mechanism).now.centers[piece] is none
      and (old @mechanism).now.has_room(piece, spot.center()))

  // **The hand's word stands, and a nudged piece keeps its spot,** unless the order is about it.
  claim if succeeds {
    @respects(piece, spot) and @respects_all_but(piece, old self)
  }

  claim every other: Piece {
    spec home = if succeeds and other == piece { spot } else { (old @game.homes)[other] }
    if @game.order is some(order) {
      if order is :move(_) and not home.is_slot() and order.spares(other, home) {
        @game.homes[other] == home
      }
    } else {
      @game.homes[other] == home
    }
  }

  claim if succeeds { @record.notes(:hand, old @record) }

  // No entry comes between an `UNDO` and its `STOP`.
  claim if @game.order is some(:set_up(_)) { @record == old @record }

  if @mechanism.now.centers[piece] is not none { fail Refusal.not_lifted }
  if not @mechanism.place(piece, spot) { fail Refusal.blocked }
  proof none_is_by(old @mechanism.now, piece, spot)

  @sensors.add(:placed(piece, spot))
  @game.place(piece, spot, @mechanism.now, edit @record)
  @hand_gone = @time + withdrawal_time
  @last_step = @hand_gone

  if @game.order is not none and not @mechanism.now.has_piece_in_hand() {
    plan(edit @game, edit @mechanism, edit @parking)
    @steps_planned = count_on(@steps_done, @mechanism.steps_left())
  }
}

// There's no room on the spot of a piece that's only nudged.
proof fn none_is_by(now: Layout, piece: Piece, spot: Spot) {
  require now.has_room(piece, spot.center())

  claim every other: Piece {
    if other != piece and now.centers[other] is some(center) { not tracks.is_by(center, spot) }
  }
}
