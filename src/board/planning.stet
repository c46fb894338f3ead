// Makes an order's plan, when it begins and again after each pause.
part of board

// Plans the order from the sensed position. That has to wait until every piece is on the board.
fn plan(edit game: Game, edit mechanism: Mechanism, edit parking: Parking) {
  proved require game.order is some(order) and bystanders_rest(order, mechanism, game.homes)
  proved require mechanism.strokes.is_empty()

  // **There's always a plan.**
  claim never panics except [route.path_is_broken]
  claim terminates
  claim game.order is some(order) and bystanders_rest(order, mechanism, game.homes)
  claim if game.order is some(order) and not mechanism.now.has_piece_in_hand() {
    order.is_done_at(game.homes) and order.parks_properly(parking, game.homes)
  }

  claim mechanism.now.has_piece_in_hand() or every piece: Piece {
    mechanism.planned.centers[piece] == game.homes[piece].center()
  }

  // **A piece that's resting in its slot counts as parked, and one that's crossing a slot
  // doesn't.**
  claim mechanism.now.has_piece_in_hand() or every piece: Piece {
    spec home = (old game.homes)[piece]
    if home.is_slot() and (old mechanism).keeps(piece, home) {
      parking.slots[piece] == home
    } else {
      parking.slots[piece] is none
        or parking.slots[piece] == home
        or parking.slots[piece] == (old parking).slots[piece]
    }
  }

  claim game.order is some(order) and every piece: Piece {
    spec home = (old game.homes)[piece]
    if (old mechanism).keeps(piece, home) {
      order.allows(piece, home, game.homes[piece])
        and if game.homes[piece] == home { mechanism.keeps(piece, home) }
    }
  }

  // No plan changes the game's position.
  claim game.order == old game.order and game.is_ousted == old game.is_ousted
  claim game.order is some(:set_up(_)) or points_of(game) == points_of(old game)

  order = game.order else panic("there's an order to plan")
  if mechanism.now.has_piece_in_hand() { return }
  planner.settle(edit mechanism)
  parking.update(mechanism.planned, game.homes)
  game.homes = order.homes_after(mechanism.planned, parking, game.homes)
  planner.arrange(edit mechanism, game.homes)
  mechanism.note_arrival()  // The new plan may leave the traveler where the pause found it.
}

// Whether a piece is at most a nudge away from its home, and no stroke will take it farther.
spec fn Board.is_resting(self, piece: Piece) -> Bool { @mechanism.keeps(piece, @game.homes[piece]) }

spec fn bystanders_rest(order: Order, mechanism: Mechanism, homes: [Spot; piece_count]) -> Bool {
  every piece: Piece {
    if order.is_bystander(piece, homes[piece]) {
      mechanism.now.centers[piece] is none or mechanism.keeps(piece, homes[piece])
    }
  }
}

// Whether the order, if there is one, leaves alone a piece that was resting on this spot.
spec fn Board.respects(self, piece: Piece, spot: Spot) -> Bool {
  (if @game.order is some(order) {
    order.allows(piece, spot, @game.homes[piece])
  } else {
    @game.homes[piece] == spot
  }) and if @game.homes[piece] == spot { @is_resting(piece) }
}

spec fn Board.respects_all_but(self, touched: Piece?, before: Board) -> Bool {
  every piece: Piece {
    if touched != piece and before.is_resting(piece) { @respects(piece, before.game.homes[piece]) }
  }
}
