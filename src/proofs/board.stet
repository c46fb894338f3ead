// Why each entry of the record is true.
part of board

// There's no room on the spot of a piece that's only nudged.
proof fn none_is_by(now: Layout, piece: Piece, spot: Spot) {
  require now.has_room(piece, spot.center())

  claim every other: Piece {
    if other != piece and now.centers[other] is some(center) { not tracks.is_by(center, spot) }
  }
}
