// What the sensors have seen hands do. The magnet's own work isn't reported here.
import ./geometry { Spot }
import ./pieces { Piece }

pub type Report =
  | lifted(piece: Piece, from: Spot?)  // A piece that's between spots covers no sensor.
  | placed(piece: Piece, on: Spot)
