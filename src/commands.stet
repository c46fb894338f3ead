// Carries out a request, and words its reply. Nothing here waits.
import ./layout { Layout }
import ./pieces { Piece, piece_count }
import ./protocol { Request }

pub fn run(layout: Layout, request: Request) -> Text {
  match request {
    :pieces => listing(List.filled_by(piece_count, piece => describe_piece(layout, piece)))
  }
}

fn listing(lines: [Text]) -> Text {
  var reply = "OK {lines.size}"
  for line in lines { reply.add("\n{line}") }
  reply
}

fn describe_piece(layout: Layout, piece: Piece) -> Text {
  name = pieces.set[piece].name
  center = layout.centers[piece] else return "{name} hand -"
  if center.spot() is some(spot) { "{name} {spot} {center}" } else { "{name} between {center}" }
}
