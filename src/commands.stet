// Carries out a request, and words its reply. Nothing here waits.
import ./board { Board, count_on }
import ./layout { Layout }
import ./mechanism { Stroke }
import ./pieces { Piece }
import ./position
import ./protocol { Request }
import ./refusal { Refusal }
import ./route
import ./sensors { Report, Sensors }

pub fn run(edit board: Board, request: Request, time: MonotonicTime) -> Text {
  // **No request panics,** unless the graph library is wrong or a count overflows.
  claim never panics except [route.path_is_broken, count_on, Sensors.record]
  claim terminates

  board.advance(time)
  match request {
    :move(from, to) => {
      board.move(from, to)
      "OK {board.order_number}"
    }
    :set_up(wanted) => {
      board.set_up(wanted)
      "OK {board.order_number}"
    }
    :lift_from(spot) =>
      lift(edit board, board.mechanism.now.piece_over(spot) else fail Refusal.empty)
    :lift(piece) => lift(edit board, piece)
    :place(piece, spot) => {
      board.place(piece, spot)
      "OK"
    }
    :sensors(after) => list_reports(board.sensors, after else board.sensors.forgotten())
    :position => "OK {position.sensed(board.mechanism.now)}"
    :poll => "OK {describe_progress(board)}"
    :plan => listing(board.mechanism.strokes.map(describe_stroke))
    :pieces => listing(pieces.all.map(piece => describe_piece(board.mechanism.now, piece)))
  }
}

fn lift(edit board: Board, piece: Piece) -> Text {
  board.lift(piece)
  "OK {pieces.set[piece].name}"
}

fn listing(lines: [Text]) -> Text {
  var reply = "OK {lines.size}"
  for line in lines { reply.add("\n{line}") }
  reply
}

fn describe_piece(layout: Layout, piece: Piece) -> Text {
  name = pieces.set[piece].name
  center = layout.centers[piece] else return "{name} hand -"
  if center.spot() is some(spot) { "{name} {spot} {center}" } else { "{name} between {center}" }
}

fn describe_progress(board: Board) -> Text {
  mechanism = board.mechanism
  var text = "{board.status().name} order={board.order_number}"
  text.add(" steps={board.steps_done}/{board.steps_planned} magnet={mechanism.magnet}")
  if board.status() is :moving and mechanism.strokes.first() is some(next) {
    action = mechanism.current_stroke()?.purpose.name else "seek"
    text.add(" {action}={pieces.set[next.piece].name}")
  }

  text
}

fn describe_stroke(stroke: Stroke) -> Text {
  "{stroke.purpose.name} {pieces.set[stroke.piece].name} {stroke.from} {stroke.to}"
}

fn list_reports(sensors: Sensors, after: Int) -> Text {
  var lines = List<Text>()
  for index, report in sensors.after(after) {
    lines.push("{after + index + 1} {describe_report(report)}")
  }

  listing(lines)
}

fn describe_report(report: Report) -> Text {
  match report {
    :lifted(piece, some(spot)) => "lifted {pieces.set[piece].name} {spot}"
    :lifted(piece, none) => "lifted {pieces.set[piece].name} between"
    :placed(piece, spot) => "placed {pieces.set[piece].name} {spot}"
  }
}
