// Carries out a request, and words its reply. Nothing here waits.
//
// The claims say 1_000 and not `journal.max_kept` on purpose, as those in record.stet do.
import ./board { Board }
import ./counts { count_on }
import ./journal { Journal }
import ./layout { Layout }
import ./mechanism { Stroke }
import ./pieces { Piece }
import ./position
import ./protocol { Request }
import ./record { Entry, Record }
import ./refusal { Refusal }
import ./route
import ./sensors { Report }

pub fn run(edit board: Board, request: Request, time: MonotonicTime) -> Text {
  // **No request panics,** unless the graph library is wrong or a count overflows.
  claim never panics except [route.path_is_broken, count_on, Journal.add]
  claim terminates

  // The board catches up with the clock first.
  claim board.time == time
  claim before Board.lift(_, _) { Board.advance(_, time) returned _ }

  // **Each request does what it says,** or else is refused for a reason that the board shows.
  claim if succeeds { has_obeyed(board, request, old board) } else { may_refuse(board, request) }

  claim if succeeds {
    is_recorded(board.record, request, old board.record)
  } else {
    board.record == old board.record
  }

  board.advance(time)
  match request {
    :order(instruction, seen) => {
      if seen is some(number) and number != board.record.entries.latest { fail Refusal.stale }
      match instruction {
        :move(from, to) => board.move(from, to)
        :set_up(wanted) => board.set_up(wanted)
        :undo => board.undo()
      }

      "OK {board.order_number}"
    }
    :stop => {
      board.stop()
      "OK {board.order_number}"
    }
    :lift_from(spot) =>
      lift(edit board, board.mechanism.now.piece_over(spot) else fail Refusal.empty)
    :lift(piece) => lift(edit board, piece)
    :place(piece, spot) => {
      board.place(piece, spot)
      "OK"
    }
    :sensors(after) => list_after(board.sensors, after, describe_report)
    :game(after) => list_after(board.record.entries.value, after, describe_entry)
    :position => "OK {position.sensed(board.mechanism.now)}"
    :poll => "OK {describe_progress(board)}"
    :plan => listing(board.mechanism.strokes.map(describe_stroke))
    :pieces => listing(pieces.all.map(piece => describe_piece(board.mechanism.now, piece)))
  }
}

spec fn has_obeyed(board: Board, request: Request, before: Board) -> Bool {
  is_ordered = board.order_number == before.order_number + 1 and board.sensors == before.sensors
  report = if board.sensors.latest == before.sensors.latest + 1 {
    board.sensors.kept.last()
  } else {
    none
  }

  match request {
    :order(instruction, seen) => is_ordered and not is_stale(seen, before) and match instruction {
      :move(from, to) => board.game.order is some(:move(move))
        and before.game.homes[move.piece] == from
        and move.to == to
      :set_up(wanted) => board.game.order == :set_up(wanted)
      :undo => board.game.order == :set_up(board.record.position.value)
    }
    :stop => board.is_stopped
      and board.order_number == before.order_number
      and board.sensors == before.sensors
    :lift_from(spot) => report is some(:lifted(_, from)) and from == spot
    :lift(piece) => report is some(:lifted(lifted, _)) and lifted == piece
    :place(piece, spot) => report == :placed(piece, spot) and board.hand_gone == board.time + 1s
    :sensors(_) | :game(_) | :position | :poll | :plan | :pieces => board.order_number
        == before.order_number
      and board.sensors == before.sensors
      and board.game.homes == before.game.homes
  }
}

spec fn is_recorded(record: Record, request: Request, before: Record) -> Bool {
  match request {
    :order(:undo, _) => record.undoes(before)
    :order(_, _) => record.notes(:order, before)
    :stop => record.notes_stop(before)
    :place(_, _) => record.notes(:hand, before)
    else => record == before
  }
}

spec fn may_refuse(board: Board, request: Request) -> Bool {
  now = board.mechanism.now
  match request {
    :order(instruction, seen) => is_stale(seen, board)
      or board.game.order is not none
      or match instruction {
        :move(from, to) => from == to or now.is_free(from)
        :set_up(_) => false
        :undo => not board.record.can_undo()
      }
    :stop => board.game.order is none or now.has_piece_in_hand()
    :lift_from(spot) => every piece: Piece { not layout.is_sensed(now.centers[piece], spot) }
    :lift(piece) => now.centers[piece] is none
    :place(piece, spot) => now.centers[piece] is not none or not now.has_room(piece, spot.center())
    :sensors(some(after)) =>
      not (max(0, board.sensors.latest - 1_000) <= after <= board.sensors.latest)
    :game(some(after)) =>
      not (max(0, board.record.entries.latest - 1_000) <= after <= board.record.entries.latest)
    :sensors(none) | :game(none) | :position | :poll | :plan | :pieces => false
  }
}

spec fn is_stale(seen: Int?, board: Board) -> Bool {
  seen is not none and seen != board.record.entries.latest
}

fn lift(edit board: Board, piece: Piece) -> Text {
  board.lift(piece)
  "OK {pieces.set[piece].name}"
}

fn listing(lines: [Text]) -> Text {
  var reply = "OK {lines.size}"
  for line in lines { reply.add("\n{line}") }
  reply
}

fn describe_piece(layout: Layout, piece: Piece) -> Text {
  name = pieces.set[piece].name
  center = layout.centers[piece] else return "{name} hand -"
  if center.spot() is some(spot) { "{name} {spot} {center}" } else { "{name} between {center}" }
}

fn describe_progress(board: Board) -> Text {
  mechanism = board.mechanism
  var text = "{board.status().name} order={board.order_number}"
  text.add(" steps={board.steps_done}/{board.steps_planned} magnet={mechanism.magnet}")
  if board.status() is :moving and mechanism.strokes.first() is some(next) {
    action = mechanism.current_stroke()?.purpose.name else "seek"
    text.add(" {action}={pieces.set[next.piece].name}")
  }

  text
}

fn describe_stroke(stroke: Stroke) -> Text {
  "{stroke.purpose.name} {pieces.set[stroke.piece].name} {stroke.from} {stroke.to}"
}

// With no number, it lists all that's kept.
fn list_after<T: Equal + Copy + Owned>(
  journal: Journal<T>,
  number: Int?,
  describe: fn(T) -> Text,
) -> Text {
  claim fails
    == (number is some(seen) and not (max(0, journal.latest - 1_000) <= seen <= journal.latest))

  after = number else journal.forgotten()
  var lines = List<Text>()
  for index, item in journal.after(after) { lines.push("{after + index + 1} {describe(item)}") }

  listing(lines)
}

fn describe_report(report: Report) -> Text {
  match report {
    :lifted(piece, some(spot)) => "lifted {pieces.set[piece].name} {spot}"
    :lifted(piece, none) => "lifted {pieces.set[piece].name} between"
    :placed(piece, spot) => "placed {pieces.set[piece].name} {spot}"
  }
}

fn describe_entry(entry: Entry) -> Text {
  what: Text = match entry.change {
    :move(from, to) => "move {from} {to}"
    :capture(from, to) => "capture {from} {to}"
    :remove(point) => "remove {point}"
    :add(point) => "add {point}"
    :set_up => "setup"
    :undo => "undo"
    :stop => "stop"
  }

  "{entry.who.name} {what} {entry.position.fen()}"
}
