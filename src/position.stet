// A whole position of the game, and its FEN notation.
import ./geometry { Spot, file_count, rank_count }
import ./layout { Layout }
import ./pieces { Piece, piece_count }
import ./refusal { Refusal }

// One piece of a position, by its FEN letter. Any piece with that letter will do.
pub data Placement { letter: u8, spot: Spot }

// It needn't be legal in the game, but it has to be possible with this board and this set.
pub type Position { pub readonly placements: List<Placement> }
  claim placements_share_no_point(@placements) and are_in_the_set(@placements)

spec fn placements_share_no_point(placements: [Placement]) -> Bool {
  placements.all(it => not it.spot.is_slot()) and placements.all_distinct(it => it.spot)
}

// The claims do their own counting, and don't rely on `count_in_set`.
spec fn are_in_the_set(placements: [Placement]) -> Bool {
  every placement in placements {
    placements.count(other => other.letter == placement.letter)
      <= pieces.all.count(piece => pieces.letter(piece) == placement.letter)
  }
}

pub fn Position.new(take placements: List<Placement>) -> Position {
  proved require placements_share_no_point(placements)

  claim succeeds == are_in_the_set(placements)
  claim if succeeds { result.placements == placements }

  for placement in placements {
    wanted = placements.count(other => other.letter == placement.letter)
    if wanted > count_in_set(placement.letter) { fail Refusal.too_many }
  }

  Position { placements }
}

// The position in which each piece is on its point, or out of play if it has none. It's listed in
// a FEN's order, since `SETUP` breaks ties by that.
pub fn Position.of_pieces(points: [Spot?; piece_count]) -> Position {
  proved require pieces_share_no_point(points)

  claim never panics
  claim result.shows(points)

  var placements = List<Placement>()
  for piece, point in points {
    invariant every it in placements {
      any done in 0..piece { points[done] == it.spot and pieces.letter(done) == it.letter }
    }

    invariant every done in 0..piece {
      if points[done] is some(spot) {
        placements.has(Placement { letter: pieces.letter(done), spot })
      }
    }

    invariant every letter: u8 {
      placements.count(it => it.letter == letter)
        <= pieces.all[..piece].count(it => pieces.letter(it) == letter)
    }

    if point is some(spot) {
      placements.push(Placement { letter: pieces.letter(piece), spot })
    }
  }

  placements.sort_by(it => (-it.spot.rank, it.spot.column))
  prove placements_share_no_point(placements)
  Position { placements }
}

pub spec fn pieces_share_no_point(points: [Spot?; piece_count]) -> Bool {
  (every piece: Piece {
    if points[piece] is some(spot) { not spot.is_slot() }
  }) and every a: Piece, b: Piece { a == b or points[a] is none or points[a] != points[b] }
}

// Whether this position has just these pieces, each on its point.
pub spec fn Position.shows(self, points: [Spot?; piece_count]) -> Bool {
  opaque
  (every placement in @placements {
    any piece: Piece {
      points[piece] == placement.spot and pieces.letter(piece) == placement.letter
    }
  })
    and every piece: Piece {
      if points[piece] is some(spot) { @wants(piece, spot) }
    }
}

// Whether one piece has left `from` and reached `to`, in place of any there, and no other point has
// changed. None stands for being out of play.
pub spec fn Position.is_one_move_from(self, before: Position, from: Spot?, to: Spot?) -> Bool {
  opaque
  (every it in @placements {
    to == it.spot or (from != it.spot and before.placements.has(it))
  })
    and (every it in before.placements { from == it.spot or to == it.spot or @placements.has(it) })
    and (if from is some(start) { from != to and before.is_taken(start) })
    and if to is some(end) {
      @is_taken(end) and every it in before.placements {
        if from == it.spot { @placements.has(Placement { letter: it.letter, spot: end }) }
      }
    }
}

pub fn Position.is_taken(self, spot: Spot) -> Bool {
  claim result == not every placement in @placements { placement.spot != spot }

  @placements.any(it => it.spot == spot)
}

// Whether the two have the same FEN.
pub fn Position.matches(self, other: Position) -> Bool {
  @placements.all(it => other.placements.has(it))
    and other.placements.all(it => @placements.has(it))
}

pub spec fn Position.wants(self, piece: Piece, spot: Spot) -> Bool {
  @placements.has(Placement { letter: pieces.letter(piece), spot })
}

// Whether each of the position's points has a piece of its kind, and all the others are in slots.
pub spec fn Position.is_done_at(self, homes: [Spot; piece_count]) -> Bool {
  (every placement in @placements {
    any piece: Piece {
      homes[piece] == placement.spot and pieces.letter(piece) == placement.letter
    }
  }) and every piece: Piece { homes[piece].is_slot() or @wants(piece, homes[piece]) }
}

// Reads the first field of a FEN.
pub fn parse(fen: Str) -> Position {
  rows = fen.split('/').list()
  if rows.size != rank_count { fail Refusal.bad }

  var placements = List<Placement>()
  for index, row in rows {
    invariant placements.all(it => it.spot.rank >= rank_count - index)

    placements.append(parse_row(row, rank_count - 1 - index))
  }

  Position(placements)
}

fn parse_row(row: Str, rank: geometry.Rank) -> List<Placement> {
  claim if succeeds {
    placements_share_no_point(result) and result.all(it => it.spot.rank == rank)
  }

  var placements = List<Placement>(), file = 0
  for letter in row.bytes {
    invariant placements.all(it => it.spot.rank == rank and it.spot.column < file)

    if file >= file_count { fail Refusal.bad }
    if letter is '1'..='9' {
      file += letter - '0'
      continue
    }

    if count_in_set(letter) == 0 { fail Refusal.bad }
    placements.push(Placement { letter, spot: Spot { column: file, rank } })
    file += 1
  }

  if file != file_count { fail Refusal.bad }
  placements
}

fn count_in_set(letter: u8) -> Int { pieces.all.count(piece => pieces.letter(piece) == letter) }

pub fn Position.fen(self) -> Text {
  var letters: [[u8?; file_count]; rank_count] = [[none; file_count]; rank_count]
  for it in @placements { letters[it.spot.rank][it.spot.column] = it.letter }
  write_fen(spot => letters[spot.rank][spot.column])
}

// Writes what the sensors under the game's points see.
pub fn sensed(layout: Layout) -> Text {
  write_fen(spot => pieces.letter(try layout.piece_over(spot)))
}

fn write_fen(letter_on: fn(Spot) -> u8?) -> Text {
  var rows = List<Text>()
  for rank in reverse 0..rank_count {
    var row = "", empty = 0
    for column in 0..file_count {
      letter = letter_on(Spot { column, rank }) else {
        empty += 1
        continue
      }

      if empty > 0 { row.add_int(empty) }
      row.push_char(Char(letter))
      empty = 0
    }

    if empty > 0 { row.add_int(empty) }
    rows.push(row)
  }

  rows.join("/")
}
