// A whole position of the game, and its FEN notation.
import ./geometry { Spot, file_count, rank_count }
import ./layout { Layout }
import ./pieces
import ./refusal { Refusal }

// One piece of a position, by its FEN letter. Any piece with that letter will do.
pub data Placement { letter: u8, spot: Spot }

// Reads the first field of a FEN. It needn't be a legal position, but the set has to cover it.
pub fn parse(fen: Str) -> List<Placement> {
  rows = fen.split('/').list()
  if rows.size != rank_count { fail Refusal.bad }

  var placements = List<Placement>()
  for index, row in rows { placements.append(parse_row(row, rank_count - 1 - index)) }

  for placement in placements {
    wanted = placements.count(other => other.letter == placement.letter)
    if wanted > count_in_set(placement.letter) { fail Refusal.too_many }
  }

  placements
}

fn parse_row(row: Str, rank: geometry.Rank) -> List<Placement> {
  var placements = List<Placement>(), file = 0
  for letter in row.bytes {
    if file >= file_count { fail Refusal.bad }
    if letter is '1'..='9' {
      file += letter - '0'
      continue
    }

    if count_in_set(letter) == 0 { fail Refusal.bad }
    placements.push(Placement { letter, spot: Spot { column: file, rank } })
    file += 1
  }

  if file != file_count { fail Refusal.bad }
  placements
}

fn count_in_set(letter: u8) -> Int { pieces.set.count(piece => piece.letter == letter) }

// Writes what the sensors under the game's points see.
pub fn sensed(layout: Layout) -> Text {
  var rows = List<Text>()
  for rank in reverse 0..rank_count {
    var row = "", empty = 0
    for column in 0..file_count {
      piece = layout.piece_over(Spot { column, rank }) else {
        empty += 1
        continue
      }

      if empty > 0 { row.add_int(empty) }
      row.push_char(Char(pieces.set[piece].letter))
      empty = 0
    }

    if empty > 0 { row.add_int(empty) }
    rows.push(row)
  }

  rows.join("/")
}
