// Parses a line into a request. README.md lists the commands.
import ./geometry { Spot }
import ./pieces { Piece }
import ./position { Position }
import ./refusal { Refusal }

pub type Instruction = move(from: Spot, to: Spot) | set_up(Position) | undo

pub type Request =
  | order(Instruction, seen: Int?)  // `seen` is the latest entry that the caller knows of.
  | stop
  | lift_from(Spot)
  | lift(Piece)
  | place(Piece, Spot)
  | sensors(after: Int?)
  | game(after: Int?)
  | position
  | poll
  | plan
  | pieces

pub fn parse(line: [u8]) -> Request {
  claim never panics

  text = line.utf8() else fail Refusal.unknown
  words = text.words().list()
  match words {
    ["MOVE" | "SETUP" | "UNDO", ..] => :order(parse_instruction(words), none)
    ["AT", number, _, ..] => {
      seen = parse_number(number)
      :order(parse_instruction(words[2..]), seen)
    }
    ["STOP"] => :stop
    ["LIFT", word] => if Spot.parse(word) is some(spot) {
      :lift_from(spot)
    } else {
      :lift(parse_piece(word))
    }
    ["PLACE", piece, spot] => :place(parse_piece(piece), parse_spot(spot))
    ["SENSORS"] => :sensors(none)
    ["SENSORS", after] => :sensors(parse_number(after))
    ["GAME"] => :game(none)
    ["GAME", after] => :game(parse_number(after))
    ["POSITION"] => :position
    ["POLL"] => :poll
    ["PLAN"] => :plan
    ["PIECES"] => :pieces
    [word, ..] if is_command(word) => fail Refusal.args
    else => fail Refusal.unknown
  }
}

fn is_command(word: Str) -> Bool {
  word is "AT" | "STOP" | "LIFT" | "PLACE" | "SENSORS" | "GAME" | "POSITION" | "POLL" | "PLAN"
    | "PIECES"
}

fn parse_instruction(words: [Str]) -> Instruction {
  match words {
    ["MOVE", from, to] => :move(parse_spot(from), parse_spot(to))
    ["SETUP", fen, ..] if is_rest_of_fen(words[2..]) => :set_up(position.parse(fen))
    ["UNDO"] => :undo
    ["MOVE" | "SETUP" | "UNDO", ..] => fail Refusal.args
    else => fail Refusal.bad
  }
}

// A FEN has five more fields, such as whose turn it is, which don't matter to the board. Moves
// after them would, so they mustn't be ignored.
fn is_rest_of_fen(words: [Str]) -> Bool { words.size <= 5 and not words.has("moves") }

fn parse_number(word: Str) -> Int { word.parse_digits(10) else fail Refusal.bad }

fn parse_spot(word: Str) -> Spot { Spot.parse(word) else fail Refusal.bad }

fn parse_piece(word: Str) -> Piece { pieces.named(word) else fail Refusal.bad }
