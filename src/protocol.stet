// Parses a line into a request. README.md lists the commands.
import ./refusal { Refusal }

pub type Request = | pieces

pub fn parse(line: [u8]) -> Request {
  text = line.utf8() else fail Refusal.unknown
  match text.words().list() {
    ["PIECES"] => :pieces
    ["PIECES", ..] => fail Refusal.args
    else => fail Refusal.unknown
  }
}
