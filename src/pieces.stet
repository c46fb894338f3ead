// The set of 32 pieces. It's a constant, so nothing can add a piece or change what one is.
import ./geometry { Spot }

pub type Side = red | black

// `letter` is Black's in FEN, and Red's is its capital. `files` and `rank` are where Red's pieces
// begin, and Black's mirror them.
table Role | letter: u8 | files: Str | rank: Int {
  general  | 'k'        | "e"        | 0
  advisor  | 'a'        | "df"       | 0
  elephant | 'b'        | "cg"       | 0
  horse    | 'n'        | "bh"       | 0
  chariot  | 'r'        | "ai"       | 0
  cannon   | 'c'        | "bh"       | 2
  soldier  | 'p'        | "acegi"    | 3
}

pub const piece_count = 32

// A piece's position in `set`.
pub type Piece = Int where 0 <= it < piece_count

// Makes an array with an item for each piece.
pub fn map<T: Plain>(item_for: fn(Piece) -> T) -> [T; piece_count] {
  var items = [item_for(0); piece_count]
  for piece in 1..piece_count { items[piece] = item_for(piece) }
  items
}

pub const all: [Piece; piece_count] = map(piece => piece)

pub data Description { name: Text, side: Side, letter: u8, start: Spot }

pub const set: List<Description> = describe_set()
pub const opening: [Spot; piece_count] = map(piece => set[piece].start)

pub spec fn share_no_home(homes: [Spot; piece_count]) -> Bool {
  every a: Piece, b: Piece { a == b or homes[a] != homes[b] }
}

pub fn letter(piece: Piece) -> u8 { set[piece].letter }

pub fn named(name: Str) -> Piece? { set.find_where(piece => piece.name == name) }

fn describe_set() -> List<Description> {
  var descriptions = List<Description>()
  for side in Side.all {
    for role in Role.all {
      rank = if side is :red { role.rank } else { geometry.rank_count - 1 - role.rank }
      for index, file in role.files.bytes {
        descriptions.push(Description {
          name: "{side.name}-{role.name}-{index + 1}",
          side,
          letter: if side is :red { role.letter.upper_ascii() } else { role.letter },
          start: Spot.parse("{Char(file)}{rank}") else panic("Role names only real points"),
        })
      }
    }
  }

  descriptions
}

expect set.size == piece_count
expect Set.of(set.map(piece => piece.name)).size == piece_count
