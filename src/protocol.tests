const empty_board = "9/9/9/9/9/9/9/9/9/9"

table Word | text: Str {
  side     | "w"
  dash     | "-"
  count    | "1"
  spot     | "e2"
  move     | "h2e2"
  moves    | "moves"
  capitals | "MOVES"
  longer   | "movesh2e2"
}

fn refusal_of(line: Str) -> Refusal? {
  _ = parse(line) catch refusal { return refusal }
  none
}

test "no request drops a word, apart from the other fields of a FEN" (words: List<Word>) {
  for size in 1..=min(words.size, 8) {
    extra = words[..size].map(word => " {word.text}").join("")
    for request in [
      "MOVE a0 a1",
      "UNDO",
      "AT 0 MOVE a0 a1",
      "AT 0 UNDO",
      "STOP",
      "LIFT a0",
      "PLACE red-general-1 e0",
      "SENSORS 0",
      "GAME 0",
      "POSITION",
      "POLL",
      "PLAN",
      "PIECES",
    ] {
      expect refusal_of(request) is none and refusal_of(request + extra) == :args
    }

    are_fields = size <= 5 and not words[..size].has(:moves)
    for request in ["SETUP", "AT 7 SETUP"] {
      for fen in [empty_board, "x", "KK7/9/9/9/9/9/9/9/9/9"] {
        line = "{request} {fen}"
        expect refusal_of(line + extra) == if are_fields { refusal_of(line) } else { :args }
      }
    }
  }
}
