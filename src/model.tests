// Predicts the board's replies, from README.md and NOTES.md alone.
//
// The board may choose its routes and slots, so the model is shown each new plan. It checks where
// that leaves the pieces, and then makes the steps itself. It shares none of the board's logic.
import ./geometry { Point, Spot }
import ./helpers { overlaps, piece_named }
import ./pieces { Piece, piece_count }

// The model's time goes in ticks, and the magnet makes one step in each.
pub const ticks_per_second = 10

// A position, as the FEN letter on each of its points.
pub type Letters = Map<Spot, u8>

type Order = move(piece: Piece, to: Spot, captured: Piece?) | set_up(Letters) | stopped

data Stroke { purpose: Text, piece: Piece, from: Point, to: Point }

// `taken_back_by` is the index of an `undo`.
data Entry { words: Text, letters: Letters, taken_back_by: Int? = none }

pub type Model {
  pub centers: [Point?; piece_count],
  homes: [Spot?; piece_count],    // It's none for a lifted piece whose spot another has taken.
  resting: [Spot?; piece_count],  // It's none for a piece that's between spots, or crossing a slot.
  magnet: Point = Point { x: 0, y: 0 },
  strokes: List<Stroke> = [],
  order: Order? = none,
  order_number: Int = 0,
  stopped_number: Int = 0,        // Of the latest order that was stopped.
  under_way: Set<Piece> = Set(),  // The pieces that have been carried, and haven't arrived.
  steps_done: Int = 0,
  steps_planned: Int = 0,
  ticks_to_wait: Int = 0,
  pub reports: List<Text> = [],
  entries: List<Entry> = [],  // The model forgets none.
  order_entry: Int? = none,   // The index of the latest order's entry, if it made one.

  // The indexes of a MOVE's or a SETUP's entry and of its stop, wherever both were made.
  stopped_spans: List<(Int, Int)> = [],
}

pub fn Model.new() -> Model {
  spots = pieces.map(piece => some(pieces.opening[piece]))
  Model { centers: pieces.map(piece => spots[piece]?.center()), homes: spots, resting: spots }
}

pub fn name(piece: Piece) -> Text { pieces.set[piece].name }

pub fn Model.in_hand(self) -> List<Piece> { pieces.all.filter(piece => @centers[piece] is none) }

pub fn Model.is_idle(self) -> Bool { @order is none }

pub fn Model.traveler(self) -> Piece? { @under_way.keys().first() }

pub fn Model.next_pieces(self) -> List<Piece> { @strokes.first_items(4).map(it => it.piece) }

pub fn Model.has_nudged_piece(self) -> Bool {
  pieces.all.any(piece => @resting[piece] is some(spot) and @centers[piece] != spot.center())
}

// Whether a piece is exactly on a slot that it's only crossing.
pub fn Model.is_crossing_slot(self) -> Bool {
  pieces.all.any(piece => {
    @resting[piece] is none and @centers[piece] is some(at) and spot_at(at)?.is_slot() == true
  })
}

fn Model.is_paused(self) -> Bool { @ticks_to_wait > 0 or @centers.has(none) }

fn Model.has_room(self, piece: Piece, at: Point) -> Bool {
  pieces.all.all(it => it == piece or not (@centers[it] is some(there) and overlaps(at, there)))
}

fn spot_at(point: Point) -> Spot? { geometry.spots.first_where(spot => spot.center() == point) }

fn senses(spot: Spot, center: Point?) -> Bool {
  center is some(at) and (at.x - 40 * spot.column).pow(2) + (at.y - 40 * spot.rank).pow(2) <= 196
}

pub fn Model.piece_over(self, spot: Spot) -> Piece? { @centers.find_where(it => senses(spot, it)) }

// ## Time

pub fn Model.tick(edit self) {
  if not @is_paused() and not @strokes.is_empty() { @step() }
  if @ticks_to_wait > 0 { @ticks_to_wait -= 1 }
  @end_finished_order()
}

fn Model.end_finished_order(edit self) {
  if not @is_paused() and @strokes.is_empty() { @order = none }
}

fn Model.step(edit self) {
  Stroke { purpose, piece, from, to } = @strokes[0]
  center = @centers[piece] else panic("a lifted piece has a stroke")
  is_dragging = @magnet == center
  goal = if is_dragging { to } else { from }
  @magnet = @magnet.offset((goal.x - @magnet.x).clamp(-1, 1), (goal.y - @magnet.y).clamp(-1, 1))
  @steps_done += 1
  if not is_dragging { return }

  expect @has_room(piece, @magnet)
  @centers[piece] = @magnet
  if @magnet.x % 40 == 0 and @magnet.y % 40 == 0 {
    spot = spot_at(@magnet) else panic("a piece has left the board")
    is_crossing = spot.is_slot() and @homes[piece] != spot and @resting[piece] != spot
    @resting[piece] = if is_crossing { none } else { spot }
  } else if purpose == "carry" {
    @resting[piece] = none
  }

  if purpose == "carry" { @under_way.add(piece) }
  if @magnet == to { _ = @strokes.remove(0) }
  @note_arrivals()
}

fn Model.note_arrivals(edit self) {
  @under_way.retain(piece => {
    @strokes.first()?.piece == piece or (@centers[piece] is some(at) and spot_at(at) is none)
  })
}

// ## Requests that change the board

pub fn Model.move(edit self, from: Spot, to: Spot) -> Text {
  if from == to { return "ERR same" }
  if @order is not none { return "ERR busy" }
  piece = @homes.find(from) else return "ERR empty"
  var letters = @game_position()
  letters.swap_remove(from)
  if not to.is_slot() { letters[to] = pieces.set[piece].letter }
  seen = @entries.size
  @note_move("order", letters, if to.is_slot() { none } else { to })
  @accept(:move(piece, to, @homes.find(to)), seen)
}

pub fn Model.set_up(edit self, letters: Letters) -> Text {
  if @order is not none { return "ERR busy" }
  seen = @entries.size
  if letters != @game_position() { @entries.push(Entry { words: "order setup", letters }) }
  @accept(:set_up(letters), seen)
}

pub fn Model.undo(edit self) -> Text {
  if @order is not none { return "ERR busy" }
  last = @entries.find_last_where(
    it => it.words is not "order undo" | "order stop" and it.taken_back_by is none
  ) else return "ERR nothing"
  is_paired = @entries[last].words.words().list() is ["hand", "capture", _, to]
    and @entries.get(last - 1)?.words == "hand remove {to}"
  span = @stopped_spans.first_where(((order, stop)) => order < last < stop)
  first = span.map(it => it.0) else (if is_paired { last - 1 } else { last })
  if first < @entries.size - 1_000 { return "ERR forgotten" }

  seen = @entries.size
  for index in first..=last { @entries[index].taken_back_by = seen }
  letters = @position_after(first)
  @entries.push(Entry { words: "order undo", letters })
  @accept(:set_up(letters), seen)
}

pub fn Model.stop(edit self) -> Text {
  if @order is none { return "ERR idle" }
  if @centers.has(none) { return "ERR lifted" }
  if @stopped_number == @order_number { return "OK {@order_number}" }
  @stopped_number = @order_number

  // The magnet goes on for as long as a piece is between spots, or the one on its way is next.
  expect @under_way.size <= 1
  traveler = @traveler()
  var ends = copy @centers, kept = 0
  while ends.any(end => end is some(at) and (at.x % 40, at.y % 40) != (0, 0))
      or (traveler is not none and @strokes.get(kept)?.piece == traveler) {
    ends[@strokes[kept].piece] = @strokes[kept].to
    kept += 1
  }

  @strokes.truncate(kept)
  @count_steps()
  spots = ends.filter_map(end => spot_at(try end))
  @homes = pieces.map(piece => some(spots[piece]))
  for piece, spot in spots {
    if traveler != piece { @resting[piece] = spot }
  }

  @order = if traveler is some(piece) { :move(piece, spots[piece], none) } else { :stopped }
  if kept == 0 { @order = none }

  letters = letters_on(spots)
  if letters != @game_position() { @note_stop(letters) }
  "OK {@order_number}"
}

fn Model.note_stop(edit self, letters: Letters) {
  if @order_entry is some(order) {
    if @entries[order].words != "order undo" { @stopped_spans.push((order, @entries.size)) }
    for edit entry in @entries {
      if entry.taken_back_by == order { entry.taken_back_by = none }
    }
  }

  @entries.push(Entry { words: "order stop", letters })
}

fn Model.count_steps(edit self) {
  @steps_planned = @steps_done
  var at = copy @centers, magnet = @magnet
  for stroke in @strokes {
    from = at[stroke.piece] else panic("a lifted piece has a stroke")
    @steps_planned += distance(magnet, from) + distance(from, stroke.to)
    at[stroke.piece] = stroke.to
    magnet = stroke.to
  }
}

fn letters_on(spots: [Spot]) -> Letters {
  in_play = pieces.all.filter(piece => not spots[piece].is_slot())
  Map.of(in_play, piece => (spots[piece], pieces.set[piece].letter))
}

// `seen` is how many entries there were before the order.
fn Model.accept(edit self, take order: Order, seen: Int) -> Text {
  @order = order
  @order_entry = if @entries.size > seen { seen } else { none }
  @order_number += 1
  @steps_done = 0
  @steps_planned = 0
  "OK {@order_number}"
}

pub fn Model.lift(edit self, piece: Piece) -> Text {
  center = @centers[piece] else return "ERR lifted"
  under = geometry.spots.first_where(spot => senses(spot, center))
  @report("lifted {name(piece)} {under.map(spot => "{spot}") else "between"}")
  @centers[piece] = none
  @resting[piece] = none
  @under_way.swap_remove(piece)
  @strokes = []
  "OK {name(piece)}"
}

pub fn Model.place(edit self, piece: Piece, spot: Spot) -> Text {
  if @centers[piece] is not none { return "ERR not_lifted" }
  if not @has_room(piece, spot.center()) { return "ERR blocked" }
  @report("placed {name(piece)} {spot}")
  @note_placing(piece, spot)
  for other in @in_hand() {
    if @homes[other] == spot { @homes[other] = none }
  }

  @centers[piece] = spot.center()
  @homes[piece] = spot
  @resting[piece] = spot
  @ticks_to_wait = ticks_per_second
  "OK"
}

fn Model.report(edit self, words: Str) { @reports.push("{@reports.size + 1} {words}") }

// ## The record

pub fn Model.latest_entry(self) -> Int { @entries.size }

fn Model.position_after(self, number: Int) -> Letters {
  if number > 0 { return @entries[number - 1].letters }
  Map.of(pieces.set, piece => (piece.start, piece.letter))
}

pub fn Model.game_position(self) -> Letters { @position_after(@entries.size) }

fn Model.note_placing(edit self, piece: Piece, spot: Spot) {
  if @order is some(:set_up(_)) { return }
  is_ordered = @order is some(:move(mover, _, captured)) and (piece == mover or captured == piece)
  var letters = @game_position()
  if not is_ordered and @homes[piece] is some(home) and not @is_destination(home) {
    letters.swap_remove(home)
  }

  if not @is_destination(spot) { letters.swap_remove(spot) }
  stays = not is_ordered and not spot.is_slot() and not @is_destination(spot)
  if stays { letters[spot] = pieces.set[piece].letter }
  @note_move("hand", letters, if stays { spot } else { none })
}

fn Model.is_destination(self, spot: Spot) -> Bool { @order is some(:move(_, to, _)) and to == spot }

// Finds the words for a change by comparing the two positions.
fn Model.note_move(edit self, who: Str, letters: Letters, reached: Spot?) {
  before = @game_position()
  if letters == before { return }
  what: Text = match (before.keys().filter(point => not letters.has(point)), reached) {
    ([], some(to)) => "add {to}"
    ([from], none) => "remove {from}"
    ([from], some(to)) => {
      was_put_aside = who == "hand" and @entries.last()?.words == "hand remove {to}"
      if before.has(to) or was_put_aside { "capture {from} {to}" } else { "move {from} {to}" }
    }
    else => panic("no entry can describe this change")
  }

  @entries.push(Entry { words: "{who} {what}", letters })
}

// ## Plans

pub fn Model.needs_plan(self) -> Bool {
  @order is not none and @strokes.is_empty() and not @centers.has(none)
}

// Takes the reply to PLAN, and checks that its strokes join up and carry out the order.
pub fn Model.follow_plan(edit self, reply: Str) {
  @strokes = reply.lines()[1..].map(parse_stroke)
  @count_steps()
  @note_arrivals()
  var ends = copy @centers
  for stroke in @strokes {
    expect ends[stroke.piece] == stroke.from and stroke.from != stroke.to
    ends[stroke.piece] = stroke.to
  }

  spots = ends.filter_map(end => spot_at(try end))
  expect spots.size == piece_count
  match @order else panic("there's a plan without an order") {
    :move(piece, to, captured) => @expect_move(spots, piece, to, captured)
    :set_up(letters) => @expect_position(spots, letters)
    :stopped => expect pieces.all.all(piece => @homes[piece] == spots[piece])
  }

  @homes = pieces.map(piece => some(spots[piece]))
  @end_finished_order()
}

fn distance(a: Point, b: Point) -> Int { max((a.x - b.x).abs(), (a.y - b.y).abs()) }

fn parse_stroke(line: Str) -> Stroke {
  [purpose, piece, from, to] = line.words().list() else panic("a stroke has four words")
  Stroke { purpose, piece: piece_named(piece), from: parse_point(from), to: parse_point(to) }
}

fn parse_point(word: Str) -> Point {
  [x, y] = word.split(',').filter_map(it => it.to_int()) else panic("a point has two numbers")
  Point { x, y }
}

fn Model.expect_move(self, ends: [Spot], mover: Piece, to: Spot, captured: Piece?) {
  for piece, end in ends {
    home = @homes[piece] else panic("a piece on the board has a home")
    is_leaving = if home.is_slot() { @resting[piece] != home } else { captured == piece }
    if piece == mover {
      expect end == to
    } else if is_leaving or home == to {
      expect end.is_slot()
    } else {
      expect end == home
    }
  }
}

fn Model.expect_position(self, ends: [Spot], letters: Letters) {
  in_play = pieces.all.filter(piece => not ends[piece].is_slot())
  expect letters_on(ends) == letters

  for piece, end in ends {
    spot = @resting[piece] else continue
    letter = pieces.set[piece].letter
    if letters.get(spot) == letter or (spot.is_slot() and end.is_slot()) { expect end == spot }

    // No piece is parked while one like it is brought back.
    if not spot.is_slot() and end.is_slot() {
      expect not in_play.any(
        it => pieces.set[it].letter == letter and @resting[it]?.is_slot() == true
      )
    }
  }
}

// ## Requests that only look

pub fn fen(letters: Letters) -> Text {
  var text = ""
  for rank in reverse 0..10 {
    for column in 0..9 { text.push(letters.get(Spot { column, rank }) else '.') }
    if rank > 0 { text.push('/') }
  }

  for gap in reverse 1..10 { text = text.replace(".".repeat(gap), "{gap}") }
  text
}

pub fn Model.position(self) -> Text {
  var letters = Letters()
  for spot in geometry.spots {
    if @piece_over(spot) is some(piece) { letters[spot] = pieces.set[piece].letter }
  }

  "OK {fen(letters)}"
}

pub fn Model.poll(self) -> Text {
  status = if @order is none { "idle" } else if @is_paused() { "paused" } else { "moving" }
  text = "OK {status} order={@order_number} steps={@steps_done}/{@steps_planned} magnet={@magnet}"
  if status != "moving" { return text }
  stroke = @strokes[0]
  action = if @centers[stroke.piece] == @magnet { stroke.purpose } else { "seek" }
  "{text} {action}={name(stroke.piece)}"
}

pub fn Model.plan(self) -> Text {
  listing(@strokes.map(it => "{it.purpose} {name(it.piece)} {it.from} {it.to}"))
}

pub fn Model.pieces(self) -> Text {
  listing(pieces.all.map(piece => {
    center = @centers[piece] else return "{name(piece)} hand -"
    "{name(piece)} {spot_at(center).map(spot => "{spot}") else "between"} {center}"
  }))
}

pub fn Model.sensors(self, after: Int?) -> Text {
  number = after else return listing(@reports.last_items(1_000))
  if number > @reports.size { return "ERR ahead" }
  if @reports.size - number > 1_000 { "ERR forgotten" } else { listing(@reports[number..]) }
}

pub fn Model.game(self, after: Int?) -> Text {
  number = after else max(@entries.size - 1_000, 0)
  if number > @entries.size { return "ERR ahead" }
  if @entries.size - number > 1_000 { return "ERR forgotten" }
  listing(List.filled_by(@entries.size - number, index => {
    entry = @entries[number + index]
    "{number + index + 1} {entry.words} {fen(entry.letters)}"
  }))
}

fn listing(lines: [Text]) -> Text { "OK {lines.size}" + lines.map(line => "\n{line}").join("") }
