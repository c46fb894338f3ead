// Gives random orders, and checks NOTES.md's rules of parking from where the pieces stand before
// and after each. Meanwhile a hand keeps touching pieces, which mustn't matter.
import random
import ./helpers { draw_position }
import ./model
import ./park { Park }

type Spots = [Spot; piece_count]

fn Park.spots(self) -> Spots {
  pieces.map(piece => @board.mechanism.now.center(piece).spot() else panic("it's between spots"))
}

// Lifts a piece that has nowhere to go, and puts it back.
fn Park.touch(edit self, edit rng: random.Rng) {
  now = @board.mechanism.now
  at_home = pieces.all.filter(piece => now.center(piece) == @board.game.homes[piece].center())
  piece = rng.choice(at_home) else return
  expect @send("LIFT {model.name(piece)}").starts_with("OK")
  expect @send("PLACE {model.name(piece)} {@board.game.homes[piece]}") == "OK"
  @time += 1s
}

fn Park.play_disturbed(edit self, order: Str, edit rng: random.Rng) {
  expect @send(order).starts_with("OK")
  loop {
    @time += 1ms * rng.between(30, 600)
    if @send("POLL").starts_with("OK idle") { return }
    @touch(edit rng)
  }
}

fn expect_none_is_brought_back_needlessly(before: Spots, after: Spots) {
  for piece in pieces.all {
    if not before[piece].is_slot() { continue }
    if after[piece].is_slot() {
      expect after[piece] == before[piece]
    } else {
      alike = pieces.all.filter(it => pieces.letter(it) == pieces.letter(piece))
      expect not alike.any(it => not before[it].is_slot() and after[it].is_slot())
    }
  }
}

// A column needn't be full if room was only made in it while the order was being carried out.
fn expect_columns_fill_in_turn(before: Spots, after: Spots, mover: Piece?) {
  vacated = pieces.all.count(it => before[it].is_slot() and after[it] != before[it])
  for piece, slot in after {
    if mover == piece or slot == before[piece] or not slot.is_slot() { continue }
    columns = if pieces.set[piece].side is :red { "wxyz" } else { "zyxw" }
    earlier = columns.cut("{slot}"[0]).0
    expect geometry.spots.count(it => earlier.has("{it}"[0]) and not after.has(it)) <= vacated
  }
}

test "pieces are parked and brought back by the rules, whenever a hand stops the magnet" {
  set_time_limit(120s)

  // The pieces crowd beside the slots, so that routes often cross those.
  points = geometry.spots.filter(spot => spot.column is 0 | 1 | 8)
  var park = Park(), rng = random.new(u64(each(0..12)))
  for _ in 0..6 {
    var before = park.spots()
    fen = model.fen(draw_position(edit rng, points, shares: [0.6]))
    park.play_disturbed("SETUP {fen}", edit rng)
    expect_none_is_brought_back_needlessly(before, park.spots())
    expect_columns_fill_in_turn(before, park.spots(), none)

    before = park.spots()
    (mover, victim) = (rng.below(piece_count), rng.below(piece_count))
    if mover == victim { continue }
    park.play_disturbed("MOVE {before[mover]} {before[victim]}", edit rng)
    expect_columns_fill_in_turn(before, park.spots(), mover)
  }
}
