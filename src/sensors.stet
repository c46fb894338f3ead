// What the sensors have seen hands do. The magnet's own work isn't reported here.
import ./geometry { Spot }
import ./pieces { Piece }
import ./refusal { Refusal }

const max_kept = 1_000  // Enough for a few long games.

pub type Report =
  | lifted(piece: Piece, from: Spot?)  // A piece that's between spots covers no sensor.
  | placed(piece: Piece, on: Spot)

// Reports are numbered from 1, and the oldest are forgotten.
pub type Sensors { pub readonly kept: List<Report> = [], pub readonly latest: Size = 0 }
  claim @kept.size == min(@latest, max_kept)

pub fn Sensors.new() -> Sensors { Sensors {} }

// Whether this report is the only news. The earlier ones keep their numbers.
pub spec fn Sensors.adds(self, report: Report, before: Sensors) -> Bool {
  @latest == before.latest + 1 and @kept == (before.kept + [report]).last_items(max_kept)
}

pub fn Sensors.record(edit self, report: Report) {
  claim @adds(report, old self)

  if @kept.size == max_kept { _ = @kept.remove(0) }
  @kept.push(report)
  @latest += 1
}

pub fn Sensors.forgotten(self) -> Int { @latest - @kept.size }

// Returns every report after the one with this number. It fails rather than leave any out.
pub fn Sensors.after(self, number: Int) -> [Report] {
  claim succeeds == (@latest - max_kept <= number and 0 <= number <= @latest)
  claim if succeeds {
    result.size == @latest - number and result == @kept.last_items(result.size)
  }

  if number > @latest { fail Refusal.ahead }
  if number < @forgotten() { fail Refusal.forgotten }
  @kept[number - @forgotten()..]
}
