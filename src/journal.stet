// A list that callers follow by number, and whose oldest items are forgotten.
import ./refusal { Refusal }

pub const max_kept = 1_000  // Enough for a few long games.

// Items are numbered from 1.
pub type Journal<T: Equal + Copy + Owned> {
  pub readonly kept: List<T> = [],
  pub readonly latest: Size = 0,
}
  claim @kept.size == min(@latest, max_kept)

pub fn Journal.new<T: Equal + Copy + Owned>() -> Journal<T> { Journal {} }

// Whether this item is the only news. The earlier ones keep their numbers.
pub spec fn Journal.adds(self, item: T, before: Journal<T>) -> Bool {
  @latest == before.latest + 1 and @kept == (before.kept + [item]).last_items(max_kept)
}

pub fn Journal.add(edit self, take item: T) {
  claim @adds(item, old self)

  if @kept.size == max_kept { _ = @kept.remove(0) }
  @kept.push(item)
  @latest += 1
}

pub fn Journal.forgotten(self) -> Int { @latest - @kept.size }

// Returns every item after the one with this number. It fails rather than leave any out.
pub fn Journal.after(self, number: Int) -> [T] {
  claim succeeds == (@latest - max_kept <= number and 0 <= number <= @latest)
  claim if succeeds {
    result.size == @latest - number and result == @kept.last_items(result.size)
  }

  if number > @latest { fail Refusal.ahead }
  if number < @forgotten() { fail Refusal.forgotten }
  @kept[number - @forgotten()..]
}
