// Converts between counts and seconds.

import ./problem { Problem }
import ./units { WholeCount }

pub type CountsPerMinute = F64 where 1.0 <= it <= 10_000.0

// The tempo on a count. It lasts until the next change.
pub data TempoChange {
  count: WholeCount,
  per_minute: CountsPerMinute,
  // If true, the tempo slides here from the change before, by the same amount on each count, as in
  // an accelerando or a ritardando. It means nothing on the first change.
  is_gradual: Bool = false,
}

// The time from one tempo change to the next. `slope` is the tempo that's gained on each count.
type Stretch { count: F64, seconds: F64, per_minute: F64, slope: F64 }

// Returns how long the stretch's first `counts` take.
fn Stretch.seconds_for(self, counts: F64) -> F64 {
  if @slope == 0.0 { return 60.0 * counts / @per_minute }

  // This is the integral of 60 / tempo. log1p keeps it accurate when the slope is slight.
  60.0 * (@slope * counts / @per_minute).log1p() / @slope
}

// The inverse of `seconds_for`.
fn Stretch.counts_in(self, seconds: F64) -> F64 {
  if @slope == 0.0 { return seconds * @per_minute / 60.0 }
  @per_minute * (@slope * seconds / 60.0).expm1() / @slope
}

// The first stretch begins on count 0, and the last one is steady and never ends.
pub type TempoMap { stretches: List<Stretch> }

pub fn TempoMap.new(changes: [TempoChange]) -> TempoMap fails Problem {
  if changes.is_empty() or changes[0].count != 0 { fail :no_opening_tempo }

  var stretches = List<Stretch>(), seconds = 0.0
  for index, change in changes {
    var stretch = Stretch {
      count: F64(change.count),
      seconds,
      per_minute: change.per_minute,
      slope: 0.0,
    }

    if changes.get(index + 1) is some(next) {
      if next.count <= change.count { fail :tempo_out_of_order(index + 1) }
      counts = F64(next.count - change.count)
      if next.is_gradual {
        stretch.slope = (next.per_minute - change.per_minute) / counts
      }

      seconds += stretch.seconds_for(counts)
    }

    stretches.push(stretch)
  }

  TempoMap { stretches }
}

pub fn TempoMap.seconds_at(self, count: F64) -> F64 {
  require count >= 0.0

  stretch = @stretches[@stretches.partition_point(each => each.count <= count) - 1]
  stretch.seconds + stretch.seconds_for(count - stretch.count)
}

pub fn TempoMap.count_at(self, seconds: F64) -> F64 {
  require seconds >= 0.0

  stretch = @stretches[@stretches.partition_point(each => each.seconds <= seconds) - 1]
  count = stretch.count + stretch.counts_in(seconds - stretch.seconds)

  // Rounding mustn't leave the band just short of a formation at the very time that it's due.
  whole = count.round()
  if @seconds_at(whole) == seconds { whole } else { count }
}
