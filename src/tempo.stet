// Converts between counts and seconds.

part proofs/tempo

import ./problem { Problem }
import ./units { WholeCount }

pub type CountsPerMinute = F64 where 1.0 <= it <= 10_000.0

// The tempo on a count. It lasts until the next change.
pub data TempoChange {
  count: WholeCount,
  per_minute: CountsPerMinute,
  // If true, the tempo slides here from the change before, by the same amount on each count, as in
  // an accelerando or a ritardando. It means nothing on the first change.
  is_gradual: Bool = false,
}

// The time from one tempo change to the next. `slope` is the tempo that's gained on each count.
type Stretch { count: F64, seconds: F64, per_minute: F64, slope: F64 }

// Returns how long the stretch's first `counts` take.
fn Stretch.seconds_for(self, counts: F64) -> F64 {
  if @slope == 0.0 { return 60.0 * counts / @per_minute }

  // This is the integral of 60 / tempo. log1p keeps it accurate when the slope is slight.
  60.0 * (@slope * counts / @per_minute).log1p() / @slope
}

// The inverse of `seconds_for`.
fn Stretch.counts_in(self, seconds: F64) -> F64 {
  if @slope == 0.0 { return seconds * @per_minute / 60.0 }
  @per_minute * (@slope * seconds / 60.0).expm1() / @slope
}

// The first stretch begins on count 0, and the last one is steady and never ends.
pub type TempoMap { stretches: List<Stretch>, pub readonly changes: ProofOnly<List<TempoChange>> }
  claim are_playable(@changes) and @stretches.size == @changes.size
  claim every i in 0..@stretches.size { is_stretch(@stretches, @changes, i) }

// The changes begin on count 0, and are in order.
pub spec fn are_playable(changes: [TempoChange]) -> Bool {
  changes.size > 0 and changes[0].count == 0 and every i in 0..changes.size {
    every earlier in 0..i { changes[earlier].count < changes[i].count }
  }
}

// A stretch begins on its change's count and tempo, at the very time that the one before it ends.
spec fn is_stretch(stretches: [Stretch], changes: [TempoChange], i: Int) -> Bool {
  stretch = stretches[i]
  identical(stretch.count, F64(changes[i].count))
    and identical(stretch.per_minute, changes[i].per_minute)
    and identical(stretch.slope, slope_after(changes, i))
    and identical(
      stretch.seconds,
      if i == 0 { 0.0 } else { stretches[i - 1].time_of(stretch.count) },
    )
}

// The tempo slides only toward a change that's gradual.
spec fn slope_after(changes: [TempoChange], i: Int) -> F64 {
  if i + 1 == changes.size or not changes[i + 1].is_gradual { return 0.0 }
  (from, to) = (changes[i], changes[i + 1])
  (to.per_minute - from.per_minute) / (F64(to.count) - F64(from.count))
}

spec fn Stretch.time_of(self, count: F64) -> F64 { @seconds + @seconds_for(count - @count) }

pub fn TempoMap.new(changes: [TempoChange]) -> TempoMap fails Problem {
  claim succeeds == are_playable(changes)
  claim if succeeds { identical(result.changes[..], changes) }

  if changes.is_empty() or changes[0].count != 0 { fail :no_opening_tempo }

  var stretches = List<Stretch>(), seconds = 0.0
  for index, change in changes {
    invariant index == changes.size
      or identical(
        seconds,
        if index == 0 { 0.0 } else { stretches[index - 1].time_of(F64(changes[index].count)) },
      )

    var stretch = Stretch {
      count: F64(change.count),
      seconds,
      per_minute: change.per_minute,
      slope: 0.0,
    }

    if changes.get(index + 1) is some(next) {
      if next.count <= change.count { fail :tempo_out_of_order(index + 1) }
      counts = F64(next.count) - stretch.count
      if next.is_gradual {
        stretch.slope = (next.per_minute - change.per_minute) / counts
      }

      seconds += stretch.seconds_for(counts)
    }

    stretches.push(stretch)
  }

  TempoMap { stretches, changes: proof_only(changes) }
}

pub fn TempoMap.seconds_at(self, count: F64) -> F64 {
  require count >= 0.0

  // A count is timed by the last change that's on or before it.
  claim every i, change in @changes {
    if F64(change.count) <= count
        and (i + 1 == @changes.size or count < F64(@changes[i + 1].count)) {
      identical(result, @stretches[i].time_of(count))
    }
  }

  stretch = @stretches[@stretches.partition_point(each => each.count <= count) - 1]
  stretch.seconds + stretch.seconds_for(count - stretch.count)
}

pub fn TempoMap.count_at(self, seconds: F64) -> F64 {
  require seconds >= 0.0

  stretch = @stretches[@stretches.partition_point(each => each.seconds <= seconds) - 1]
  count = stretch.count + stretch.counts_in(seconds - stretch.seconds)

  // Rounding mustn't leave the band just short of a formation at the very time that it's due.
  whole = count.round()
  if @seconds_at(whole) == seconds { whole } else { count }
}
