// Shows that sudden tempo changes can't make playback miss a count. Gradual ones take logarithms,
// and are only tested.

part of tempo

pub proof fn count_is_reached_on_time(tempo: TempoMap, count: WholeCount) {
  require tempo.changes.all(change => not change.is_gradual)

  claim 0.0 <= tempo.seconds_at(F64(count)) <= 1e8
    and tempo.count_at(tempo.seconds_at(F64(count))) == F64(count)

  stretches = tempo.stretches
  i = stretches.partition_point(each => each.count <= F64(count)) - 1
  prove 0 <= i < stretches.size
  seconds = stretches[i].time_of(F64(count))
  prove identical(tempo.seconds_at(F64(count)), seconds)
  all_are_steady(tempo, i)
  round_trip(stretches[i], count)
  prove every j in 0..i + 1 { stretches[j].seconds <= seconds } by { times_rise(tempo, j, i) }
  prove every j in i + 1..stretches.size { stretches[j].seconds > seconds } by {
    later_count_is_later(stretches[i], count, tempo.changes[i + 1].count)
    times_rise(tempo, i + 1, j)
  }
}

spec fn Stretch.is_steady(self) -> Bool {
  @slope == 0.0
    and 1.0 <= @per_minute <= 10_000.0
    and 0.0 <= @count <= 1e6
    and 0.0 <= @seconds <= 61.0 * @count
}

proof fn all_are_steady(tempo: TempoMap, i: Size) {
  require tempo.changes.all(change => not change.is_gradual), i < tempo.stretches.size
  decreases i

  claim tempo.stretches[i].is_steady()

  prove is_stretch(tempo.stretches, tempo.changes, i)

  if i > 0 {
    all_are_steady(tempo, i - 1)
    ends_in_range(tempo.stretches[i - 1], tempo.changes[i - 1].count, tempo.changes[i].count)
  }
}

proof fn times_rise(tempo: TempoMap, first: Size, last: Size) {
  require tempo.changes.all(change => not change.is_gradual), first <= last < tempo.stretches.size
  decreases last

  claim tempo.stretches[first].seconds <= tempo.stretches[last].seconds

  all_are_steady(tempo, last)
  if first < last {
    times_rise(tempo, first, last - 1)
    ends_in_range(
      tempo.stretches[last - 1],
      tempo.changes[last - 1].count,
      tempo.changes[last].count,
    )
  }
}

proof fn ends_in_range(stretch: Stretch, start: WholeCount, end: WholeCount) {
  require stretch.is_steady(), identical(stretch.count, F64(start)), start < end

  claim stretch.seconds <= stretch.time_of(F64(end)) <= 61.0 * F64(end)
}

proof fn later_count_is_later(stretch: Stretch, count: WholeCount, later: WholeCount) {
  require stretch.is_steady(), stretch.count <= F64(count), count < later

  claim stretch.time_of(F64(count)) < stretch.time_of(F64(later))
}

proof fn round_trip(stretch: Stretch, count: WholeCount) {
  require stretch.is_steady(), stretch.count <= F64(count)

  spec seconds = stretch.time_of(F64(count))
  spec back = stretch.count + stretch.counts_in(seconds - stretch.seconds)
  claim stretch.seconds <= seconds <= 1e8
  claim back.round() == F64(count)

  prove 0.0 <= stretch.seconds_for(F64(count) - stretch.count) <= 7e7
  prove (back - F64(count)).abs() <= 0.01
  rounds_to(back, count)
}

proof fn rounds_to(near: F64, count: WholeCount) {
  require (near - F64(count)).abs() <= 0.01

  claim near.round() == F64(count)

  prove -1.0 <= near <= 2e6
  prove (near.round() - F64(count)).abs() <= 0.6

  whole = Int(near.round())
  prove F64(whole) == near.round()
  prove whole == count
}
