// How counts are timed, and played back in seconds.

import /band { Show }
import /src/tempo { CountsPerMinute, TempoChange, TempoMap }
import /src/units { WholeCount }
import ./helpers/drills { BandSize, DrawnMove, Spot, band_of, largest_band, write_formations }
import ./helpers/sketch { apart, formation, player, point, steady }

fn sudden(count: WholeCount, per_minute: CountsPerMinute) -> TempoChange {
  TempoChange { count, per_minute }
}

fn gradual(count: WholeCount, per_minute: CountsPerMinute) -> TempoChange {
  TempoChange { count, per_minute, is_gradual: true }
}

test "a sudden change takes effect on its count" {
  tempo = TempoMap.new([sudden(0, 120.0), sudden(8, 60.0)])
  expect [0.0, 0.5, 8.0, 10.0].map(count => tempo.seconds_at(count)) == [0.0, 0.25, 4.0, 6.0]
  expect [0.0, 0.25, 4.0, 6.5].map(seconds => tempo.count_at(seconds)) == [0.0, 0.5, 8.0, 10.5]
}

test "a gradual change takes as long as its many small parts" {
  last = each(40.0, 100.0, 100.000000001, 200.0)
  tempo = TempoMap.new([sudden(0, 100.0), gradual(16, last)])
  var seconds = 0.0
  for part in 0..16_000 {
    middle = (F64(part) + 0.5) / 16_000.0
    seconds += 0.001 * 60.0 / (100.0 + (last - 100.0) * middle)
    expect tempo.seconds_at(F64(part + 1) / 1000.0).is_near(seconds, 1e-6)
  }

  expect tempo.seconds_at(17.0).is_near(seconds + 60.0 / last, 1e-6)
}

test "tempos that are missing or out of order are refused" {
  expect TempoMap.new([]) fails :no_opening_tempo
  expect TempoMap.new([sudden(1, 120.0)]) fails :no_opening_tempo
  expect TempoMap.new([
    sudden(0, 90.0),
    sudden(8, 60.0),
    gradual(each(4, 8), 70.0),
  ]) fails :tempo_out_of_order(2)
}

test "a count's time leads back to it, exactly if it's whole" (
  opening: CountsPerMinute,
  later: List<TempoChange>,
  count: WholeCount,
) {
  var changes = ([sudden(0, opening)] + later).sorted_by(change => change.count)
  changes.dedup_by(change => change.count)
  tempo = TempoMap.new(changes)

  for whole in changes.map(change => F64(change.count)) + [F64(count)] {
    expect tempo.count_at(tempo.seconds_at(whole)) == whole
    expect tempo.count_at(tempo.seconds_at(whole + 0.3)).is_near(whole + 0.3, 1e-5)
    expect tempo.seconds_at(whole) < tempo.seconds_at(whole + 0.3) < tempo.seconds_at(whole + 1.0)
  }
}

type Counts = Int where 1 <= it <= 8
type Playable = F64 where 30.0 <= it <= 300.0

test "any run of sudden and gradual changes takes as long as its many small parts" (
  opening: Playable,
  later: [(Counts, Playable, Bool); 4],
) {
  var changes: List<TempoChange> = [sudden(0, opening)]
  for index, (counts, per_minute, is_gradual) in later {
    changes.push(TempoChange { count: changes[index].count + counts, per_minute, is_gradual })
  }

  tempo = TempoMap.new(changes)
  var seconds = 0.0
  for index, (counts, next, is_gradual) in later {
    (from, parts) = (changes[index], counts * 1000)
    gain = if is_gradual { next - from.per_minute } else { 0.0 }
    for part in 1..=parts {
      seconds += 0.001 * 60.0 / (from.per_minute + gain * (F64(part) - 0.5) / F64(parts))
      if part % 250 != 0 { continue }
      count = F64(from.count) + F64(part) / 1000.0
      expect tempo.seconds_at(count).is_near(seconds, 1e-5)
      expect tempo.count_at(seconds).is_near(count, 1e-4)
    }
  }
}

test "playback moves smoothly between counts, at the tempo of the moment" {
  formations = [formation(0, [(0.0, 0.0)]), formation(8, [(8.0, 0.0)])]
  tempos = steady[..] + [TempoChange { count: 4, per_minute: 60.0 }]
  show = Show.new([player(:flute)], formations, tempos)
  (seconds, count) = each((0.125, 0.25), (2.75, 4.75))
  expect show.count_at(seconds) == count
  expect show.positions_at_seconds(seconds) == [point(count, 0.0)]
}

test "everyone marches onto each spot on its count, whatever the tempo does" (
  size: BandSize,
  opening: [Spot; largest_band],
  moves: [DrawnMove; 3],
  tempos: [(CountsPerMinute, Bool); 4],
) {
  formations = write_formations(opening[..size], moves)
  changes = List.filled_by(4, i => TempoChange {
    count: 3 * i,
    per_minute: tempos[i].0,
    is_gradual: tempos[i].1,
  })

  show = Show.new(band_of(size), formations, changes)
  for written in formations {
    count = F64(written.count)
    expect show.positions_at_seconds(show.seconds_at(count)) == written.spots

    // Nobody gets there, or leaves, by a jump.
    for nearby in [max(0.0, count - 1e-9), count + 1e-9] {
      for who, place in show.positions(nearby) { expect apart(place, written.spots[who]) < 1e-6 }
    }
  }
}
