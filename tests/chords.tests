// Which notes are one chord, when their parts round the count differently.

import /src/sound { Note }
import ./helpers/shows { three_trumpets, troublesome }
import ./helpers/sketch { are_ms, leading, seat }

// The performers take the counts in turn.
fn notes_on(counts: [F64]) -> List<Note> {
  List.filled_by(counts.size, i => Note { performer: i % 3, count: counts[i] })
}

fn listed_under(counts: [F64]) -> List<Int> { troublesome(three_trumpets(), notes_on(counts)) }

// Whether the notes are one chord, on the earliest of their counts, that's spread over `ms`.
fn are_one_chord(counts: [F64], ms: F64) -> Bool {
  three_trumpets().chords(notes_on(counts), seat) is [chord]
    and chord.count == counts.min()
    and are_ms([chord.spread], [ms])
}

test "a third note that's slightly earlier doesn't split a ragged chord" {
  triplet = [8.0 + 2.0 / 3.0, 8.666667, 8.666666]
  expect listed_under(triplet) == [8] and are_one_chord(triplet, 106.6)

  downbeat = [16.0, 16.0000006, 15.9999994]
  expect listed_under(downbeat) == [16] and are_one_chord(downbeat, 106.6)
}

test "a part in single precision doesn't hide a ragged chord" {
  triplet = [100.0 + 1.0 / 3.0, 100.33333587646484]
  expect listed_under(triplet) == [100] and are_one_chord(triplet, 106.6)
}

test "notes that are exactly a thousandth apart are one chord, on any count" {
  first = each(0, 998_400)
  for whole in first..first + 1600 {
    triplet = [F64(whole) + 0.666, F64(whole) + 0.667]
    expect listed_under(triplet) == [whole] and are_one_chord(triplet, 107.1)
  }
}

test "a note joins the chord of the one just before it, however long ago that chord began" {
  expect are_one_chord([16.0, 16.0016, 16.0008], 107.4)

  apart = [16.0, 16.0016]
  expect three_trumpets().chords(notes_on(apart), seat).size == 2 and listed_under(apart) == []
}

test "a note that's just short of a count is listed under it, in its passage and on its cue" {
  counts = [16.0, 15.9995]
  expect listed_under(counts) == [16] and are_one_chord(counts, 106.3)

  notes = notes_on(counts)
  advice = three_trumpets().advice(notes, 16.0, 16.0, [seat], 0)
  expect are_ms(advice.map(each => each.earlier_by), [106.6])

  cued = three_trumpets().with_cues([leading(1, 16, 0.1)])
  expect cued.arrivals(notes, seat)[1].played.is_near(7.89975, 1e-9)
  expect are_ms(cued.chords(notes, seat).map(chord => chord.spread), [6.3])
}

test "a note that's two thousandths short of a count is outside its passage and its cue" {
  notes = notes_on([16.0, 15.998])
  expect three_trumpets().advice(notes, 16.0, 16.0, [seat], 0) == []

  cued = three_trumpets().with_cues([leading(1, 16, 0.1)])
  expect cued.arrivals(notes, seat)[1].played.is_near(7.999, 1e-9)
}

// The tests below count in whole ticks, of which a thousandth of a count has four. So what they
// expect has no rounding.
type Ticks = Int where -12 <= it <= 12
type Whole = Int where 1 <= it <= 999_999

fn count_of(whole: Whole, ticks: Ticks) -> F64 { F64(4000 * whole + ticks) / 4000.0 }

test "notes in any order are split into chords at just the gaps of over a thousandth" (
  whole: Whole,
  written: List<Ticks>,
) {
  (show, notes) = (three_trumpets(), notes_on(written.map(ticks => count_of(whole, ticks))))
  var heard_from = Map<Ticks, List<F64>>()
  for i, arrival in show.arrivals(notes, seat) {
    var first = written[i]
    while written.first_where(ticks => first - 4 <= ticks < first) is some(earlier) {
      first = earlier
    }

    heard_from.get_or_insert(first, []).push(arrival.heard)
  }

  (chords, firsts) = (show.chords(notes, seat), heard_from.keys().sorted())
  expect chords.map(chord => chord.count) == firsts.map(ticks => count_of(whole, ticks))
  for i, chord in chords {
    heard = heard_from[firsts[i]].sorted()
    expect chord.first_heard == heard[0] and chord.spread == heard[heard.size - 1] - heard[0]
  }
}

test "a whole count, a cue and a passage each take in just the notes within a thousandth" (
  whole: Whole,
) {
  show = three_trumpets().with_cues([leading(1, whole, -0.5)])
  for ticks in -5..=5 {
    (count, is_on_or_after) = (count_of(whole, ticks), ticks >= -4)
    expect listed_under([count, count]) == [if is_on_or_after { whole } else { whole - 1 }]

    notes = notes_on([count, count])
    late = if is_on_or_after { 0.5 } else { 0.0 }
    expect show.arrivals(notes, seat)[1].played.is_near(count / 2.0 + late, 1e-9)

    advice = show.advice(notes, F64(whole), F64(whole), [seat], 0)
    expect advice.is_empty() == (ticks.abs() > 4)
  }
}
