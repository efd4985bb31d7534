// Which notes are one chord, how widely it's spread, and when that's ragged.

import /band { Show }
import /src/chords { Chord, SectionDelay, chords_of }
import /src/formations { Formation }
import /src/sound { Arrival, Note }
import /src/tempo { CountsPerMinute, TempoChange }
import /src/trouble { Tolerances }
import /src/units { Count }
import ./helpers/drills { Spot, band_of }
import ./helpers/shows { three_trumpets, troublesome }
import ./helpers/sketch { are_ms, formation, leading, on_grid, player, seat, steady }

test "trumpets forty yards behind the drums are 107 milliseconds late, at any tempo" {
  tempos = [TempoChange { count: 0, per_minute: each(60.0, 180.0) }]
  show =
    Show.new([player(:trumpet), player(:snare)], [formation(0, [(0.0, 40.0), (0.0, 0.0)])], tempos)
  chords = show.chords([Note { performer: 0, count: 8.0 }, Note { performer: 1, count: 8.0 }], seat)
  expect chords.size == 1 and chords[0].spread.is_near(0.1066, 1e-4)
  expect chords[0].sections.map(delay => (delay.section, delay.earliest))
    == [("snare", 0.0), ("trumpet", chords[0].spread)]
}

const players = [player(:trumpet), player(:snare), player(:trumpet)]

fn arrival(performer: Size, count: Count, heard: F64) -> Arrival {
  Arrival { note: Note { performer, count }, played: 0.0, heard }
}

test "a chord lists its sections in the order that they're heard" {
  arrivals = [
    arrival(0, 4.0, 2.5),
    arrival(0, 0.0, 0.25),
    arrival(2, 4.0, 2.25),
    arrival(1, 4.0, 2.125),
  ]
  expect chords_of(arrivals, players) == [
    Chord {
      count: 0.0,
      first_heard: 0.25,
      spread: 0.0,
      sections: [SectionDelay { section: "trumpet", earliest: 0.0, latest: 0.0 }],
    },
    Chord {
      count: 4.0,
      first_heard: 2.125,
      spread: 0.375,
      sections: [
        SectionDelay { section: "snare", earliest: 0.0, latest: 0.0 },
        SectionDelay { section: "trumpet", earliest: 0.125, latest: 0.375 },
      ],
    },
  ]
}

test "triplets that are rounded differently are one chord, and a grace note isn't part of it" {
  arrivals = [arrival(0, 1.0 / 3.0, 1.0), arrival(1, 1.0 - 2.0 / 3.0, 1.5), arrival(2, 0.33, 1.0)]
  expect chords_of(arrivals, players).map(chord => chord.spread) == [0.0, 0.5]
}

type Few = Int where 0 <= it <= 2

test "each chord and section spans exactly its own notes, in whatever order they come" (
  notes: List<(Few, Few, u8)>,
) {
  arrivals = notes.map(((who, count, heard)) => arrival(who, F64(count), F64(heard)))
  chords = chords_of(arrivals, players)
  expect chords.map(chord => chord.count)
    == [0.0, 1.0, 2.0].filter(count => arrivals.any(each => each.note.count == count))

  for chord in chords {
    own = arrivals.filter(each => each.note.count == chord.count)
    expect own.map(each => each.heard).min() == chord.first_heard
    expect own.map(each => each.heard).max() == chord.first_heard + chord.spread
    for name in ["trumpet", "snare"] {
      lates = own
        .filter(each => players[each.note.performer].section == name)
        .map(each => each.heard - chord.first_heard)
      delay = chord.sections.first_where(each => each.section == name)
      expect delay?.earliest == lates.min() and delay?.latest == lates.max()
    }
  }
}

test "a chord that's exactly as wide as is allowed isn't ragged when it's played again" {
  show =
    Show.new([player(:trumpet), player(:snare)], [formation(0, [(0.0, 40.0), (0.0, 0.0)])], steady)
  notes = List.filled_by(128, i => Note { performer: i % 2, count: F64(i / 2) })
  tolerances = Tolerances { spread: show.chords(notes, seat)[0].spread }
  expect show.troublesome_counts(notes, seat, tolerances).map(each => each.count) == []
}

test "whether a chord is ragged doesn't depend on when it's played" (
  spots: [Spot; 2],
  per_minute: CountsPerMinute,
  count: Count,
) {
  opening = Formation { count: 0, spots: on_grid(spots) }
  show = Show.new(band_of(2), [opening], [TempoChange { count: 0, per_minute }])
  own = show.chords([0, 1].map(performer => Note { performer, count: 0.0 }), seat)[0].spread
  spread = max(own - each(0.0, 1e-5), 0.0)

  notes = [0, 1].map(performer => Note { performer, count })
  found = show.troublesome_counts(notes, seat, Tolerances { spread })
  is_ragged = found.any(each => each.troubles.any(one => one is :ragged_chord(_, _)))
  expect is_ragged == (own - spread > 1e-6)
}

// The performers take the counts in turn.
fn notes_on(counts: [F64]) -> List<Note> {
  List.filled_by(counts.size, i => Note { performer: i % 3, count: counts[i] })
}

fn listed_under(counts: [F64]) -> List<Int> { troublesome(three_trumpets(), notes_on(counts)) }

// Whether the notes are one chord, on the earliest of their counts, that's spread over `ms`.
fn are_one_chord(counts: [F64], ms: F64) -> Bool {
  three_trumpets().chords(notes_on(counts), seat) is [chord]
    and chord.count == counts.min()
    and are_ms([chord.spread], [ms])
}

test "a third note that's slightly earlier doesn't split a ragged chord" {
  triplet = [8.0 + 2.0 / 3.0, 8.666667, 8.666666]
  expect listed_under(triplet) == [8] and are_one_chord(triplet, 106.6)

  downbeat = [16.0, 16.0000006, 15.9999994]
  expect listed_under(downbeat) == [16] and are_one_chord(downbeat, 106.6)
}

test "a part in single precision doesn't hide a ragged chord" {
  triplet = [100.0 + 1.0 / 3.0, 100.33333587646484]
  expect listed_under(triplet) == [100] and are_one_chord(triplet, 106.6)
}

test "notes that are exactly a thousandth apart are one chord, on any count" {
  first = each(0, 998_400)
  for whole in first..first + 1600 {
    triplet = [F64(whole) + 0.666, F64(whole) + 0.667]
    expect listed_under(triplet) == [whole] and are_one_chord(triplet, 107.1)
  }
}

test "a note joins the chord of the one just before it, however long ago that chord began" {
  expect are_one_chord([16.0, 16.0016, 16.0008], 107.4)

  apart = [16.0, 16.0016]
  expect three_trumpets().chords(notes_on(apart), seat).size == 2 and listed_under(apart) == []
}

test "a note that's just short of a count is listed under it, in its passage and on its cue" {
  counts = [16.0, 15.9995]
  expect listed_under(counts) == [16] and are_one_chord(counts, 106.3)

  notes = notes_on(counts)
  advice = three_trumpets().advice(notes, 16.0, 16.0, [seat], 0)
  expect are_ms(advice.map(each => each.earlier_by), [106.6])

  cued = three_trumpets().with_cues([leading(1, 16, 0.1)])
  expect cued.arrivals(notes, seat)[1].played.is_near(7.89975, 1e-9)
  expect are_ms(cued.chords(notes, seat).map(chord => chord.spread), [6.3])
}

test "a note that's two thousandths short of a count is outside its passage and its cue" {
  notes = notes_on([16.0, 15.998])
  expect three_trumpets().advice(notes, 16.0, 16.0, [seat], 0) == []

  cued = three_trumpets().with_cues([leading(1, 16, 0.1)])
  expect cued.arrivals(notes, seat)[1].played.is_near(7.999, 1e-9)
}

test "a chord is listed by its earliest note, but a passage and a cue go by each note's own count" {
  counts = [16.0, 15.9992, 15.9984]
  expect listed_under(counts) == [15] and are_one_chord(counts, 106.8)

  notes = notes_on(counts)
  expect three_trumpets().advice(notes, 16.0, 16.0, [seat], 0) is [advice]
    and are_ms([advice.least, advice.greatest], [106.6, 106.6])

  cued = three_trumpets().with_cues([leading(1, 16, 0.1), leading(2, 16, 0.1)])
  arrivals = cued.arrivals(notes, seat)
  expect arrivals[1].played.is_near(7.8996, 1e-9) and arrivals[2].played.is_near(7.9992, 1e-9)
}

// The tests below count in whole ticks, of which a thousandth of a count has four. So what they
// expect has no rounding.
type Ticks = Int where -12 <= it <= 12
type Whole = Int where 1 <= it <= 999_999

fn count_of(whole: Whole, ticks: Ticks) -> F64 { F64(4000 * whole + ticks) / 4000.0 }

test "notes in any order are split into chords at just the gaps of over a thousandth" (
  whole: Whole,
  written: List<Ticks>,
) {
  (show, notes) = (three_trumpets(), notes_on(written.map(ticks => count_of(whole, ticks))))
  var heard_from = Map<Ticks, List<F64>>()
  for i, arrival in show.arrivals(notes, seat) {
    var first = written[i]
    while written.first_where(ticks => first - 4 <= ticks < first) is some(earlier) {
      first = earlier
    }

    heard_from.get_or_insert(first, []).push(arrival.heard)
  }

  (chords, firsts) = (show.chords(notes, seat), heard_from.keys().sorted())
  expect chords.map(chord => chord.count) == firsts.map(ticks => count_of(whole, ticks))
  for i, chord in chords {
    heard = heard_from[firsts[i]].sorted()
    expect chord.first_heard == heard[0] and chord.spread == heard[heard.size - 1] - heard[0]
  }
}

test "a whole count, a cue and a passage each take in just the notes within a thousandth" (
  whole: Whole,
) {
  show = three_trumpets().with_cues([leading(1, whole, -0.5)])
  for ticks in -5..=5 {
    (count, is_on_or_after) = (count_of(whole, ticks), ticks >= -4)
    expect listed_under([count, count]) == [if is_on_or_after { whole } else { whole - 1 }]

    notes = notes_on([count, count])
    late = if is_on_or_after { 0.5 } else { 0.0 }
    expect show.arrivals(notes, seat)[1].played.is_near(count / 2.0 + late, 1e-9)

    advice = show.advice(notes, F64(whole), F64(whole), [seat], 0)
    expect advice.is_empty() == (ticks.abs() > 4)
  }
}
