import ../tests/helpers/sketch { player, point }

test "sound travels 343.2 meters a second at 20 degrees, and 331.3 at freezing" {
  // The source is 130 yards away, or 118.872 meters.
  seat = Listener { point: point(30.0, -100.0), height: 40.0 }
  expect seat.delay_from(point(0.0, 20.0)).is_near(118.872 / 343.2, 1e-4)
  expect Listener { ..seat, celsius: 0.0 }.delay_from(point(0.0, 20.0))
    .is_near(118.872 / 331.3, 1e-9)
}

const trio = [player(:trumpet), player(:snare), player(:trumpet)]

fn arrival(performer: Size, count: Count, heard: F64) -> Arrival {
  Arrival { note: Note { performer, count }, played: 0.0, heard }
}

test "a chord lists its sections in the order that they're heard" {
  arrivals = [
    arrival(0, 4.0, 2.5),
    arrival(0, 0.0, 0.25),
    arrival(2, 4.0, 2.25),
    arrival(1, 4.0, 2.125),
  ]
  expect chords_of(arrivals, trio) == [
    Chord {
      count: 0.0,
      first_heard: 0.25,
      spread: 0.0,
      sections: [SectionDelay { section: "trumpet", earliest: 0.0, latest: 0.0 }],
    },
    Chord {
      count: 4.0,
      first_heard: 2.125,
      spread: 0.375,
      sections: [
        SectionDelay { section: "snare", earliest: 0.0, latest: 0.0 },
        SectionDelay { section: "trumpet", earliest: 0.125, latest: 0.375 },
      ],
    },
  ]
}

test "triplets that are rounded differently are one chord, and a grace note isn't part of it" {
  arrivals = [arrival(0, 1.0 / 3.0, 1.0), arrival(1, 1.0 - 2.0 / 3.0, 1.5), arrival(2, 0.33, 1.0)]
  expect chords_of(arrivals, trio).map(chord => chord.spread) == [0.0, 0.5]
}

type Few = Int where 0 <= it <= 2

test "each chord and section spans exactly its own notes, in whatever order they come" (
  notes: List<(Few, Few, u8)>,
) {
  arrivals = notes.map(((who, count, heard)) => arrival(who, F64(count), F64(heard)))
  chords = chords_of(arrivals, trio)
  expect chords.map(chord => chord.count)
    == [0.0, 1.0, 2.0].filter(count => arrivals.any(each => each.note.count == count))

  for chord in chords {
    own = arrivals.filter(each => each.note.count == chord.count)
    expect own.map(each => each.heard).min() == chord.first_heard
    expect own.map(each => each.heard).max() == chord.first_heard + chord.spread
    for name in ["trumpet", "snare"] {
      lates = own
        .filter(each => trio[each.note.performer].section == name)
        .map(each => each.heard - chord.first_heard)
      delay = chord.sections.first_where(each => each.section == name)
      expect delay?.earliest == lates.min() and delay?.latest == lates.max()
    }
  }
}
