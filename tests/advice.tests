// What the advice for a passage says.

import /band { Show }
import /src/advice { Advice }
import /src/roster { Performer }
import /src/sound { Listener, Note }
import ./helpers/sextets { Seat, Sextet, When, Who, beat_heard, sections }
import ./helpers/shows { three_trumpets, trio, trumpets }
import ./helpers/sketch { are_ms, chord_on, following, formation, leading, point, seat, steady }

const both_ends = chord_on(0.0) + chord_on(16.0)

fn figures(advice: Advice) -> [F64; 3] { [advice.least, advice.greatest, advice.earlier_by] }

test "advice gives each section's least and greatest lateness, and their midpoint" {
  advice = trio([], 40.0).advice(both_ends, 0.0, 16.0, [seat], 0)
  expect advice.map(each => each.section) == ["trumpets", "pit"]
  expect are_ms(figures(advice[0]), [79.9, 106.6, 93.2])
  expect are_ms(figures(advice[1]), [-26.6, -26.6, -26.6])
}

test "only the notes in the passage are considered" {
  show = trio([], 40.0)
  expect are_ms(figures(show.advice(both_ends, 1.0, 16.0, [seat], 0)[0]), [79.9, 79.9, 79.9])
  expect show.advice(both_ends, 1.0, 15.0, [seat], 0) == []
}

test "a note within a thousandth of a count of a passage's end is in it" {
  (count, found) = each((3.9989999, 0), (3.999, 1), (8.501, 1), (8.5010001, 0))
  expect trio([]).advice([Note { performer: 1, count }], 4.0, 8.5, [seat], 0).size == found
}

test "once the advice is taken, there's no more to give" {
  lead = trio([], 40.0).advice(both_ends, 0.0, 16.0, [seat], 0)[0].earlier_by
  mended = trio([leading(1, 0, lead), following(2, 0, 0)], 40.0)
  advice = mended.advice(both_ends, 0.0, 16.0, [seat], 0)
  expect are_ms(figures(advice[0]), [-13.3, 13.3, 0.0])
  expect are_ms(figures(advice[1]), [0.0, 0.0, 0.0])
}

test "advice covers every seat" {
  seats = [seat, Listener { ..seat, point: point(40.0, -20.0) }]
  advice = trio([]).advice(chord_on(16.0), 16.0, 16.0, seats, 0)
  expect are_ms(figures(advice[0]), [81.6, 106.6, 94.1])
  expect are_ms(figures(advice[1]), [-26.6, -14.1, -20.4])
}

test "a section's place comes from its first performer, even the anchor or one who's silent" {
  names = ["drums", "pit", "brass", "pit", "drums"]
  show = Show.new(
    names.map(section => Performer { section, instrument: :snare }),
    [formation(0, List.filled(5, (0.0, 0.0)))],
    steady,
  )

  advice = show.advice(chord_on(4.0, 5)[2..], 0.0, 4.0, [seat], 0)
  expect advice.map(each => each.section) == ["drums", "pit", "brass"]
}

test "advice needs a seat, an anchor in the band and a passage that runs forward" {
  show = trio([])
  expect show.advice(both_ends, 16.0, 16.0, [], 0) fails :no_seat
  expect show.advice(both_ends, 16.0, 16.0, [seat], 3) fails :unknown_anchor(3)
  expect show.advice(both_ends, 16.0, each(15.0, 15.9999999), [seat], 0) fails :backward_passage
}

test "advice refuses any bad note or seat, even if the passage doesn't need it" {
  stray = chord_on(16.0) + [Note { performer: 3, count: 40.0 }]
  expect trio([]).advice(stray, 16.0, 16.0, [seat], 0) fails :note_without_performer(3)

  seats = [seat, Listener { ..seat, point: point(each(10_001.0, F64.nan()), 0.0) }]
  expect trio([]).advice([], 16.0, 16.0, seats, 0) fails :listener_out_of_range
}

test "advice is refused for no seat, and then for the anchor, the passage, a seat and a note" {
  (show, stray) = (three_trumpets(), [Note { performer: 9, count: 16.0 }])
  far = Listener { ..seat, point: point(20_000.0, 0.0) }
  expect show.advice(stray, 16.0, 15.0, [], 3) fails :no_seat
  expect show.advice(stray, 16.0, 15.0, [far], 3) fails :unknown_anchor(3)
  expect show.advice(stray, 16.0, 15.0, [far], 0) fails :backward_passage
  expect show.advice(stray, 16.0, 16.0, [far], 0) fails :listener_out_of_range
  expect show.advice(stray, 16.0, 16.0, [seat], 0) fails :note_without_performer(0)
}

test "advice can be for a longer lead than a cue may have" {
  show = trumpets([formation(0, [(0.0, 0.0), (0.0, 500.0)])])
  advice = show.advice([Note { performer: 1, count: 16.0 }], 16.0, 16.0, [seat], 0)
  expect are_ms(advice.map(each => each.earlier_by), [1332.1])
  expect show.with_cues([leading(1, 0, advice[0].earlier_by)]) fails :bad_cue(0, :lead_out_of_range)
}

test "advice agrees with the model, from seats that each have their own air" (
  sextet: Sextet,
  written: [(Who, When); 12],
  ends: [When; 2],
  places: [Seat; 3],
  anchor: Who,
) {
  (plain, cues) = (sextet.without_cues(), sextet.cues())
  seats = places.map(at => sextet.listener(at))
  notes = written.map(((performer, when)) => Note { performer, count: when.count() })
  [first, last] = ends.map(end => F64(end.whole)).sorted() else panic("a passage has two ends")

  var expected = List<(Text, F64, F64)>()
  for section in ["brass", "drums", "pit"] {
    var lates = List<F64>()
    for note in notes {
      if note.performer == anchor or sections[note.performer] != section { continue }
      if first - note.count > 1e-3 or note.count - last > 1e-3 { continue }
      for at in seats {
        heard = beat_heard(plain, cues, note.performer, note.count, at)
        lates.push(heard - beat_heard(plain, cues, anchor, note.count, at))
      }
    }

    lates.sort()
    if not lates.is_empty() { expected.push((section, lates[0], lates[lates.size - 1])) }
  }

  advice = plain.with_cues(cues).advice(notes, first, last, seats, anchor)
  expect advice.map(each => each.section) == expected.map(each => each.0)
  for i, (_, least, greatest) in expected {
    expect advice[i].least.is_near(least, 1e-9) and advice[i].greatest.is_near(greatest, 1e-9)
    expect (advice[i].earlier_by - least).is_near(greatest - advice[i].earlier_by, 1e-9)
  }
}
