// Which cue holds on a count, and which cues are refused.

import /src/chains { Timekeeper, first_in_circle }
import /src/cues { CueSheet }
import /src/problem { CueFault }
import ./helpers/sextets { Sextet, first_circle }
import ./helpers/shows { three_trumpets }
import ./helpers/sketch { following, leading }

test "a cue holds until that performer's next, in whatever order they're given" {
  cues = [leading(1, 16, 0.3), following(1, 4, 0), leading(0, 18, 0.5), leading(1, 20, 0.0)]
  (count, index) = each((4.0, 1), (15.75, 1), (16.0, 0), (19.0, 0), (20.0, 3), (1e6, 3))
  expect CueSheet.new(cues, 2).cue_on(1, count) == cues[index]
}

test "before their first cue, a performer follows the conductor with no lead" {
  sheet = CueSheet.new([following(1, 4, 0, 0.2)], 2)
  cue = each(sheet.cue_on(1, 3.5), sheet.cue_on(0, 8.0))
  expect cue.follows == :conductor and cue.lead == 0.0
}

test "a count that's within a thousandth of a cue is on it" {
  sheet = CueSheet.new([leading(0, 16, 0.3)], 1)
  expect sheet.cue_on(0, 15.999).lead == 0.3 and sheet.cue_on(0, 15.9989999).lead == 0.0
}

test "a cue can be at either end of its ranges" {
  cues = [following(2, 0, 0, -1.0), following(0, 1_000_000, 1, 1.0), leading(1, 0, 0.0)]
  sheet = CueSheet.new(cues, 3)
  for cue in cues { expect sheet.cue_on(cue.performer, 1e6) == cue }
}

test "the first bad cue is named by its place in the list" {
  (bad, fault) = each(
    (leading(3, 0, 0.0), CueFault.unknown_performer(3)),
    (following(0, 0, 3), CueFault.unknown_performer(3)),
    (leading(0, each(-1, 1_000_001), 0.0), CueFault.count_out_of_range),
    (leading(0, 0, each(1.5, -1.0000001, F64.nan())), CueFault.lead_out_of_range),
    (each(leading(1, 8, 0.1), following(1, 8, 0)), CueFault.cued_twice),
  )

  cues = [leading(1, 8, 0.1), leading(1, 4, 0.1), bad, leading(9, 0, 0.0)]
  expect CueSheet.new(cues, 3) fails :bad_cue(2, found) and found == fault
}

const tangle = [following(1, 0, 2), following(0, 4, 1), following(2, 8, 1)]

test "a circle is refused for one of its own performers, and not one who follows into it" {
  expect CueSheet.new(tangle, 3) fails :circle_of_cues(8, 1)
}

test "cues on one count take effect together" {
  released = [leading(1, 8, 0.0)]
  sheet = CueSheet.new(each(tangle[..] + released, released[..] + tangle), 3)
  expect sheet.cue_on(1, 8.0).follows == :conductor
  expect CueSheet.new(tangle[..] + [leading(1, 9, 0.0)], 3) fails :circle_of_cues(8, 1)
}

test "nobody can follow themselves" {
  expect CueSheet.new([following(0, 0, 0)], 3) fails :circle_of_cues(0, 0)
}

test "a bad cue is refused before a circle that's earlier in the list" {
  (show, circle) = (three_trumpets(), following(0, 0, 0))
  expect show.with_cues([circle, leading(1, 8, 2.0)]) fails :bad_cue(1, :lead_out_of_range)
  expect show.with_cues([circle, leading(1, 8, 1.0)]) fails :circle_of_cues(0, 0)
}

test "of several circles, the earliest is refused" {
  cues = [following(0, 9, 0), following(3, 8, 3)] + tangle[..]
  expect CueSheet.new(cues, 4) fails :circle_of_cues(8, 1)
}

test "a show is refused for just the circle that the model finds" (sextet: Sextet) {
  (plain, cues) = (sextet.without_cues(), sextet.wished_cues())
  if first_circle(cues) is some(circle) {
    expect plain.with_cues(cues) fails :circle_of_cues(count, who) and (count, who) == circle
  } else {
    _ = plain.with_cues(cues)
  }
}

fn comes_back(follows: [Timekeeper], start: Int) -> Bool {
  var who = start
  for _ in follows {
    :performer(other) = follows[who] else return false
    if other == start { return true }
    who = other
  }

  false
}

test "the lowest performer in a circle is found, in every way that five can follow each other" {
  for way in 0..6.pow(5) {
    follows = List.filled_by(5, who => {
      other = way / 6.pow(who) % 6
      if other == 5 { Timekeeper.conductor } else { Timekeeper.performer(other) }
    })

    expect first_in_circle(follows) == [0, 1, 2, 3, 4].find_where(who => comes_back(follows, who))
  }
}

test "a chain or a circle can be very long" {
  var follows = List.filled_by(100_000, who => Timekeeper.performer(who + 1))
  follows.push(:conductor)
  expect first_in_circle(follows) is none

  follows[100_000] = :performer(7)
  expect first_in_circle(follows) == 7
}
