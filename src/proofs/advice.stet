// What the proofs about advice need to know of the ranges as they're gathered.

part of advice

spec fn spans(ranges: Ranges, section: Text, late: F64) -> Bool {
  ranges.get(section) is some(range) and not (late < range.least or late > range.greatest)
}

spec fn ends_on(ranges: Ranges, section: Text, late: F64) -> Bool {
  ranges.get(section) is some(range)
    and (identical(late, range.least) or identical(late, range.greatest))
}

spec fn keeps_all(before: Ranges, now: Ranges) -> Bool {
  every section: Text {
    every late: F64 {
      if spans(before, section, late) { spans(now, section, late) }
    }
  }
}

// The ranges have taken in the first `done` arrivals, and nothing else.
spec fn is_widened(
  before: Ranges,
  now: Ranges,
  arrivals: [Arrival],
  beats: [Arrival],
  performers: [Performer],
  done: Int,
) -> Bool {
  done <= min(arrivals.size, beats.size)
    and keeps_all(before, now)
    and (every i in 0..done {
      who = arrivals[i].note.performer
      who < performers.size
        and spans(now, performers[who].section, arrivals[i].heard - beats[i].heard)
    })
    and every section: Text {
      every late: F64 {
        if ends_on(now, section, late) {
          ends_on(before, section, late) or any i in 0..done {
            performers[arrivals[i].note.performer].section == section
              and identical(late, arrivals[i].heard - beats[i].heard)
          }
        }
      }
    }
}

spec fn lists_ranges(advice: [Advice], ranges: Ranges, performers: [Performer]) -> Bool {
  (every each in advice {
    ranges.get(each.section) is some(range)
      and identical((range.least, range.greatest), (each.least, each.greatest))
      and identical(each.earlier_by, (each.least + each.greatest) / 2.0)
  })
    and every performer in performers {
      if ranges.has(performer.section) {
        any each in advice { each.section == performer.section }
      }
    }
}
