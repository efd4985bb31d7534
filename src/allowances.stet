// Every allowance for rounding, and the reason for its size. Within the ranges of units.stet and
// point.stet, a coordinate is held to about 1e-12 yards, a count to 1e-10 and a time to 1e-8 s.
//
// Where a claim or a spec function writes one of these numbers out, that's so that a slip here
// breaks its proof.

// A length in yards or a time in seconds may be this far past a limit and still be at it. That's
// more than rounding adds to either, and less than anyone could see or hear.
pub const rounding = 1e-6

// Each part may round a note's count differently, so counts within a thousandth are taken to be the
// same. The extra billionth keeps exactly a thousandth within it, on any count.
pub const count_rounding = 0.001_000_001

// Returns the whole count that a written one falls under. That's the count that it's in, or the
// next if it's within a thousandth of that.
pub fn whole_count_of(count: F64) -> Int {
  (count + count_rounding).floor().to_int() else panic("a note's count is in range")
}

// A path's point repeats another that's within a millionth of a yard. The extra keeps exactly a
// millionth within it, anywhere on the field.
pub const repeat_reach = 1.00001e-6

// Two places on a path are as near to a spot if their misses differ by less than this many yards.
// It's more than a point's own rounding. It's far less than `rounding`, or a spot that's a hair
// before a corner would be moved onto it.
pub const miss_rounding = 1e-10

// The number of lines that a curve needs may be this far over a whole number without adding a line.
// Round coordinates often need exactly a whole number, and must get the same lines anywhere.
pub const line_rounding = 1e-6

// A path's heading is taken from this many yards before a place to as many after. That's far more
// than `rounding`, so a place that only misses a corner by rounding heads as the corner does.
pub const heading_reach = 1e-4

// Two points that are within this many yards have no heading between them, since their own rounding
// could turn it.
pub const least_heading_distance = 1e-9

// A heading is one yard long, and rounding leaves each of its coordinates well within this. The
// proofs about drifts need some such bound, and any that's a little over 1 would do.
pub const longest_heading = 1.001
