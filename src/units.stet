// The ranges of the numbers that come in. They're far beyond any real show, and are there to keep
// out NaN and to keep rounding errors too small to matter.

pub const max_count = 1_000_000

// A count on which a foot lands. The show opens on count 0.
pub type WholeCount = Int where 0 <= it <= max_count

// A time in counts. 4.5 is halfway from count 4 to count 5.
pub type Count = F64 where 0.0 <= it <= F64(max_count)

// A time in seconds. The range covers every count at the slowest tempo.
pub type Seconds = F64 where 0.0 <= it <= 1e8

// Yards or seconds that differ by less than this are taken to be the same.
pub const rounding = 1e-6

// Each part may round a note's count differently, so counts within a thousandth are taken to be the
// same. The extra billionth keeps exactly a thousandth within it, on any count.
pub const count_rounding = 0.001_000_001
