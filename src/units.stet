// The units that a show is measured in. Their ranges are far beyond any real show, and are there to
// keep out NaN and to keep rounding errors within what allowances.stet allows.

// A step of 8 to 5 yards, or 22.5 inches, in yards.
pub const standard_step = 5.0 / 8.0

pub const max_count = 1_000_000

// A count on which a foot lands. The show opens on count 0.
pub type WholeCount = Int where 0 <= it <= max_count

// A time in counts. 4.5 is halfway from count 4 to count 5.
pub type Count = F64 where 0.0 <= it <= F64(max_count)

// A time in seconds. The range covers every count at the slowest tempo.
pub type Seconds = F64 where 0.0 <= it <= 1e8
