// Shows that two performers' marches stay in proportion between the counts where either steps off.

part of waits

// `fraction` is `share` of the way from `from` to `to`.
pub spec fn is_partway(from: F64, to: F64, share: F64, fraction: F64) -> Bool {
  0.0 <= from <= 1.0
    and 0.0 <= to <= 1.0
    and 0.0 <= share <= 1.0
    and 0.0 <= fraction <= 1.0
    and (from + (to - from) * share - fraction).abs() <= 1e-14
}

pub proof fn fraction_is_bounded(start: WholeCount, end: WholeCount, count: F64) {
  require start < end, 0.0 <= count <= F64(end)

  claim 0.0 <= fraction_marched(start, end, count) <= 1.0

  prove F64(end) - F64(start) == F64(end - start)
}

// Between two step-offs, one performer keeps an even pace and the other stands.
pub proof fn is_even_until(
  start: WholeCount,
  earlier: WholeCount,
  later: WholeCount,
  end: WholeCount,
  count: F64,
) {
  require earlier < later < end, start == earlier or start == later, 0.0 <= count <= F64(later)

  claim is_partway(
    0.0,
    fraction_marched(start, end, F64(later)),
    fraction_marched(earlier, later, count),
    fraction_marched(start, end, count),
  )

  fraction_is_bounded(start, end, F64(later))
  fraction_is_bounded(earlier, later, count)
  fraction_is_bounded(start, end, count)
  if start == earlier and count > F64(start) {
    prove F64(later) - F64(start) == F64(later - start)
    shares_multiply(count - F64(start), F64(later - start), F64(end - start))
  }
}

// Someone who has stepped off by the count `later` keeps an even pace from then on.
pub proof fn is_even_after(start: WholeCount, later: WholeCount, end: WholeCount, count: F64) {
  require start <= later < end, F64(later) < count <= F64(end)

  claim is_partway(
    fraction_marched(start, end, F64(later)),
    1.0,
    fraction_marched(later, end, count),
    fraction_marched(start, end, count),
  )

  fraction_is_bounded(start, end, F64(later))
  fraction_is_bounded(later, end, count)
  fraction_is_bounded(start, end, count)
  prove F64(end) - F64(start) == F64(end - start)
  prove F64(end) - F64(later) == F64(end - later)
  if start < later { shares_add(F64(start), F64(later), F64(end), count) }
}

proof fn shares_multiply(gone: F64, some_of: F64, whole: F64) {
  require 1.0 <= some_of <= whole <= 1e6, 0.0 <= gone <= some_of

  claim (some_of / whole * (gone / some_of) - gone / whole).abs() <= 1e-15
}

proof fn shares_add(start: F64, later: F64, end: F64, count: F64) {
  require 0.0 <= start <= later <= count <= end <= 1e6, end - later >= 1.0

  spec before = (later - start) / (end - start)
  claim (
    before + (1.0 - before) * ((count - later) / (end - later)) - (count - start) / (end - start)
  ).abs() <= 8e-15

  (whole, rest, gone) = (end - start, end - later, count - later)
  prove 1.0 <= rest <= whole <= 1e6 and 0.0 <= gone <= rest
  prove 0.0 <= before <= 1.0 and 0.0 <= gone / rest <= 1.0
  parts_add(start, later, end, whole)
  parts_add(start, later, count, whole)
  prove (1.0 - before - rest / whole).abs() <= 2e-15
  shares_multiply(gone, rest, whole)
  prove ((1.0 - before) * (gone / rest) - gone / whole).abs() <= 4e-15
}

proof fn parts_add(a: F64, b: F64, c: F64, whole: F64) {
  require 0.0 <= a <= b <= c <= 1e6, c - a <= whole, 1.0 <= whole <= 1e6

  claim ((b - a) / whole + (c - b) / whole - (c - a) / whole).abs() <= 1.2e-15

  prove 0.0 <= b - a <= whole and 0.0 <= c - b <= whole and 0.0 <= c - a
}
