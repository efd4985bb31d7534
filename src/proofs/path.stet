// Shows that a path has no gaps.

part of path

// Two places on a path are no further apart, on either axis, than their distances along it.
pub proof fn path_has_no_gap(path: Path, a: F64, b: F64) {
  require path.is_ordinary(), 0.0 <= a <= 2e6, 0.0 <= b <= 2e6

  claim (path.point_at(b) - path.point_at(a)).is_within((b - a).abs() + 0.002)

  if a <= b { no_gap_forward(path, a, b) } else { no_gap_forward(path, b, a) }
  stays_in_range(path, a)
  stays_in_range(path, b)
}

pub proof fn stays_in_range(path: Path, along: F64) {
  require path.is_ordinary(), 0.0 <= along <= 2e6

  claim path.point_at(along).is_within(2e5)

  next = path.corner_after(along)
  if next < path.corners.size { near_ends(path.corners[next - 1], path.corners[next], along) }
}

// A path really is at each point that it passes.
pub proof fn is_at_mark(path: Path, point: Point, along: F64) {
  require path.is_ordinary(), point.is_in_range(), path.passes(point, along)

  claim 0.0 <= along <= path.length() and (path.point_at(along) - point).is_within(0.002)

  stays_in_range(path, along)
  found = path.corners.find_where(
    corner => identical(corner.along, along) and is_same_place(corner.point, point)
  )
  if found is some(index) {
    reaches_from_corner(path, index, along)
    near_same_place(path.corners[index], point, path.point_at(along))
  }
}

proof fn near_same_place(corner: Corner, point: Point, here: Point) {
  require is_bounded(corner), point.is_in_range(), here.is_within(2e5)
  require is_same_place(corner.point, point)
  require reaches(corner, Corner { point: here, along: corner.along }, 0.0016)

  claim (here - point).is_within(0.002)

  prove (point - corner.point).is_within(1e-5)
}

// `to` is no further from `from`, on either axis, than the distance along the path, plus `slack`.
spec fn reaches(from: Corner, to: Corner, slack: F64) -> Bool {
  (to.point - from.point).is_within(to.along - from.along + slack)
}

spec fn is_bounded(corner: Corner) -> Bool {
  corner.point.is_within(2e5) and 0.0 <= corner.along <= 2e6
}

spec fn is_short_line(from: Corner, to: Corner) -> Bool {
  is_line(from, to)
    and from.point.is_within(1e5)
    and to.point.is_within(1e5)
    and 0.0 <= from.along <= to.along <= 1e6
}

spec fn on_line(from: Corner, to: Corner, along: F64) -> Corner {
  Corner {
    point: from.point.toward(to.point, (along - from.along) / (to.along - from.along)),
    along,
  }
}

proof fn line_adds_length(from: Corner, to: Point) {
  require from.point.is_within(1e5), to.is_within(1e5), from.along >= 0.0

  claim from.along + from.point.distance_to(to) >= from.along
}

proof fn line_reaches(from: Corner, to: Corner) {
  require is_short_line(from, to)

  claim reaches(from, to, 5e-10)
}

proof fn near_ends(from: Corner, to: Corner, along: F64) {
  require is_short_line(from, to), from.along <= along < to.along

  claim is_bounded(on_line(from, to, along))
  claim reaches(from, on_line(from, to, along), 1e-8)
  claim reaches(on_line(from, to, along), to, 1e-8)

  line_reaches(from, to)
  share = (along - from.along) / (to.along - from.along)
  share_is_accurate(from.along, to.along, along)
  axis_near_ends(from.point.x, to.point.x, from.along, to.along, along, share)
  axis_near_ends(from.point.y, to.point.y, from.along, to.along, along, share)
}

proof fn same_line(from: Corner, to: Corner, a: F64, b: F64) {
  require is_short_line(from, to), from.along <= a <= b < to.along

  claim reaches(on_line(from, to, a), on_line(from, to, b), 1e-8)

  (low, high) = (from.along, to.along)
  (f, g) = ((a - low) / (high - low), (b - low) / (high - low))
  line_reaches(from, to)
  share_is_accurate(low, high, a)
  axis_same_line(from.point.x, to.point.x, low, high, a, b, f, g)
  axis_same_line(from.point.y, to.point.y, low, high, a, b, f, g)
}

// `along` is `share` of the way from `low` to `high`.
spec fn is_share(low: F64, high: F64, along: F64, share: F64) -> Bool {
  0.0 <= low <= along <= high <= 1e6
    and 0.0 <= share <= 1.0
    and (share * (high - low) - (along - low)).abs() <= 1e-9
}

proof fn share_is_accurate(low: F64, high: F64, along: F64) {
  require 0.0 <= low <= along < high <= 1e6

  claim is_share(low, high, along, (along - low) / (high - low))

  prove 0.0 <= (along - low) / (high - low) <= 1.0
  prove ((along - low) / (high - low) * (high - low) - (along - low)).abs() <= 1e-9
}

proof fn axis_near_ends(from: F64, to: F64, low: F64, high: F64, along: F64, share: F64) {
  require from.abs() <= 1e5, to.abs() <= 1e5, (to - from).abs() <= high - low + 5e-10
  require is_share(low, high, along, share)

  claim (from + (to - from) * share - from).abs() <= along - low + 1e-8
  claim (to - (from + (to - from) * share)).abs() <= high - along + 1e-8
}

proof fn axis_same_line(from: F64, to: F64, low: F64, high: F64, a: F64, b: F64, f: F64, g: F64) {
  require from.abs() <= 1e5, to.abs() <= 1e5, (to - from).abs() <= high - low + 5e-10
  require is_share(low, high, a, f), is_share(low, high, b, g), a <= b

  claim (from + (to - from) * g - (from + (to - from) * f)).abs() <= b - a + 1e-8

  prove ((g - f) * (high - low)).abs() <= b - a + 5e-9
  prove ((g - f) * (to - from)).abs() <= b - a + 8e-9 by { cases f <= g }
}

proof fn corners_reach(path: Path, first: Size, last: Size) {
  require path.is_ordinary(), first <= last < path.corners.size
  decreases last

  claim reaches(path.corners[first], path.corners[last], F64(last) * 1.5e-9)

  if first < last {
    corners_reach(path, first, last - 1)
    line_reaches(path.corners[last - 1], path.corners[last])
    one_more_line(path.corners[first], path.corners[last - 1], path.corners[last], last)
  } else {
    prove is_bounded(path.corners[last])
  }
}

proof fn one_more_line(a: Corner, b: Corner, c: Corner, lines: Int) {
  require is_bounded(a), is_short_line(b, c), a.along <= 1e6, 1 <= lines <= 1_000_000
  require reaches(a, b, F64(lines - 1) * 1.5e-9), reaches(b, c, 5e-10)

  claim reaches(a, c, F64(lines) * 1.5e-9)
}

proof fn chain(a: Corner, b: Corner, c: Corner, first: F64, second: F64, both: F64) {
  require is_bounded(a), is_bounded(b), is_bounded(c), reaches(a, b, first), reaches(b, c, second)
  require 0.0 <= first <= 1.0, 0.0 <= second <= 1.0, first + second + 1e-8 <= both <= 1.0

  claim reaches(a, c, both)
}

proof fn widen(a: Corner, b: Corner) {
  require is_bounded(a), is_bounded(b), reaches(a, b, 1e-8)

  claim reaches(a, b, 0.0017)
}

proof fn reaches_from_corner(path: Path, index: Size, along: F64) {
  require path.is_ordinary(), index < path.corners.size, path.corners[index].along <= along <= 2e6

  claim reaches(path.corners[index], Corner { point: path.point_at(along), along }, 0.0016)

  next = path.corner_after(along)
  (last, here) = (path.corners[next - 1], Corner { point: path.point_at(along), along })
  stays_in_range(path, along)
  prove is_bounded(last)
  if next < path.corners.size { near_ends(last, path.corners[next], along) }
  corners_reach(path, index, next - 1)
  chain(path.corners[index], last, here, F64(next - 1) * 1.5e-9, 1e-8, 0.0016)
}

proof fn no_gap_forward(path: Path, a: F64, b: F64) {
  require path.is_ordinary(), 0.0 <= a <= b <= 2e6

  claim (path.point_at(b) - path.point_at(a)).is_within(b - a + 0.0017)

  next = path.corner_after(a)
  stays_in_range(path, a)
  stays_in_range(path, b)
  if next < path.corners.size {
    (from, to) = (path.corners[next - 1], path.corners[next])
    if b < to.along {
      prove path.corner_after(b) == next
      same_line(from, to, a, b)
      widen(on_line(from, to, a), on_line(from, to, b))
    } else {
      near_ends(from, to, a)
      reaches_from_corner(path, next, b)
      chain(
        on_line(from, to, a),
        to,
        Corner { point: path.point_at(b), along: b },
        1e-8,
        0.0016,
        0.0017,
      )
    }
  } else {
    prove path.corner_after(b) == next
  }
}
