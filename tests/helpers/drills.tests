// Generates whole drills, and films them so that they can be checked against nothing but closely
// spaced positions.

import /band { Show }
import /src/curve { Shape }
import /src/formations { Formation }
import /src/point as field { Point }
import /src/roster { Performer }
import /src/route { InsidePoint, Route }
import /src/waits { Wait }
import ./sketch { Cell, apart, on_grid, player, point }

pub type Spot = (Cell, Cell)
pub type Counts = Int where 1 <= it <= 4

pub const largest_band = 16
pub type BandSize = Int where 2 <= it <= largest_band

// One performer's part in a move. Unless `place` is 0, they ask to follow the performer before
// them, by way of `inside`.
pub data Part {
  spot: Spot,
  via: [Spot; 2]?,
  inside: [Spot; 2]?,
  shape: Shape,
  place: Cell,
  wait: Counts?,
}

pub data DrawnMove { counts: Counts, parts: [Part; largest_band], longest_file: FileSize }
pub type FileSize = Int where 1 <= it <= largest_band

pub fn write_formations(opening: [Spot], moves: [DrawnMove]) -> List<Formation> {
  var formations: List<Formation> = [Formation { count: 0, spots: on_grid(opening) }]
  for move in moves {
    before = formations[formations.size - 1]
    parts = move.parts[..opening.size]
    var spots = on_grid(parts.map(part => part.spot)), routes = List<Route>(), waits = List<Wait>()
    for file in files_of(before.spots, move) {
      waits += waits_of(file, move)
      (leader, followers) = (file[0], file[1..])
      var via = if parts[leader].via is some(cells) { on_grid(cells) } else { List<Point>() }

      // The path turns beside each follower's spot, so that they end just off it.
      for who in reverse followers {
        via.push(spots[who])
        spots[who] += point(0.03, -0.02) * F64(parts[who].place)
      }

      var inside = List<InsidePoint>()
      for who in followers {
        cells = parts[who].inside else continue
        inside += on_grid(cells).map(place => InsidePoint { in_front_of: who, point: place })
      }

      if via.is_empty() { continue }
      routes.push(Route { leader, followers, via, shape: parts[leader].shape, inside })
    }

    formations.push(Formation { count: before.count + move.counts, spots, routes, waits })
  }

  formations
}

// Splits the band into files. Nobody follows a performer whose cell they start or end in.
fn files_of(starts: [Point], move: DrawnMove) -> List<List<Size>> {
  var files: List<List<Size>> = [[0]]
  for who in 1..starts.size {
    edit file = files[files.size - 1]
    has_room =
      apart(starts[who], starts[who - 1]) > 0.5 and move.parts[who].spot != move.parts[who - 1].spot
    if move.parts[who].place != 0 and has_room and file.size < move.longest_file {
      file.push(who)
    } else {
      files.push([who])
    }
  }

  files
}

// Nobody steps off before the one in front, so the file keeps its order.
fn waits_of(file: [Size], move: DrawnMove) -> List<Wait> {
  var given = List<Wait>(), counts = 0
  for performer in file {
    counts = max(counts, (move.parts[performer].wait else 0) % move.counts)
    if counts > 0 { given.push(Wait { performer, counts }) }
  }

  given
}

const quartet = [
  player(:trumpet),
  player(:sousaphone),
  player(:color_guard),
  player(:front_ensemble),
]

pub const quartet_limits = [1.0, 5.0 / 6.0, 1.25, 0.0]

pub fn band_of(size: BandSize) -> List<Performer> { List.filled_by(size, who => quartet[who % 4]) }

pub const frames_per_count = 200

// Returns everyone's positions through the step that lands on `count`.
pub fn film(show: Show, count: Int) -> List<List<Point>> {
  List.filled_by(frames_per_count + 1, frame => {
    show.positions(max(0.0, F64(count - 1) + F64(frame) / F64(frames_per_count)))
  })
}

// Returns how far a performer moves from each frame to the next.
pub fn hops(frames: [List<Point>], who: Int) -> List<F64> {
  List.filled_by(frames_per_count, frame => apart(frames[frame][who], frames[frame + 1][who]))
}
