// Generated shows of six for the tests of cues and advice, and a slow model of their beats.

import /band { Show }
import /src/chains { Timekeeper }
import /src/cues { Cue }
import /src/formations { Formation }
import /src/point { Point }
import /src/roster { Performer }
import /src/sound { Celsius, Height, Listener }
import /src/tempo { CountsPerMinute, TempoChange }
import /src/units { Count }
import ./sketch { Cell }

pub const sections = ["brass", "drums", "brass", "pit", "drums", "pit"]

pub type Who = Int where 0 <= it <= 5
type Whole = Int where 0 <= it <= 3
type Lead = F64 where -1.0 <= it <= 1.0

// How far a generated count is from a whole one.
pub table Offset | counts: F64 {
  on             | 0.0
  just_before    | -5e-4
  just_after     | 5e-4
  before         | -3e-3
  after          | 3e-3
  between        | 0.75
}

pub data When { whole: Whole, offset: Offset }

pub fn When.count(self) -> Count { max(F64(@whole) + @offset.counts, 0.0) }

// A generated show of six. Its spots are on a small grid, or one that reaches the ends of the
// range.
pub data Sextet {
  spots: [[(Cell, Cell); 6]; 2],
  is_vast: Bool,
  tempos: [CountsPerMinute; 2],
  wishes: [(Who, Whole, Who, Lead?)?; 16],
}

pub data Seat { cell: (Cell, Cell), height: Height?, celsius: Celsius }

fn Sextet.place(self, cell: (Cell, Cell)) -> Point {
  Point { x: F64(cell.0), y: F64(cell.1) } * (if @is_vast { 2500.0 } else { 7.3 })
}

pub fn Sextet.listener(self, at: Seat) -> Listener {
  Listener { point: @place(at.cell), height: at.height else 0.0, celsius: at.celsius }
}

pub fn Sextet.without_cues(self) -> Show {
  Show.new(
    sections.map(section => Performer { section, instrument: :trumpet }),
    [0, 1].map(i => Formation { count: 3 * i, spots: @spots[i].map(cell => @place(cell)) }),
    [0, 1].map(i => TempoChange { count: 2 * i, per_minute: @tempos[i], is_gradual: true }),
  )
}

// Returns the wishes that aren't repeats. They may make circles.
pub fn Sextet.wished_cues(self) -> List<Cue> {
  var kept = List<Cue>()
  for wish in @wishes {
    (performer, count, other, lead) = wish else continue
    if kept.any(cue => cue.performer == performer and cue.count == count) { continue }
    follows = if other == performer { Timekeeper.conductor } else { Timekeeper.performer(other) }
    kept.push(Cue { performer, count, follows, lead: lead else 0.0 })
  }

  kept
}

// Returns the wished cues, without those that would close a circle.
pub fn Sextet.cues(self) -> List<Cue> {
  var kept = List<Cue>()
  for cue in @wished_cues() {
    if first_circle(kept + [cue]) is none { kept.push(cue) }
  }

  kept
}

pub fn holding(cues: [Cue], who: Size, count: F64) -> Cue? {
  cues
    .filter(cue => cue.performer == who and F64(cue.count) - count <= 1e-3)
    .max_by(cue => cue.count)
}

// Returns the first count on which any of the six is in a circle, and the lowest who is.
pub fn first_circle(cues: [Cue]) -> (Int, Size)? {
  for count in 0..=3 {
    for start in 0..6 {
      var who = start
      for _ in 0..6 {
        some(:performer(other)) = holding(cues, who, F64(count))?.follows else break
        if other == start { return (count, start) }
        who = other
      }
    }
  }

  none
}

fn sound_takes(from: Point, to: Point, height: F64, celsius: F64) -> F64 {
  meters = (from.x - to.x).hypot(from.y - to.y).hypot(height) * 0.9144
  meters / (331.3 * ((celsius + 273.15) / 273.15).sqrt())
}

// Returns a performer's beat under `cues`. It only asks `plain` for positions and the tempo.
pub fn beat(plain: Show, cues: [Cue], who: Size, count: Count, celsius: F64) -> F64 {
  cue = holding(cues, who, count) else return plain.seconds_at(count)
  :performer(other) = cue.follows else return plain.seconds_at(count) - cue.lead
  places = plain.positions(count)
  crossing = sound_takes(places[other], places[who], 0.0, celsius)
  beat(plain, cues, other, count, celsius) + crossing - cue.lead
}

pub fn beat_heard(plain: Show, cues: [Cue], who: Size, count: Count, at: Listener) -> F64 {
  beat(plain, cues, who, count, at.celsius)
    + sound_takes(plain.positions(count)[who], at.point, at.height, at.celsius)
}
