# Marching Band in Motion

This library tells an arranger whether a marching band's show will work before anyone rehearses it. It
marches the band between formations on musical counts, flags strides that are too long and performers
who come too close, and works out how late each section sounds in the stands and how to mend that.

It's written in Stet, and is called from a drill editor in Rust. The editor supplies the formations,
routes, tempos and notes, and keeps the notation and the playback.

## Checking a show
Build a `Show` from a band, its formations and its tempos. Then give it the notes and a seat in the
stands, and ask for its troublesome counts and its chords. Distances are in yards, and times are in
seconds. A performer is known by their index in the band. A show opens on count 0, and count 4.5 is
halfway from 4 to 5.

```rust
use stet_band::*;

fn at(x: f64, y: f64) -> Point {
    Point { x, y }
}

fn main() -> Result<(), Box<dyn std::error::Error>> {
    let band = [
        Performer::with_defaults("trumpets".into(), Instrument::Trumpet),
        Performer::with_defaults("drums".into(), Instrument::Snare),
        Performer::with_defaults("drums".into(), Instrument::Snare),
    ];

    // The drums trade places, and then the trumpet backs up three yards in two counts.
    let formations = [
        Formation::with_defaults(0, vec![at(0.0, 42.0), at(-1.5, 5.0), at(1.5, 5.0)]),
        Formation::with_defaults(6, vec![at(0.0, 42.0), at(1.5, 5.0), at(-1.5, 5.0)]),
        Formation::with_defaults(8, vec![at(0.0, 45.0), at(1.5, 5.0), at(-1.5, 5.0)]),
    ];
    let show = Show::new(&band, &formations, &[TempoChange::with_defaults(0, 120.0)])?;

    // All three play on count 8, when the trumpet is forty yards behind the drums.
    let notes = [0, 1, 2].map(|performer| Note { performer, count: 8.0 });
    let seat = Listener::with_defaults(at(0.0, -20.0), 8.0);

    for entry in show.troublesome_counts(&notes, &seat, &Tolerances::with_defaults())? {
        println!("count {}: {:.3?}", entry.count, entry.troubles);
    }
    for delay in &show.chords(&notes, &seat)?[0].sections {
        println!("{}: {:.0} ms late", delay.section, delay.latest * 1000.0);
    }
    Ok(())
}
```

That program is hosts/rust/examples/first_show.rs. To run it, build the crate first:

    stet build --lib rust band.stet -o dist/rust
    cargo run --manifest-path hosts/rust/Cargo.toml --example first_show

It prints:

```text
count 3: [NearCollision { first: 1, second: 2 }]
count 4: [NearCollision { first: 1, second: 2 }]
count 7: [LongStride { performer: 0 }]
count 8: [LongStride { performer: 0 }, RaggedChord { count: 8.000, spread: 0.104 }]
drums: 0 ms late
trumpets: 104 ms late
```

The drums run into each other in the steps that land on counts 3 and 4. The trumpet's steps onto counts
7 and 8 are too long. The chord on count 8 is ragged, because the trumpet is heard a tenth of a second
after the drums.

Leave out `--example first_show` to run a longer demo. In your own program, add
`stet_band = { path = "…/dist/rust" }` to the dependencies. To ship it, write `stet release` in place of
`stet build`.

## What's proved and what's only tested
`stet prove` proves the rules below. Their claims are in band.stet and beside the code in src/, and the
longer arguments are in src/proofs. They're about the answers and refusals that calls give. The library
isn't proved never to panic, so a bug could still come back as an error for that call. Rules marked †
are proved only for shows with no path of over a million yards or a million corners, though a longer
path is accepted.

- **Accepting a show.** A show keeps what it was given. It's refused if its formations or tempos don't
  open on count 0 or are out of order, if a formation doesn't have just one spot in range for each
  performer, or if a wait or a route's point is bad. A show with no routes, whose numbers are in range,
  is refused for nothing else. That good routes are accepted, and which reason a refusal gives, are only
  tested.
- **Reaching spots.** Everyone is exactly on their written spot on its count, and on their old spot
  while they wait. A wait doesn't change their line. Nobody goes further than an even pace would take
  them, to within 0.02 yards on each axis†. That someone with no route goes straight is only tested.
- **Tempo.** Playback in seconds shows the same march. If every tempo change is sudden, it has everyone
  exactly on their spot when its count is due. With a gradual change that's only tested, as are how many
  seconds a count lasts and what `count_at` gives between two counts.
- **Routes.** A route's path goes through all of its points in order, to within a millionth of a yard
  and a rounding error. Its shape between them is only tested. So is that `path_through` draws it, that
  the leader marches all of it, and that followers stay within a quarter step of it.
- **Followers.** A follower has the same path as the performer in front, and is behind them at every
  moment†, whoever waits. Measured in each direction that the path heads, a drift never takes them past
  that performer†, or backward by over a millionth of a yard. Finding those directions is only tested.
  So are which pass of their spot a follower stops on, and that waits which keep a file in order are
  accepted.
- **Strides.** Every step that's over its performer's limit by more than a millionth of a yard is
  listed, and none that's within the limit. A step is measured around each corner that it turns, and its
  ends are within 0.005 yards of the performer's positions on each axis†. Each instrument's limit is
  only tested.
- **Near collisions.** A pair is listed on each count where the nearest distance that's found for them
  is over a millionth of a yard inside the clearance†, and on no other. A pair is only skipped if a lane
  that's wider than the clearance runs between their steps†. Finding that distance is only tested, so it
  isn't proved that every near collision is caught. The reported time and distance are only tested too,
  as is listing each run of counts once.
- **Sound and chords.** A note is heard as long after it's played as sound takes from where its player
  stands on its written count. Each note is in just one chord, two within a thousandth of a count are in
  the same one, and a gap that's wider, beyond rounding, begins a new one. A chord's spread runs exactly
  from its first note to be heard to its last, and each note is within its section's delay, provided
  that the arrival times are finite. That they're finite is only tested. So are the speed of sound, the
  order of the sections, and that a section's delay is no wider than its notes.
- **Cues.** Cues are refused for just the reasons that are given below, and they change no position,
  stride or near collision. Each note is played on its performer's beat, which is exactly the count if
  there are no cues. Someone with no lead never plays before the beat of the one they follow. That
  they're never *heard* before it is only tested, as is which cue, count and performer a refusal names.
- **Advice.** Advice lists just the sections that have notes in the passage, other than the anchor's
  own. Each range runs exactly from the least lateness of those notes, from any seat, to the greatest.
  That those figures are finite is only tested.
- **Troublesome counts.** Each count lists exactly what `long_strides`, `near_collisions` and `chords`
  find wrong on it, with a number in place of the pairs after its first hundred. The counts are in
  order, and none is repeated or empty.

`stet test --scripts` runs the tests, including the Rust ones in hosts/rust/tests. Each subject has a
file in tests/, and the helpers that they share are in tests/helpers. Many of the tests generate shows,
and compare them with slow models or with positions taken 200 times a count. Others move and turn drills
that are exactly at a limit of a route, since it isn't proved that a drill is marched the same all over
the field. Time and memory are only measured.

The ranges of numbers are checked on every call, and `Show::new` checks that each curve stays within
100,000 yards of the origin on each axis.

## Calls
| Call | Returns |
|-|-|
| `Show::new` | A checked show, or the `Problem` with it. Make a new one after each edit |
| `with_cues` | The same show with those cues in place of any that it had, or the `Problem` with them |
| `positions`, `positions_at_seconds` | Where everyone is |
| `seconds_at`, `count_at` | A count's time and a time's count, through sudden and gradual tempo changes |
| `long_strides` | Each step that's too long, with its length and the limit |
| `near_collisions` | Each run of counts on which a pair is too close, with when they're nearest and how near |
| `arrivals` | When each note is played and heard |
| `chords` | The spread of the notes that begin together, and how late each section is |
| `advice` | How much earlier each section should play in a passage, to line up with one performer |
| `troublesome_counts` | Long strides, near collisions and ragged chords, count by count |
| `path_through` | The line that a route is marched on, for drawing it |

`arrivals`, `chords` and `troublesome_counts` refuse only a note whose performer isn't in the band, or a
seat that's out of range. NOTES.md has the rules that must always hold, and the smaller ones that this
page leaves out.

Each instrument has a longest stride (src/roster.stet), which a performer's `longest_stride` replaces.
By default, `Tolerances` allows performers to be one yard apart and a chord to be spread over 50 ms, and
a seat's air is at 20 °C.

A troublesome count lists its long strides, then its close pairs, and then its ragged chords. It only
lists its first 100 pairs, in the order of `near_collisions`, which lists them all. If there are more,
`Trouble::MoreNearCollisions { left_out }` comes right after them and says how many. Nothing else is
left out.

## Charting
### Routes
Everyone goes straight to their next spot at an even pace, unless that formation has a `Route` for them.
A route passes through its `via` points, with sharp corners or in a smooth curve.

Give a route `followers` for follow-the-leader. The shared path then runs from the last follower,
through those in front and any `inside` points between them, and through `via`, to the leader's next
spot. Each follower's next spot may be at most a quarter step (5⅝ inches) from that path, on either
side, and they drift to it evenly over the move. So take those spots from `path_through`, or add them to
the route: to `via` if they lie beyond the leader's start, and otherwise to `inside`. The leader would
turn back for one of those in `via`.

### Two things to watch for
- Where a path comes within a quarter step of a follower's spot twice, they stop on the last pass that's
  behind the one in front, even if an earlier one is nearer. A pass ends only where the path is more
  than a step (22½ inches) from the spot, beyond rounding. Within one pass, they stop where the path is
  nearest, or at the later of two places that are as near.

  So a follower whose spot is up to a step before a hairpin stops there, unless the way back is as near.
  One whose spot is any further from it goes around, if the way back comes within a quarter step. That
  can happen in a turn of under 165° when the spot is a little off the path, and in a loop of any size.
  It can send them further than you meant, with longer strides and a smaller gap to the one in front.
  Check their positions there, and leave someone who's meant to hold off a route that comes back by
  their spot.
- Two points of a curve only count as one if they're within a millionth of a yard. A double click can
  leave two that are a little further apart, which puts a tight bend in the curve and can move it by a
  yard or more. Have the editor drop the second.

### A corner across two moves
Nothing is remembered from the move before. So if a formation catches a file partway around a corner,
give the corner again in the next route's `inside`, in front of the first follower who hasn't reached
it. Otherwise the path cuts directly from them to the one in front.

```rust
let file = Route { followers: vec![1, 2], ..Route::with_defaults(0, vec![], Shape::Straight) };
let formations = [
    Formation::with_defaults(0, vec![at(-2.0, 0.0), at(-6.0, 0.0), at(-10.0, 0.0)]),
    Formation {
        count: 8,
        spots: vec![at(0.0, 2.0), at(-2.0, 0.0), at(-6.0, 0.0)],
        // As this move begins, the corner is ahead of the leader.
        routes: vec![Route { via: vec![at(0.0, 0.0)], ..file.clone() }],
        waits: vec![],
    },
    Formation {
        count: 24,
        spots: vec![at(0.0, 10.0), at(0.0, 6.0), at(0.0, 2.0)],
        // As this one begins, it's between performer 1 and the leader.
        routes: vec![Route { inside: vec![InsidePoint { in_front_of: 1, point: at(0.0, 0.0) }], ..file }],
        waits: vec![],
    },
];
```

A follower may have any number of points, listed in the order that they're marched. To draw a route,
give `path_through` its shape and these points:
1. For each follower, from the last to the first, their spot in the formation before, and then the
   `inside` points in front of them.
2. The leader's spot in the formation before, then `via`, and then the leader's next spot.

For the second move above, that's (-6, 0), (-2, 0), (0, 0), (0, 2) and (0, 10).

### A curve across two moves
Don't give a curve's points again as you would a corner. Its shape depends on all of them, including
where the file stands, so each move would get a different curve and stray or be refused. Draw the whole
curve once with `path_through`, and give each move a `Shape::Straight` route with the corners of that
line: those within the file in `inside`, and those that the leader passes in `via`.

```rust
fn apart(a: Point, b: Point) -> f64 {
    (a.x - b.x).hypot(a.y - b.y)
}

/// The route along `line` for a file that stands on it, and whose leader goes to `goal`.
fn along(line: &[Point], file: &[Point], goal: Point) -> Route {
    let next_corner = |spot| {
        let is_between = |a, b| apart(a, spot) + apart(spot, b) <= apart(a, b) + 1e-9;
        (1..line.len()).find(|&i| is_between(line[i - 1], line[i])).expect("it's on the line")
    };
    let corners = |from, to| &line[next_corner(from)..next_corner(to)];
    let mut route = Route::with_defaults(0, corners(file[0], goal).to_vec(), Shape::Straight);
    for who in 1..file.len() {
        route.followers.push(who);
        for &point in corners(file[who], file[who - 1]) {
            route.inside.push(InsidePoint { in_front_of: who, point });
        }
    }
    route
}
```

That's for a file numbered from 0, on a curve that doesn't cross itself. Take the spots from the line,
without rounding them. Here the show `whole` marches a file from `start` to `end` on one curve in 64
counts, and a formation is added on count 30:

```rust
let mut points: Vec<Point> = start.iter().rev().copied().collect();
points.extend([at(10.0, 6.0), at(20.0, 0.0), end[0]]);
let line = path_through(&points, Shape::Curved)?;
let caught = whole.positions(30.0)?;
let (first, second) = (along(&line, &start, caught[0]), along(&line, &caught, end[0]));
let formations = [
    Formation::with_defaults(0, start),
    Formation { routes: vec![first], ..Formation::with_defaults(30, caught) },
    Formation { routes: vec![second], ..Formation::with_defaults(64, end) },
];
```

### Waits
Everyone steps off as a move begins, unless the formation that it leads to has a `Wait` for them. With
`Wait { performer: 1, counts: 2 }` in its `waits`, performer 1 stands on their old spot for two counts,
and then marches the same line at an even pace in the counts that are left. A wait is for that performer
and that move alone, on a route or off one.

`Show::new` refuses a wait with `BadWait`, which names the formation and the performer, if it's
negative, leaves no count to march in, is for someone who isn't in the band, is a performer's second in
that formation, or is in the opening formation.

Followers still have to keep their order, and they don't wait just because the one in front does. If
waits would have a follower draw level with that performer or pass them, the show is refused with
`BadRoute` and that follower's `OutOfOrder`. Give the follower a wait too.

## Playing
### Chords
Parts may round a count differently. Taken in order of count, a note joins the chord of the note just
before it if it's at most a thousandth of a count later. Exactly a thousandth is within it, on any
count. So notes on 16, 16.0008 and 16.0016 are one chord, and two without the middle one. A chord's
count is its earliest note's.

A note also takes a cue that's up to a thousandth after it, and is in a passage if it's within a
thousandth of either end. A ragged chord is listed under the whole count that it's in, or under the next
if its count is within a thousandth of that. Notes are timed and placed by their counts as written.

### Cues
Everyone plays on the conductor's count until a `Cue` says otherwise. It names a performer, a whole
count, whom they follow, and a lead from -1 to 1 seconds, and holds until that performer's next. Their
beat is the conductor's time, or the moment when the beat of the one they follow reaches them as sound,
less their lead. Chains may be of any length, and whoever is followed needn't play. Distances are from
where people stand on the written count, and notes still form chords by written count.

A new lead may play a performer's notes out of order, which isn't flagged. At tempo 120, with a lead of
0.15 s from count 16, their note on 15.75 is played at 7.875 s and the one on 16 at 7.85 s.

`with_cues` refuses a cue, by its index, if it names someone who isn't in the band, has a count or lead
out of range, or is a performer's second on that count. It also refuses cues that ever have someone
following themselves, directly or around a circle, with the first such count and the lowest performer
who's then in a circle.

### Advice
`advice` takes notes, a passage's first and last counts, one or more seats, and a performer to line up
with, who is called the anchor. A note's lateness is when it's heard, less when the anchor's beat for
its count would be. Each section gets its `least` and `greatest` lateness over those notes and seats,
leaving out the anchor's own, and their midpoint, `earlier_by`. These lines mend the chord in the first
example:

```rust
let advice = show.advice(&notes, 8.0, 8.0, &[seat.clone()], 1)?;
println!("{}: {:.3}", advice[0].section, advice[0].earlier_by); // trumpets: 0.104

let cue = Cue { performer: 0, count: 0, follows: Timekeeper::Conductor, lead: advice[0].earlier_by };
println!("{:.3}", show.with_cues(&[cue])?.chords(&notes, &seat)?[0].spread); // 0.000
```

`earlier_by` is measured from how the section plays now, so add it to any lead that they already have. A
lead also moves everyone who follows that performer, so give it only to the head of a chain, and ask
again afterward.

## Time and memory
For 400 performers, 1,600 counts and 1.3 million notes, building a show and finding its troublesome
counts takes about a second or less. It takes several seconds if the whole band is piled on one spot, or
if they're in one long chain of cues and no two notes have exactly the same count. A show of a million
counts can take most of a minute, and `with_cues` looks at the whole band on each count that has a cue.

Finding the troublesome counts peaks at under 200 MB for 400 performers who stay piled up for 1,600
counts, with formations at least eight counts apart and up to 1.3 million notes. That promise is for a
pile that has no routes, and plays its notes together in up to 20 sections. It doesn't cover one that
scatters and forms again. Piled up or not, a band of that size needs about 110 MB for each further
million notes, and 12 MB for each further hundred formations. To measure the pile on Linux, run:

    cargo test --release --manifest-path hosts/rust/Cargo.toml --test memory -- --ignored --nocapture
