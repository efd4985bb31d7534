# Marching Band in Motion

A library for a drill editor written in Rust. It marches a band between formations on musical counts,
flags strides that are too long and performers who come too close, and works out how late each section
sounds in the stands and how to mend that. The editor keeps the notation and the playback.

## Try it
Build the crate, and then run the demo in hosts/rust, which rehearses a short show:

    stet build --lib rust band.stet -o dist/rust
    cargo run --manifest-path hosts/rust/Cargo.toml

To ship it, write `release` in place of `build`. In your own program, add
`stet_band = { path = "…/dist/rust" }` to the dependencies:

```rust
use stet_band::*;

fn main() -> Result<(), Box<dyn std::error::Error>> {
    let at = |x, y| Point { x, y };
    let band = [
        Performer::with_defaults("trumpets".into(), Instrument::Trumpet),
        Performer::with_defaults("drums".into(), Instrument::Snare),
    ];
    let formations = [
        Formation::with_defaults(0, vec![at(0.0, 35.0), at(0.0, 5.0)]),
        Formation::with_defaults(16, vec![at(0.0, 45.0), at(0.0, 5.0)]),
    ];
    let show = Show::new(&band, &formations, &[TempoChange::with_defaults(0, 120.0)])?;

    // On count 16, the trumpet is forty yards behind the drum.
    let notes = [0, 1].map(|performer| Note { performer, count: 16.0 });
    let seat = Listener::with_defaults(at(0.0, -20.0), 8.0);
    for delay in &show.chords(&notes, &seat)?[0].sections {
        println!("{}: {:.0} ms late", delay.section, delay.latest * 1000.0); // drums 0, trumpets 105
    }
    Ok(())
}
```

## Calls
Distances are in yards and times in seconds. A performer is an index into the band. A show opens on
count 0, and count 4.5 is halfway from 4 to 5.

| Call | Returns |
|-|-|
| `Show::new` | A checked show, or the `Problem` with it. Make a new one after each edit |
| `with_cues` | The same show with those cues in place of any that it had, or the `Problem` with them |
| `positions`, `positions_at_seconds` | Where everyone is |
| `seconds_at`, `count_at` | A count's time and a time's count, through sudden and gradual tempo changes |
| `long_strides` | Each step that's too long, with its length and the limit |
| `near_collisions` | Each run of counts on which a pair is too close, with when they're nearest and how near |
| `arrivals` | When each note is played and heard |
| `chords` | The spread of the notes that begin together, and how late each section is |
| `advice` | How much earlier each section should play in a passage, to line up with one performer |
| `troublesome_counts` | Long strides, near collisions and ragged chords, count by count |
| `path_through` | The line that a route is marched on, for drawing it |

**Routes.** Everyone goes straight to their next spot at an even pace, unless that formation has a
`Route` for them. A route passes through its `via` points, with sharp corners or in a smooth curve.
Give it `followers` for follow-the-leader. The shared path then runs from the last follower, through
those in front and any `inside` points between them, and through `via`, to the leader's next spot. Each
follower's next spot may be at most a quarter step (5⅝ inches) from that path, on either side. So take
those spots from `path_through`, or add them to the route: to `via` if they lie beyond the leader's start,
and otherwise to `inside`. The leader would turn back for one of those in `via`.

**A corner across two moves.** Nothing is remembered from the move before. So if a formation catches a
file partway around a corner, give the corner again in the next route's `inside`, in front of the first
follower who hasn't reached it. Otherwise the path cuts directly from them to the one in front.

```rust
let file = Route { followers: vec![1, 2], ..Route::with_defaults(0, vec![], Shape::Straight) };
let formations = [
    Formation::with_defaults(0, vec![at(-2.0, 0.0), at(-6.0, 0.0), at(-10.0, 0.0)]),
    Formation {
        count: 8,
        spots: vec![at(0.0, 2.0), at(-2.0, 0.0), at(-6.0, 0.0)],
        // As this move begins, the corner is ahead of the leader.
        routes: vec![Route { via: vec![at(0.0, 0.0)], ..file.clone() }],
        waits: vec![],
    },
    Formation {
        count: 24,
        spots: vec![at(0.0, 10.0), at(0.0, 6.0), at(0.0, 2.0)],
        // As this one begins, it's between performer 1 and the leader.
        routes: vec![Route { inside: vec![InsidePoint { in_front_of: 1, point: at(0.0, 0.0) }], ..file }],
        waits: vec![],
    },
];
```

A follower may have any number of points, listed in the order that they're marched. To draw a route, give
`path_through` its shape and these points:
1. For each follower, from the last to the first, their spot in the formation before, and then the
   `inside` points in front of them.
2. The leader's spot in the formation before, then `via`, and then the leader's next spot.

For the second move above, that's (-6, 0), (-2, 0), (0, 0), (0, 2) and (0, 10).

**A curve across two moves.** Don't give a curve's points again as you would a corner. Its shape depends on
all of them, including where the file stands, so each move would get a different curve and stray or be
refused. Draw the whole curve once with `path_through`, and give each move a `Shape::Straight` route with
the corners of that line: those within the file in `inside`, and those that the leader passes in `via`.

```rust
fn apart(a: Point, b: Point) -> f64 {
    (a.x - b.x).hypot(a.y - b.y)
}

/// The route along `line` for a file that stands on it, and whose leader goes to `goal`.
fn along(line: &[Point], file: &[Point], goal: Point) -> Route {
    let next_corner = |spot| {
        let is_between = |a, b| apart(a, spot) + apart(spot, b) <= apart(a, b) + 1e-9;
        (1..line.len()).find(|&i| is_between(line[i - 1], line[i])).expect("it's on the line")
    };
    let corners = |from, to| &line[next_corner(from)..next_corner(to)];
    let mut route = Route::with_defaults(0, corners(file[0], goal).to_vec(), Shape::Straight);
    for who in 1..file.len() {
        route.followers.push(who);
        for &point in corners(file[who], file[who - 1]) {
            route.inside.push(InsidePoint { in_front_of: who, point });
        }
    }
    route
}
```

That's for a file numbered from 0, on a curve that doesn't cross itself. Take the spots from the line,
without rounding them. Here the show `whole` marches a file from `start` to `end` on one curve in 64 counts,
and a formation is added on count 30:

```rust
let mut points: Vec<Point> = start.iter().rev().copied().collect();
points.extend([at(10.0, 6.0), at(20.0, 0.0), end[0]]);
let line = path_through(&points, Shape::Curved)?;
let caught = whole.positions(30.0)?;
let (first, second) = (along(&line, &start, caught[0]), along(&line, &caught, end[0]));
let formations = [
    Formation::with_defaults(0, start),
    Formation { routes: vec![first], ..Formation::with_defaults(30, caught) },
    Formation { routes: vec![second], ..Formation::with_defaults(64, end) },
];
```

**Two things to watch for.**
- Where a path comes within a quarter step of a follower's spot twice, they stop on the last pass that's
  behind the one in front, even if an earlier one is nearer. A pass ends only where the path is more than
  a step (22½ inches) from the spot, beyond rounding. Within one pass, they stop where the path is nearest,
  or at the later of two places that are as near.

  So a follower whose spot is up to a step before a hairpin stops there, unless the way back is as near.
  One whose spot is any further from it goes around, if the way back comes within a quarter step. That
  can happen in a turn of under 165° when the spot is a little off the path, and in a loop of any size. It
  can send them further than you meant, with longer strides and a smaller gap to the one in front. Check
  their positions there, and leave someone who's meant to hold off a route that comes back by their spot.
- Two points of a curve only count as one if they're within a millionth of a yard. A double click can
  leave two that are a little further apart, which puts a tight bend in the curve and can move it by a
  yard or more. Have the editor drop the second.

**Waits.** Everyone steps off as a move begins, unless the formation that it leads to has a `Wait` for
them. They then stand on their old spot for that many counts, and march the same line at an even pace in
the counts that are left. It's for that performer and that move alone, on a route or off one. Here a line
ripples off two counts apart, and arrives together:

```rust
let band = vec![Performer::with_defaults("trumpets".into(), Instrument::Trumpet); 4];
let line = |y| [0.0, 2.0, 4.0, 6.0].map(|x| at(x, y)).to_vec();
let waits = [(1, 2), (2, 4), (3, 6)].map(|(performer, counts)| Wait { performer, counts }).to_vec();
let formations = [
    Formation::with_defaults(0, line(0.0)),
    Formation { waits, ..Formation::with_defaults(16, line(10.0)) },
];
let show = Show::new(&band, &formations, &[TempoChange::with_defaults(0, 120.0)])?;
for place in show.positions(8.0)? {
    println!("{:.2}", place.y); // 5.00, 4.29, 3.33, 2.00
}
```

`Show::new` refuses a wait with `BadWait`, which names the formation and the performer, if it's negative,
leaves no count to march in, is for someone who isn't in the band, is a performer's second in that
formation, or is in the opening formation.

Followers still have to keep their order, and they don't wait just because the one in front does. If
waits would have a follower draw level with that performer or pass them, the show is refused with
`BadRoute` and that follower's `OutOfOrder`. Give the follower a wait too.

**Chords.** Parts may round a count differently. Taken in order of count, a note joins the chord of the
note just before it if it's at most a thousandth of a count later. Exactly a thousandth is within it, on any
count. So notes on 16, 16.0008 and 16.0016 are one chord, and two without the middle one. A chord's count
is its earliest note's.

A note also takes a cue that's up to a thousandth after it, and is in a passage if it's within a thousandth
of either end. A ragged chord is listed under the whole count that it's in, or under the next if its count
is within a thousandth of that. Notes are timed and placed by their counts as written.

**Cues.** Everyone plays on the conductor's count until a `Cue` says otherwise. It names a performer, a
whole count, whom they follow, and a lead from -1 to 1 seconds, and holds until that performer's next.
Their beat is the conductor's time, or the moment when the beat of the one they follow reaches them as
sound, less their lead. Chains may be of any length, and whoever is followed needn't play. Distances
are from where people stand on the written count, and notes still form chords by written count.

A new lead may play a performer's notes out of order, which isn't flagged. At tempo 120, with a lead of
0.15 s from count 16, their note on 15.75 is played at 7.875 s and the one on 16 at 7.85 s.

`with_cues` refuses a cue, by its index, if it names someone who isn't in the band, has a count or lead
out of range, or is a performer's second on that count. It also refuses cues that ever have someone
following themselves, directly or around a circle, with the first such count and the lowest performer
who's then in a circle.

**Advice.** `advice` takes notes, a passage's first and last counts, one or more seats, and an anchor to
line up with. A note's lateness is when it's heard, less when the anchor's beat for its count would be.
Each section gets its `least` and `greatest` lateness over those notes and seats, leaving out the
anchor's own, and their midpoint, `earlier_by`. Here the pit is ten yards in front of the drums, and
the trumpets forty behind them:

```rust
let band = [
    Performer::with_defaults("drums".into(), Instrument::Snare),
    Performer::with_defaults("trumpets".into(), Instrument::Trumpet),
    Performer::with_defaults("pit".into(), Instrument::FrontEnsemble),
];
let block = Formation::with_defaults(0, vec![at(0.0, 10.0), at(0.0, 50.0), at(0.0, 0.0)]);
let show = Show::new(&band, &[block], &[TempoChange::with_defaults(0, 120.0)])?;
let notes = [0, 1, 2].map(|performer| Note { performer, count: 16.0 });
let seats = [Listener::with_defaults(at(0.0, -20.0), 0.0)];
println!("{:.3}", show.chords(&notes, &seats[0])?[0].spread); // 0.133, which is ragged

let advice = show.advice(&notes, 16.0, 16.0, &seats, 0)?;
for each in &advice {
    println!("{}: {:.3}", each.section, each.earlier_by); // trumpets 0.107, pit -0.027
}

// The trumpets play ahead of the conductor, and the pit listens back to the drums.
let mended = show.with_cues(&[
    Cue { performer: 1, count: 0, follows: Timekeeper::Conductor, lead: advice[0].earlier_by },
    Cue::with_defaults(2, 0, Timekeeper::Performer(0)),
])?;
println!("{:.3}", mended.chords(&notes, &seats[0])?[0].spread); // 0.000
```

`earlier_by` is measured from how the section plays now, so add it to any lead that they already have.
A lead also moves everyone who follows that performer, so give it only to the head of a chain, and
ask again afterward.

**Crowded counts.** A troublesome count lists its long strides, then its close pairs, and then its ragged
chords. It only lists the first 100 pairs that are close on it, in the order of `near_collisions`. If
there are more, `Trouble::MoreNearCollisions { left_out }` comes right after them and says how many.
Nothing else is ever left out, and `near_collisions` lists every pair.

**Defaults.** Each instrument has a longest stride (src/roster.stet), which a performer's
`longest_stride` replaces. `Tolerances` allows performers to be one yard apart, and a chord to be
spread over 50 ms. The air is at 20 °C.

**Size.** For 400 performers on curves, 1,600 counts and 1.3 million notes, `Show::new` took about
30 ms and `troublesome_counts` 0.4 s. With all 400 piled on one spot it took about 5 s, and the whole
program peaked at 28 MB, or 110 MB with those notes. While it works, it holds each run that
`near_collisions` finds, so a pile that scattered and formed again 50 times took 256 MB.

With all 400 in one chain of cues, `troublesome_counts` took 0.3 s, and `advice` on the whole show
0.3 s a seat. Piled up, with the notes given a part at a time, they peaked at 156 MB. Notes share the
work on a chain if their counts are exactly equal, so it took 7 s when no two were. `with_cues` looks at
the whole band on each count that has a cue. That took 0.1 s for 1,600 such counts, and 15 s for a million.

With all 400 waiting in one file, through a move of a million counts, `Show::new` took 4 ms and
`troublesome_counts` 42 s.

**Memory.** Finding the troublesome counts peaks at under 200 MB for 400 performers who stay piled up for
1,600 counts, with formations at least eight counts apart and up to 1.3 million notes. At those limits the
whole program took about 170 MB. More of either costs more, and nearly as much in a band that isn't piled:

| More | Costs about | For example |
|-|-|-|
| Notes | 110 MB a million | 300 MB with four notes a count from everyone, and a formation every 16 counts |
| Formations | 12 MB a hundred | 225 MB with one on every count and no notes, or 340 MB with 1.3 million |

The promise is for a pile that has no routes, and plays its notes together in up to 20 sections. At the same
limits, it took 226 MB with everyone on a curve of their own in every move, 205 MB with a section for each
performer, and 278 MB when every note was a chord of its own. To measure the pile on Linux, run:

    cargo test --release --manifest-path hosts/rust/Cargo.toml --test memory -- --ignored --nocapture

## What's proved
The claims are in band.stet and beside the code in src/, and the longer arguments are in src/proofs.
They're about the answers and refusals that calls give, and don't rule out the errors under "What's checked
as it runs". Those marked † are for shows with no path of over a million yards or a million corners.
A longer path is accepted, but they don't cover it.

**Accepting a show.** A show keeps the performers, formations and tempos that it was given. It's
refused if its formations or tempos don't open on count 0 or are out of order, or if a formation doesn't
have just one spot, in range, for each performer. It's refused for each of the five kinds of bad wait
above. A show with no routes is refused for nothing else, as long as its numbers are in range.
- That good routes are accepted, and which reason a refusal gives, are only tested.

**Reaching spots.** On a formation's count, `positions` returns exactly the written spots. Someone who
waits is exactly on their old spot until they step off, and then marches the same line as they would
have, in the counts that are left. Everyone else steps off at once. Nobody jumps†: between any two moments
of a move, they go no further than an even pace would take them, to within 0.02 yards on each axis.
After the last formation they stand still. `positions_at_seconds` gives the same places, for the count
that `count_at` gives.
- That someone with no route goes straight is only tested.

**A route's points.** A route's path goes through all of its points, to within a millionth of a yard and
a rounding error, in the order that's given above for `path_through`. Each performer starts at their own
place in that order.
A show is refused if a route has a point that's out of range, or one for someone who isn't among its
followers.
- That performers keep to the path is only tested: that the leader marches all of it, through each `via`
  point, and that followers stay within a quarter step of it.
- So is the path's shape between its points, and that it's the line that `path_through` draws.

**Tempo.** Each count is timed from the last change on or before it, and each change takes over at the
time that the one before it ends. If all the changes are sudden, playback in seconds has everyone
exactly on their spot when its count is due.
- In a show with a gradual change, being on the spot when it's due is only tested. In any show, so are
  how many seconds a count lasts, and what `count_at` gives between two whole counts.

**Followers.** Each follower has the same path as the performer in front, and is behind them on it at
every moment†, whoever waits. A follower whose next spot is just off the path drifts to it during the
move. Measured in each direction that the path heads there, that drift never takes them past the one in
front†, or backward by more than a millionth of a yard.
- Finding those directions is only tested. So are which pass of their spot a follower stops on, and that
  waits which keep a file in order are accepted.

**Strides.** `long_strides` lists every step that's more than a millionth of a yard over its
performer's limit, and none that's within the limit. A step is measured around each corner that it turns.
Its ends are within 0.005 yards, on each axis, of the performer's positions on its two counts†.
- Each instrument's limit is only tested, against a second table in inches.

**Near collisions.** On each count, the library finds how near each pair come. It only skips those who
have a lane wider than the clearance between their whole steps†. A pair is listed on each count where
that distance is more than a millionth of a yard inside the clearance†, and on no other.
- Finding that distance is only tested. So it isn't proved that every near collision is caught, on a count
  or between two.
- The time and distance that are reported are only tested too, as is listing each run of counts once.

**Accepting cues.** Cues are accepted if, and only if, they name members of the band, are in range, give
nobody two on one count, and leave everyone's beat on every count leading back to the conductor. They
change no position, stride or near collision.
- Which cue, count and performer a refusal names is only tested.

**Beats.** Each note is played at the conductor's time for its count, less every lead along its chain,
plus the time that sound takes over each link. The chain is made of each performer's latest cue. With no
cues, each note is played exactly on its count. Someone with no lead never plays before the beat of the
one they follow.
- That they're never *heard* before it, from any seat, is only tested.

**Advice.** It fails for just the reasons that `arrivals` would, or for no seat, an anchor who isn't in
the band or a passage that ends before it begins. It lists just the sections with notes in the passage
other than the anchor's, once each and in the order of their first performers. No such note is outside
its section's range from any seat, each end of the range is some such note's lateness, and `earlier_by`
is halfway between them.
- That those figures are finite is only tested.

**Sound.** Each note is heard as long after it's played as sound takes from where its player stands on
its written count.
Each note is in just one chord, and two that are within a thousandth of a count are in the same one,
whatever other notes there are. A new chord begins after each gap that's wider, beyond rounding, and its
count is its earliest note's.
Its spread runs exactly from the first of its notes that's heard to the last, and each is within its own
section's delay. These calls fail only for a note with no performer or a listener who's out of range.
- The proof about spreads and delays takes the arrival times to be finite, which is only tested. So are the
  speed of sound, the order of sections, and that a section's delay is no wider than its notes.

**Troublesome counts.** Of what `long_strides`, `near_collisions` and `chords` find, a count lists exactly
this, in this order: all its long strides, its first 100 near collisions, how many more it has if there
are any, and all its ragged chords. The pairs that are listed and the number left out add up to the near
collisions on that count.
A chord is ragged if its spread is more than a millionth of a second over the tolerance. The counts are
in order, with none repeated or empty.
- That `near_collisions` never has a pair twice on one count is only tested. Memory is only measured.

## How the rest is tested
- Generated shows have up to 16 performers, in several files or one long one, with and without points
  inside them. Their strides and near collisions are compared with positions taken 200 times a count.
  Some performers wait, and the positions are compared with those of the same show without waits.
- Generated straight files with any waits have to be refused just when a slow model, which looks at
  every count, has a follower level with the one in front or past them.
- Generated files of up to nine are packed tighter than their drifts, on a line and around a corner.
  Those that are accepted have to keep their order, and those that are refused have to deserve it.
- Files whose spots are taken from their own path have to be accepted, however it crosses itself, and
  to keep their intervals in any turn of up to 165°.
- A file of sixteen is caught partway around a right angle in 464 ways, and has to keep to it. Generated
  files with any number of points inside them have to march the line through those points.
- Drills that are exactly at a limit of a route, and generated ones on a grid, are moved up to 9,900 yards
  and turned. They have to be refused or marched the same in every place, which isn't proved.
- Generated notes have their chords, cues and passages compared with a model that counts in whole ticks, on
  any count up to a million.
- Generated tempos are compared with a sum of a thousand parts a count, and arrivals with a second
  formula, out to the ends of every range.
- Generated shows of six have their circles, arrivals and advice compared with a slow model
  (tests/helpers/sextets.tests). Circles are also checked in all 7,776 ways that five can follow each other.
- test/hosts.sh calls the built crate from Rust, with up to 400 performers. It splits a curve on each of
  63 counts with `along`, and the file has to march just as it did in one move.

## What's checked as it runs
The ranges of numbers are checked on each call, and `Show::new` checks that each curve stays within
100,000 yards of the origin on each axis. A bug in the library would come back as an error for that
call, since it isn't proved never to panic.

NOTES.md has the rules that must always hold, and the smaller ones.
