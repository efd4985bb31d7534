# Marching Band in Motion

A library for a drill editor written in Rust. It marches a band between formations on musical counts,
flags strides that are too long and performers who come too close, and works out how late each section
sounds in the stands. The editor keeps the notation and the playback.

## Try it
Build the crate, and then run the demo in hosts/rust, which rehearses a short show:

    stet build --lib rust band.stet -o dist/rust
    cargo run --manifest-path hosts/rust/Cargo.toml

To ship it, write `release` in place of `build`. In your own program, add
`stet_band = { path = "…/dist/rust" }` to the dependencies:

```rust
use stet_band::*;

fn main() -> Result<(), Box<dyn std::error::Error>> {
    let at = |x, y| Point { x, y };
    let band = [
        Performer::with_defaults("trumpets".into(), Instrument::Trumpet),
        Performer::with_defaults("drums".into(), Instrument::Snare),
    ];
    let formations = [
        Formation::with_defaults(0, vec![at(0.0, 35.0), at(0.0, 5.0)]),
        Formation::with_defaults(16, vec![at(0.0, 45.0), at(0.0, 5.0)]),
    ];
    let show = Show::new(&band, &formations, &[TempoChange::with_defaults(0, 120.0)])?;

    // On count 16, the trumpet is forty yards behind the drum.
    let notes = [0, 1].map(|performer| Note { performer, count: 16.0 });
    let seat = Listener::with_defaults(at(0.0, -20.0), 8.0);
    for delay in &show.chords(&notes, &seat)?[0].sections {
        println!("{}: {:.0} ms late", delay.section, delay.latest * 1000.0); // drums 0, trumpets 105
    }
    Ok(())
}
```

## Calls
Distances are in yards and times in seconds. A performer is an index into the band. A show opens on
count 0, and count 4.5 is halfway from 4 to 5.

| Call | Returns |
|-|-|
| `Show::new` | A checked show, or the `Problem` with it. Make a new one after each edit |
| `positions`, `positions_at_seconds` | Where everyone is |
| `seconds_at`, `count_at` | A count's time and a time's count, through sudden and gradual tempo changes |
| `long_strides` | Each step that's too long, with its length and the limit |
| `near_collisions` | Each time that a pair is too close, with when they're nearest and how near |
| `arrivals` | When each note is played and heard |
| `chords` | The spread of the notes that begin together, and how late each section is |
| `troublesome_counts` | Long strides, near collisions and ragged chords, count by count |
| `path_through` | The line that a route is marched on, for drawing it |

**Routes.** Everyone goes straight to their next spot at an even pace, unless that formation has a
`Route` for them. A route passes through its `via` points, with sharp corners or in a smooth curve.
Give it `followers` for follow-the-leader. The shared path then runs from the last follower, through
those in front and through `via`, to the leader's next spot. Each follower's next spot has to be
within a quarter step (5⅝ inches) of that path, so add those spots to `via`, or take them from
`path_through`.

**Defaults.** Each instrument has a longest stride (src/roster.stet), which a performer's
`longest_stride` replaces. `Tolerances` allows performers to be one yard apart, and a chord to be
spread over 50 ms. The air is at 20 °C.

**Size.** For 400 performers on curves, 1,600 counts and 1.3 million notes, `Show::new` took about
30 ms and `troublesome_counts` 0.4 s. That lists every close pair on every count, so a band that's
piled on one spot makes a huge answer. `near_collisions` lists each meeting once.

## What's proved
- A show keeps the formations that it was given, and on a formation's count, `positions` returns
  exactly the written spots. It doesn't depend on the tempo.
- When a move is planned, each follower gets the same path as the performer in front, and starts and
  ends behind them on it, or else the move is refused. Anyone who starts and ends behind is behind at
  every moment between, on a path of up to a million yards. Turning a distance along the path into a
  place on the field is only tested.
- Every step that's measured at more than a millionth of a yard over its performer's limit is flagged,
  and none that's within the limit. Measuring the step and looking up the limit are only tested.

## What's only tested
- That good shows are accepted, that nobody jumps onto a spot, and that playback in seconds reaches
  each spot on time under any tempo.
- Near collisions. The nearest moment is solved for, and not sampled. On generated shows, both they
  and the strides are compared with positions taken 200 times a count.
- Curves, arrival times, chords and the list of troublesome counts.

The ranges of numbers are checked on each call. A bug in the library would come back as an error for
that call, since it isn't proved never to panic. NOTES.md has the open questions and the smaller rules.
