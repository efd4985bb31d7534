//! Rehearses a short show, and prints what its arranger would want to know.
//!
//! x is yards from the 50, and y is yards behind the front sideline.

use std::error::Error;
use stet_band::*;

fn at(x: f64, y: f64) -> Point {
    Point { x, y }
}

fn line(first: Point, step: Point, size: usize) -> Vec<Point> {
    (0..size).map(|i| at(first.x + step.x * i as f64, first.y + step.y * i as f64)).collect()
}

/// Six trumpets, four snares and two sousaphones.
fn band() -> Vec<Performer> {
    [
        ("trumpets", Instrument::Trumpet, 6),
        ("drums", Instrument::Snare, 4),
        ("tubas", Instrument::Sousaphone, 2),
    ]
    .into_iter()
    .flat_map(|(name, instrument, size)| {
        vec![Performer::with_defaults(name.into(), instrument); size]
    })
    .collect()
}

fn formations() -> Vec<Formation> {
    let (across, back) = (at(-2.0, 0.0), at(0.0, 2.0));
    let drums_at = |y| line(at(3.0, y), across, 4);
    let (left, right) = (at(-4.0, 20.0), at(4.0, 20.0));
    let opening = [line(at(5.0, 45.0), across, 6), drums_at(5.0), vec![left, right]];

    // The trumpets follow their leader around a corner. The tubas trade places, head on.
    let turned = [line(at(8.0, 28.0), back, 6), drums_at(12.0), vec![right, left]];
    let follow = Route {
        leader: 0,
        followers: vec![1, 2, 3, 4, 5],
        via: vec![at(8.0, 45.0)],
        shape: Shape::Straight,
        inside: vec![],
    };

    // Everyone closes in. One tuba swings out on a curve that's too long for the counts.
    let closer =
        [line(at(8.0, 16.0), back, 6), drums_at(17.0), vec![at(4.0, 22.0), at(-4.0, 25.0)]];
    let swing = Route::with_defaults(11, vec![at(-10.5, 22.5)], Shape::Curved);

    vec![
        Formation::with_defaults(0, opening.concat()),
        Formation { count: 32, spots: turned.concat(), routes: vec![follow], waits: vec![] },
        Formation { count: 48, spots: closer.concat(), routes: vec![swing], waits: vec![] },
    ]
}

const CENTER_SNARE: usize = 7;

/// Asks how to line the opening chord up with the center snare, and tries what's advised.
fn mend_opening(show: &Show, notes: &[Note], seat: &Listener) -> Result<(), Box<dyn Error>> {
    println!("\nto mend the chord on count 0:");
    let mut cues = vec![];
    for advice in show.advice(notes, 0.0, 0.0, &[seat.clone()], CENTER_SNARE)? {
        let (section, lead) = (advice.section, advice.earlier_by);
        println!("  {section:<9}play {:3.0} ms earlier", lead * 1000.0);
        for (performer, player) in band().iter().enumerate() {
            if player.section == section && performer != CENTER_SNARE {
                cues.push(Cue { performer, count: 0, follows: Timekeeper::Conductor, lead });
            }
        }
    }

    let spread = show.with_cues(&cues)?.chords(notes, seat)?[0].spread * 1000.0;
    println!("with those cues, it's spread over {spread:.1} ms");
    Ok(())
}

fn main() -> Result<(), Box<dyn Error>> {
    let band = band();
    let tempos = [
        TempoChange::with_defaults(0, 132.0),
        TempoChange::with_defaults(32, 132.0),
        TempoChange { count: 48, per_minute: 88.0, is_gradual: true },
    ];
    let show = Show::new(&band, &formations(), &tempos)?;

    // The whole band plays a chord in each formation.
    let notes: Vec<Note> = [0.0, 32.0, 48.0]
        .into_iter()
        .flat_map(|count| (0..band.len()).map(move |performer| Note { performer, count }))
        .collect();
    let seat = Listener::with_defaults(at(0.0, -20.0), 8.0);

    for chord in show.chords(&notes, &seat)? {
        let (played, spread) = (show.seconds_at(chord.count)?, chord.spread * 1000.0);
        println!("count {} ({played:.1} s): the chord is spread over {spread:.0} ms", chord.count);
        for delay in chord.sections {
            let (earliest, latest) = (delay.earliest * 1000.0, delay.latest * 1000.0);
            println!("  {:<9}{earliest:3.0} to {latest:3.0} ms late", delay.section);
        }
    }

    println!("\ntroublesome counts:");
    let name = |who: usize| format!("{} #{who}", band[who].section);
    for entry in show.troublesome_counts(&notes, &seat, &Tolerances::with_defaults())? {
        for trouble in entry.troubles {
            let what = match trouble {
                Trouble::LongStride { performer } => format!("{} oversteps", name(performer)),
                Trouble::NearCollision { first, second } => {
                    format!("{} is too close to {}", name(first), name(second))
                }
                Trouble::MoreNearCollisions { left_out } => {
                    format!("close pairs that aren't listed: {left_out}")
                }
                Trouble::RaggedChord { .. } => "the chord doesn't land together".into(),
            };
            println!("{:4}  {what}", entry.count);
        }
    }

    mend_opening(&show, &notes, &seat)
}
