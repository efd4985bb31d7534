use stet_band::*;

fn at(x: f64, y: f64) -> Point {
    Point { x, y }
}

fn main() -> Result<(), Box<dyn std::error::Error>> {
    let band = [
        Performer::with_defaults("trumpets".into(), Instrument::Trumpet),
        Performer::with_defaults("drums".into(), Instrument::Snare),
        Performer::with_defaults("drums".into(), Instrument::Snare),
    ];

    // The drums trade places, and then the trumpet backs up three yards in two counts.
    let formations = [
        Formation::with_defaults(0, vec![at(0.0, 42.0), at(-1.5, 5.0), at(1.5, 5.0)]),
        Formation::with_defaults(6, vec![at(0.0, 42.0), at(1.5, 5.0), at(-1.5, 5.0)]),
        Formation::with_defaults(8, vec![at(0.0, 45.0), at(1.5, 5.0), at(-1.5, 5.0)]),
    ];
    let show = Show::new(&band, &formations, &[TempoChange::with_defaults(0, 120.0)])?;

    // All three play on count 8, when the trumpet is forty yards behind the drums.
    let notes = [0, 1, 2].map(|performer| Note { performer, count: 8.0 });
    let seat = Listener::with_defaults(at(0.0, -20.0), 8.0);

    for entry in show.troublesome_counts(&notes, &seat, &Tolerances::with_defaults())? {
        println!("count {}: {:.3?}", entry.count, entry.troubles);
    }
    for delay in &show.chords(&notes, &seat)?[0].sections {
        println!("{}: {:.0} ms late", delay.section, delay.latest * 1000.0);
    }
    Ok(())
}
