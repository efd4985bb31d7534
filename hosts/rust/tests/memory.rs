//! Measures the peak memory that README.md promises. It's alone here to have a process of its own.

use stet_band::*;

fn peak_megabytes() -> u64 {
    let status = std::fs::read_to_string("/proc/self/status").unwrap();
    let peak = status.lines().find_map(|line| line.strip_prefix("VmHWM:")).unwrap();
    peak.trim_end_matches("kB").trim().parse::<u64>().unwrap() * 1024 / 1_000_000
}

#[test]
#[ignore = "memory depends on the machine, so it's measured by hand, on Linux"]
fn a_pile_with_a_formation_every_eight_counts_takes_under_200_mb() {
    let band = vec![Performer::with_defaults("trumpets".into(), Instrument::Trumpet); 400];
    let pile = |count| Formation::with_defaults(count, vec![Point { x: 0.0, y: 0.0 }; 400]);
    let formations: Vec<Formation> = (0..=1600).step_by(8).map(pile).collect();
    let show = Show::new(&band, &formations, &[TempoChange::with_defaults(0, 120.0)]).unwrap();
    let part = |performer| (0..=3200).map(move |half| Note { performer, count: half as f64 / 2.0 });
    let notes: Vec<Note> = (0..400).flat_map(part).collect();
    let seat = Listener::with_defaults(Point { x: 0.0, y: -20.0 }, 0.0);

    let listed = show.troublesome_counts(&notes, &seat, &Tolerances::with_defaults()).unwrap();
    assert_eq!(listed.len(), 1601);
    println!("peaked at {} MB", peak_megabytes());
    assert!(peak_megabytes() < 200);
}
