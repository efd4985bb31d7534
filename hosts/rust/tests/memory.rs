//! Measures the peak memory that README.md promises. It's alone here to have a process of its own.

mod common;

use common::*;
use stet_band::*;

fn peak_megabytes() -> u64 {
    let status = std::fs::read_to_string("/proc/self/status").unwrap();
    let peak = status.lines().find_map(|line| line.strip_prefix("VmHWM:")).unwrap();
    peak.trim_end_matches("kB").trim().parse::<u64>().unwrap() * 1024 / 1_000_000
}

#[test]
#[ignore = "memory depends on the machine, so it's measured by hand, on Linux"]
fn a_pile_with_a_formation_every_eight_counts_takes_under_200_mb() {
    let formations = pile(400, 1600, 8);
    let show = trumpet_show(&formations).unwrap();
    let (notes, seat) = (parts(400, 3201), seat_in_front(20.0, 0.0));

    let listed = show.troublesome_counts(&notes, &seat, &Tolerances::with_defaults()).unwrap();
    assert_eq!(listed.len(), 1601);
    println!("peaked at {} MB", peak_megabytes());
    assert!(peak_megabytes() < 200);
}
