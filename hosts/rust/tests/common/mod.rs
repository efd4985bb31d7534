//! Short ways for the tests to write a show.

#![allow(dead_code)] // Each test file is a crate of its own, and uses only some of these.

use stet_band::{stet::Error, *};

pub fn at(x: f64, y: f64) -> Point {
    Point { x, y }
}

pub fn points(pairs: &[(f64, f64)]) -> Vec<Point> {
    pairs.iter().map(|&(x, y)| at(x, y)).collect()
}

pub fn apart(a: Point, b: Point) -> f64 {
    (a.x - b.x).hypot(a.y - b.y)
}

pub fn formation(count: i64, spots: &[(f64, f64)]) -> Formation {
    Formation::with_defaults(count, points(spots))
}

/// A route on which performer 0 leads the others, in the order of their numbers.
pub fn file_of(size: usize, via: Vec<Point>, shape: Shape) -> Route {
    Route { followers: (1..size).collect(), ..Route::with_defaults(0, via, shape) }
}

pub fn section(name: &str, instrument: Instrument, size: usize) -> Vec<Performer> {
    vec![Performer::with_defaults(name.into(), instrument); size]
}

pub fn trumpets(size: usize) -> Vec<Performer> {
    section("trumpets", Instrument::Trumpet, size)
}

pub fn steady(per_minute: f64) -> [TempoChange; 1] {
    [TempoChange::with_defaults(0, per_minute)]
}

/// A show of trumpets, in one section, at tempo 120.
pub fn trumpet_show(formations: &[Formation]) -> Result<Show, Error<Problem>> {
    Show::new(&trumpets(formations[0].spots.len()), formations, &steady(120.0))
}

/// Formations, `counts_apart` from each other, that keep everyone on one spot until `last_count`.
pub fn pile(size: usize, last_count: i64, counts_apart: usize) -> Vec<Formation> {
    let spots = vec![(0.0, 0.0); size];
    (0..=last_count).step_by(counts_apart).map(|count| formation(count, &spots)).collect()
}

/// A note from everyone on each of the first `halves` half counts, given a part at a time.
pub fn parts(size: usize, halves: i64) -> Vec<Note> {
    let part =
        |performer| (0..halves).map(move |half| Note { performer, count: half as f64 / 2.0 });
    (0..size).flat_map(part).collect()
}

/// A seat that's `yards` in front of the origin.
pub fn seat_in_front(yards: f64, height: f64) -> Listener {
    Listener::with_defaults(at(0.0, -yards), height)
}
