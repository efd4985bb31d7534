//! Runs a show that's larger than any high school's: 400 performers, 1,600 counts and a note from
//! everyone on each half count. Add `--nocapture` to see the times.

mod common;

use common::*;
use std::time::{Duration, Instant};
use stet_band::*;

const SIDE: usize = 20;
const MOVES: i64 = 100;
const COUNTS_PER_MOVE: i64 = 16;

/// A performer's spot in a block that's been turned about its center.
fn spot(who: usize, angle: f64) -> Point {
    let [x, y] = [who % SIDE, who / SIDE].map(|place| 2.0 * place as f64 - 19.0);
    at(x * angle.cos() - y * angle.sin(), x * angle.sin() + y * angle.cos())
}

/// The block keeps turning, with everyone on a curve of their own.
fn formation(index: i64) -> Formation {
    let angle = 0.4 * index as f64;
    let everyone = 0..SIDE * SIDE;
    let curve = |who| Route::with_defaults(who, vec![spot(who, angle - 0.2)], Shape::Curved);
    Formation {
        count: index * COUNTS_PER_MOVE,
        spots: everyone.clone().map(|who| spot(who, angle)).collect(),
        routes: if index == 0 { vec![] } else { everyone.map(curve).collect() },
        waits: vec![],
    }
}

fn timed<T>(name: &str, work: impl FnOnce() -> T) -> T {
    let start = Instant::now();
    let result = work();
    println!("{name}: {:?}", start.elapsed());
    result
}

#[test]
fn a_large_show_is_checked_in_full() {
    let mut band = trumpets(SIDE * SIDE);
    band[0].instrument = Instrument::FrontEnsemble;
    let formations: Vec<Formation> = (0..=MOVES).map(formation).collect();
    let tempos = steady(144.0);
    let counts = (MOVES * COUNTS_PER_MOVE) as usize;
    let notes: Vec<Note> = (0..2 * counts)
        .flat_map(|half| {
            (0..band.len()).map(move |performer| Note { performer, count: half as f64 / 2.0 })
        })
        .collect();
    let seat = seat_in_front(50.0, 10.0);

    let show = timed("new", || Show::new(&band, &formations, &tempos).unwrap());
    assert_eq!(timed("positions", || show.positions(801.5).unwrap()).len(), band.len());

    // Only the performer who can't move at all oversteps.
    let strides = timed("long_strides", || show.long_strides().unwrap());
    assert!(strides.len() == counts && strides.iter().all(|stride| stride.performer == 0));

    // Neighbors are two yards apart throughout.
    assert_eq!(timed("near_collisions", || show.near_collisions(1.9).unwrap()), []);
    assert_eq!(show.near_collisions(2.1).unwrap().len(), 2 * SIDE * (SIDE - 1));

    assert_eq!(timed("chords", || show.chords(&notes, &seat).unwrap()).len(), 2 * counts);
    let tolerances = Tolerances::with_defaults();
    let troubles = timed("troublesome_counts", || {
        show.troublesome_counts(&notes, &seat, &tolerances).unwrap()
    });
    assert_eq!(troubles.len(), counts + 1);
}

#[test]
fn the_whole_band_can_wait_in_every_move() {
    let size = SIDE * SIDE;

    // The block marches ten yards out and back, with each column a count later than the last.
    let wait = |performer| Wait { performer, counts: (performer % SIDE % 8) as i64 };
    let formations: Vec<Formation> = (0..=MOVES)
        .map(|index| {
            let moved = |home: Point| Point { y: home.y + 10.0 * (index % 2) as f64, ..home };
            let spots = (0..size).map(|who| moved(spot(who, 0.0))).collect();
            let waits = if index == 0 { vec![] } else { (0..size).map(wait).collect() };
            Formation { waits, ..Formation::with_defaults(index * COUNTS_PER_MOVE, spots) }
        })
        .collect();
    let show = timed("new, with waits", || trumpet_show(&formations).unwrap());

    // Two columns wait seven counts, which leaves them nine for ten yards.
    let strides = timed("long_strides, with waits", || show.long_strides().unwrap());
    assert_eq!(strides.len(), 2 * SIDE * 9 * MOVES as usize);
    assert!(strides.iter().all(|stride| wait(stride.performer).counts == 7));
    assert_eq!(timed("near_collisions, with waits", || show.near_collisions(1.9).unwrap()), []);
}

#[test]
fn the_whole_band_can_follow_one_leader_around_a_circle() {
    let size = SIDE * SIDE;
    let on_circle = |place: usize| {
        let angle = place as f64 / 100.0;
        at(150.0 * angle.cos(), 150.0 * angle.sin())
    };
    let spots = |moved: usize| (0..size).rev().map(|place| on_circle(place + moved)).collect();
    let via = (size..size + 499).map(on_circle).collect();
    let file = file_of(size, via, Shape::Curved);
    let mut formations = [
        Formation::with_defaults(0, spots(0)),
        Formation { count: 1000, spots: spots(500), routes: vec![file], waits: vec![] },
    ];
    let band = section("tubas", Instrument::Sousaphone, size);

    let tempos = steady(120.0);
    let show = timed("new, in one file", || Show::new(&band, &formations, &tempos).unwrap());
    assert_eq!(show.long_strides().unwrap(), []);
    assert_eq!(show.near_collisions(1.4).unwrap(), []);
    for (here, expected) in show.positions(500.0).unwrap().iter().zip::<Vec<Point>>(spots(250)) {
        assert!(apart(*here, expected) < 0.01);
    }

    // They can also step off a count apart.
    formations[1].waits =
        (0..size).map(|performer| Wait { performer, counts: performer as i64 }).collect();
    let ripple =
        timed("new, in one file with waits", || Show::new(&band, &formations, &tempos).unwrap());
    assert_eq!(ripple.near_collisions(1.4).unwrap(), []);
}

#[test]
fn a_band_that_is_piled_on_one_spot_gets_a_small_answer() {
    let size = SIDE * SIDE;
    let formations = pile(size, MOVES * COUNTS_PER_MOVE, COUNTS_PER_MOVE as usize);
    let show = trumpet_show(&formations).unwrap();
    let seat = seat_in_front(50.0, 10.0);

    let listed = timed("troublesome_counts, in one pile", || {
        show.troublesome_counts(&[], &seat, &Tolerances::with_defaults()).unwrap()
    });
    assert_eq!(listed.len() as i64, MOVES * COUNTS_PER_MOVE + 1);
    let left_out = (size * (size - 1) / 2 - 100) as i64;
    for entry in listed {
        assert_eq!(entry.troubles[100..], [Trouble::MoreNearCollisions { left_out }]);
    }
}

#[test]
fn the_whole_band_can_listen_back_along_one_chain() {
    let (size, counts) = (SIDE * SIDE, MOVES * COUNTS_PER_MOVE);
    let file: Vec<Point> = (0..size).map(|who| at(0.0, who as f64)).collect();
    let formations = [0, counts].map(|count| Formation::with_defaults(count, file.clone()));
    let plain = trumpet_show(&formations).unwrap();
    let cues: Vec<Cue> = (1..size)
        .map(|next| Cue::with_defaults(next - 1, 0, Timekeeper::Performer(next)))
        .collect();
    let show = timed("with_cues", || plain.with_cues(&cues).unwrap());

    // The notes come a part at a time, so no two in a row share a count.
    let notes = parts(size, 2 * counts);
    let seat = seat_in_front(20.0, 0.0);

    let chords = show.chords(&notes, &seat).unwrap();
    assert!(chords.len() as i64 == 2 * counts && chords.iter().all(|chord| chord.spread < 1e-6));

    let start = Instant::now();
    let troubles = timed("troublesome_counts, in one chain", || {
        show.troublesome_counts(&notes, &seat, &Tolerances::with_defaults()).unwrap()
    });
    assert!(start.elapsed() < Duration::from_secs(3));
    assert_eq!(troubles, []);

    let advice = timed("advice", || show.advice(&notes, 0.0, counts as f64, &[seat], 0).unwrap());
    assert!(advice.len() == 1 && -1e-6 < advice[0].least && advice[0].greatest < 1e-6);
}
