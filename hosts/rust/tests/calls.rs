//! Calls the library as an editor would.

mod common;

use common::*;
use stet_band::{stet::Error, *};

fn show_of(formations: &[Formation]) -> Result<Show, Error<Problem>> {
    let tempos = [
        TempoChange::with_defaults(0, 120.0),
        TempoChange::with_defaults(4, 132.0),
        TempoChange { count: 12, per_minute: 71.0, is_gradual: true },
    ];
    let tubas = section("tubas", Instrument::Sousaphone, formations[0].spots.len());
    Show::new(&tubas, formations, &tempos)
}

#[test]
fn playback_reaches_each_spot_on_its_count() {
    let formations =
        [formation(0, &[(0.0, 0.0)]), formation(7, &[(3.3, 0.1)]), formation(16, &[(0.7, 4.9)])];
    let show = show_of(&formations).unwrap();
    assert_eq!(show.seconds_at(4.0).unwrap(), 2.0);
    assert_eq!(show.count_at(0.25).unwrap(), 0.5);
    for formation in &formations {
        let seconds = show.seconds_at(formation.count as f64).unwrap();
        assert_eq!(show.positions_at_seconds(seconds).unwrap(), formation.spots);
    }
}

#[test]
fn a_refused_show_says_why() {
    let Err(Error::Failed(problem)) = show_of(&[formation(0, &[(f64::NAN, 0.0)])]) else {
        panic!("the show should have been refused");
    };
    assert_eq!(problem, Problem::SpotOutOfRange { formation: 0, performer: 0 });
    assert_eq!(problem.to_string(), "performer 0's spot in formation 0 is out of range");
}

#[test]
fn a_follower_who_would_back_into_the_next_is_refused() {
    let mut last = formation(16, &[(4.0, 0.0), (1.86, 0.0), (1.95, 0.0)]);
    last.routes.push(file_of(3, vec![], Shape::Straight));
    let opening = formation(0, &[(4.0, 0.0), (2.0, 0.0), (0.0, 0.0)]);
    let Err(Error::Failed(problem)) = show_of(&[opening, last]) else {
        panic!("the show should have been refused");
    };
    assert_eq!(
        problem.to_string(),
        "on the way to formation 1, follower 1 would have to go backward or catch the one in front"
    );
}

#[test]
fn a_corner_is_charted_across_two_moves() {
    let corner = at(0.0, 0.0);
    let file = file_of(3, vec![], Shape::Straight);
    let mut formations = [
        formation(0, &[(-2.0, 0.0), (-6.0, 0.0), (-10.0, 0.0)]),
        formation(8, &[(0.0, 2.0), (-2.0, 0.0), (-6.0, 0.0)]),
        formation(24, &[(0.0, 10.0), (0.0, 6.0), (0.0, 2.0)]),
    ];
    formations[1].routes.push(Route { via: vec![corner.clone()], ..file.clone() });
    let inside = vec![InsidePoint { in_front_of: 1, point: corner.clone() }];
    formations[2].routes.push(Route { inside, ..file });

    let show = show_of(&formations).unwrap();
    for (who, count) in [4.0, 12.0, 20.0].into_iter().enumerate() {
        assert_eq!(show.positions(count).unwrap()[who], corner);
    }

    formations[2].routes[0].inside[0].in_front_of = 0;
    let Err(Error::Failed(problem)) = show_of(&formations) else {
        panic!("the show should have been refused");
    };
    assert_eq!(
        problem.to_string(),
        "on the way to formation 2, a route has a point for performer 0, who isn't one of its followers"
    );
}

#[test]
fn a_count_outside_its_range_is_rejected_and_the_show_still_works() {
    let show = show_of(&[formation(0, &[(1.0, 2.0)])]).unwrap();
    for count in [-1.0, f64::NAN, f64::INFINITY] {
        assert!(show.positions(count).is_err());
    }
    assert_eq!(show.positions(3.0).unwrap(), points(&[(1.0, 2.0)]));
}

#[test]
fn a_curve_is_marched_on_the_line_that_the_editor_draws() {
    let arch = points(&[(0.0, 0.0), (5.0, 4.0), (10.0, 0.0)]);
    let mut last = formation(16, &[(10.0, 0.0)]);
    last.routes.push(Route::with_defaults(0, vec![arch[1]], Shape::Curved));
    let show = show_of(&[formation(0, &[(0.0, 0.0)]), last]).unwrap();

    let line = path_through(&arch, Shape::Curved).unwrap();
    let here = &show.positions(3.0).unwrap()[0];
    let part = line.windows(2).find(|part| part[1].x >= here.x).unwrap();
    let fraction = (here.x - part[0].x) / (part[1].x - part[0].x);
    assert!((part[0].y + (part[1].y - part[0].y) * fraction - here.y).abs() < 1e-9);
    assert!(matches!(path_through(&[], Shape::Curved), Err(Error::Failed(Problem::BadPath))));
}

#[test]
fn a_long_stride_comes_with_its_length_and_limit() {
    let show = show_of(&[formation(0, &[(0.0, 0.0)]), formation(1, &[(0.0, 1.0)])]).unwrap();
    let expected = LongStride { count: 1, performer: 0, length: 1.0, limit: 5.0 / 6.0 };
    assert_eq!(show.long_strides().unwrap(), [expected]);
}

#[test]
fn two_who_trade_places_collide_between_counts() {
    let (left, right) = ((0.0, 0.0), (2.0, 0.0));
    let show = show_of(&[formation(0, &[left, right]), formation(3, &[right, left])]).unwrap();
    let found = show.near_collisions(0.5).unwrap();
    assert_eq!(found.len(), 1);
    assert_eq!((found[0].performers, found[0].first_count, found[0].last_count), ((0, 1), 2, 2));
    assert!((found[0].closest_count - 1.5).abs() < 1e-9);
}

#[test]
fn a_chord_is_spread_by_the_distance_between_its_players() {
    let show = show_of(&[formation(0, &[(0.0, 40.0), (0.0, 0.0)])]).unwrap();
    let notes = [0, 1].map(|performer| Note { performer, count: 4.0 });
    let seat = seat_in_front(10.0, 0.0);
    let arrivals = show.arrivals(&notes, &seat).unwrap();
    let chords = show.chords(&notes, &seat).unwrap();
    assert_eq!(chords[0].spread, arrivals[0].heard - arrivals[1].heard);
    assert_eq!((chords[0].spread * 1000.0).round(), 107.0);
}
