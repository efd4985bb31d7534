//! Charts a curve across two moves, as README.md shows.

mod common;

use common::*;
use stet_band::*;

/// The route along `line` for a file that stands on it, and whose leader goes to `goal`.
fn along(line: &[Point], file: &[Point], goal: Point) -> Route {
    let next_corner = |spot| {
        let is_between = |a, b| apart(a, spot) + apart(spot, b) <= apart(a, b) + 1e-9;
        (1..line.len()).find(|&i| is_between(line[i - 1], line[i])).expect("it's on the line")
    };
    let corners = |from, to| &line[next_corner(from)..next_corner(to)];
    let mut route = Route::with_defaults(0, corners(file[0], goal).to_vec(), Shape::Straight);
    for who in 1..file.len() {
        route.followers.push(who);
        for &point in corners(file[who], file[who - 1]) {
            route.inside.push(InsidePoint { in_front_of: who, point });
        }
    }
    route
}

/// The point that's `yards` before the end of `line`.
fn before_end(line: &[Point], mut yards: f64) -> Point {
    for part in line.windows(2).rev() {
        let (a, b) = (part[1], part[0]);
        let share = yards / apart(a, b);
        if share <= 1.0 {
            return Point { x: a.x + (b.x - a.x) * share, y: a.y + (b.y - a.y) * share };
        }
        yards -= apart(a, b);
    }
    panic!("the line is too short");
}

#[test]
fn a_file_keeps_to_a_curve_wherever_a_formation_catches_it() {
    let start = [0.0, -2.0, -4.0, -6.0].map(|x| at(x, 0.0)).to_vec();
    let (via, goal) = (vec![at(10.0, 6.0), at(20.0, 0.0)], at(30.0, 6.0));
    let points: Vec<Point> = start.iter().rev().chain(&via).chain([&goal]).copied().collect();
    let line = path_through(&points, Shape::Curved).unwrap();
    let end = [0.0, 2.0, 4.0, 6.0].map(|yards| before_end(&line, yards)).to_vec();

    let opening = Formation::with_defaults(0, start.clone());
    let by = |route, count, spots: &[Point]| Formation {
        routes: vec![route],
        ..Formation::with_defaults(count, spots.to_vec())
    };
    let curve = file_of(4, via, Shape::Curved);
    let whole = trumpet_show(&[opening.clone(), by(curve, 64, &end)]).unwrap();

    for count in 1..64 {
        let caught = whole.positions(count as f64).unwrap();
        let formations = [
            opening.clone(),
            by(along(&line, &start, caught[0]), count, &caught),
            by(along(&line, &caught, goal), 64, &end),
        ];
        let split = trumpet_show(&formations).unwrap();
        assert_eq!(split.positions(count as f64).unwrap(), caught);
        assert_eq!(split.positions(64.0).unwrap(), end);
        for tick in 0..=512 {
            let [here, due] =
                [&split, &whole].map(|show| show.positions(tick as f64 / 8.0).unwrap());
            assert!(here.iter().zip(due).all(|(&a, b)| apart(a, b) < 1e-6), "split on {count}");
        }
    }
}
