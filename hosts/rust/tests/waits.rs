//! Charts a ripple, as an editor would.

mod common;

use common::*;
use stet_band::{stet::Error, *};

/// Four trumpets in a line march ten yards in sixteen counts.
fn line_with(waits: Vec<Wait>) -> Result<Show, Error<Problem>> {
    let line = |y| [0.0, 2.0, 4.0, 6.0].map(|x| at(x, y)).to_vec();
    let formations = [
        Formation::with_defaults(0, line(0.0)),
        Formation { waits, ..Formation::with_defaults(16, line(10.0)) },
    ];
    trumpet_show(&formations)
}

#[test]
fn a_line_steps_off_two_counts_apart_and_arrives_together() {
    let waits = [(1, 2), (2, 4), (3, 6)].map(|(performer, counts)| Wait { performer, counts });
    let show = line_with(waits.to_vec()).unwrap();
    let depths = |count| -> Vec<f64> {
        show.positions(count).unwrap().iter().map(|place| (place.y * 1e4).round() / 1e4).collect()
    };
    assert_eq!(depths(2.0), [1.25, 0.0, 0.0, 0.0]);
    assert_eq!(depths(8.0), [5.0, 4.2857, 3.3333, 2.0]);
    assert_eq!(depths(16.0), [10.0; 4]);
}

#[test]
fn a_refused_wait_names_its_formation_and_performer() {
    let refusal = |performer, counts| {
        let waits = vec![Wait { performer: 3, counts: 6 }, Wait { performer, counts }];
        line_with(waits).unwrap_err().to_string()
    };
    assert_eq!(refusal(2, -1), "performer 2's wait in formation 1 is negative");
    assert_eq!(refusal(2, 16), "performer 2's wait in formation 1 leaves no count to march in");
    assert_eq!(refusal(3, 6), "performer 3's wait in formation 1 is their second there");
    assert_eq!(
        refusal(4, 2),
        "performer 4's wait in formation 1 is for someone who isn't in the band"
    );
}
