//! Times a chord with cues and advice, as an editor would.

mod common;

use common::*;
use stet_band::*;

fn trio() -> Show {
    let band = [
        Performer::with_defaults("drums".into(), Instrument::Snare),
        Performer::with_defaults("trumpets".into(), Instrument::Trumpet),
        Performer::with_defaults("pit".into(), Instrument::FrontEnsemble),
    ];
    let opening = formation(0, &[(0.0, 10.0), (0.0, 50.0), (0.0, 0.0)]);
    Show::new(&band, &[opening], &steady(120.0)).unwrap()
}

fn ms(seconds: f64) -> f64 {
    (seconds * 1e4).round() / 10.0
}

#[test]
fn a_ragged_chord_is_mended_as_advised() {
    let show = trio();
    let notes = [0, 1, 2].map(|performer| Note { performer, count: 16.0 });
    let seats = [seat_in_front(20.0, 0.0)];
    let advice = show.advice(&notes, 16.0, 16.0, &seats, 0).unwrap();
    let figures: Vec<_> = advice.iter().map(|each| (&*each.section, ms(each.earlier_by))).collect();
    assert_eq!(figures, [("trumpets", 106.6), ("pit", -26.6)]);

    let cues = [
        Cue { performer: 1, count: 0, follows: Timekeeper::Conductor, lead: advice[0].earlier_by },
        Cue::with_defaults(2, 0, Timekeeper::Performer(0)),
    ];
    let mended = show.with_cues(&cues).unwrap();
    assert_eq!(ms(mended.chords(&notes, &seats[0]).unwrap()[0].spread), 0.0);
    assert_eq!(ms(show.chords(&notes, &seats[0]).unwrap()[0].spread), 133.2);
}

#[test]
fn refused_cues_say_why() {
    let good = Cue::with_defaults(1, 4, Timekeeper::Performer(2));
    let refusal = |performer, count, other, lead| {
        let bad = Cue { performer, count, follows: Timekeeper::Performer(other), lead };
        trio().with_cues(&[good.clone(), bad]).unwrap_err().to_string()
    };
    assert_eq!(refusal(0, 0, 3, 0.0), "in cue 1, performer 3 isn't in the band");
    assert_eq!(refusal(0, -1, 1, 0.0), "in cue 1, the count isn't from 0 to a million");
    assert_eq!(refusal(0, 0, 1, f64::NAN), "in cue 1, the lead isn't from -1 to 1 seconds");
    assert_eq!(refusal(1, 4, 2, 0.0), "in cue 1, the performer already has a cue on that count");
    assert_eq!(
        refusal(2, 8, 1, 0.0),
        "on count 8, the cues have performer 1 following their own beat"
    );
}
