//! Settings, saved counts and targets that are refused as they arrive.

mod common;

use common::*;
use controller::{settings, Pool};
use stet_doser::{
    stet::{block_on, ErrorKind, Micros},
    *,
};

/// Checks that a doser is refused with this reason, or is made if there's none.
fn expect_refusal(settings: &Settings, start: &Start, why: Option<&str>) {
    match (restarted_doser(settings, start), why) {
        (Ok(_), None) => {}
        (Err(error), Some(why)) => assert!(error.to_string().contains(why), "{error}"),
        (made, _) => panic!("wanted {why:?}, and got {made:?} from {settings:?} and {start:?}"),
    }
}

fn pump_of(settings: &mut Settings, chemical: Chemical) -> &mut Pump {
    match chemical {
        Chemical::Chlorine => &mut settings.chlorine,
        Chemical::Acid => &mut settings.acid,
    }
}

#[test]
fn bad_settings_and_targets_are_refused() {
    let mistakes: [fn(&mut Settings); 8] = [
        |s| s.mixing_delay = Micros(0),
        |s| s.max_reading_age = Micros(-1),
        |s| s.callback_timeout = Micros(0),
        |s| s.max_pulses = 0,
        |s| s.acid.ml_per_minute = 0,
        |s| s.acid.resolution_ml = 0,
        |s| s.chlorine.hourly_cap_ml = -1,
        |s| s.chlorine.max_pulse_ml = s.chlorine.resolution_ml - 1,
    ];
    for mistake in mistakes {
        let mut settings = settings();
        mistake(&mut settings);
        assert!(
            restarted_doser(&settings, &Start::Fresh).is_err(),
            "{settings:?}"
        );
    }

    let pool = Pool::new(0, 9000);
    let targets = Targets::Both(Levels {
        chlorine_ppb: 2000,
        ph_milli: 74_000,
    });
    assert!(
        block_on(new_doser(&settings()).dose(&targets, &mut Log::default(), &pool, &pool)).is_err()
    );
    assert!(pool.runs().is_empty());
}

#[test]
fn a_doser_that_is_refused_stops_no_pump() {
    let mut settings = settings();
    settings.max_pulses = 0;
    let error = Doser::new(&settings, PastHour::Unknown, &Start::Fresh, &Untouched).unwrap_err();
    assert_eq!(error.kind, ErrorKind::InvalidArgument);
}

#[test]
fn a_safe_level_that_no_reading_can_have_is_refused() {
    for level in [i64::MIN, -1, 0, 14_000, 14_001, 100_000, 100_001, i64::MAX] {
        let (mut chlorine, mut ph) = (settings(), settings());
        chlorine.max_safe_chlorine_ppb = level;
        ph.min_safe_ph_milli = level;
        for (settings, most) in [(chlorine, 100_000), (ph, 14_000)] {
            let doser = restarted_doser(&settings, &Start::Fresh);
            assert_eq!(doser.is_ok(), (0..=most).contains(&level), "{settings:?}");
        }
    }
}

#[test]
fn a_cap_or_an_overfeed_limit_with_no_room_for_a_step_and_its_margin_is_refused_with_the_reason() {
    // These are README.md's rates, and its steps and margins.
    for (chemical, name, ml_per_minute, step, margin) in [
        (Chemical::Chlorine, "chlorine", 100, 10, 9),
        (Chemical::Acid, "acid", 50, 5, 5),
    ] {
        let small_cap = format!("{name} has no cutoff, so hourly_cap_ml has to be 0, or");
        let small_limit = format!("{name}'s overfeed_limit_ml has to be at least");
        for (has_cutoff, least) in [(false, step + margin), (true, step)] {
            for cap in (0..=20).chain([400]) {
                for limit in (-1..=20).chain([600, 1500, i64::MIN, i64::MAX]) {
                    let mut settings = settings();
                    settings.callback_timeout = Micros::from_secs(5);
                    let pump = pump_of(&mut settings, chemical);
                    pump.ml_per_minute = ml_per_minute;
                    pump.has_cutoff = has_cutoff;
                    pump.hourly_cap_ml = cap;
                    pump.overfeed_limit_ml = limit;

                    let why = if !has_cutoff && 0 < cap && cap < least {
                        Some(small_cap.as_str())
                    } else {
                        (limit < least).then_some(small_limit.as_str())
                    };
                    expect_refusal(&settings, &Start::Fresh, why);
                }
            }
        }
    }
}

#[test]
fn a_margin_that_no_overfeed_limit_can_cover_is_refused() {
    let mut settings = settings();
    settings.callback_timeout = Micros(1_000_000_000_000_000_000);
    settings.chlorine = Pump {
        ml_per_minute: 1_000_000_000,
        hourly_cap_ml: 0,
        has_cutoff: false,
        overfeed_limit_ml: i64::MAX,
        ..settings.chlorine
    };
    expect_refusal(&settings, &Start::Fresh, Some("overfeed_limit_ml"));
}

#[test]
fn a_negative_tolerance_is_refused_with_the_reason() {
    for tolerance in [i64::MIN, -1, 0, i64::MAX] {
        for chemical in [Chemical::Chlorine, Chemical::Acid] {
            let mut settings = settings();
            pump_of(&mut settings, chemical).tolerance = tolerance;
            let why = (tolerance < 0).then_some("tolerance can't be negative");
            expect_refusal(&settings, &Start::Fresh, why);
        }
    }
}

#[test]
fn a_negative_count_is_refused_with_the_reason() {
    for ml in [i64::MIN, -1, 0, i64::MAX] {
        let (odd, zero) = (count(ml, false), count(0, false));
        for (chlorine, acid) in [(odd, zero), (zero, odd)] {
            let why = (ml < 0).then_some("a count can't be negative");
            expect_refusal(&settings(), &Start::Saved(Counts { chlorine, acid }), why);
        }
    }
}

#[test]
fn a_single_target_that_is_out_of_range_is_refused_before_any_callback() {
    let (mut doser, mut log) = (new_doser(&any_water_is_safe()), Log::default());
    let chlorine = [i64::MIN, -1, 100_001, i64::MAX].map(Targets::ChlorineOnly);
    let ph = [i64::MIN, -1, 14_001, i64::MAX].map(Targets::PhOnly);
    for targets in chlorine.iter().chain(&ph) {
        let error = block_on(doser.dose(targets, &mut log, &Untouched, &Untouched)).unwrap_err();
        assert_eq!(error.kind, ErrorKind::InvalidArgument, "{targets:?}");
    }

    // The doser is still usable, and takes the ends of each range.
    let chlorine = [0, 100_000].map(Targets::ChlorineOnly);
    let ph = [0, 14_000].map(Targets::PhOnly);
    for targets in chlorine.iter().chain(&ph) {
        let sensors = stuck_at(100_000, 0, 0);
        let report = block_on(doser.dose(targets, &mut log, &Untouched, &sensors)).unwrap();
        assert_eq!(report.ending, Ending::NothingNeeded);
    }
    assert!(log.0.is_empty());
}
