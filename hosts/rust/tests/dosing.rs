//! Whole cycles, on the real clock.

mod common;

use common::*;
use controller::{settings, Pool, MIXING_DELAY, SENSOR_LAG, TARGETS};
use std::{sync::Barrier, thread};
use stet_doser::{
    stet::{block_on, Micros},
    *,
};

#[test]
fn a_lagging_pool_is_dosed_up_to_its_targets_and_not_past_them() {
    let (pool, mut log) = (Pool::new(1210, 7622), Log::default());
    let report = block_on(new_doser(&settings()).dose(&TARGETS, &mut log, &pool, &pool)).unwrap();

    assert_eq!(report.ending, Ending::NothingNeeded);
    assert_eq!(
        pool.levels(),
        Levels {
            chlorine_ppb: 1990,
            ph_milli: 7402
        }
    );
    assert_eq!(report.pulses, log.0);
    let runs = pool.runs();
    assert_eq!(
        runs.iter().map(|run| run.ml).collect::<Vec<_>>(),
        [150, 300, 70, 90]
    );
    for pair in runs.windows(2) {
        assert!(pair[1].start >= pair[0].end.unwrap() + MIXING_DELAY + SENSOR_LAG);
    }
}

#[test]
fn stuck_sensors_get_the_caps_and_no_more_over_several_cycles() {
    let (pool, sensors, mut doser) = (
        Pool::new(0, 9000),
        stuck_at(0, 9000, 0),
        new_doser(&settings()),
    );
    for _ in 0..3 {
        let report = block_on(doser.dose(&TARGETS, &mut Log::default(), &pool, &sensors)).unwrap();
        assert_eq!(report.ending, Ending::HourlyCap);
    }

    let total = |chemical| -> i64 {
        pool.runs()
            .iter()
            .filter(|run| run.chemical == chemical)
            .map(|run| run.ml)
            .sum()
    };
    assert_eq!(
        (total(Chemical::Chlorine), total(Chemical::Acid)),
        (1000, 400)
    );
}

#[test]
fn a_stuck_probe_locks_its_chemical_out_until_it_is_reset() {
    let mut settings = settings();
    settings.chlorine.overfeed_limit_ml = 700;
    let mut doser = new_doser(&settings);
    let (pool, sensors, mut log) = (Pool::new(0, 7400), stuck_at(0, 7400, 0), Log::default());

    let report = block_on(doser.dose(&TARGETS, &mut log, &pool, &sensors)).unwrap();
    assert_eq!(report.ending, Ending::LockedOut);
    assert_eq!(report.counts.chlorine, count(700, true));
    assert_eq!(report.counts.acid, count(0, false));
    assert_eq!(report.pulses[2].outcome, Outcome::Finished(Limit::Overfeed));

    doser.reset(Chemical::Chlorine).unwrap();
    assert_eq!(doser.counts().unwrap().chlorine, count(0, false));
    let report = block_on(doser.dose(&TARGETS, &mut log, &pool, &sensors)).unwrap();
    assert_eq!(report.ending, Ending::HourlyCap);
    assert_eq!(report.counts.chlorine, count(300, false));
    assert_eq!(
        Vec::from_iter(pool.runs().iter().map(|run| run.ml)),
        [300, 300, 100, 300]
    );
}

#[test]
fn an_impossible_reading_ends_the_cycle_and_leaves_the_doser_usable() {
    let (pool, mut doser) = (Pool::new(0, 0), new_doser(&any_water_is_safe()));
    let mut ending = |sensors: Stuck| {
        let targets = Targets::Both(Levels {
            chlorine_ppb: 0,
            ph_milli: 14_000,
        });
        block_on(doser.dose(&targets, &mut Log::default(), &pool, &sensors))
            .unwrap()
            .ending
    };

    for (chlorine, ph, age) in [
        (-1, 7400, 0),
        (100_001, 7400, 0),
        (2000, -1, 0),
        (2000, 14_001, 0),
        (2000, 7400, -1),
        (i64::MIN, i64::MAX, 0),
    ] {
        let impossible = Ending::SensorsFailed(SensorProblem::ImpossibleReading);
        assert_eq!(ending(stuck_at(chlorine, ph, age)), impossible);
    }
    let stale = Ending::SensorsFailed(SensorProblem::StaleReading);
    assert_eq!(ending(stuck_at(2000, 7400, i64::MAX)), stale);

    assert_eq!(ending(stuck_at(0, 0, 0)), Ending::NothingNeeded);
    assert_eq!(ending(stuck_at(100_000, 14_000, 0)), Ending::NothingNeeded);
    assert!(pool.runs().is_empty());
}

#[test]
fn a_cycle_with_one_target_doses_only_that_chemical() {
    for (targets, chlorine_ppb, ph_milli) in [
        (Targets::ChlorineOnly(2000), 1990, 7622),
        (Targets::PhOnly(7400), 1210, 7402),
    ] {
        let (pool, mut log) = (Pool::new(1210, 7622), Log::default());
        let report =
            block_on(new_doser(&settings()).dose(&targets, &mut log, &pool, &pool)).unwrap();
        assert_eq!(report.ending, Ending::NothingNeeded);
        assert_eq!(
            pool.levels(),
            Levels {
                chlorine_ppb,
                ph_milli
            }
        );
    }
}

#[test]
fn an_impossible_reading_ends_the_cycle_even_if_its_chemical_is_left_out() {
    for (targets, sensors) in [
        (Targets::ChlorineOnly(2000), stuck_at(0, 14_001, 0)),
        (Targets::PhOnly(7400), stuck_at(100_001, 8000, 0)),
    ] {
        let (pool, mut log) = (Pool::new(0, 8000), Log::default());
        let report =
            block_on(new_doser(&settings()).dose(&targets, &mut log, &pool, &sensors)).unwrap();
        let impossible = Ending::SensorsFailed(SensorProblem::ImpossibleReading);
        assert_eq!(report.ending, impossible);
        assert!(report.pulses.is_empty() && pool.runs().is_empty());
    }
}

#[test]
fn unsafe_water_runs_no_pump_and_is_reported_with_its_levels() {
    for (chlorine_ppb, ph_milli) in [(1500, 6799), (10_001, 7500)] {
        let (sensors, mut log) = (stuck_at(chlorine_ppb, ph_milli, 0), Log::default());
        let report =
            block_on(new_doser(&settings()).dose(&TARGETS, &mut log, &Untouched, &sensors))
                .unwrap();
        let levels = Levels {
            chlorine_ppb,
            ph_milli,
        };
        assert_eq!(report.ending, Ending::UnsafeWater(levels));
    }
}

#[test]
fn a_doser_that_has_just_restarted_gives_nothing() {
    let pool = Pool::new(0, 9000);
    let mut doser = restarted_doser(&settings(), &Start::Fresh).unwrap();
    let report = block_on(doser.dose(&TARGETS, &mut Log::default(), &pool, &pool)).unwrap();
    assert_eq!(report.ending, Ending::HourlyCap);
    assert!(pool.runs().is_empty());
}

#[test]
fn a_restart_keeps_the_saved_counts_and_lockouts() {
    let saved = Counts {
        chlorine: count(700, true),
        acid: count(600, false),
    };
    let mut doser = restarted_doser(&settings(), &Start::Saved(saved)).unwrap();
    assert_eq!(doser.counts().unwrap(), saved);

    let pool = Pool::new(0, 9000);
    let report = block_on(doser.dose(&TARGETS, &mut Log::default(), &pool, &pool)).unwrap();
    assert_eq!(report.ending, Ending::LockedOut);
    assert_eq!(report.counts.chlorine, count(700, true));
    assert_eq!(report.counts.acid, count(600, true));
    assert!(pool.runs().is_empty());
}

#[test]
fn pools_that_are_dosed_at_the_same_time_each_keep_to_their_own_cap() {
    let start = &Barrier::new(4);
    thread::scope(|scope| {
        for cap in [0, 250, 600, 1000] {
            scope.spawn(move || {
                let mut settings = settings();
                settings.chlorine.hourly_cap_ml = cap;
                let mut doser = new_doser(&settings);
                let (pool, sensors) = (Pool::new(0, 7400), stuck_at(0, 7400, 0));
                start.wait();

                let report = block_on(doser.dose(&TARGETS, &mut Log::default(), &pool, &sensors));
                assert_eq!(report.unwrap().ending, Ending::HourlyCap);
                assert_eq!(pool.runs().iter().map(|run| run.ml).sum::<i64>(), cap);
            });
        }
    });
}

#[test]
fn thousands_of_pulses_in_one_hour_all_count_against_the_cap() {
    let mut settings = settings();
    settings.mixing_delay = Micros(1);
    settings.max_pulses = i64::MAX;
    settings.chlorine.max_pulse_ml = 10;
    settings.chlorine.hourly_cap_ml = 50_000;
    settings.chlorine.overfeed_limit_ml = i64::MAX;
    let mut doser = new_doser(&settings);
    let (sensors, mut log) = (stuck_at(0, 7400, 0), Log::default());

    let report = block_on(doser.dose(&TARGETS, &mut log, &InstantPumps, &sensors)).unwrap();
    assert_eq!(report.ending, Ending::HourlyCap);
    assert_eq!(report.pulses.len(), 5000);
    assert_eq!(report.pulses, log.0);
}
