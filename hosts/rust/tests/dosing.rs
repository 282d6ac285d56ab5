//! Whole cycles, on the real clock.

use controller::{settings, Pool, MIXING_DELAY, SENSOR_LAG, TARGETS};
use std::{sync::Barrier, thread};
use stet_doser::{
    stet::{block_on, BoxError, CallError, ErrorKind, Micros},
    *,
};

#[derive(Default)]
struct Log(Vec<Pulse>);

impl PulseLog for Log {
    fn record(&mut self, pulse: Pulse) -> Result<(), BoxError> {
        self.0.push(pulse);
        Ok(())
    }
}

fn fresh_doser(settings: &Settings) -> Result<Doser, CallError> {
    Doser::new(
        settings,
        PastHour::NothingDosed,
        &Start::Fresh,
        &InstantPumps,
    )
}

fn restarted_doser(start: &Start) -> Result<Doser, CallError> {
    Doser::new(&settings(), PastHour::Unknown, start, &InstantPumps)
}

fn new_doser() -> Doser {
    fresh_doser(&settings()).unwrap()
}

/// A doser that takes any possible reading to be safe.
fn new_doser_for_any_water() -> Doser {
    let settings = Settings {
        max_safe_chlorine_ppb: 100_000,
        min_safe_ph_milli: 0,
        ..settings()
    };
    fresh_doser(&settings).unwrap()
}

fn count(ml: i64, is_locked_out: bool) -> Count {
    Count { ml, is_locked_out }
}

/// Sensors that always give the same reading.
struct Stuck(Reading);

impl Sensors for Stuck {
    async fn read(&self) -> Result<SensorsRead, BoxError> {
        Ok(SensorsRead::Reading(self.0))
    }
}

fn stuck_at(chlorine_ppb: i64, ph_milli: i64, age_ms: i64) -> Stuck {
    Stuck(Reading {
        chlorine_ppb,
        ph_milli,
        age_ms,
    })
}

#[test]
fn a_lagging_pool_is_dosed_up_to_its_targets_and_not_past_them() {
    let (pool, mut log) = (Pool::new(1210, 7622), Log::default());
    let report = block_on(new_doser().dose(&TARGETS, &mut log, &pool, &pool)).unwrap();

    assert_eq!(report.ending, Ending::NothingNeeded);
    assert_eq!(
        pool.levels(),
        Levels {
            chlorine_ppb: 1990,
            ph_milli: 7402
        }
    );
    assert_eq!(report.pulses, log.0);
    let runs = pool.runs();
    assert_eq!(
        runs.iter().map(|run| run.ml).collect::<Vec<_>>(),
        [150, 300, 70, 90]
    );
    for pair in runs.windows(2) {
        assert!(pair[1].start >= pair[0].end.unwrap() + MIXING_DELAY + SENSOR_LAG);
    }
}

#[test]
fn stuck_sensors_get_the_caps_and_no_more_over_several_cycles() {
    let (pool, sensors, mut doser) = (Pool::new(0, 9000), stuck_at(0, 9000, 0), new_doser());
    for _ in 0..3 {
        let report = block_on(doser.dose(&TARGETS, &mut Log::default(), &pool, &sensors)).unwrap();
        assert_eq!(report.ending, Ending::HourlyCap);
    }

    let total = |chemical| -> i64 {
        pool.runs()
            .iter()
            .filter(|run| run.chemical == chemical)
            .map(|run| run.ml)
            .sum()
    };
    assert_eq!(
        (total(Chemical::Chlorine), total(Chemical::Acid)),
        (1000, 400)
    );
}

#[test]
fn a_stuck_probe_locks_its_chemical_out_until_it_is_reset() {
    let mut settings = settings();
    settings.chlorine.overfeed_limit_ml = 700;
    let mut doser = fresh_doser(&settings).unwrap();
    let (pool, sensors, mut log) = (Pool::new(0, 7400), stuck_at(0, 7400, 0), Log::default());

    let report = block_on(doser.dose(&TARGETS, &mut log, &pool, &sensors)).unwrap();
    assert_eq!(report.ending, Ending::LockedOut);
    assert_eq!(report.counts.chlorine, count(700, true));
    assert_eq!(report.counts.acid, count(0, false));
    assert_eq!(report.pulses[2].outcome, Outcome::Finished(Limit::Overfeed));

    doser.reset(Chemical::Chlorine).unwrap();
    assert_eq!(doser.counts().unwrap().chlorine, count(0, false));
    let report = block_on(doser.dose(&TARGETS, &mut log, &pool, &sensors)).unwrap();
    assert_eq!(report.ending, Ending::HourlyCap);
    assert_eq!(report.counts.chlorine, count(300, false));
    assert_eq!(
        Vec::from_iter(pool.runs().iter().map(|run| run.ml)),
        [300, 300, 100, 300]
    );
}

#[test]
fn an_impossible_reading_ends_the_cycle_and_leaves_the_doser_usable() {
    let (pool, mut doser) = (Pool::new(0, 0), new_doser_for_any_water());
    let mut ending = |sensors: Stuck| {
        let targets = Targets::Both(Levels {
            chlorine_ppb: 0,
            ph_milli: 14_000,
        });
        block_on(doser.dose(&targets, &mut Log::default(), &pool, &sensors))
            .unwrap()
            .ending
    };

    for (chlorine, ph, age) in [
        (-1, 7400, 0),
        (100_001, 7400, 0),
        (2000, -1, 0),
        (2000, 14_001, 0),
        (2000, 7400, -1),
        (i64::MIN, i64::MAX, 0),
    ] {
        let impossible = Ending::SensorsFailed(SensorProblem::ImpossibleReading);
        assert_eq!(ending(stuck_at(chlorine, ph, age)), impossible);
    }
    let stale = Ending::SensorsFailed(SensorProblem::StaleReading);
    assert_eq!(ending(stuck_at(2000, 7400, i64::MAX)), stale);

    assert_eq!(ending(stuck_at(0, 0, 0)), Ending::NothingNeeded);
    assert_eq!(ending(stuck_at(100_000, 14_000, 0)), Ending::NothingNeeded);
    assert!(pool.runs().is_empty());
}

#[test]
fn a_cycle_with_one_target_doses_only_that_chemical() {
    for (targets, chlorine_ppb, ph_milli) in [
        (Targets::ChlorineOnly(2000), 1990, 7622),
        (Targets::PhOnly(7400), 1210, 7402),
    ] {
        let (pool, mut log) = (Pool::new(1210, 7622), Log::default());
        let report = block_on(new_doser().dose(&targets, &mut log, &pool, &pool)).unwrap();
        assert_eq!(report.ending, Ending::NothingNeeded);
        assert_eq!(
            pool.levels(),
            Levels {
                chlorine_ppb,
                ph_milli
            }
        );
    }
}

#[test]
fn an_impossible_reading_ends_the_cycle_even_if_its_chemical_is_left_out() {
    for (targets, sensors) in [
        (Targets::ChlorineOnly(2000), stuck_at(0, 14_001, 0)),
        (Targets::PhOnly(7400), stuck_at(100_001, 8000, 0)),
    ] {
        let (pool, mut log) = (Pool::new(0, 8000), Log::default());
        let report = block_on(new_doser().dose(&targets, &mut log, &pool, &sensors)).unwrap();
        let impossible = Ending::SensorsFailed(SensorProblem::ImpossibleReading);
        assert_eq!(report.ending, impossible);
        assert!(report.pulses.is_empty() && pool.runs().is_empty());
    }
}

/// Callbacks that fail the test if they're called.
struct Untouched;

impl Sensors for Untouched {
    async fn read(&self) -> Result<SensorsRead, BoxError> {
        panic!("the sensors were read")
    }
}

impl Pumps for Untouched {
    async fn run(&self, _: Chemical, _: i64, _: Micros) -> Result<PumpsRun, BoxError> {
        panic!("a pump was run")
    }

    fn stop(&self, _: Chemical) -> Result<(), BoxError> {
        panic!("a pump was stopped")
    }
}

#[test]
fn a_single_target_that_is_out_of_range_is_refused_before_any_callback() {
    let (mut doser, mut log) = (new_doser_for_any_water(), Log::default());
    let chlorine = [i64::MIN, -1, 100_001, i64::MAX].map(Targets::ChlorineOnly);
    let ph = [i64::MIN, -1, 14_001, i64::MAX].map(Targets::PhOnly);
    for targets in chlorine.iter().chain(&ph) {
        let error = block_on(doser.dose(targets, &mut log, &Untouched, &Untouched)).unwrap_err();
        assert_eq!(error.kind, ErrorKind::InvalidArgument, "{targets:?}");
    }

    // The doser is still usable, and takes the ends of each range.
    let chlorine = [0, 100_000].map(Targets::ChlorineOnly);
    let ph = [0, 14_000].map(Targets::PhOnly);
    for targets in chlorine.iter().chain(&ph) {
        let sensors = stuck_at(100_000, 0, 0);
        let report = block_on(doser.dose(targets, &mut log, &Untouched, &sensors)).unwrap();
        assert_eq!(report.ending, Ending::NothingNeeded);
    }
    assert!(log.0.is_empty());
}

#[test]
fn unsafe_water_runs_no_pump_and_is_reported_with_its_levels() {
    for (chlorine_ppb, ph_milli) in [(1500, 6799), (10_001, 7500)] {
        let (sensors, mut log) = (stuck_at(chlorine_ppb, ph_milli, 0), Log::default());
        let report = block_on(new_doser().dose(&TARGETS, &mut log, &Untouched, &sensors)).unwrap();
        let levels = Levels {
            chlorine_ppb,
            ph_milli,
        };
        assert_eq!(report.ending, Ending::UnsafeWater(levels));
    }
}

#[test]
fn a_safe_level_that_no_reading_can_have_is_refused() {
    for level in [i64::MIN, -1, 0, 14_000, 14_001, 100_000, 100_001, i64::MAX] {
        let (mut chlorine, mut ph) = (settings(), settings());
        chlorine.max_safe_chlorine_ppb = level;
        ph.min_safe_ph_milli = level;
        for (settings, most) in [(chlorine, 100_000), (ph, 14_000)] {
            let doser = fresh_doser(&settings);
            assert_eq!(doser.is_ok(), (0..=most).contains(&level), "{settings:?}");
        }
    }
}

#[test]
fn bad_settings_and_targets_are_refused() {
    let mistakes: [fn(&mut Settings); 8] = [
        |s| s.mixing_delay = Micros(0),
        |s| s.max_reading_age = Micros(-1),
        |s| s.callback_timeout = Micros(0),
        |s| s.max_pulses = 0,
        |s| s.acid.ml_per_minute = 0,
        |s| s.acid.resolution_ml = 0,
        |s| s.chlorine.hourly_cap_ml = -1,
        |s| s.chlorine.max_pulse_ml = s.chlorine.resolution_ml - 1,
    ];
    for mistake in mistakes {
        let mut settings = settings();
        mistake(&mut settings);
        assert!(fresh_doser(&settings).is_err(), "{settings:?}");
    }

    let pool = Pool::new(0, 9000);
    let targets = Targets::Both(Levels {
        chlorine_ppb: 2000,
        ph_milli: 74_000,
    });
    assert!(block_on(new_doser().dose(&targets, &mut Log::default(), &pool, &pool)).is_err());
    assert!(pool.runs().is_empty());
}

#[test]
fn a_doser_that_is_refused_stops_no_pump() {
    let mut settings = settings();
    settings.max_pulses = 0;
    let error = Doser::new(&settings, PastHour::Unknown, &Start::Fresh, &Untouched).unwrap_err();
    assert_eq!(error.kind, ErrorKind::InvalidArgument);
}

#[test]
fn a_cap_with_no_room_for_a_step_and_its_margin_is_refused_with_the_reason() {
    // At README.md's rates and timeout, the margins are 9 ml of chlorine and 5 ml of acid.
    for (name, ml_per_minute, least_cap) in [("chlorine", 100, 10 + 9), ("acid", 50, 5 + 5)] {
        for has_cutoff in [false, true] {
            for cap in 0..=least_cap + 1 {
                let mut settings = settings();
                settings.callback_timeout = Micros::from_secs(5);
                let pump = match name {
                    "chlorine" => &mut settings.chlorine,
                    _ => &mut settings.acid,
                };
                pump.ml_per_minute = ml_per_minute;
                pump.hourly_cap_ml = cap;
                pump.has_cutoff = has_cutoff;

                let error = fresh_doser(&settings).err();
                let is_too_small = !has_cutoff && 0 < cap && cap < least_cap;
                assert_eq!(error.is_some(), is_too_small, "{settings:?}");
                if let Some(error) = error {
                    let why = format!("{name} has no cutoff, so hourly_cap_ml has to be 0, or");
                    assert!(error.to_string().contains(&why), "{error}");
                }
            }
        }
    }
}

#[test]
fn an_overfeed_limit_with_no_room_for_a_step_and_its_margin_is_refused_with_the_reason() {
    for (name, ml_per_minute, step, margin) in [("chlorine", 100, 10, 9), ("acid", 50, 5, 5)] {
        for (has_cutoff, cap) in [(false, 0), (false, 400), (true, 0), (true, 400)] {
            for limit in (-1..=20).chain([i64::MIN, i64::MAX]) {
                let mut settings = settings();
                settings.callback_timeout = Micros::from_secs(5);
                let pump = match name {
                    "chlorine" => &mut settings.chlorine,
                    _ => &mut settings.acid,
                };
                pump.ml_per_minute = ml_per_minute;
                pump.hourly_cap_ml = cap;
                pump.has_cutoff = has_cutoff;
                pump.overfeed_limit_ml = limit;

                let error = fresh_doser(&settings).err();
                let least = if has_cutoff { step } else { step + margin };
                assert_eq!(error.is_some(), limit < least, "{settings:?}");
                if let Some(error) = error {
                    let why = format!("{name}'s overfeed_limit_ml has to be at least");
                    assert!(error.to_string().contains(&why), "{error}");
                }
            }
        }
    }
}

#[test]
fn a_margin_that_no_overfeed_limit_can_cover_is_refused() {
    let mut settings = settings();
    settings.callback_timeout = Micros(1_000_000_000_000_000_000);
    settings.chlorine = Pump {
        ml_per_minute: 1_000_000_000,
        hourly_cap_ml: 0,
        has_cutoff: false,
        overfeed_limit_ml: i64::MAX,
        ..settings.chlorine
    };
    let error = fresh_doser(&settings).unwrap_err();
    assert!(error.to_string().contains("overfeed_limit_ml"), "{error}");
}

#[test]
fn a_negative_tolerance_is_refused_with_the_reason() {
    for tolerance in [i64::MIN, -1, 0, i64::MAX] {
        let (mut chlorine, mut acid) = (settings(), settings());
        chlorine.chlorine.tolerance = tolerance;
        acid.acid.tolerance = tolerance;
        for settings in [chlorine, acid] {
            let error = fresh_doser(&settings).err();
            assert_eq!(error.is_some(), tolerance < 0, "{settings:?}");
            if let Some(error) = error {
                let why = "tolerance can't be negative";
                assert!(error.to_string().contains(why), "{error}");
            }
        }
    }
}

#[test]
fn a_doser_that_has_just_restarted_gives_nothing() {
    let pool = Pool::new(0, 9000);
    let mut doser = restarted_doser(&Start::Fresh).unwrap();
    let report = block_on(doser.dose(&TARGETS, &mut Log::default(), &pool, &pool)).unwrap();
    assert_eq!(report.ending, Ending::HourlyCap);
    assert!(pool.runs().is_empty());
}

#[test]
fn a_restart_keeps_the_saved_counts_and_lockouts() {
    let saved = Counts {
        chlorine: count(700, true),
        acid: count(600, false),
    };
    let mut doser = restarted_doser(&Start::Saved(saved)).unwrap();
    assert_eq!(doser.counts().unwrap(), saved);

    let pool = Pool::new(0, 9000);
    let report = block_on(doser.dose(&TARGETS, &mut Log::default(), &pool, &pool)).unwrap();
    assert_eq!(report.ending, Ending::LockedOut);
    assert_eq!(report.counts.chlorine, count(700, true));
    assert_eq!(report.counts.acid, count(600, true));
    assert!(pool.runs().is_empty());
}

#[test]
fn a_negative_count_is_refused_with_the_reason() {
    for ml in [i64::MIN, -1, 0, i64::MAX] {
        let (odd, zero) = (count(ml, false), count(0, false));
        for (chlorine, acid) in [(odd, zero), (zero, odd)] {
            let start = Start::Saved(Counts { chlorine, acid });
            let error = restarted_doser(&start).err();
            assert_eq!(error.is_some(), ml < 0);
            if let Some(error) = error {
                let why = "a count can't be negative";
                assert!(error.to_string().contains(why), "{error}");
            }
        }
    }
}

#[test]
fn pools_that_are_dosed_at_the_same_time_each_keep_to_their_own_cap() {
    let start = &Barrier::new(4);
    thread::scope(|scope| {
        for cap in [0, 250, 600, 1000] {
            scope.spawn(move || {
                let mut settings = settings();
                settings.chlorine.hourly_cap_ml = cap;
                let mut doser = fresh_doser(&settings).unwrap();
                let (pool, sensors) = (Pool::new(0, 7400), stuck_at(0, 7400, 0));
                start.wait();

                let report = block_on(doser.dose(&TARGETS, &mut Log::default(), &pool, &sensors));
                assert_eq!(report.unwrap().ending, Ending::HourlyCap);
                assert_eq!(pool.runs().iter().map(|run| run.ml).sum::<i64>(), cap);
            });
        }
    });
}

/// Pumps that are done as soon as they're asked.
struct InstantPumps;

impl Pumps for InstantPumps {
    async fn run(&self, _: Chemical, _: i64, _: Micros) -> Result<PumpsRun, BoxError> {
        Ok(PumpsRun::Done)
    }

    fn stop(&self, _: Chemical) -> Result<(), BoxError> {
        Ok(())
    }
}

#[test]
fn thousands_of_pulses_in_one_hour_all_count_against_the_cap() {
    let mut settings = settings();
    settings.mixing_delay = Micros(1);
    settings.max_pulses = i64::MAX;
    settings.chlorine.max_pulse_ml = 10;
    settings.chlorine.hourly_cap_ml = 50_000;
    settings.chlorine.overfeed_limit_ml = i64::MAX;
    let mut doser = fresh_doser(&settings).unwrap();
    let (sensors, mut log) = (stuck_at(0, 7400, 0), Log::default());

    let report = block_on(doser.dose(&TARGETS, &mut log, &InstantPumps, &sensors)).unwrap();
    assert_eq!(report.ending, Ending::HourlyCap);
    assert_eq!(report.pulses.len(), 5000);
    assert_eq!(report.pulses, log.0);
}
