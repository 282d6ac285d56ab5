//! A simulated pool that stands in for a controller's hardware. Its times are milliseconds where a
//! real pool's would be minutes.

use std::{
    cell::RefCell,
    future::poll_fn,
    task::Poll,
    thread,
    time::{Duration, Instant},
};
use stet_doser::{
    stet::{BoxError, Micros},
    Chemical, Levels, Pump, Pumps, PumpsRun, Reading, Sensors, SensorsRead, Settings, Targets,
};

pub const MIXING_DELAY: Duration = Duration::from_millis(60);
pub const SENSOR_LAG: Duration = Duration::from_millis(40);

/// 2 ppm of free chlorine, and pH 7.4.
pub const TARGETS: Targets = Targets::Both(Levels {
    chlorine_ppb: 2000,
    ph_milli: 7400,
});

pub fn settings() -> Settings {
    Settings {
        chlorine: Pump {
            ml_per_minute: 600_000,
            resolution_ml: 10,
            ml_per_unit: 500,
            max_pulse_ml: 300,
            hourly_cap_ml: 1000,
            has_cutoff: true,
            tolerance: 50,
            overfeed_limit_ml: 1500,
        },
        acid: Pump {
            ml_per_minute: 300_000,
            resolution_ml: 5,
            ml_per_unit: 1000,
            max_pulse_ml: 150,
            hourly_cap_ml: 400,
            has_cutoff: true,
            tolerance: 20,
            overfeed_limit_ml: 600,
        },
        max_safe_chlorine_ppb: 10_000,
        min_safe_ph_milli: 6800,
        mixing_delay: MIXING_DELAY.into(),
        max_reading_age: Duration::from_secs(1).into(),
        callback_timeout: Duration::from_secs(30).into(),
        max_pulses: 20,
    }
}

/// What the pool saw of a pump's run. It has no end until the pump is switched off.
#[derive(Clone, Debug)]
pub struct Run {
    pub chemical: Chemical,
    pub ml: i64,
    pub start: Instant,
    pub end: Option<Instant>,
}

/// A pool whose sensors show nothing of a run until it has mixed and then reached them.
pub struct Pool {
    first: Levels,
    runs: RefCell<Vec<Run>>,
}

impl Pool {
    pub fn new(chlorine_ppb: i64, ph_milli: i64) -> Pool {
        Pool {
            first: Levels {
                chlorine_ppb,
                ph_milli,
            },
            runs: RefCell::default(),
        }
    }

    pub fn runs(&self) -> Vec<Run> {
        self.runs.borrow().clone()
    }

    /// The levels that the sensors show now.
    pub fn levels(&self) -> Levels {
        let mut levels = self.first;
        for run in self.runs.borrow().iter() {
            if matches!(run.end, Some(end) if end.elapsed() >= MIXING_DELAY + SENSOR_LAG) {
                match run.chemical {
                    Chemical::Chlorine => levels.chlorine_ppb += 2 * run.ml,
                    Chemical::Acid => levels.ph_milli -= run.ml,
                }
            }
        }
        levels
    }
}

impl Sensors for Pool {
    async fn read(&self) -> Result<SensorsRead, BoxError> {
        let levels = self.levels();
        Ok(SensorsRead::Reading(Reading {
            chlorine_ppb: levels.chlorine_ppb,
            ph_milli: levels.ph_milli,
            age_ms: SENSOR_LAG.as_millis().try_into()?,
        }))
    }
}

impl Pumps for Pool {
    async fn run(&self, chemical: Chemical, ml: i64, time: Micros) -> Result<PumpsRun, BoxError> {
        self.runs.borrow_mut().push(Run {
            chemical,
            ml,
            start: Instant::now(),
            end: None,
        });
        sleep(time.try_into()?).await;
        Ok(PumpsRun::Done)
    }

    fn stop(&self, chemical: Chemical) -> Result<(), BoxError> {
        for run in self.runs.borrow_mut().iter_mut() {
            if run.chemical == chemical {
                run.end.get_or_insert_with(Instant::now);
            }
        }
        Ok(())
    }
}

/// A real controller would use its own executor's timer.
async fn sleep(time: Duration) {
    let end = Instant::now() + time;
    poll_fn(|context| {
        let Some(left) = end.checked_duration_since(Instant::now()) else {
            return Poll::Ready(());
        };
        let waker = context.waker().clone();
        thread::spawn(move || {
            thread::sleep(left);
            waker.wake();
        });
        Poll::Pending
    })
    .await
}

/// This has `cargo test` compile README.md's example.
#[cfg(doctest)]
#[doc = include_str!("../../../README.md")]
struct Readme;
