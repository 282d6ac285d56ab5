//! What the test files share.

// Each file is built by itself, and uses only some of this.
#![allow(dead_code)]

use controller::settings;
use stet_doser::{
    stet::{BoxError, CallError, Micros},
    *,
};

/// A doser for a pool that has had nothing yet.
pub fn new_doser(settings: &Settings) -> Doser {
    Doser::new(
        settings,
        PastHour::NothingDosed,
        &Start::Fresh,
        &InstantPumps,
    )
    .unwrap()
}

/// A doser that knows nothing of the last hour, unless its settings or its counts are refused.
pub fn restarted_doser(settings: &Settings, start: &Start) -> Result<Doser, CallError> {
    Doser::new(settings, PastHour::Unknown, start, &InstantPumps)
}

/// Settings that take any possible reading to be safe.
pub fn any_water_is_safe() -> Settings {
    Settings {
        max_safe_chlorine_ppb: 100_000,
        min_safe_ph_milli: 0,
        ..settings()
    }
}

pub fn count(ml: i64, is_locked_out: bool) -> Count {
    Count { ml, is_locked_out }
}

/// Sensors that always give the same reading.
pub struct Stuck(Reading);

impl Sensors for Stuck {
    async fn read(&self) -> Result<SensorsRead, BoxError> {
        Ok(SensorsRead::Reading(self.0))
    }
}

pub fn stuck_at(chlorine_ppb: i64, ph_milli: i64, age_ms: i64) -> Stuck {
    Stuck(Reading {
        chlorine_ppb,
        ph_milli,
        age_ms,
    })
}

#[derive(Default)]
pub struct Log(pub Vec<Pulse>);

impl PulseLog for Log {
    fn record(&mut self, pulse: Pulse) -> Result<(), BoxError> {
        self.0.push(pulse);
        Ok(())
    }
}

/// Pumps that are done as soon as they're asked.
pub struct InstantPumps;

impl Pumps for InstantPumps {
    async fn run(&self, _: Chemical, _: i64, _: Micros) -> Result<PumpsRun, BoxError> {
        Ok(PumpsRun::Done)
    }

    fn stop(&self, _: Chemical) -> Result<(), BoxError> {
        Ok(())
    }
}

/// Callbacks that fail the test if they're called.
pub struct Untouched;

impl Sensors for Untouched {
    async fn read(&self) -> Result<SensorsRead, BoxError> {
        panic!("the sensors were read")
    }
}

impl Pumps for Untouched {
    async fn run(&self, _: Chemical, _: i64, _: Micros) -> Result<PumpsRun, BoxError> {
        panic!("a pump was run")
    }

    fn stop(&self, _: Chemical) -> Result<(), BoxError> {
        panic!("a pump was stopped")
    }
}
