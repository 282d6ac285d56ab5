// What the tests share: README.md's settings and targets, and a rig that answers as it's told to. A
// test that needs other settings starts from these, and changes only what matters to it.

import sim
import tasks
import /doser { Doser, Report, Settings }
import /src/overfeed { Count }
import /src/pulses { Pumps }
import /src/sensors { Reading, Sensors }
import /src/sizing { Chemical, Levels, Ml, Pump, Targets }

pub const readme_settings = Settings {
  chlorine: Pump {
    ml_per_minute: 100,
    resolution_ml: 10,
    ml_per_unit: 500,
    max_pulse_ml: 300,
    hourly_cap_ml: 1000,
    has_cutoff: false,
    tolerance: 200,
    overfeed_limit_ml: 1500,
  },
  acid: Pump {
    ml_per_minute: 50,
    resolution_ml: 5,
    ml_per_unit: 1000,
    max_pulse_ml: 150,
    hourly_cap_ml: 400,
    has_cutoff: false,
    tolerance: 50,
    overfeed_limit_ml: 350,
  },
  max_safe_chlorine_ppb: 10_000,
  min_safe_ph_milli: 6800,
  mixing_delay: 10m,
  max_reading_age: 5m,
  callback_timeout: 5s,
  max_pulses: 20,
}

// One cycle can reach this overfeed limit before it reaches the cap.
pub const low_chlorine_limit = Settings {
  ..readme_settings,
  chlorine: Pump { ..readme_settings.chlorine, overfeed_limit_ml: 700 },
}

// These pumps have no margins and no late stops, so a pulse counts as just its volume.
pub fn with_cutoffs(settings: Settings) -> Settings {
  Settings {
    ..settings,
    chlorine: Pump { ..settings.chlorine, has_cutoff: true },
    acid: Pump { ..settings.acid, has_cutoff: true },
  }
}

pub fn new_doser(settings: Settings = readme_settings) -> Doser {
  Doser(settings, :nothing_dosed, :fresh)
}

pub const both = Targets.both(Levels { chlorine_ppb: 2000, ph_milli: 7400 })
pub const chlorine_only = Targets.chlorine_only(2000)
pub const ph_only = Targets.ph_only(7400)

// Sensors that show each of `readings` and then repeat the last, and pumps whose runs are on time.
pub shared type Rig {
  pub readings: List<Reading> = [],
  pub read_at: List<MonotonicTime> = [],
  // Whether each run reports a fault.
  pub is_jammed: Bool = false,
  // If it's set, each run answers after this long, in place of its run time.
  pub run_takes: Duration? = none,
  pub stop_takes: Duration = 0s,
  // If it's set, one stop takes this long instead.
  pub next_stop_takes: Duration? = none,
}

pub Rig is Sensors {
  fn read(edit self) -> Sensors.read {
    @read_at.push(Clock.monotonic())
    :reading(if @readings.size > 1 { @readings.remove(0) } else { @readings[0] })
  }
}

pub Rig is Pumps {
  fn run(self, _chemical: Chemical, _ml: Ml, time: Duration) -> Pumps.run {
    Sim.delay((@run_takes else time).ms())
    if @is_jammed { :fault("jammed") } else { :done }
  }

  fn stop(edit self, _chemical: Chemical) {
    Sim.delay((@next_stop_takes.take() else @stop_takes).ms())
  }
}

with Sensors, Pumps = Rig {}

// Passes each call on, and lets no timeout interrupt it, as when a callback blocks the thread or
// the cycle isn't polled.
pub data Blocking {}

pub Blocking is Sensors {
  fn read(self) -> Sensors.read { tasks.uncanceled(10_000h, () => Sensors.read()) }
}

pub Blocking is Pumps {
  fn run(self, chemical: Chemical, ml: Ml, time: Duration) -> Pumps.run {
    tasks.uncanceled(10_000h, () => Pumps.run(chemical, ml, time))
  }

  forward stop
}

pub fn water(chlorine_ppb: Int, ph_milli: Int = 7400, age: Duration = 0s) -> Reading {
  Reading { chlorine_ppb, ph_milli, age_ms: age.ms() }
}

// Returns a report's pulses and its ending.
pub fn summary(report: Report) -> Text {
  lines = report.pulses.map(pulse => "{pulse.chemical} {pulse.ml} {pulse.outcome}")
  (lines + ["{report.ending}"]).join(", ")
}

// The same, followed by the counts of chlorine and acid.
pub fn summary_with_counts(report: Report) -> Text {
  "{summary(report)}; {describe(report.counts.chlorine)} and {describe(report.counts.acid)}"
}

fn describe(count: Count) -> Text {
  if count.is_locked_out { "{count.ml} locked" } else { "{count.ml}" }
}

// Runs a cycle in which the sensors show these readings, and returns its summary.
pub fn cycle(edit doser: Doser, targets: Targets, readings: [Reading]) -> Text {
  summary(dose_on(edit doser, targets, readings))
}

// The same, with the counts.
pub fn counted_cycle(edit doser: Doser, targets: Targets, readings: [Reading]) -> Text {
  summary_with_counts(dose_on(edit doser, targets, readings))
}

fn dose_on(edit doser: Doser, targets: Targets, readings: [Reading]) -> Report {
  Sensors.readings = copy readings
  report = doser.dose(targets)
  expect report.counts == doser.counts()
  report
}
