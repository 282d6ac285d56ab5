// README.md's settings and targets, and a rig that answers as a test tells it to.

import sim
import /doser { Doser, Settings }
import /src/pulses { Pumps }
import /src/sensors { Reading, Sensors }
import /src/sizing { Chemical, Levels, Ml, Pump, Targets }

pub const readme_settings = Settings {
  chlorine: Pump {
    ml_per_minute: 100,
    resolution_ml: 10,
    ml_per_unit: 500,
    max_pulse_ml: 300,
    hourly_cap_ml: 1000,
    has_cutoff: false,
    tolerance: 200,
    overfeed_limit_ml: 1500,
  },
  acid: Pump {
    ml_per_minute: 50,
    resolution_ml: 5,
    ml_per_unit: 1000,
    max_pulse_ml: 150,
    hourly_cap_ml: 400,
    has_cutoff: false,
    tolerance: 50,
    overfeed_limit_ml: 350,
  },
  max_safe_chlorine_ppb: 10_000,
  min_safe_ph_milli: 6800,
  mixing_delay: 10m,
  max_reading_age: 5m,
  callback_timeout: 5s,
  max_pulses: 20,
}

// Chlorine's overfeed limit is lower here, so that one cycle can reach it.
pub const settings = Settings {
  ..readme_settings,
  chlorine: Pump { ..readme_settings.chlorine, overfeed_limit_ml: 700 },
}

pub const both = Targets.both(Levels { chlorine_ppb: 2000, ph_milli: 7400 })
pub const chlorine_only = Targets.chlorine_only(2000)
pub const ph_only = Targets.ph_only(7400)

// Sensors that show each of `readings` and then repeat the last, and pumps whose runs are on time.
pub shared type Rig {
  pub readings: List<Reading> = [],
  pub read_at: List<MonotonicTime> = [],
  // If it's set, each run reports a fault after this long.
  pub jams_after: Duration? = none,
  pub stop_takes: Duration = 0s,
  // If it's set, one stop takes this long instead.
  pub next_stop_takes: Duration? = none,
}

pub Rig is Sensors {
  fn read(edit self) -> Sensors.read {
    @read_at.push(Clock.monotonic())
    :reading(if @readings.size > 1 { @readings.remove(0) } else { @readings[0] })
  }
}

pub Rig is Pumps {
  fn run(self, _chemical: Chemical, _ml: Ml, time: Duration) -> Pumps.run {
    Sim.delay((@jams_after else time).ms())
    if @jams_after is none { :done } else { :fault("jammed") }
  }

  fn stop(edit self, _chemical: Chemical) {
    Sim.delay((@next_stop_takes.take() else @stop_takes).ms())
  }
}

with Sensors, Pumps = Rig {}

pub fn water(chlorine_ppb: Int, ph_milli: Int) -> Reading {
  Reading { chlorine_ppb, ph_milli, age_ms: 0 }
}

// Runs a cycle in which the sensors show these readings, and returns its pulses and its ending.
pub fn cycle(edit doser: Doser, targets: Targets, readings: [Reading]) -> Text {
  Sensors.readings = copy readings
  report = doser.dose(targets)
  lines = report.pulses.map(pulse => "{pulse.chemical} {pulse.ml} {pulse.outcome}")
  (lines + ["{report.ending}"]).join(", ")
}
