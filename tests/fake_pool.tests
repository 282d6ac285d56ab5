// A pool that responds to its doses, for tests that go by its water and not by scripted readings.

import sim
import /doser { Settings }
import /src/pulses { Pumps }
import /src/sensors { Reading, Sensors }
import /src/sizing { Chemical, Ml, Pump }
import ./rig { readme_settings, with_cutoffs }

// The caps are all that holds these pumps back. Every shortfall is needed, no overfeed limit is
// reached, no water is unsafe, and the sensors may lag by more than a mixing delay.
pub const caps_only = with_cutoffs(Settings {
  ..readme_settings,
  chlorine: Pump { ..readme_settings.chlorine, tolerance: 0, overfeed_limit_ml: Int.max_value() },
  acid: Pump { ..readme_settings.acid, tolerance: 0, overfeed_limit_ml: Int.max_value() },
  max_safe_chlorine_ppb: 100_000,
  min_safe_ph_milli: 0,
  max_reading_age: 30m,
})

// What the pool saw of a pump's run. It has no end until the pump is switched off.
pub data Run { chemical: Chemical, ml: Int, start: MonotonicTime, end: MonotonicTime? = none }

pub fn Run.time_on(self) -> Duration { (@end else panic("a pump was left on")) - @start }

// A pool in which a run shows nothing for the whole mixing delay, and then all of its effect. The
// sensors are `lag` behind that. If they're stuck, they show the first levels forever.
pub shared type FakePool {
  pub chlorine_ppb: Int = 2000,
  pub ph_milli: Int = 7400,
  pub lag: Duration = 0s,
  pub is_stuck: Bool = false,
  // How many of the next runs report a fault, though they give their whole volume.
  pub jams: Int = 0,
  // A pump that reports a fault on every run, and gives nothing.
  pub blocked: Chemical? = none,
  // How long the sensors take to answer, and how long after its run time a pump says it's done.
  pub read_takes: Duration = 0s,
  pub pump_late_by: Duration = 0s,
  pub stop_takes: Duration = 0s,
  pub runs: List<Run> = [],
}

pub fn FakePool.total(self, chemical: Chemical, mixed_by: MonotonicTime) -> Int {
  @runs
    .filter(run => run.chemical == chemical and run.end is some(end) and end + 10m <= mixed_by)
    .sum(run => run.ml)
}

pub FakePool is Sensors {
  fn read(self) -> Sensors.read {
    if sim.should_fail("read") { return :fault("no flow") }
    then = if @is_stuck { MonotonicTime.distant_past() } else { Clock.monotonic() - @lag }
    Sim.delay(@read_takes.ms())
    :reading(Reading {
      chlorine_ppb: @chlorine_ppb + 2 * @total(:chlorine, then),
      ph_milli: @ph_milli - @total(:acid, then),
      age_ms: @lag.ms(),
    })
  }
}

pub FakePool is Pumps {
  fn run(edit self, chemical: Chemical, ml: Ml, time: Duration) -> Pumps.run {
    if @blocked == chemical { return :fault("blocked") }
    @runs.push(Run { chemical, ml, start: Clock.monotonic() })
    Sim.delay((time + @pump_late_by).ms())
    if @jams == 0 { return :done }
    @jams -= 1
    :fault("jammed")
  }

  fn stop(edit self, chemical: Chemical) {
    Sim.delay(@stop_takes.ms())
    for edit run in @runs {
      if run.chemical == chemical and run.end is none { run.end = Clock.monotonic() }
    }
  }
}
