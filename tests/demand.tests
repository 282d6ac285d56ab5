// Tries README.md's advice on choosing a tolerance and an overfeed limit, on a pool that works.

import sim
import tasks
import /doser { Doser, Settings }
import /src/pulses { Pumps }
import /src/sensors { Reading, Sensors }
import /src/sizing { Chemical, Levels, Ml, Pump }

// A pool that uses chlorine at a steady rate, and whose pH stays on target.
shared type Pool {
  began: MonotonicTime = MonotonicTime.distant_past(),
  first_ppb: Int = 0,
  ml_per_day: Int = 0,
  given_ml: Int = 0,
}

Pool is Sensors {
  fn read(self) -> Sensors.read {
    used_ml = @ml_per_day * (Clock.monotonic() - @began).seconds() / 86_400
    chlorine_ppb = max(@first_ppb + 2 * (@given_ml - used_ml), 0)
    :reading(Reading { chlorine_ppb, ph_milli: 7400, age_ms: 0 })
  }
}

Pool is Pumps {
  fn run(edit self, _chemical: Chemical, ml: Ml, time: Duration) -> Pumps.run {
    Sim.delay(time.ms())
    @given_ml += ml
    :done
  }

  fn stop(self, _chemical: Chemical) {}
}

with Sensors, Pumps = Pool {}

// Doses the pool for a day, with ten minutes between cycles.
fn is_locked_out_in_a_day(first_ppb: Int, ml_per_day: Int, tolerance: Int, limit_ml: Int) -> Bool {
  pump = Pump {
    ml_per_minute: 100,
    resolution_ml: 10,
    ml_per_unit: 500,
    max_pulse_ml: 300,
    hourly_cap_ml: 1000,
    has_cutoff: false,
    tolerance,
    overfeed_limit_ml: limit_ml,
  }

  settings = Settings {
    chlorine: pump,
    acid: pump,
    max_safe_chlorine_ppb: 10_000,
    min_safe_ph_milli: 6800,
    mixing_delay: 10m,
    max_reading_age: 5m,
    callback_timeout: 5s,
    max_pulses: 20,
  }

  sim.set_max_delay(0ms)
  Sensors.began = Clock.monotonic()
  Sensors.first_ppb = first_ppb
  Sensors.ml_per_day = ml_per_day
  Sensors.given_ml = 0
  var doser = Doser(settings, :nothing_dosed, :fresh)
  while Clock.monotonic() - Sensors.began < 24h {
    _ = doser.dose(:both(Levels { chlorine_ppb: 2000, ph_milli: 7400 }))
    _ = tasks.sleep(10m)
  }

  doser.counts().chlorine.is_locked_out
}

test "an ordinary day locks nothing out" {
  expect not is_locked_out_in_a_day(2000, ml_per_day: 4100, tolerance: 200, limit_ml: 700)
}

test "a tolerance below what the pool uses between readings locks out a working system" {
  expect is_locked_out_in_a_day(2000, ml_per_day: 4100, tolerance: 50, limit_ml: 700)
}

test "heavy demand for hours locks out a working system" {
  expect is_locked_out_in_a_day(2000, ml_per_day: 15_000, tolerance: 200, limit_ml: 700)
}

test "a pool that starts with no chlorine needs a larger limit" {
  expect is_locked_out_in_a_day(0, ml_per_day: 4100, tolerance: 200, limit_ml: 700)
  expect not is_locked_out_in_a_day(0, ml_per_day: 4100, tolerance: 200, limit_ml: 1500)
}
