// Tries README.md's advice on choosing a tolerance and an overfeed limit, on a pool that works.

import sim
import tasks
import /doser { Doser, Settings }
import /src/pulses { Pumps }
import /src/sensors { Reading, Sensors }
import /src/sizing { Chemical, Ml, Pump, Targets }
import ./rig { both, new_doser, ph_only, readme_settings }

// The chlorine limit that README.md advises for a pool that uses 4.1 liters a day.
const advised_limit_ml = readme_settings.chlorine.overfeed_limit_ml

// A pool that uses chlorine at a steady rate while it has any, and whose pH stays on target.
shared type Pool {
  began: MonotonicTime = MonotonicTime.distant_past(),
  first_ppb: Int = 0,
  ml_per_day: Int = 0,
  given_ml: Int = 0,
  has_flow: Bool = true,
}

// How far the pool's chlorine is above 0, or would be below it.
fn Pool.balance_ppb(self) -> Int {
  used_ml = @ml_per_day * (Clock.monotonic() - @began).seconds() / 86_400
  @first_ppb + 2 * (@given_ml - used_ml)
}

Pool is Sensors {
  fn read(self) -> Sensors.read {
    if not @has_flow { return :fault("no flow") }
    :reading(Reading { chlorine_ppb: max(@balance_ppb(), 0), ph_milli: 7400, age_ms: 0 })
  }
}

Pool is Pumps {
  fn run(edit self, _chemical: Chemical, ml: Ml, time: Duration) -> Pumps.run {
    @first_ppb += max(-@balance_ppb(), 0)
    Sim.delay(time.ms())
    @given_ml += ml
    :done
  }

  fn stop(self, _chemical: Chemical) {}
}

with Sensors, Pumps = Pool {}

fn doser_for_pool(first_ppb: Int, ml_per_day: Int, tolerance: Int, limit_ml: Int) -> Doser {
  sim.set_max_delay(0ms)
  Sensors.began = Clock.monotonic()
  Sensors.first_ppb = first_ppb
  Sensors.ml_per_day = ml_per_day
  Sensors.given_ml = 0
  chlorine = Pump { ..readme_settings.chlorine, tolerance, overfeed_limit_ml: limit_ml }
  new_doser(Settings { ..readme_settings, chlorine })
}

// Runs cycles for this long, with ten minutes between them.
fn dose_for(edit doser: Doser, time: Duration, chosen: Targets = both) {
  end = Clock.monotonic() + time
  while Clock.monotonic() < end {
    _ = doser.dose(chosen)
    _ = tasks.sleep(10m)
  }
}

fn is_locked_out_in_a_day(first_ppb: Int, ml_per_day: Int, tolerance: Int, limit_ml: Int) -> Bool {
  var doser = doser_for_pool(first_ppb, ml_per_day, tolerance, limit_ml)
  dose_for(edit doser, 24h)
  doser.counts().chlorine.is_locked_out
}

// Why the pool gets no chlorine for a while.
type Pause = no_flow | left_out | no_cycles

// Doses README.md's pool for a while, pauses, and then doses it for a day.
fn is_locked_out_after(pause: Pause, length: Duration, limit_ml: Int, lead: Duration = 6h) -> Bool {
  var doser = doser_for_pool(2000, ml_per_day: 4100, tolerance: 200, limit_ml: limit_ml)
  dose_for(edit doser, lead)
  Sensors.has_flow = pause is not :no_flow
  match pause {
    :no_flow => dose_for(edit doser, length)
    :left_out => dose_for(edit doser, length, ph_only)
    :no_cycles => _ = tasks.sleep(length)
  }

  Sensors.has_flow = true
  dose_for(edit doser, 24h)
  doser.counts().chlorine.is_locked_out
}

test "the advised limit covers a night with no circulation, and four hours with chlorine left out" {
  expect not is_locked_out_after(:no_flow, 8h, advised_limit_ml)
  expect not is_locked_out_after(:left_out, 4h, advised_limit_ml)
}

test "a day of dosing around the clock locks nothing out" {
  expect not is_locked_out_in_a_day(2000, ml_per_day: 4100, tolerance: 200, limit_ml: 700)
}

test "a tolerance below what the pool uses between readings locks out a working system" {
  expect is_locked_out_in_a_day(2000, ml_per_day: 4100, tolerance: 50, limit_ml: 700)
}

test "heavy demand for hours locks out a working system" {
  expect is_locked_out_in_a_day(2000, ml_per_day: 15_000, tolerance: 200, limit_ml: 700)
}

test "a pool that starts with no chlorine needs a larger limit" {
  expect is_locked_out_in_a_day(0, ml_per_day: 4100, tolerance: 200, limit_ml: 700)
  expect not is_locked_out_in_a_day(0, ml_per_day: 4100, tolerance: 200, limit_ml: 1500)
}

test "the advised limit covers any time without dosing" (pause: Pause, length: u8, lead: u8) {
  expect not is_locked_out_after(pause, 10m * length, advised_limit_ml, lead: 1m * lead)
}

test "a limit of 700 ml covers three hours without dosing, and not four" {
  pause = each(Pause.all)
  expect not is_locked_out_after(pause, 3h, limit_ml: 700)
  expect is_locked_out_after(pause, 4h, limit_ml: 700)
}
