// Checks from the pool's side that it gets no more than its caps, waits between pulses, and isn't
// taken past its targets.

import random
import sim
import tasks
import /doser { Doser, Settings }
import /src/pulses { PulseLog, Pumps }
import /src/sensors { Sensors }
import /src/sizing { Chemical, Pump }
import /tests/fake_pool { FakePool, caps_only }
import /tests/rig { both, new_doser }

with Sensors, Pumps = FakePool {}

// The limits are written out again here, so that a slip in the settings can't loosen them.
fn expect_no_harm() {
  runs = Pumps.runs
  for at, run in runs {
    end = run.end else panic("a pump was left on")
    expect run.ml > 0 and run.ml % (if run.chemical is :chlorine { 10 } else { 5 }) == 0
    if runs.get(at + 1) is some(next) { expect next.start - end >= 10m }

    // The fullest hours are among those that begin as a run ends.
    given = runs[at..]
      .filter(later => later.chemical == run.chemical and later.start <= end + 1h)
      .sum(later => later.ml)
    expect given <= if run.chemical is :chlorine { 1000 } else { 400 }
  }

  logged = PulseLog.record.calls.map(call => (call.args.pulse.chemical, call.args.pulse.ml))
  expect logged == Pumps.run.calls.map(call => (call.args.chemical, call.args.ml))
}

fn expect_no_overshoot() {
  expect Pumps.chlorine_ppb + 2 * Pumps.total(:chlorine, MonotonicTime.distant_future()) <= 2000
  expect Pumps.ph_milli - Pumps.total(:acid, MonotonicTime.distant_future()) >= 7400
}

type Event = cycle | cancel_after(u8) | idle(u8) | lag(u8) | jam | restart | reset(Chemical)
type Events = List<Event> where it.size <= 20

test "no run of events harms the pool" (events: Events, is_stuck: Bool, low: u8, high: u8) {
  Sensors.chlorine_ppb = 2000 - 7 * Int(low)
  Sensors.ph_milli = 7400 + 7 * Int(high)
  Sensors.is_stuck = is_stuck
  var doser = new_doser(caps_only)
  for event in events {
    match event {
      :cycle => _ = doser.dose(both)
      :cancel_after(n) => _ = tasks.limit_waits(10s * n, () => doser.dose(both))
      :idle(n) => _ = tasks.sleep(30s * n)
      :lag(n) => Sensors.lag = 10s * n
      :jam => Pumps.jams += 1
      :restart => doser = Doser(caps_only, :unknown, :saved(doser.counts()))
      :reset(chemical) => doser.reset(chemical)
    }
  }

  expect_no_harm()
  if not is_stuck { expect_no_overshoot() }
}

// A pump with no cutoff, whose cap is enough for a step that's on for its whole timeout.
fn any_relay_pump(edit rng: random.Rng, callback_timeout: Duration) -> Pump {
  ml_per_minute = 1 + rng.below(10.pow(1 + rng.below(6)))
  resolution_ml = 1 + rng.below(10)
  least_cap = resolution_ml + (callback_timeout.micros() * ml_per_minute).ceil_div(60_000_000)
  Pump {
    ml_per_minute,
    resolution_ml,
    ml_per_unit: 1000,
    max_pulse_ml: resolution_ml + rng.below(300),
    hourly_cap_ml: least_cap * (1 + rng.below(4)) + rng.below(50),
    has_cutoff: false,
    tolerance: 0,
    overfeed_limit_ml: Int.max_value(),
  }
}

test "pumps with no cutoff are never on for longer in an hour than their caps allow" (seed: Int) {
  sim.set_max_delay(0ms)  // The library can't limit how late it's woken.
  Sensors.chlorine_ppb = 0
  Sensors.ph_milli = 9000
  Sensors.is_stuck = true
  var rng = random.new(seed)
  callback_timeout = 1us * (1 + rng.below(10.pow(3 + rng.below(6))))
  chosen = Settings {
    ..caps_only,
    chlorine: any_relay_pump(edit rng, callback_timeout),
    acid: any_relay_pump(edit rng, callback_timeout),
    mixing_delay: 1s * (1 + rng.below(600)),
    callback_timeout,
    max_pulses: 3,
  }

  var doser = new_doser(chosen)
  for _ in 0..20 {
    Pumps.pump_late_by = if rng.below(2) == 0 { 24h } else { callback_timeout * rng.below(10) / 10 }
    Pumps.jams = rng.below(2)
    _ = doser.dose(both)
    _ = tasks.sleep(1m * rng.below(10))
  }

  // Both chemicals get pulses, and each of those starts its pump unless it's too short to time.
  runs = Pumps.runs
  asked = Pumps.run.calls.map(call => call.args)
  expect Chemical.all.all(chemical => asked.any(run => run.chemical == chemical))
  expect runs.map(run => (run.chemical, run.ml))
    == asked
      .filter(run => run.time + callback_timeout >= 1ms)
      .map(run => (run.chemical, Int(run.ml)))

  for at, run in runs {
    pump = if run.chemical is :chlorine { chosen.chlorine } else { chosen.acid }
    micros_on = runs[at..]
      .filter(
        later => later.chemical == run.chemical and later.start <= run.start + run.time_on() + 1h
      )
      .sum(later => later.time_on().micros())
    expect micros_on * pump.ml_per_minute <= pump.hourly_cap_ml * 60_000_000
  }
}

test "lost calls and late answers don't harm the pool, and it gets to its targets afterward" {
  Sensors.chlorine_ppb = 1500
  Sensors.ph_milli = 7500
  Sensors.lag = 2m
  var doser = new_doser(caps_only)

  // A late request would start a pump after its `stop`, which `Pumps.stop` rules out. The library
  // couldn't tell that from a request that was lost.
  simulate(except: [:late_request], () => { _ = doser.dose(both) })

  _ = tasks.sleep(2h)
  expect doser.dose(both).ending is :nothing_needed
  expect Pumps.total(:chlorine, Clock.monotonic()) == 250
  expect Pumps.total(:acid, Clock.monotonic()) == 100
  expect_no_harm()
}

test "a week of cycles on stuck sensors stays within the caps, and uses most of them" {
  Sensors.chlorine_ppb = 0
  Sensors.ph_milli = 9000
  Sensors.is_stuck = true
  end = Clock.monotonic() + 7 * 24h
  var doser =
    new_doser(Settings { ..caps_only, chlorine: Pump { ..caps_only.chlorine, max_pulse_ml: 600 } })
  while Clock.monotonic() < end {
    _ = doser.dose(both)
    _ = tasks.sleep(1m)
  }

  expect_no_harm()
  expect Pumps.total(:chlorine, end) > 7 * 24 * 750 and Pumps.total(:acid, end) > 7 * 24 * 300
}
