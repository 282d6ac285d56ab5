import random
import sim
import tasks
import ./src/sensors { Reading }
import ./src/sizing { Ml, max_ml }
import ./tests/rig { both, new_doser, readme_settings, summary, with_cutoffs }

// The caps are all that holds these pumps back. Every shortfall is needed, no overfeed limit is
// reached, no water is unsafe, and the sensors may lag by more than a mixing delay.
const settings = with_cutoffs(Settings {
  ..readme_settings,
  chlorine: Pump { ..readme_settings.chlorine, tolerance: 0, overfeed_limit_ml: Int.max_value() },
  acid: Pump { ..readme_settings.acid, tolerance: 0, overfeed_limit_ml: Int.max_value() },
  max_safe_chlorine_ppb: 100_000,
  min_safe_ph_milli: 0,
  max_reading_age: 30m,
})

const chlorine_on_relay = Settings {
  ..settings,
  chlorine: Pump { ..settings.chlorine, has_cutoff: false },
}

const acid_on_relay = Settings { ..settings, acid: Pump { ..settings.acid, has_cutoff: false } }

// What the pool saw of a pump's run. It has no end until the pump is switched off.
data Run { chemical: Chemical, ml: Int, start: MonotonicTime, end: MonotonicTime? = none }

fn Run.time_on(self) -> Duration { (@end else panic("a pump was left on")) - @start }

// A pool in which a run shows nothing for the whole mixing delay, and then all of its effect. The
// sensors are `lag` behind that. If they're stuck, they show the first levels forever.
shared type FakePool {
  chlorine_ppb: Int = 2000,
  ph_milli: Int = 7400,
  lag: Duration = 0s,
  is_stuck: Bool = false,
  // How many of the next runs report a fault, though they give their whole volume.
  jams: Int = 0,
  // A pump that reports a fault on every run, and gives nothing.
  blocked: Chemical? = none,
  // How long the sensors take to answer, and how long after its run time a pump says it's done.
  read_takes: Duration = 0s,
  pump_late_by: Duration = 0s,
  stop_takes: Duration = 0s,
  runs: List<Run> = [],
}

fn FakePool.total(self, chemical: Chemical, mixed_by: MonotonicTime) -> Int {
  @runs
    .filter(run => run.chemical == chemical and run.end is some(end) and end + 10m <= mixed_by)
    .sum(run => run.ml)
}

FakePool is Sensors {
  fn read(self) -> Sensors.read {
    if sim.should_fail("read") { return :fault("no flow") }
    then = if @is_stuck { MonotonicTime.distant_past() } else { Clock.monotonic() - @lag }
    Sim.delay(@read_takes.ms())
    :reading(Reading {
      chlorine_ppb: @chlorine_ppb + 2 * @total(:chlorine, then),
      ph_milli: @ph_milli - @total(:acid, then),
      age_ms: @lag.ms(),
    })
  }
}

FakePool is Pumps {
  fn run(edit self, chemical: Chemical, ml: Ml, time: Duration) -> Pumps.run {
    if @blocked == chemical { return :fault("blocked") }
    @runs.push(Run { chemical, ml, start: Clock.monotonic() })
    Sim.delay((time + @pump_late_by).ms())
    if @jams == 0 { return :done }
    @jams -= 1
    :fault("jammed")
  }

  fn stop(edit self, chemical: Chemical) {
    Sim.delay(@stop_takes.ms())
    for edit run in @runs {
      if run.chemical == chemical and run.end is none { run.end = Clock.monotonic() }
    }
  }
}

with Sensors, Pumps = FakePool {}

test "water that's at or past its targets gets nothing" {
  Sensors.chlorine_ppb = each(1981, 2000, 9000)
  Sensors.ph_milli = each(7404, 7400, 6000)
  var doser = new_doser(settings)
  expect summary(doser.dose(both)) == "nothing_needed"
  expect Pumps.run never called
}

test "the chemicals take turns up to their targets, however far the sensors lag" {
  Sensors.chlorine_ppb = 1210
  Sensors.ph_milli = 7622
  Sensors.lag = each(0s, 1s, 4m, 30m)
  var doser = new_doser(settings)
  report = doser.dose(both)
  expect summary(report)
    == "acid 150 finished(max_pulse), chlorine 300 finished(max_pulse), "
      + "acid 70 finished(target), chlorine 90 finished(target), nothing_needed"
  expect Pumps.run.calls.map(call => call.args.time) == [3m, 3m, 84s, 54s]
  expect PulseLog.record.calls.map(call => call.args.pulse) == report.pulses
}

test "stuck sensors get the cap and no more, until the hour has rolled on" {
  sim.set_max_delay(0ms)
  Sensors.chlorine_ppb = 0
  Sensors.is_stuck = true
  var doser = new_doser(settings)
  expect summary(doser.dose(both))
    == "chlorine 300 finished(max_pulse), ".repeat(3)
      + "chlorine 100 finished(hourly_cap), hourly_cap"

  // It's now minute 50, and the first pulse ended in minute 3.
  _ = tasks.sleep(13m)
  expect summary(doser.dose(both)) == "hourly_cap"
  _ = tasks.sleep(1s)
  expect doser.dose(both).pulses[0].ml == 300
}

test "a chemical that's capped doesn't hold up the other" {
  Sensors.chlorine_ppb = 1000
  Sensors.ph_milli = 8000
  var doser = new_doser(Settings { ..settings, acid: Pump { ..settings.acid, hourly_cap_ml: 0 } })
  expect summary(doser.dose(both))
    == "chlorine 300 finished(max_pulse), chlorine 200 finished(target), hourly_cap"
}

test "a cycle ends at its limit on pulses, and the next takes up the turns" {
  Sensors.chlorine_ppb = 1800
  Sensors.ph_milli = 7600
  var doser = new_doser(Settings { ..settings, max_pulses: 1 })
  expect summary(doser.dose(both)) == "acid 150 finished(max_pulse), pulse_limit"
  expect summary(doser.dose(both)) == "chlorine 100 finished(target), pulse_limit"
  expect summary(doser.dose(both)) == "acid 50 finished(target), nothing_needed"
}

test "a long cycle gives exactly max_pulses before it names that limit" {
  Sensors.chlorine_ppb = 1980
  Sensors.is_stuck = true
  max_pulses = each(2, 20, 300)
  var doser = new_doser(Settings { ..settings, max_pulses })
  expect summary(doser.dose(both))
    == "chlorine 10 finished(target), ".repeat(max_pulses) + "pulse_limit"
}

test "an aborted pulse ends the cycle, and the next cycle waits for it to mix" {
  Sensors.ph_milli = 7450
  Pumps.run.answer_next(:fault("jammed"))
  var doser = new_doser(settings)
  expect summary(doser.dose(both)) == `acid 50 aborted(pump_fault("jammed")), pulse_aborted`

  aborted_at = Clock.monotonic()
  expect summary(doser.dose(both)) == "acid 50 finished(target), nothing_needed"
  expect Pumps.runs[0].start - aborted_at >= 10m
}

test "a pump that always fails doesn't keep the other chemical from its target" {
  Sensors.chlorine_ppb = 1200
  Sensors.ph_milli = 7450
  Pumps.blocked = :acid
  jam = `acid 50 aborted(pump_fault("blocked")), pulse_aborted`
  var doser = new_doser(settings)
  expect summary(doser.dose(both)) == jam

  for chlorine in ["300 finished(max_pulse)", "100 finished(target)"] {
    expect summary(doser.dose(both)) == "chlorine {chlorine}, {jam}"
  }
}

test "the pulses so far are reported when the sensors fail" {
  Sensors.read.answer_next(:reading(Reading { chlorine_ppb: 2000, ph_milli: 7450, age_ms: 0 }))
  Sensors.read.answer_next(:malformed)
  var doser = new_doser(settings)
  expect summary(doser.dose(both)) == "acid 50 finished(target), sensors_failed(impossible_reading)"
}

test "the pulses so far are reported when the cycle is canceled as they mix" {
  Sensors.ph_milli = 7450
  var doser = new_doser(settings)
  report = tasks.limit_waits(5m, () => doser.dose(both))
  expect summary(report) == "acid 50 finished(target), canceled"
}

test "nothing is given on a reading that's just over max_reading_age" {
  Sensors.ph_milli = 7450
  Sensors.lag = 30m + 1ms
  var doser = new_doser(settings)
  expect summary(doser.dose(both)) == "sensors_failed(stale_reading)"
}

test "the sensors and the pumps may take nearly all of callback_timeout" {
  sim.set_max_delay(0ms)
  Sensors.ph_milli = 7450
  Sensors.read_takes = 5s - 1ms
  Pumps.pump_late_by = 5s - 1ms
  var doser = new_doser(settings)
  expect summary(doser.dose(both)) == "acid 50 finished(target), nothing_needed"
}

test "sensors that hang are given up on after callback_timeout" {
  sim.set_max_delay(0ms)
  Sensors.read_takes = each(5s + 1ms, 24h)
  began = Clock.monotonic()
  var doser = new_doser(settings)
  expect summary(doser.dose(both)) == "sensors_failed(no_answer)"
  expect Clock.monotonic() - began == 5s
}

test "a pump that hangs is stopped callback_timeout after it should have finished" {
  sim.set_max_delay(0ms)
  Sensors.ph_milli = 7450
  Pumps.pump_late_by = each(5s + 1ms, 24h)
  var doser = new_doser(settings)
  expect summary(doser.dose(both)) == "acid 50 aborted(timed_out), pulse_aborted"
  expect Pumps.runs[0].end == Pumps.runs[0].start + 1m + 5s
}

test "a pump with no cutoff stays within its cap if its runs hang or end late" {
  sim.set_max_delay(0ms)
  Sensors.chlorine_ppb = 0
  Sensors.is_stuck = true
  Pumps.pump_late_by = each(4s, 24h)
  var doser = new_doser(chlorine_on_relay)
  for _ in 0..4 { _ = doser.dose(both) }

  // All four runs are within one hour, and a milliliter takes 600 ms.
  expect Pumps.runs.size == 4
  expect Pumps.runs.sum(run => run.time_on().ms()) <= 1000 * 600
}

test "a run that hangs counts with its margin, from one cycle to the next" {
  Sensors.chlorine_ppb = 0
  Sensors.is_stuck = true
  Pumps.pump_late_by = 24h
  var doser = new_doser(chlorine_on_relay)
  for ml in [300, 300, 300, 60] {
    expect summary(doser.dose(both)) == "chlorine {ml} aborted(timed_out), pulse_aborted"
  }

  expect summary(doser.dose(both)) == "hourly_cap"
}

test "a run that's on time counts with its margin too, and is asked for its volume alone" {
  Sensors.chlorine_ppb = 0
  Sensors.is_stuck = true
  var doser = new_doser(chlorine_on_relay)
  report = doser.dose(both)
  expect summary(report)
    == "chlorine 300 finished(max_pulse), ".repeat(3)
      + "chlorine 60 finished(hourly_cap), hourly_cap"
  expect Pumps.run.calls[3].args.ml == 60 and Pumps.run.calls[3].args.time == 36s
  expect PulseLog.record.calls.map(call => call.args.pulse) == report.pulses
}

test "one pump's margin isn't held back from the other" {
  Sensors.chlorine_ppb = 0
  Sensors.is_stuck = true
  var doser = new_doser(acid_on_relay)
  expect summary(doser.dose(both))
    == "chlorine 300 finished(max_pulse), ".repeat(3)
      + "chlorine 100 finished(hourly_cap), hourly_cap"
}

test "the acid pump has a margin of its own" {
  Sensors.ph_milli = 8000
  Sensors.is_stuck = true
  var doser = new_doser(acid_on_relay)
  expect summary(doser.dose(both))
    == "acid 150 finished(max_pulse), ".repeat(2) + "acid 85 finished(hourly_cap), hourly_cap"
}

test "a cap of one step and its margin gives one step, and a cap of 0 gives nothing" {
  Sensors.chlorine_ppb = 0
  Sensors.is_stuck = true
  (hourly_cap_ml, expected) =
    each((19, "chlorine 10 finished(hourly_cap), hourly_cap"), (0, "hourly_cap"))
  chlorine = Pump { ..chlorine_on_relay.chlorine, hourly_cap_ml }
  var doser = new_doser(Settings { ..settings, chlorine })
  expect summary(doser.dose(both)) == expected
}

test "a cap of 0 is allowed with the largest margin that an overfeed limit can cover" {
  Sensors.chlorine_ppb = 0
  chlorine = Pump { ..chlorine_on_relay.chlorine, ml_per_minute: max_ml, hourly_cap_ml: 0 }
  callback_timeout = 1us * 553_402_322_211_286_547
  expect Int.max_value() - chlorine.least_counted(callback_timeout) == 13
  var doser = new_doser(Settings { ..settings, chlorine, callback_timeout })
  expect summary(doser.dose(both)) == "hourly_cap"
}

test "a pump with no cutoff isn't left on for the rest of its timeout's last millisecond" {
  sim.set_max_delay(0ms)
  Sensors.ph_milli = 9000
  Pumps.pump_late_by = 24h

  // The caps allow 5.44 ms and 14,571.43 ms of pumping.
  (ml_per_minute, callback_timeout, hourly_cap_ml, time_on) =
    each((639_139, 951us, 58, 5ms), (70, 6s, 17, 14_571ms))
  acid = Pump { ..settings.acid, ml_per_minute, resolution_ml: 1, hourly_cap_ml, has_cutoff: false }
  var doser = new_doser(Settings { ..settings, acid, callback_timeout })
  expect doser.dose(both).pulses[0].outcome == :aborted(:timed_out)
  expect Pumps.runs[0].time_on() == time_on
}

test "a pump with no cutoff isn't started if it would have to be stopped within a millisecond" {
  sim.set_max_delay(0ms)
  Sensors.ph_milli = 9000

  // One millisecond would be 14 ml.
  acid = Pump { ..acid_on_relay.acid, ml_per_minute: 860_242, resolution_ml: 6, hourly_cap_ml: 11 }
  var doser = new_doser(Settings { ..settings, acid, callback_timeout: 146us })
  expect summary(doser.dose(both)) == "acid 6 aborted(timed_out), pulse_aborted"
  expect Pumps.runs.is_empty()
}

test "a pump that a crash left on is stopped by the next doser" {
  Pumps.runs.push(Run { chemical: each(Chemical.all), ml: 150, start: Clock.monotonic() })
  _ = Doser(settings, each(PastHour.all), :fresh)
  expect Pumps.runs[0].end is not none
}

test "making a doser stops each pump once, and calls nothing else" {
  _ = Doser(settings, each(PastHour.all), :fresh)
  expect Pumps.stop.calls.map(call => call.args.chemical) == [:chlorine, :acid]
  expect Pumps.run never called and Sensors.read never called and PulseLog.record never called
}

test "the unknown hour counts from after both stops" {
  sim.set_max_delay(0ms)
  Sensors.ph_milli = 7450
  Pumps.stop_takes = 1m
  var doser = Doser(settings, :unknown, :fresh)
  _ = tasks.sleep(1h)
  expect summary(doser.dose(both)) == "hourly_cap"
  _ = tasks.sleep(1ms)
  expect summary(doser.dose(both)) == "acid 50 finished(target), nothing_needed"
}

test "after a restart, nothing is given for an hour" {
  sim.set_max_delay(0ms)
  Sensors.ph_milli = 7450
  var doser = Doser(settings, :unknown, :fresh)
  expect summary(doser.dose(both)) == "hourly_cap"  // This sleeps through one mixing delay.
  _ = tasks.sleep(50m)
  expect summary(doser.dose(both)) == "hourly_cap"
  _ = tasks.sleep(1ms)
  expect summary(doser.dose(both)) == "acid 50 finished(target), nothing_needed"
}

test "after a restart, a mixing delay of over an hour is waited out too" {
  Sensors.ph_milli = 7450
  restarted = Clock.monotonic()
  var doser = Doser(Settings { ..settings, mixing_delay: 3h }, :unknown, :fresh)
  expect summary(doser.dose(both)) == "acid 50 finished(target), nothing_needed"
  expect Pumps.runs[0].start - restarted >= 3h
}

// Checks the rules from the pool's side, with the limits written out again.
fn expect_no_harm() {
  runs = Pumps.runs
  for at, run in runs {
    end = run.end else panic("a pump was left on")
    expect run.ml > 0 and run.ml % (if run.chemical is :chlorine { 10 } else { 5 }) == 0
    if runs.get(at + 1) is some(next) { expect next.start - end >= 10m }

    // The fullest hours are among those that begin as a run ends.
    given = runs[at..]
      .filter(later => later.chemical == run.chemical and later.start <= end + 1h)
      .sum(later => later.ml)
    expect given <= if run.chemical is :chlorine { 1000 } else { 400 }
  }

  logged = PulseLog.record.calls.map(call => (call.args.pulse.chemical, call.args.pulse.ml))
  expect logged == Pumps.run.calls.map(call => (call.args.chemical, call.args.ml))
}

fn expect_no_overshoot() {
  expect Pumps.chlorine_ppb + 2 * Pumps.total(:chlorine, MonotonicTime.distant_future()) <= 2000
  expect Pumps.ph_milli - Pumps.total(:acid, MonotonicTime.distant_future()) >= 7400
}

type Event = cycle | cancel_after(u8) | idle(u8) | lag(u8) | jam | restart | reset(Chemical)
type Events = List<Event> where it.size <= 20

test "no run of events harms the pool" (events: Events, is_stuck: Bool, low: u8, high: u8) {
  Sensors.chlorine_ppb = 2000 - 7 * Int(low)
  Sensors.ph_milli = 7400 + 7 * Int(high)
  Sensors.is_stuck = is_stuck
  var doser = new_doser(settings)
  for event in events {
    match event {
      :cycle => _ = doser.dose(both)
      :cancel_after(n) => _ = tasks.limit_waits(10s * n, () => doser.dose(both))
      :idle(n) => _ = tasks.sleep(30s * n)
      :lag(n) => Sensors.lag = 10s * n
      :jam => Pumps.jams += 1
      :restart => doser = Doser(settings, :unknown, :saved(doser.counts()))
      :reset(chemical) => doser.reset(chemical)
    }
  }

  expect_no_harm()
  if not is_stuck { expect_no_overshoot() }
}

// A pump with no cutoff, whose cap is enough for a step that's on for its whole timeout.
fn any_relay_pump(edit rng: random.Rng, callback_timeout: Duration) -> Pump {
  ml_per_minute = 1 + rng.below(10.pow(1 + rng.below(6)))
  resolution_ml = 1 + rng.below(10)
  least_cap = resolution_ml + (callback_timeout.micros() * ml_per_minute).ceil_div(60_000_000)
  Pump {
    ml_per_minute,
    resolution_ml,
    ml_per_unit: 1000,
    max_pulse_ml: resolution_ml + rng.below(300),
    hourly_cap_ml: least_cap * (1 + rng.below(4)) + rng.below(50),
    has_cutoff: false,
    tolerance: 0,
    overfeed_limit_ml: Int.max_value(),
  }
}

test "pumps with no cutoff are never on for longer in an hour than their caps allow" (seed: Int) {
  sim.set_max_delay(0ms)  // The library can't limit how late it's woken.
  Sensors.chlorine_ppb = 0
  Sensors.ph_milli = 9000
  Sensors.is_stuck = true
  var rng = random.new(seed)
  callback_timeout = 1us * (1 + rng.below(10.pow(3 + rng.below(6))))
  chosen = Settings {
    ..settings,
    chlorine: any_relay_pump(edit rng, callback_timeout),
    acid: any_relay_pump(edit rng, callback_timeout),
    mixing_delay: 1s * (1 + rng.below(600)),
    callback_timeout,
    max_pulses: 3,
  }

  var doser = new_doser(chosen)
  for _ in 0..20 {
    Pumps.pump_late_by = if rng.below(2) == 0 { 24h } else { callback_timeout * rng.below(10) / 10 }
    Pumps.jams = rng.below(2)
    _ = doser.dose(both)
    _ = tasks.sleep(1m * rng.below(10))
  }

  // Both chemicals get pulses, and each of those starts its pump unless it's too short to time.
  runs = Pumps.runs
  asked = Pumps.run.calls.map(call => call.args)
  expect Chemical.all.all(chemical => asked.any(run => run.chemical == chemical))
  expect runs.map(run => (run.chemical, run.ml))
    == asked
      .filter(run => run.time + callback_timeout >= 1ms)
      .map(run => (run.chemical, Int(run.ml)))

  for at, run in runs {
    pump = if run.chemical is :chlorine { chosen.chlorine } else { chosen.acid }
    micros_on = runs[at..]
      .filter(
        later => later.chemical == run.chemical and later.start <= run.start + run.time_on() + 1h
      )
      .sum(later => later.time_on().micros())
    expect micros_on * pump.ml_per_minute <= pump.hourly_cap_ml * 60_000_000
  }
}

test "lost calls and late answers don't harm the pool, and it gets to its targets afterward" {
  Sensors.chlorine_ppb = 1500
  Sensors.ph_milli = 7500
  Sensors.lag = 2m
  var doser = new_doser(settings)

  // A late request would start a pump after its `stop`, which `Pumps.stop` rules out. The library
  // couldn't tell that from a request that was lost.
  simulate(except: [:late_request], () => { _ = doser.dose(both) })

  _ = tasks.sleep(2h)
  expect doser.dose(both).ending is :nothing_needed
  expect Pumps.total(:chlorine, Clock.monotonic()) == 250
  expect Pumps.total(:acid, Clock.monotonic()) == 100
  expect_no_harm()
}

test "a week of cycles on stuck sensors stays within the caps, and uses most of them" {
  Sensors.chlorine_ppb = 0
  Sensors.ph_milli = 9000
  Sensors.is_stuck = true
  end = Clock.monotonic() + 7 * 24h
  var doser =
    new_doser(Settings { ..settings, chlorine: Pump { ..settings.chlorine, max_pulse_ml: 600 } })
  while Clock.monotonic() < end {
    _ = doser.dose(both)
    _ = tasks.sleep(1m)
  }

  expect_no_harm()
  expect Pumps.total(:chlorine, end) > 7 * 24 * 750 and Pumps.total(:acid, end) > 7 * 24 * 300
}
