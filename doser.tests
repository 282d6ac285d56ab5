// Plain cycles: the sizes, the turns, the caps, the endings and the timeouts. tests/ has a file for
// each of the other rules, and tests/pool_side/ checks them by what a pool really gets.

import sim
import tasks
import ./src/sensors { Reading }
import ./tests/fake_pool { FakePool, caps_only }
import ./tests/rig { both, new_doser, summary }

with Sensors, Pumps = FakePool {}

test "water that's at or past its targets gets nothing" {
  Sensors.chlorine_ppb = each(1981, 2000, 9000)
  Sensors.ph_milli = each(7404, 7400, 6000)
  var doser = new_doser(caps_only)
  expect summary(doser.dose(both)) == "nothing_needed"
  expect Pumps.run never called
}

test "the chemicals take turns up to their targets, however far the sensors lag" {
  Sensors.chlorine_ppb = 1210
  Sensors.ph_milli = 7622
  Sensors.lag = each(0s, 1s, 4m, 30m)
  var doser = new_doser(caps_only)
  report = doser.dose(both)
  expect summary(report)
    == "acid 150 finished(max_pulse), chlorine 300 finished(max_pulse), "
      + "acid 70 finished(target), chlorine 90 finished(target), nothing_needed"
  expect Pumps.run.calls.map(call => call.args.time) == [3m, 3m, 84s, 54s]
  expect PulseLog.record.calls.map(call => call.args.pulse) == report.pulses
}

test "stuck sensors get the cap and no more, until the hour has rolled on" {
  sim.set_max_delay(0ms)
  Sensors.chlorine_ppb = 0
  Sensors.is_stuck = true
  var doser = new_doser(caps_only)
  expect summary(doser.dose(both))
    == "chlorine 300 finished(max_pulse), ".repeat(3)
      + "chlorine 100 finished(hourly_cap), hourly_cap"

  // It's now minute 50, and the first pulse ended in minute 3.
  _ = tasks.sleep(13m)
  expect summary(doser.dose(both)) == "hourly_cap"
  _ = tasks.sleep(1s)
  expect doser.dose(both).pulses[0].ml == 300
}

test "a chemical that's capped doesn't hold up the other" {
  Sensors.chlorine_ppb = 1000
  Sensors.ph_milli = 8000
  var doser = new_doser(Settings { ..caps_only, acid: Pump { ..caps_only.acid, hourly_cap_ml: 0 } })
  expect summary(doser.dose(both))
    == "chlorine 300 finished(max_pulse), chlorine 200 finished(target), hourly_cap"
}

test "a cycle ends at its limit on pulses, and the next takes up the turns" {
  Sensors.chlorine_ppb = 1800
  Sensors.ph_milli = 7600
  var doser = new_doser(Settings { ..caps_only, max_pulses: 1 })
  expect summary(doser.dose(both)) == "acid 150 finished(max_pulse), pulse_limit"
  expect summary(doser.dose(both)) == "chlorine 100 finished(target), pulse_limit"
  expect summary(doser.dose(both)) == "acid 50 finished(target), nothing_needed"
}

test "a long cycle gives exactly max_pulses before it names that limit" {
  Sensors.chlorine_ppb = 1980
  Sensors.is_stuck = true
  max_pulses = each(2, 20, 300)
  var doser = new_doser(Settings { ..caps_only, max_pulses })
  expect summary(doser.dose(both))
    == "chlorine 10 finished(target), ".repeat(max_pulses) + "pulse_limit"
}

test "an aborted pulse ends the cycle, and the next cycle waits for it to mix" {
  Sensors.ph_milli = 7450
  Pumps.run.answer_next(:fault("jammed"))
  var doser = new_doser(caps_only)
  expect summary(doser.dose(both)) == `acid 50 aborted(pump_fault("jammed")), pulse_aborted`

  aborted_at = Clock.monotonic()
  expect summary(doser.dose(both)) == "acid 50 finished(target), nothing_needed"
  expect Pumps.runs[0].start - aborted_at >= 10m
}

test "a pump that always fails doesn't keep the other chemical from its target" {
  Sensors.chlorine_ppb = 1200
  Sensors.ph_milli = 7450
  Pumps.blocked = :acid
  jam = `acid 50 aborted(pump_fault("blocked")), pulse_aborted`
  var doser = new_doser(caps_only)
  expect summary(doser.dose(both)) == jam

  for chlorine in ["300 finished(max_pulse)", "100 finished(target)"] {
    expect summary(doser.dose(both)) == "chlorine {chlorine}, {jam}"
  }
}

test "the pulses so far are reported when the sensors fail" {
  Sensors.read.answer_next(:reading(Reading { chlorine_ppb: 2000, ph_milli: 7450, age_ms: 0 }))
  Sensors.read.answer_next(:malformed)
  var doser = new_doser(caps_only)
  expect summary(doser.dose(both)) == "acid 50 finished(target), sensors_failed(impossible_reading)"
}

test "the pulses so far are reported when the cycle is canceled as they mix" {
  Sensors.ph_milli = 7450
  var doser = new_doser(caps_only)
  report = tasks.limit_waits(5m, () => doser.dose(both))
  expect summary(report) == "acid 50 finished(target), canceled"
}

test "nothing is given on a reading that's just over max_reading_age" {
  Sensors.ph_milli = 7450
  Sensors.lag = 30m + 1ms
  var doser = new_doser(caps_only)
  expect summary(doser.dose(both)) == "sensors_failed(stale_reading)"
}

test "the sensors and the pumps may take nearly all of callback_timeout" {
  sim.set_max_delay(0ms)
  Sensors.ph_milli = 7450
  Sensors.read_takes = 5s - 1ms
  Pumps.pump_late_by = 5s - 1ms
  var doser = new_doser(caps_only)
  expect summary(doser.dose(both)) == "acid 50 finished(target), nothing_needed"
}

test "sensors that hang are given up on after callback_timeout" {
  sim.set_max_delay(0ms)
  Sensors.read_takes = each(5s + 1ms, 24h)
  began = Clock.monotonic()
  var doser = new_doser(caps_only)
  expect summary(doser.dose(both)) == "sensors_failed(no_answer)"
  expect Clock.monotonic() - began == 5s
}

test "a pump that hangs is stopped callback_timeout after it should have finished" {
  sim.set_max_delay(0ms)
  Sensors.ph_milli = 7450
  Pumps.pump_late_by = each(5s + 1ms, 24h)
  var doser = new_doser(caps_only)
  expect summary(doser.dose(both)) == "acid 50 aborted(timed_out), pulse_aborted"
  expect Pumps.runs[0].end == Pumps.runs[0].start + 1m + 5s
}
