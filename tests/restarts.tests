// What a new doser does about the time before it. lockout.tests has the counts that it starts from.

import sim
import tasks
import /doser { Doser, PastHour, Settings }
import /src/pulses { PulseLog, Pumps }
import /src/sensors { Sensors }
import /src/sizing { Chemical }
import ./fake_pool { FakePool, Run, caps_only }
import ./rig { both, summary }

with Sensors, Pumps = FakePool {}

test "a pump that a crash left on is stopped by the next doser" {
  Pumps.runs.push(Run { chemical: each(Chemical.all), ml: 150, start: Clock.monotonic() })
  _ = Doser(caps_only, each(PastHour.all), :fresh)
  expect Pumps.runs[0].end is not none
}

test "making a doser stops each pump once, and calls nothing else" {
  _ = Doser(caps_only, each(PastHour.all), :fresh)
  expect Pumps.stop.calls.map(call => call.args.chemical) == [:chlorine, :acid]
  expect Pumps.run never called and Sensors.read never called and PulseLog.record never called
}

test "the unknown hour counts from after both stops" {
  sim.set_max_delay(0ms)
  Sensors.ph_milli = 7450
  Pumps.stop_takes = 1m
  var doser = Doser(caps_only, :unknown, :fresh)
  _ = tasks.sleep(1h)
  expect summary(doser.dose(both)) == "hourly_cap"
  _ = tasks.sleep(1ms)
  expect summary(doser.dose(both)) == "acid 50 finished(target), nothing_needed"
}

test "after a restart, nothing is given for an hour" {
  sim.set_max_delay(0ms)
  Sensors.ph_milli = 7450
  var doser = Doser(caps_only, :unknown, :fresh)
  expect summary(doser.dose(both)) == "hourly_cap"  // This sleeps through one mixing delay.
  _ = tasks.sleep(50m)
  expect summary(doser.dose(both)) == "hourly_cap"
  _ = tasks.sleep(1ms)
  expect summary(doser.dose(both)) == "acid 50 finished(target), nothing_needed"
}

test "after a restart, a mixing delay of over an hour is waited out too" {
  Sensors.ph_milli = 7450
  restarted = Clock.monotonic()
  var doser = Doser(Settings { ..caps_only, mixing_delay: 3h }, :unknown, :fresh)
  expect summary(doser.dose(both)) == "acid 50 finished(target), nothing_needed"
  expect Pumps.runs[0].start - restarted >= 3h
}
