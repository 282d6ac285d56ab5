// What follows a fault from the sensors.

import sim
import tasks
import /doser { Doser, Settings }
import /src/pulses { PulseLog, Pumps }
import /src/sensors { Sensors }
import /src/sizing { Chemical, Levels, Pump }
import ./rig { Rig, both, cycle, new_doser, readme_settings, water }

with Sensors, Pumps = Rig {}

const no_flow = `sensors_failed(fault("no flow"))`

test "a dose isn't given twice if circulation stops as it mixes" {
  sim.set_max_delay(0ms)
  var doser = new_doser()
  Sensors.read.answer_next(:reading(water(2000, 7550)))
  Sensors.read.answer_next(:fault("no flow"))
  expect cycle(edit doser, both, []) == "acid 150 finished(target), {no_flow}"

  _ = tasks.sleep(10m)
  began = Clock.monotonic()
  expect cycle(edit doser, both, [water(2000, 7550), water(2000, 7400)]) == "nothing_needed"
  expect Clock.monotonic() - began == 600s
}

fn lose_flow(edit doser: Doser) {
  Sensors.read.answer_next(:fault("no flow"))
  expect cycle(edit doser, both, []) == no_flow
}

fn doser_after_fault() -> Doser {
  sim.set_max_delay(0ms)
  var doser = new_doser()
  lose_flow(edit doser)
  doser
}

// Returns how long a cycle takes on water that needs nothing.
fn time_to_trust(edit doser: Doser) -> Duration {
  began = Clock.monotonic()
  expect cycle(edit doser, both, [water(2000, 7400)]) == "nothing_needed"
  Clock.monotonic() - began
}

test "a fault outlasts a stale reading, and the new delay outlasts a canceled cycle" {
  var doser = doser_after_fault()
  expect cycle(edit doser, both, [water(2000, 7500, age: 5m + 1ms)])
    == "sensors_failed(stale_reading)"
  _ = tasks.sleep(1000s)
  expect tasks.limit_waits(300s, () => cycle(edit doser, both, [water(2000, 7500)])) == "canceled"

  began = Clock.now()
  Sensors.readings = [water(2000, 7500), water(2000, 7400)]
  report = doser.dose(both)
  expect report.pulses.map(pulse => (pulse.chemical, pulse.ml, pulse.started - began))
    == [(:acid, 100, 300s)]
  expect report.ending is :nothing_needed and Sensors.read.calls.size == 5
}

test "a fault costs one mixing delay, whatever other problems or resets follow it" {
  var doser = doser_after_fault()
  Sensors.read.answer_next(each(:malformed, :timed_out, :fault("no flow")))
  expect cycle(edit doser, both, []).starts_with("sensors_failed")
  doser.reset(each(Chemical.all))
  _ = tasks.sleep(24h)
  expect time_to_trust(edit doser) == 10m
  expect time_to_trust(edit doser) == 0s
}

test "an impossible reading or a timeout costs no mixing delay" {
  sim.set_max_delay(0ms)
  var doser = new_doser()
  Sensors.read.answer_next(each(:malformed, :timed_out))
  expect cycle(edit doser, both, []).starts_with("sensors_failed")
  expect time_to_trust(edit doser) == 0s
}

test "the reading that starts the delay again changes no count, and calls no water unsafe" {
  var doser = new_doser()
  for answer in [Sensors.read.reading(water(2000, 7500)), :fault("no flow")] {
    Sensors.read.answer_next(answer)
  }

  expect cycle(edit doser, both, []) == "acid 100 finished(target), {no_flow}"
  expect tasks.limit_waits(5m, () => cycle(edit doser, both, [water(2000, 3000)])) == "canceled"
  expect doser.counts().acid.ml == 105
}

test "sensors that fault on every other read get no dosing" {
  var doser = doser_after_fault()
  for _ in 0..10 {
    Sensors.read.answer_next(:reading(water(0, 8000)))
    Sensors.read.answer_next(:fault("no flow"))
    expect cycle(edit doser, both, []) == no_flow
  }
}

test "after lost flow, a reading's age is waited on top of the new delay" {
  var doser = doser_after_fault()
  began = Clock.monotonic()
  expect cycle(edit doser, both, [water(2000, age: 1m)]) == "nothing_needed"
  expect Sensors.read_at.map(time => time - began) == [0s, 600s, 660s]
}

test "after lost flow, unsafe water is reported from the reading that follows the new delay" {
  var doser = doser_after_fault()
  began = Clock.monotonic()
  expect cycle(edit doser, both, [water(1500, 6500), water(1400, 6600)])
    == "unsafe_water({Levels { chlorine_ppb: 1400, ph_milli: 6600 }})"
  expect Sensors.read_at.map(time => time - began) == [0s, 600s]
}

test "the delay that follows lost flow doesn't keep a pulse counting against its cap" {
  sim.set_max_delay(0ms)
  acid = Pump { ..readme_settings.acid, overfeed_limit_ml: 2000 }
  var doser = new_doser(Settings { ..readme_settings, acid })
  first_began = Clock.monotonic()
  expect cycle(edit doser, both, [water(2000, 8000)])
    == "acid 150 finished(max_pulse), ".repeat(2) + "acid 85 finished(hourly_cap), hourly_cap"
  lose_flow(edit doser)

  _ = tasks.sleep(first_began + 3200s - Clock.monotonic())
  began = Clock.now()
  expect cycle(edit doser, both, [water(2000, 8000), water(2000, 8000), water(2000, 7400)])
    == "acid 150 finished(hourly_cap), nothing_needed"
  expect PulseLog.record.calls[3].args.pulse.started - began == 600s
}
