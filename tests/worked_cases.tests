// Cases in which several rules meet, with README.md's own settings.

import sim
import tasks
import /doser { Doser, Settings }
import /src/overfeed { Count, Counts }
import /src/pulses { PulseLog, Pumps }
import /src/sensors { Sensors }
import /src/sizing { Levels, Pump }
import ./rig { Rig, both, cycle, new_doser, ph_only, readme_settings, water }

with Sensors, Pumps = Rig {}

fn lose_flow(edit doser: Doser) {
  Sensors.read.answer_next(:fault("no flow"))
  expect cycle(edit doser, both, []) == `sensors_failed(fault("no flow"))`
}

fn count(ml: Int) -> Count { Count { ml, is_locked_out: false } }

test "after lost flow, a reading's age is waited on top of the new delay" {
  sim.set_max_delay(0ms)
  var doser = new_doser()
  lose_flow(edit doser)
  began = Clock.monotonic()
  expect cycle(edit doser, both, [water(2000, age: 1m)]) == "nothing_needed"
  expect Sensors.read_at.map(time => time - began) == [0s, 600s, 660s]
}

test "after lost flow, unsafe water is reported from the reading that follows the new delay" {
  sim.set_max_delay(0ms)
  var doser = new_doser()
  lose_flow(edit doser)
  began = Clock.monotonic()
  expect cycle(edit doser, both, [water(1500, 6500), water(1400, 6600)])
    == "unsafe_water({Levels { chlorine_ppb: 1400, ph_milli: 6600 }})"
  expect Sensors.read_at.map(time => time - began) == [0s, 600s]
}

test "unsafe water clears the count of a chemical that has a target, and not one that's left out" {
  sim.set_max_delay(0ms)
  saved = Counts { chlorine: count(600), acid: count(100) }
  var doser = Doser(readme_settings, :nothing_dosed, :saved(saved))
  expect cycle(edit doser, ph_only, [water(10_001, 7400)])
    == "unsafe_water({Levels { chlorine_ppb: 10_001, ph_milli: 7400 }})"
  expect doser.counts() == Counts { chlorine: count(600), acid: count(0) }
}

test "a reset clears a late stop from the count, and not from the cap" {
  sim.set_max_delay(0ms)
  var doser = new_doser()
  Pumps.next_stop_takes = 480s
  expect cycle(edit doser, both, [water(0, 7400)]) == "chlorine 300 finished(max_pulse), hourly_cap"
  expect doser.counts().chlorine == count(1100)

  doser.reset(:chlorine)
  expect cycle(edit doser, both, [water(0, 7500), water(0, 7400)])
    == "acid 100 finished(target), hourly_cap"
  expect doser.counts() == Counts { chlorine: count(0), acid: count(0) }
}

test "the pulse after a late stop gets what that left of the overfeed limit" {
  sim.set_max_delay(0ms)
  var doser = new_doser()
  Pumps.next_stop_takes = 180s
  expect cycle(edit doser, both, [water(2000, 8000)])
    == "acid 150 finished(max_pulse), acid 45 finished(overfeed), locked_out"
  expect doser.counts().acid == Count { ml: 350, is_locked_out: true }
}

test "a run that reports a fault is still counted until its stop returns" {
  sim.set_max_delay(0ms)
  var doser = new_doser()
  Pumps.is_jammed = true
  Pumps.run_takes = 10s
  Pumps.next_stop_takes = 290s
  expect cycle(edit doser, both, [water(2000, 7500)])
    == `acid 100 aborted(pump_fault("jammed")), pulse_aborted`
  expect PulseLog.record.calls.map(call => (call.args.pulse.ml, call.args.pulse.outcome))
    == [(100, :aborted(:pump_fault("jammed")))]
  expect doser.counts().acid == count(250)
}

test "the delay that follows lost flow doesn't keep a pulse counting against its cap" {
  sim.set_max_delay(0ms)
  acid = Pump { ..readme_settings.acid, overfeed_limit_ml: 2000 }
  var doser = new_doser(Settings { ..readme_settings, acid })
  first_began = Clock.monotonic()
  expect cycle(edit doser, both, [water(2000, 8000)])
    == "acid 150 finished(max_pulse), ".repeat(2) + "acid 85 finished(hourly_cap), hourly_cap"
  lose_flow(edit doser)

  _ = tasks.sleep(first_began + 3200s - Clock.monotonic())
  began = Clock.now()
  expect cycle(edit doser, both, [water(2000, 8000), water(2000, 8000), water(2000, 7400)])
    == "acid 150 finished(hourly_cap), nothing_needed"
  expect PulseLog.record.calls[3].args.pulse.started - began == 600s
}
