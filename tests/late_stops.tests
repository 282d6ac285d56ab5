// Pumps that are on for longer than their margins cover.

import sim
import tasks
import /doser { Doser, Settings }
import /src/overfeed { Count, Counts }
import /src/pulses { Pulse, PulseLog, Pumps }
import /src/sensors { Sensors }
import /src/sizing { Pump, max_ml }
import ./rig { Rig, both, counted_cycle, cycle, new_doser, readme_settings, water }

with Sensors, Pumps = Rig {}

fn doser_with(acid: Pump) -> Doser {
  sim.set_max_delay(0ms)
  new_doser(Settings { ..readme_settings, acid })
}

const roomy_acid = Pump { ..readme_settings.acid, overfeed_limit_ml: 2000 }
const high_ph = water(2000, 8000)

test "a pump that's on for 601 seconds has passed its cap, and gets no more in that hour" {
  var doser = doser_with(roomy_acid)
  Pumps.stop_takes = 421s
  expect cycle(edit doser, both, [high_ph]) == "acid 150 finished(max_pulse), hourly_cap"
  expect doser.counts().acid.ml == 501
  expect PulseLog.record.calls.map(call => call.args.pulse.ml) == [150]

  Pumps.stop_takes = 0s
  _ = tasks.sleep(1h)
  expect cycle(edit doser, both, [high_ph])
    == "acid 150 finished(max_pulse), ".repeat(2) + "acid 85 finished(hourly_cap), hourly_cap"
  expect doser.counts().acid.ml == 901
}

test "a late stop that passes the overfeed limit locks its chemical out" {
  var doser = doser_with(readme_settings.acid)
  Pumps.stop_takes = 421s
  expect cycle(edit doser, both, [high_ph]) == "acid 150 finished(max_pulse), locked_out"
  expect doser.counts().acid == Count { ml: 501, is_locked_out: true }
}

test "a late stop adds nothing if the pump has a cutoff" {
  var doser = doser_with(Pump { ..readme_settings.acid, has_cutoff: true })
  Pumps.stop_takes = 421s
  expect cycle(edit doser, both, [high_ph])
    == "acid 150 finished(max_pulse), ".repeat(2) + "acid 50 finished(overfeed), locked_out"
  expect doser.counts().acid == Count { ml: 350, is_locked_out: true }
}

// Returns what one pulse of 150 ml counts as.
fn count_of_pulse(edit doser: Doser) -> Int {
  Sensors.read.answer_next(:reading(high_ph))
  Sensors.read.answer_next(:timed_out)
  expect cycle(edit doser, both, []) == "acid 150 finished(max_pulse), sensors_failed(no_answer)"
  doser.counts().acid.ml
}

test "a stop counts once it's later than the margin covers, rounded up to a milliliter" {
  var doser = doser_with(roomy_acid)
  (stop_takes, ml) = each((0s, 155), (6s, 155), (6001ms, 156), (7200ms, 156), (7201ms, 157))
  Pumps.stop_takes = stop_takes
  expect count_of_pulse(edit doser) == ml
}

type SlowLog {}

SlowLog is PulseLog {
  fn record(self, _pulse: Pulse) { Sim.delay(421_000) }
}

test "a slow log adds nothing, since the pump is off by then" with PulseLog = SlowLog {} {
  var doser = doser_with(roomy_acid)
  expect count_of_pulse(edit doser) == 155
}

test "a count that would overflow stops at the largest, and leaves no room" {
  sim.set_max_delay(0ms)
  acid = Pump {
    ..readme_settings.acid,
    ml_per_minute: max_ml,
    hourly_cap_ml: max_ml,
    overfeed_limit_ml: Int.max_value(),
  }

  count = Count { ml: Int.max_value() - max_ml, is_locked_out: false }
  start = Counts { chlorine: count, acid: count }
  var doser = Doser(Settings { ..readme_settings, acid }, :nothing_dosed, :saved(start))
  Pumps.stop_takes = 1h
  expect cycle(edit doser, both, [high_ph]) == "acid 150 finished(max_pulse), locked_out"
  expect doser.counts().acid == Count { ml: Int.max_value(), is_locked_out: true }
}

test "a reset clears a late stop from the count, and not from the cap" {
  var doser = doser_with(readme_settings.acid)
  Pumps.next_stop_takes = 480s
  expect counted_cycle(edit doser, both, [water(0, 7400)])
    == "chlorine 300 finished(max_pulse), hourly_cap; 1100 and 0"
  doser.reset(:chlorine)
  expect counted_cycle(edit doser, both, [water(0, 7500), water(0, 7400)])
    == "acid 100 finished(target), hourly_cap; 0 and 0"
}

test "the pulse after a late stop gets what that left of the overfeed limit" {
  var doser = doser_with(readme_settings.acid)
  Pumps.next_stop_takes = 180s
  expect counted_cycle(edit doser, both, [high_ph])
    == "acid 150 finished(max_pulse), acid 45 finished(overfeed), locked_out; 0 and 350 locked"
}

test "a run that reports a fault is still counted until its stop returns" {
  var doser = doser_with(readme_settings.acid)
  Pumps.is_jammed = true
  Pumps.run_takes = 10s
  Pumps.next_stop_takes = 290s
  expect counted_cycle(edit doser, both, [water(2000, 7500)])
    == `acid 100 aborted(pump_fault("jammed")), pulse_aborted; 0 and 250`
  expect PulseLog.record.calls.map(call => (call.args.pulse.ml, call.args.pulse.outcome))
    == [(100, :aborted(:pump_fault("jammed")))]
}
