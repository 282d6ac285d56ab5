// Pumps with no cutoff, whose pulses each count a margin against the cap.

import sim
import /doser { Settings }
import /src/pulses { PulseLog, Pumps }
import /src/sensors { Sensors }
import /src/sizing { Pump, max_ml }
import ./fake_pool { FakePool, caps_only }
import ./rig { both, new_doser, summary }

const chlorine_on_relay = Settings {
  ..caps_only,
  chlorine: Pump { ..caps_only.chlorine, has_cutoff: false },
}

const acid_on_relay = Settings { ..caps_only, acid: Pump { ..caps_only.acid, has_cutoff: false } }

with Sensors, Pumps = FakePool {}

test "a pump with no cutoff stays within its cap if its runs hang or end late" {
  sim.set_max_delay(0ms)
  Sensors.chlorine_ppb = 0
  Sensors.is_stuck = true
  Pumps.pump_late_by = each(4s, 24h)
  var doser = new_doser(chlorine_on_relay)
  for _ in 0..4 { _ = doser.dose(both) }

  // All four runs are within one hour, and a milliliter takes 600 ms.
  expect Pumps.runs.size == 4
  expect Pumps.runs.sum(run => run.time_on().ms()) <= 1000 * 600
}

test "a run that hangs counts with its margin, from one cycle to the next" {
  Sensors.chlorine_ppb = 0
  Sensors.is_stuck = true
  Pumps.pump_late_by = 24h
  var doser = new_doser(chlorine_on_relay)
  for ml in [300, 300, 300, 60] {
    expect summary(doser.dose(both)) == "chlorine {ml} aborted(timed_out), pulse_aborted"
  }

  expect summary(doser.dose(both)) == "hourly_cap"
}

test "a run that's on time counts with its margin too, and is asked for its volume alone" {
  Sensors.chlorine_ppb = 0
  Sensors.is_stuck = true
  var doser = new_doser(chlorine_on_relay)
  report = doser.dose(both)
  expect summary(report)
    == "chlorine 300 finished(max_pulse), ".repeat(3)
      + "chlorine 60 finished(hourly_cap), hourly_cap"
  expect Pumps.run.calls[3].args.ml == 60 and Pumps.run.calls[3].args.time == 36s
  expect PulseLog.record.calls.map(call => call.args.pulse) == report.pulses
}

test "one pump's margin isn't held back from the other" {
  Sensors.chlorine_ppb = 0
  Sensors.is_stuck = true
  var doser = new_doser(acid_on_relay)
  expect summary(doser.dose(both))
    == "chlorine 300 finished(max_pulse), ".repeat(3)
      + "chlorine 100 finished(hourly_cap), hourly_cap"
}

test "the acid pump has a margin of its own" {
  Sensors.ph_milli = 8000
  Sensors.is_stuck = true
  var doser = new_doser(acid_on_relay)
  expect summary(doser.dose(both))
    == "acid 150 finished(max_pulse), ".repeat(2) + "acid 85 finished(hourly_cap), hourly_cap"
}

test "a cap of one step and its margin gives one step, and a cap of 0 gives nothing" {
  Sensors.chlorine_ppb = 0
  Sensors.is_stuck = true
  (hourly_cap_ml, expected) =
    each((19, "chlorine 10 finished(hourly_cap), hourly_cap"), (0, "hourly_cap"))
  chlorine = Pump { ..chlorine_on_relay.chlorine, hourly_cap_ml }
  var doser = new_doser(Settings { ..caps_only, chlorine })
  expect summary(doser.dose(both)) == expected
}

test "a cap of 0 is allowed with the largest margin that an overfeed limit can cover" {
  Sensors.chlorine_ppb = 0
  chlorine = Pump { ..chlorine_on_relay.chlorine, ml_per_minute: max_ml, hourly_cap_ml: 0 }
  callback_timeout = 1us * 553_402_322_211_286_547
  expect Int.max_value() - chlorine.least_counted(callback_timeout) == 13
  var doser = new_doser(Settings { ..caps_only, chlorine, callback_timeout })
  expect summary(doser.dose(both)) == "hourly_cap"
}

test "a pump with no cutoff isn't left on for the rest of its timeout's last millisecond" {
  sim.set_max_delay(0ms)
  Sensors.ph_milli = 9000
  Pumps.pump_late_by = 24h

  // The caps allow 5.44 ms and 14,571.43 ms of pumping.
  (ml_per_minute, callback_timeout, hourly_cap_ml, time_on) =
    each((639_139, 951us, 58, 5ms), (70, 6s, 17, 14_571ms))
  acid = Pump {
    ..caps_only.acid,
    ml_per_minute,
    resolution_ml: 1,
    hourly_cap_ml,
    has_cutoff: false,
  }

  var doser = new_doser(Settings { ..caps_only, acid, callback_timeout })
  expect doser.dose(both).pulses[0].outcome == :aborted(:timed_out)
  expect Pumps.runs[0].time_on() == time_on
}

test "a pump with no cutoff isn't started if it would have to be stopped within a millisecond" {
  sim.set_max_delay(0ms)
  Sensors.ph_milli = 9000

  // One millisecond would be 14 ml.
  acid = Pump { ..acid_on_relay.acid, ml_per_minute: 860_242, resolution_ml: 6, hourly_cap_ml: 11 }
  var doser = new_doser(Settings { ..caps_only, acid, callback_timeout: 146us })
  expect summary(doser.dose(both)) == "acid 6 aborted(timed_out), pulse_aborted"
  expect Pumps.runs.is_empty()
}
