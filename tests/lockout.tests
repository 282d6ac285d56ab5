// The tolerance and the overfeed lockout, with README.md's settings and pumps that have a cutoff.

import sim
import tasks
import /doser { Doser, Report, Settings }
import /src/overfeed { Count }
import /src/pulses { Pumps }
import /src/sensors { Reading, Sensors }
import /src/sizing { Chemical, Levels, Ml, Pump }

const settings = Settings {
  chlorine: Pump {
    ml_per_minute: 100,
    resolution_ml: 10,
    ml_per_unit: 500,
    max_pulse_ml: 300,
    hourly_cap_ml: 1000,
    has_cutoff: true,
    tolerance: 200,
  },
  acid: Pump {
    ml_per_minute: 50,
    resolution_ml: 5,
    ml_per_unit: 1000,
    max_pulse_ml: 150,
    hourly_cap_ml: 400,
    has_cutoff: true,
    tolerance: 50,
  },
  mixing_delay: 10m,
  max_reading_age: 5m,
  callback_timeout: 5s,
  max_pulses: 20,
}

const chlorine_on_relay = Settings {
  ..settings,
  chlorine: Pump { ..settings.chlorine, has_cutoff: false },
}

const targets = Levels { chlorine_ppb: 2000, ph_milli: 7400 }

// Sensors that show each of `readings` and then repeat the last, and pumps that are on time.
shared type Rig { readings: List<Reading> = [], is_jammed: Bool = false }

Rig is Sensors {
  fn read(edit self) -> Sensors.read {
    :reading(if @readings.size > 1 { @readings.remove(0) } else { @readings[0] })
  }
}

Rig is Pumps {
  fn run(self, _chemical: Chemical, _ml: Ml, time: Duration) -> Pumps.run {
    Sim.delay(time.ms())
    if @is_jammed { :fault("jammed") } else { :done }
  }

  fn stop(self, _chemical: Chemical) {}
}

with Sensors, Pumps = Rig {}

fn water(chlorine_ppb: Int, ph_milli: Int = 7400, age: Duration = 0s) -> Reading {
  Reading { chlorine_ppb, ph_milli, age_ms: age.ms() }
}

fn new_doser(chosen: Settings = settings) -> Doser { Doser(chosen, :nothing_dosed) }

fn Report.summary(self) -> Text {
  lines = @pulses.map(pulse => "{pulse.chemical} {pulse.ml} {pulse.outcome}")
  (lines + ["{@ending}"]).join(", ") + "; {@counts.chlorine.summary()} and {@counts.acid.summary()}"
}

fn Count.summary(self) -> Text { "{@ml}" }

// Runs a cycle in which the sensors show these readings. Returns its pulses, its ending, and the
// counts of chlorine and acid.
fn cycle(edit doser: Doser, readings: [Reading]) -> Text {
  Sensors.readings = copy readings
  report = doser.dose(targets)
  expect report.counts == doser.counts()
  report.summary()
}

test "water within the tolerance gets nothing, and a pulse aims at the target itself" {
  var doser = new_doser()
  expect cycle(edit doser, [water(1800, 7450)]) == "nothing_needed; 0 and 0"
  expect cycle(edit doser, [water(1799, 7450), water(2000, 7450)])
    == "chlorine 100 finished(target), nothing_needed; 0 and 0"
  expect cycle(edit doser, [water(1800, 7451), water(1800, 7450)])
    == "acid 50 finished(target), nothing_needed; 0 and 0"
}

test "water within the tolerance doesn't blame a cap that's used up" {
  var doser = Doser(settings, :unknown)
  expect cycle(edit doser, [water(1800, 7450)]) == "nothing_needed; 0 and 0"
  expect cycle(edit doser, [water(1799, 7450)]) == "hourly_cap; 0 and 0"
}

test "a count carries over between cycles, however long it is between them" {
  var doser = new_doser(Settings { ..settings, max_pulses: 1 })
  expect cycle(edit doser, [water(1600)]) == "chlorine 200 finished(target), pulse_limit; 200 and 0"
  _ = tasks.sleep(365 * 24h)
  expect cycle(edit doser, [water(1600)]) == "chlorine 200 finished(target), pulse_limit; 400 and 0"
}

test "a reading clears only the count of a chemical that it doesn't need, whoever's turn it is" {
  (last, counts) = each((water(1800, 8000), "0 and 150"), (water(0, 7450), "300 and 0"))
  var doser = new_doser(Settings { ..settings, max_pulses: 2 })
  expect cycle(edit doser, [water(0, 8000), water(0, 8000), last])
    == "acid 150 finished(max_pulse), chlorine 300 finished(max_pulse), pulse_limit; {counts}"
}

test "a reading that's stale, or of water that hadn't mixed, doesn't clear a count" {
  var doser = new_doser(Settings { ..settings, max_pulses: 1 })
  expect cycle(edit doser, [water(0), water(2000, age: 1m), water(0)])
    == "chlorine 300 finished(max_pulse), pulse_limit; 300 and 0"
  expect cycle(edit doser, [water(2000, age: 301s)]) == "sensors_failed(stale_reading); 300 and 0"
}

test "a pulse that's canceled counts in full, with its margin" {
  Sensors.readings = [water(0)]
  var doser = new_doser(chlorine_on_relay)
  report = tasks.limit_waits(1s, () => doser.dose(targets))
  expect report.summary() == "chlorine 300 aborted(canceled), pulse_aborted; 309 and 0"
}
