// Cycles that have only one target, with README.md's settings.

import sim
import /doser { Doser, Settings }
import /src/overfeed { Count, Counts }
import /src/pulses { Pumps }
import /src/sensors { Reading, Sensors }
import /src/sizing { Chemical, Levels, Ml, Pump, Targets }

const settings = Settings {
  chlorine: Pump {
    ml_per_minute: 100,
    resolution_ml: 10,
    ml_per_unit: 500,
    max_pulse_ml: 300,
    hourly_cap_ml: 1000,
    has_cutoff: false,
    tolerance: 200,
    overfeed_limit_ml: 700,
  },
  acid: Pump {
    ml_per_minute: 50,
    resolution_ml: 5,
    ml_per_unit: 1000,
    max_pulse_ml: 150,
    hourly_cap_ml: 400,
    has_cutoff: false,
    tolerance: 50,
    overfeed_limit_ml: 350,
  },
  mixing_delay: 10m,
  max_reading_age: 5m,
  callback_timeout: 5s,
  max_pulses: 20,
}

const one_pulse = Settings { ..settings, max_pulses: 1 }

const both = Targets.both(Levels { chlorine_ppb: 2000, ph_milli: 7400 })
const chlorine_only = Targets.chlorine_only(2000)
const ph_only = Targets.ph_only(7400)

// Sensors that show each of `readings` and then repeat the last, and pumps that are on time.
shared type Rig { readings: List<Reading> = [] }

Rig is Sensors {
  fn read(edit self) -> Sensors.read {
    :reading(if @readings.size > 1 { @readings.remove(0) } else { @readings[0] })
  }
}

Rig is Pumps {
  fn run(self, _chemical: Chemical, _ml: Ml, time: Duration) -> Pumps.run {
    Sim.delay(time.ms())
    :done
  }

  fn stop(self, _chemical: Chemical) {}
}

with Sensors, Pumps = Rig {}

fn water(chlorine_ppb: Int, ph_milli: Int) -> Reading {
  Reading { chlorine_ppb, ph_milli, age_ms: 0 }
}

// Runs a cycle in which the sensors show these readings, and returns its pulses and its ending.
fn cycle(edit doser: Doser, targets: Targets, readings: [Reading]) -> Text {
  Sensors.readings = copy readings
  report = doser.dose(targets)
  lines = report.pulses.map(pulse => "{pulse.chemical} {pulse.ml} {pulse.outcome}")
  (lines + ["{report.ending}"]).join(", ")
}

test "chlorine that's left out gets nothing, however low it is" {
  var doser = Doser(settings, :nothing_dosed, :fresh)
  expect cycle(edit doser, ph_only, [water(0, 7600), water(0, 7400)])
    == "acid 150 finished(max_pulse), nothing_needed"
}

test "acid is left out for one cycle alone" {
  var doser = Doser(settings, :nothing_dosed, :fresh)
  expect cycle(edit doser, chlorine_only, [water(1500, 8000), water(2000, 8000)])
    == "chlorine 250 finished(target), nothing_needed"
  expect cycle(edit doser, both, [water(2000, 7500), water(2000, 7400)])
    == "acid 100 finished(target), nothing_needed"
}

test "a chemical that's left out doesn't cause pulse_limit" {
  var doser = Doser(one_pulse, :nothing_dosed, :fresh)
  expect cycle(edit doser, chlorine_only, [water(1500, 8000), water(2000, 8000)])
    == "chlorine 250 finished(target), nothing_needed"
}

test "each pulse passes the turn, even to a chemical that's left out" {
  var doser = Doser(one_pulse, :nothing_dosed, :fresh)
  for (targets, pulse) in [(ph_only, "acid 150"), (ph_only, "acid 150"), (both, "chlorine 300")] {
    expect cycle(edit doser, targets, [water(0, 8000)])
      == "{pulse} finished(max_pulse), pulse_limit"
  }
}

test "a chemical that's left out doesn't cause hourly_cap, and the other still does" {
  var doser = Doser(settings, :unknown, :fresh)
  expect cycle(edit doser, ph_only, [water(0, 7400)]) == "nothing_needed"
  expect cycle(edit doser, chlorine_only, [water(0, 7400)]) == "hourly_cap"
}

const chlorine_locked = Counts {
  chlorine: Count { ml: 700, is_locked_out: true },
  acid: Count { ml: 0, is_locked_out: false },
}

test "a chemical that's left out and locked out is reported in place of nothing_needed" {
  var doser = Doser(settings, :nothing_dosed, :saved(chlorine_locked))
  expect cycle(edit doser, ph_only, [water(0, 7600), water(0, 7400)])
    == "acid 150 finished(max_pulse), locked_out"
  expect doser.counts() == chlorine_locked
}

test "a chemical that's left out and locked out is reported in place of the other's cap" {
  var doser = Doser(settings, :unknown, :saved(chlorine_locked))
  expect cycle(edit doser, ph_only, [water(0, 7600)]) == "locked_out"
}

test "a chemical that's left out is neither cleared nor locked out, whatever its probe shows" {
  count = Count { ml: each(300, 700, Int.max_value()), is_locked_out: false }
  (targets, reading, kept, cleared) = each(
    (ph_only, water(each(0, 2000), 7400), Chemical.chlorine, Chemical.acid),
    (chlorine_only, water(2000, each(8000, 7400)), Chemical.acid, Chemical.chlorine),
  )

  var doser = Doser(settings, :nothing_dosed, :saved(Counts { chlorine: count, acid: count }))
  expect cycle(edit doser, targets, [reading]) == "nothing_needed"
  expect doser.counts().of(kept) == count
  expect doser.counts().of(cleared) == Count { ml: 0, is_locked_out: false }
}

test "leaving chlorine out between its pulses doesn't get a stuck probe past the overfeed limit" {
  var doser = Doser(one_pulse, :nothing_dosed, :fresh)
  for summary in [
    "chlorine 300 finished(max_pulse), pulse_limit",
    "chlorine 300 finished(max_pulse), pulse_limit",
    "chlorine 70 finished(overfeed), locked_out",
  ] {
    expect cycle(edit doser, ph_only, [water(0, 7400)]) == "nothing_needed"
    expect cycle(edit doser, both, [water(0, 7400)]) == summary
  }
}
