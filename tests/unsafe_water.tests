// Water that has too much chlorine or too low a pH.

import /doser { Doser, Settings }
import /src/overfeed { Count, Counts }
import /src/pulses { Pumps }
import /src/sensors { Sensors }
import /src/sizing { Levels }
import ./rig {
  Rig, both, chlorine_only, counted_cycle, cycle, new_doser, ph_only, readme_settings, water,
}

with Sensors, Pumps = Rig {}

fn unsafe(chlorine_ppb: Int, ph_milli: Int) -> Text {
  "unsafe_water({Levels { chlorine_ppb, ph_milli }})"
}

test "dangerous water gets nothing, and isn't called fine" {
  reading = each(water(1500, 3000), water(52_000, 7500), water(52_000, 7400))
  var doser = new_doser()
  summary = cycle(edit doser, each(both, chlorine_only, ph_only), [reading])
  expect Pumps.run never called
  expect summary == unsafe(reading.chlorine_ppb, reading.ph_milli)
}

test "a pH that's just too low stops chlorine, until the water is safe again" {
  var doser = new_doser()
  expect cycle(edit doser, both, [water(1500, 6799)]) == unsafe(1500, 6799)
  expect cycle(edit doser, chlorine_only, [water(1500, 6799)]) == unsafe(1500, 6799)
  expect cycle(edit doser, both, [water(1500, 6800), water(2000, 6800)])
    == "chlorine 250 finished(target), nothing_needed"
}

test "chlorine that's just too high stops acid" {
  var doser = new_doser()
  expect cycle(edit doser, both, [water(10_001, 7500)]) == unsafe(10_001, 7500)
  doser = new_doser()
  expect cycle(edit doser, both, [water(10_000, 7500), water(10_000, 7400)])
    == "acid 100 finished(target), nothing_needed"
}

test "unsafe water still clears a count or locks it out, and comes before locked_out" {
  acid = Count { ml: 350, is_locked_out: each(true, false) }
  saved = Counts { chlorine: Count { ml: 600, is_locked_out: false }, acid }
  var doser = Doser(readme_settings, :nothing_dosed, :saved(saved))
  expect cycle(edit doser, both, [water(10_001, 7500)]) == unsafe(10_001, 7500)
  expect doser.counts().chlorine == Count { ml: 0, is_locked_out: false }
  expect doser.counts().acid == Count { ml: 350, is_locked_out: true }
}

test "unsafe water comes before hourly_cap and pulse_limit" {
  var doser = Doser(readme_settings, :unknown, :fresh)
  expect cycle(edit doser, both, [water(0, 6000)]) == unsafe(0, 6000)
  doser = new_doser(Settings { ..readme_settings, max_pulses: 1 })
  expect cycle(edit doser, both, [water(0, 7500), water(0, 6000)])
    == "acid 100 finished(target), {unsafe(0, 6000)}"
}

test "a reading that isn't trusted doesn't call the water unsafe" {
  early = water(52_000, 3000, age: 1m)
  var doser = new_doser()
  expect cycle(edit doser, both, [water(2000, 7500), early, water(2000, 7400)])
    == "acid 100 finished(target), nothing_needed"
  expect cycle(edit doser, both, [water(52_000, 3000, age: 5m + 1ms)])
    == "sensors_failed(stale_reading)"
}

test "a target that's beyond a safe level is dosed toward, until the water is unsafe" {
  var doser = new_doser()
  expect cycle(edit doser, :ph_only(6000), [water(2000, 6900), water(2000, 6750)])
    == "acid 150 finished(max_pulse), {unsafe(2000, 6750)}"
}

test "unsafe water clears the count of a chemical that has a target, and not one that's left out" {
  chlorine = Count { ml: 600, is_locked_out: false }
  saved = Counts { chlorine, acid: Count { ml: 100, is_locked_out: false } }
  var doser = Doser(readme_settings, :nothing_dosed, :saved(saved))
  expect counted_cycle(edit doser, ph_only, [water(10_001, 7400)])
    == "{unsafe(10_001, 7400)}; 600 and 0"
}
