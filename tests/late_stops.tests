// Pumps that are on for longer than their margins cover, with README.md's settings.

import sim
import /doser { Doser, Settings }
import /src/pulses { Pumps }
import /src/sensors { Sensors }
import /src/sizing { Pump }
import ./rig { Rig, both, cycle, settings, water }

with Sensors, Pumps = Rig {}

fn doser_with(acid: Pump) -> Doser {
  sim.set_max_delay(0ms)
  Doser(Settings { ..settings, acid }, :nothing_dosed, :fresh)
}

const roomy_acid = Pump { ..settings.acid, overfeed_limit_ml: 2000 }
const high_ph = water(2000, 8000)

test "a pump that's on for 601 seconds has passed its cap, and gets no more in that hour" {
  var doser = doser_with(roomy_acid)
  Pumps.stop_takes = 421s
  expect cycle(edit doser, both, [high_ph]) == "acid 150 finished(max_pulse), hourly_cap"
  expect doser.counts().acid.ml == 501
}
