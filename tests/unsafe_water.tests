// Water that has too much chlorine or too low a pH, with README.md's settings.

import /doser { Doser }
import /src/pulses { Pumps }
import /src/sensors { Sensors }
import ./rig { Rig, both, cycle, settings, water }

with Sensors, Pumps = Rig {}

test "dangerous water gets nothing, and isn't called fine" {
  reading = each(water(1500, 3000), water(52_000, 7500), water(52_000, 7400))
  var doser = Doser(settings, :nothing_dosed, :fresh)
  summary = cycle(edit doser, both, [reading])
  expect Pumps.run never called
  expect summary != "nothing_needed"
}
