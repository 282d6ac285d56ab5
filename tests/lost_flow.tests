// What follows a fault from the sensors, with README.md's settings.

import sim
import tasks
import /doser { Doser }
import /src/pulses { Pumps }
import /src/sensors { Sensors }
import ./rig { Rig, both, cycle, settings, water }

with Sensors, Pumps = Rig {}

const no_flow = `sensors_failed(fault("no flow"))`

test "a dose isn't given twice if circulation stops as it mixes" {
  sim.set_max_delay(0ms)
  var doser = Doser(settings, :nothing_dosed, :fresh)
  Sensors.read.answer_next(:reading(water(2000, 7550)))
  Sensors.read.answer_next(:fault("no flow"))
  expect cycle(edit doser, both, []) == "acid 150 finished(target), {no_flow}"

  _ = tasks.sleep(10m)
  began = Clock.monotonic()
  expect cycle(edit doser, both, [water(2000, 7550), water(2000, 7400)]) == "nothing_needed"
  expect Clock.monotonic() - began == 600s
}
