// Checks from the pool's side that whatever keeps a pump on, what it gave is held against the
// pulses that follow. It goes by how long the pumps were on, and never by the doser's counts.

import sim
import tasks
import /doser { Doser, Settings }
import /src/pulses { Pumps }
import /src/sensors { Reading, Sensors }
import /src/sizing { Chemical, Ml, Pump }
import /tests/rig { Blocking, both, new_doser, readme_settings }

// Each limit is above its cap, so that either can be the one that's reached.
const chosen = Settings {
  ..readme_settings,
  chlorine: Pump { ..readme_settings.chlorine, overfeed_limit_ml: 2000 },
  acid: Pump { ..readme_settings.acid, overfeed_limit_ml: 800 },
  max_pulses: 2,
}

data Run { chemical: Chemical, time_on: Duration, stopped: MonotonicTime, is_reset: Bool = false }

// A pool whose probes are stuck, and whose pumps are on until their stops return.
shared type Pool {
  late_by: Duration = 0s,
  stop_takes: Duration = 0s,
  is_jammed: Bool = false,
  on_since: MonotonicTime? = none,
  runs: List<Run> = [],
}

Pool is Sensors {
  fn read(self) -> Sensors.read {
    :reading(Reading { chlorine_ppb: 0, ph_milli: 8000, age_ms: 0 })
  }
}

Pool is Pumps {
  fn run(edit self, chemical: Chemical, ml: Ml, time: Duration) -> Pumps.run {
    now = Clock.monotonic()
    pump = if chemical is :chlorine { chosen.chlorine } else { chosen.acid }
    earlier = @runs.filter(run => run.chemical == chemical)
    expect fits(pump, ml, earlier.filter(run => now - run.stopped <= 1h), pump.hourly_cap_ml)
    expect fits(pump, ml, earlier.filter(run => not run.is_reset), pump.overfeed_limit_ml)

    @on_since = now
    Sim.delay((time + @late_by).ms())
    if @is_jammed { :fault("jammed") } else { :done }
  }

  fn stop(edit self, chemical: Chemical) {
    started = @on_since.take() else return
    stopped = Clock.monotonic() + @stop_takes
    @runs.push(Run { chemical, time_on: stopped - started, stopped })
    Sim.delay(@stop_takes.ms())
  }
}

fn fits(pump: Pump, ml: Int, earlier: [Run], limit: Int) -> Bool {
  earlier.sum(run => run.time_on.ms()) * pump.ml_per_minute + ml * 60_000 <= limit * 60_000
}

with Sensors, Pumps = Pool {}

type Event =
  | cycle
  | blocking_cycle
  | cancel_after(u8)
  | idle(u8)
  | pumps_late_by(u8)
  | stops_take(u8)
  | jam(Bool)
  | restart
  | reset(Chemical)

type Events = List<Event> where it.size <= 40

test "no pulse starts unless it fits beside all that the pumps have really given" (events: Events) {
  sim.set_max_delay(0ms)
  var doser = new_doser(chosen)
  for event in events {
    match event {
      :cycle => _ = doser.dose(both)
      :blocking_cycle => with Pumps = Blocking {} { _ = doser.dose(both) }
      :cancel_after(n) => _ = tasks.limit_waits(10s * n + 1ms, () => doser.dose(both))
      :idle(n) => _ = tasks.sleep(30s * n)
      :pumps_late_by(n) => Pumps.late_by = 3100ms * n
      :stops_take(n) => Pumps.stop_takes = 3100ms * n
      :jam(is_jammed) => Pumps.is_jammed = is_jammed
      :restart => doser = Doser(chosen, :unknown, :saved(doser.counts()))
      :reset(chemical) => {
        doser.reset(chemical)
        for edit run in Pumps.runs {
          if run.chemical == chemical { run.is_reset = true }
        }
      }
    }
  }
}
