// Checks the overfeed rules from the pool's side. It goes by what the sensors showed and how long
// the pumps were on, and never by the doser's counts.

import sim
import tasks
import /doser { Doser, Settings }
import /src/pulses { Pumps }
import /src/sensors { Reading, Sensors }
import /src/sizing { Chemical, Ml, Targets }
import /tests/rig { both, chlorine_only, low_chlorine_limit, new_doser, ph_only }

// Short cycles leave more of the dosing to be interrupted by events.
const settings = Settings { ..low_chlorine_limit, max_pulses: 3 }

// A pool whose sensors show what they're told to, and whose pumps are on until they're stopped.
shared type Pool {
  reading: Reading = Reading { chlorine_ppb: 0, ph_milli: 8000, age_ms: 0 },
  late_by: Duration = 0s,
  on_since: MonotonicTime? = none,
  stopped: MonotonicTime = MonotonicTime.distant_past(),
  // How long each pump has been on since its level was last seen to be good, or it was reset.
  ms_on: Map<Chemical, Int> = Map(),
  // The chemicals that the controller has been told are locked out, and hasn't reset.
  locked: List<Chemical> = [],
  // The chemical that cycles get no target for. No level counts as good for it.
  left_out: Chemical? = none,
}

Pool is Sensors {
  fn read(edit self) -> Sensors.read {
    age = 1ms * @reading.age_ms
    if age <= 5m and Clock.monotonic() - age - @stopped >= 10m {
      if @left_out != :chlorine and @reading.chlorine_ppb >= 1800 { @ms_on[:chlorine] = 0 }
      if @left_out != :acid and @reading.ph_milli <= 7450 { @ms_on[:acid] = 0 }
    }

    :reading(@reading)
  }
}

Pool is Pumps {
  fn run(edit self, chemical: Chemical, _ml: Ml, time: Duration) -> Pumps.run {
    expect not @locked.has(chemical) and Clock.monotonic() - @stopped >= 10m
    expect @left_out != chemical
    @on_since = Clock.monotonic()
    Sim.delay((time + @late_by).ms())
    :done
  }

  fn stop(edit self, chemical: Chemical) {
    started = @on_since.take() else return
    @stopped = Clock.monotonic()
    @ms_on.get_or_insert(chemical, 0) += (@stopped - started).ms()

    (limit_ml, ms_per_ml) = if chemical is :chlorine { (700, 600) } else { (350, 1200) }
    expect @ms_on.get_or_insert(chemical, 0) <= limit_ml * ms_per_ml
  }
}

with Sensors, Pumps = Pool {}

fn targets_without(left_out: Chemical?) -> Targets {
  match left_out {
    none => both
    some(:acid) => chlorine_only
    some(:chlorine) => ph_only
  }
}

type Event =
  | cycle
  | cancel_after(u8)
  | idle(u8)
  | chlorine(u8)
  | ph(u8)
  | age(u8)
  | pumps_late_by(u8)
  | leave_out(Chemical?)
  | restart
  | reset(Chemical)

type Events = List<Event> where it.size <= 40

test "no run of events overfeeds the pool, or gets past a lockout" (events: Events) {
  sim.set_max_delay(0ms)  // The library can't limit how late it's woken.
  var doser = new_doser(settings)
  for event in events {
    chosen = targets_without(Pumps.left_out)
    match event {
      :cycle => _ = doser.dose(chosen)
      :cancel_after(n) => _ = tasks.limit_waits(10s * n + 1ms, () => doser.dose(chosen))
      :idle(n) => _ = tasks.sleep(1m * n)
      :chlorine(n) => Sensors.reading.chlorine_ppb = 10 * Int(n)
      :ph(n) => Sensors.reading.ph_milli = 8000 - 3 * Int(n)
      :age(n) => Sensors.reading.age_ms = 2000 * Int(n)
      :pumps_late_by(n) => Pumps.late_by = 100ms * n
      :leave_out(chemical) => Pumps.left_out = chemical
      :restart => doser = Doser(settings, :unknown, :saved(doser.counts()))
      :reset(chemical) => {
        doser.reset(chemical)
        Pumps.ms_on[chemical] = 0
        Pumps.locked.retain(locked => locked != chemical)
      }
    }

    for chemical in Chemical.all {
      if doser.counts().of(chemical).is_locked_out {
        Pumps.locked.push_unique(chemical)
      } else {
        expect not Pumps.locked.has(chemical)
      }
    }
  }
}

test "over a day on stuck probes gets each limit and no more, through restarts too" {
  sim.set_max_delay(0ms)
  Pumps.late_by = each(0s, 24h)
  restarts = each(false, true)
  var doser = new_doser(settings)
  for round in 0..24 * 60 {
    if restarts and round % 120 == 1 { doser = Doser(settings, :unknown, :saved(doser.counts())) }
    _ = doser.dose(both)
    _ = tasks.sleep(1m)
  }

  expect doser.dose(both).ending is :locked_out
  expect Pumps.run.calls.filter(call => call.args.chemical is :chlorine).map(call => call.args.ml)
    == [300, 300, 70]
  expect Pumps.run.calls.filter(call => call.args.chemical is :acid).map(call => call.args.ml)
    == [150, 150, 35]
}
