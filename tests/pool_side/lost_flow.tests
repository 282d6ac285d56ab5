// Checks from the pool's side that nothing is dosed into water that hasn't mixed, when mixing takes
// circulation and not just time. The sensors keep to what README.md asks of them.

import sim
import tasks
import /doser { Doser }
import /src/pulses { Pumps }
import /src/sensors { Reading, Sensors }
import /src/sizing { Chemical, Ml }
import /tests/rig { both, low_chlorine_limit, new_doser }

data Span { from: MonotonicTime, to: MonotonicTime }
data Given { chemical: Chemical, ml: Int, at: MonotonicTime }

// A pool in which a dose shows after ten minutes of unbroken flow. The sensors are `lag` behind.
shared type Pool {
  no_flow: List<Span> = [],
  running: (Chemical, Int)? = none,
  given: List<Given> = [],
  lag: Duration = 0s,
  last_read: MonotonicTime = MonotonicTime.distant_past(),
}

fn Pool.has_flowed(self, from: MonotonicTime, to: MonotonicTime) -> Bool {
  @no_flow.all(span => span.to <= from or span.from > to)
}

fn Pool.has_mixed(self, dose: Given, by: MonotonicTime) -> Bool {
  starts = [dose.at] + @no_flow.map(span => span.to).filter(to => to > dose.at)
  starts.any(from => from + 10m <= by and @has_flowed(from, from + 10m - 1us))
}

fn Pool.total(self, chemical: Chemical, mixed_by: MonotonicTime) -> Int {
  @given
    .filter(dose => dose.chemical == chemical and @has_mixed(dose, mixed_by))
    .sum(dose => dose.ml)
}

Pool is Sensors {
  fn read(edit self) -> Sensors.read {
    now = Clock.monotonic()
    since = replace(edit @last_read, now)
    if not @has_flowed(since, now) { return :fault("no flow") }
    :reading(Reading {
      chlorine_ppb: 1000 + 2 * @total(:chlorine, now - @lag),
      ph_milli: 7700 - @total(:acid, now - @lag),
      age_ms: @lag.ms(),
    })
  }
}

Pool is Pumps {
  fn run(edit self, chemical: Chemical, ml: Ml, time: Duration) -> Pumps.run {
    expect @given.all(dose => @has_mixed(dose, Clock.monotonic() - @lag))
    @running = (chemical, Int(ml))
    Sim.delay(time.ms())
    :done
  }

  fn stop(edit self, _chemical: Chemical) {
    if @running.take() is some((chemical, ml)) {
      @given.push(Given { chemical, ml, at: Clock.monotonic() })
    }
  }
}

with Sensors, Pumps = Pool {}

type Event =
  | cycle
  | cancel_after(u8)
  | idle(u8)
  | lag(u8)
  | stop_flow(u8, u8)
  | restart
  | reset(Chemical)

type Events = List<Event> where it.size <= 30

test "no break in circulation gets a dose given twice, or ends dosing for good" (events: Events) {
  sim.set_max_delay(0ms)
  var doser = new_doser(low_chlorine_limit)
  for event in events {
    match event {
      :cycle => _ = doser.dose(both)
      :cancel_after(n) => _ = tasks.limit_waits(10s * n + 1ms, () => doser.dose(both))
      :idle(n) => _ = tasks.sleep(10s * n)
      // The longest lags are stale.
      :lag(n) => Sensors.lag = 1500ms * n
      :stop_flow(wait, length) => {
        from = Clock.monotonic() + 1s + 10s * wait
        Sensors.no_flow.push(Span { from, to: from + 1s + 10s * length })
      }
      :restart => doser = Doser(low_chlorine_limit, :unknown, :saved(doser.counts()))
      :reset(chemical) => doser.reset(chemical)
    }
  }

  // The first of these cycles may have a fault to hear of.
  _ = tasks.sleep(2h)
  Sensors.lag = 0s
  _ = doser.dose(both)
  expect doser.dose(both).ending is :nothing_needed
  expect 400 <= Pumps.total(:chlorine, Clock.monotonic()) <= 500
  expect 250 <= Pumps.total(:acid, Clock.monotonic()) <= 300
}
