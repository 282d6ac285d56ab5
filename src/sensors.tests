import sim
import ./ledger { Caps, Dose }

// Probes that are always `lag` behind the pool, or else stopped sampling at `frozen_at`.
shared type FakeSensors { lag: Duration = 0s, frozen_at: MonotonicTime? = none, takes_ms: Int = 0 }

FakeSensors is Sensors {
  fn read(self) -> Sensors.read {
    Sim.delay(@takes_ms)
    age = if @frozen_at is some(then) { Clock.monotonic() - then } else { @lag }
    :reading(Reading { chlorine_ppb: 1500, ph_milli: 7600, age_ms: age.ms() })
  }
}

with Sensors = FakeSensors {}

// A ledger with a mixing delay of 10 minutes, whose last dose has just ended.
fn just_dosed() -> Ledger {
  sim.set_max_delay(0ms)
  now = Clock.monotonic()
  var ledger = Ledger(Caps { chlorine: 100, acid: 100 }, 10m)
  ledger.record(Dose { chemical: :acid, reserved_ml: 10, counted_ml: 10, start: now, end: now })
  ledger
}

// Returns how many seconds after a dose a reading is trusted.
fn seconds_to_trust() -> Int {
  var ledger = just_dosed()
  began = Clock.monotonic()
  trusted = read_trusted(edit ledger, max_reading_age: 5m, callback_timeout: 10s)
  expect trusted.levels == Levels { chlorine_ppb: 1500, ph_milli: 7600 }
  (trusted.at - began).seconds()
}

test "with no earlier dose, the first reading is trusted at once" {
  Sensors.lag = 5m
  began = Clock.monotonic()
  var ledger = Ledger(Caps { chlorine: 1, acid: 1 }, 10m)
  trusted = read_trusted(edit ledger, 5m, 10s)
  expect trusted.at == began and Sensors.read.calls.size == 1
}

test "the sensors aren't read until the mixing delay has passed" {
  expect seconds_to_trust() == 600 and Sensors.read.calls.size == 1
}

test "lagging sensors are read again once they've caught up" {
  Sensors.lag = 3m
  expect seconds_to_trust() == 780 and Sensors.read.calls.size == 2
}

test "a slow answer's age is counted from when it was asked for" {
  Sensors.lag = 3s
  Sensors.takes_ms = 8000
  expect seconds_to_trust() == 611 and Sensors.read.calls.size == 2
}

test "sensors that froze just before the water mixed are given up on, after few reads" {
  Sensors.frozen_at = Clock.monotonic() + 10m - 1s
  expect seconds_to_trust() fails SensorProblem.stale_reading
  expect Sensors.read.calls.size == 10
}

test "a reading that's too old is refused" {
  Sensors.lag = 5m + 1ms
  expect seconds_to_trust() fails SensorProblem.stale_reading
}

test "the largest age that a host can give is just another stale reading" {
  Sensors.read.answer_next(:reading(Reading {
    chlorine_ppb: 0,
    ph_milli: 0,
    age_ms: Int.max_value(),
  }))

  expect seconds_to_trust() fails SensorProblem.stale_reading
}

test "a fault is passed on" {
  Sensors.read.answer_next(:fault("no flow"))
  expect seconds_to_trust() fails SensorProblem.fault("no flow")
}

test "a reading that fails its range check is reported as impossible" {
  Sensors.read.answer_next(:malformed)
  expect seconds_to_trust() fails SensorProblem.impossible_reading
}

test "sensors that hang are given up on" {
  Sensors.takes_ms = 11_000
  expect seconds_to_trust() fails SensorProblem.no_answer
}

test "a cancel during the sleep or the read isn't blamed on the sensors" {
  Sensors.takes_ms = 8000
  expect tasks.limit_waits(each(5m, 10m + 4s), seconds_to_trust) fails Canceled {}
}
