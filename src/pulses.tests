import sim
import ./ledger { Caps }

// Pumps that say they're done `late_ms` after their time is up.
shared type FakePumps { late_ms: Int = 0 }

FakePumps is Pumps {
  fn run(self, _chemical: Chemical, _ml: Ml, time: Duration) -> Pumps.run {
    Sim.delay(time.ms() + @late_ms)
    :done
  }

  fn stop(self, _chemical: Chemical) {}
}

with Pumps = FakePumps {}

const pump = Pump {
  ml_per_minute: 60,
  resolution_ml: 5,
  ml_per_unit: 1000,
  max_pulse_ml: 60,
  hourly_cap_ml: 200,
  has_cutoff: true,
  tolerance: 0,
  overfeed_limit_ml: 200,
}

// Gives a one-minute pulse, and checks what has to follow however it ends. Returns its outcome, and
// how many seconds the ledger says that it lasted.
fn give_acid() -> (Outcome, Int) {
  sim.set_max_delay(0ms)
  var ledger = Ledger(Caps { chlorine: 500, acid: 200 }, 10m)
  at = Clock.monotonic()
  started = Clock.now()
  plan = Plan { chemical: :acid, pump, size: PulseSize { ml: 60, limit: :max_pulse }, time: 1m, at }

  pulse = give(edit ledger, plan, callback_timeout: 5s).pulse

  expect pulse == Pulse { chemical: :acid, ml: 60, started, outcome: pulse.outcome }
  expect Pumps.stop.calls.map(call => call.args.chemical) == [:acid]
  expect PulseLog.record.calls.map(call => call.args.pulse) == [pulse]
  end = ledger.mixing_since else panic("the pulse wasn't counted")
  expect ledger.room(:acid, end + 10m) == 140
  (pulse.outcome, (end - at).seconds())
}

test "a pulse that finishes says what limited it" {
  expect give_acid() == (:finished(:max_pulse), 60)
}

test "a pump that's a little late still finishes, and the mixing delay starts later" {
  Pumps.late_ms = 4000
  expect give_acid() == (:finished(:max_pulse), 64)
}

test "a pump that hangs is stopped" {
  Pumps.late_ms = 600_000
  expect give_acid() == (:aborted(:timed_out), 65)
}

test "a pump's fault is logged in its own words" {
  Pumps.run.answer_next(:fault("drum empty"))
  expect give_acid() == (:aborted(:pump_fault("drum empty")), 0)
}

test "an invalid answer aborts the pulse" {
  Pumps.run.answer_next(:malformed)
  expect give_acid() == (:aborted(:callback_failed), 0)
}

test "a cancel stops the pump at once" {
  expect tasks.limit_waits(20s, give_acid) == (:aborted(:canceled), 20)
}
