fn new_ledger() -> Ledger { Ledger(Caps { chlorine: 500, acid: 200 }, 10m) }

test "a dose uses up its own chemical's cap, until an hour after it ends" {
  start = Clock.monotonic()
  end = start + 2m
  var ledger = new_ledger()
  expect ledger.room(:chlorine, start) == 500

  ledger.record(Dose { chemical: :chlorine, reserved_ml: 300, counted_ml: 300, start, end })
  expect ledger.room(:acid, end + 10m) == 200
  expect ledger.room(:chlorine, end + 10m) == 200
  expect ledger.room(:chlorine, end + 1h) == 200
  expect ledger.room(:chlorine, end + 1h + 1us) == 500
}

test "the mixing delay counts from the end of a dose" {
  start = Clock.monotonic()
  end = start + 2m
  var ledger = new_ledger()
  expect ledger.had_mixed(start, age: 5h)

  ledger.record(Dose { chemical: :acid, reserved_ml: 50, counted_ml: 50, start, end })
  expect not ledger.had_mixed(each(start - 1h, start, end + 10m - 1us))
  expect ledger.had_mixed(end + 10m)
  expect ledger.had_mixed(end + 11m, age: 1m) and not ledger.had_mixed(end + 11m, age: 61s)
}

test "a year of doses leaves just the last hour's in memory" {
  var ledger = new_ledger(), start = Clock.monotonic()
  for _ in 0..365 * 24 * 4 {
    ledger.record(Dose { chemical: :acid, reserved_ml: 10, counted_ml: 10, start, end: start + 1m })
    start += 15m
  }

  expect ledger.recent.size == 5
}

data Step { chemical: Chemical, wanted: u8, late_ml: u8?, idle_minutes: u8, run_minutes: u8 }

test "the room is what a plain list of every dose leaves" (steps: List<Step>) {
  var ledger = new_ledger(), all = List<Dose>(), now = Clock.monotonic()
  for step in steps {
    now += 10m + 1m * step.idle_minutes
    var room = if step.chemical is :chlorine { 500 } else { 200 }
    for dose in all {
      if dose.chemical == step.chemical and dose.end + 1h >= now { room -= Int(dose.counted_ml) }
    }

    room = max(room, 0)
    expect ledger.room(step.chemical, now) == room
    end = now + 1m * step.run_minutes
    reserved_ml = min(Int(step.wanted), room)
    counted_ml = i128(reserved_ml) + (step.late_ml else 0)
    dose = Dose { chemical: step.chemical, reserved_ml, counted_ml, start: now, end }
    ledger.record(dose)
    all.push(dose)
    now = end
  }
}
