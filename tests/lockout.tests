// The tolerance, the counts and the overfeed lockout.

import tasks
import /doser { Doser, PastHour, Settings, Start }
import /src/overfeed { Count, Counts }
import /src/pulses { Pumps }
import /src/sensors { Sensors }
import /src/sizing { Chemical, Levels, Pump }
import ./rig {
  Rig, both, counted_cycle, low_chlorine_limit, new_doser, summary_with_counts, water, with_cutoffs,
}

const settings = with_cutoffs(low_chlorine_limit)
const chlorine_on_relay = Settings { ..settings, chlorine: low_chlorine_limit.chlorine }

with Sensors, Pumps = Rig {}

test "water within the tolerance gets nothing, and a pulse aims at the target itself" {
  var doser = new_doser(settings)
  expect counted_cycle(edit doser, both, [water(1800, 7450)]) == "nothing_needed; 0 and 0"
  expect counted_cycle(edit doser, both, [water(1799, 7450), water(2000, 7450)])
    == "chlorine 100 finished(target), nothing_needed; 0 and 0"
  expect counted_cycle(edit doser, both, [water(1800, 7451), water(1800, 7450)])
    == "acid 50 finished(target), nothing_needed; 0 and 0"
}

test "water within the tolerance doesn't blame a cap that's used up" {
  var doser = Doser(settings, :unknown, :fresh)
  expect counted_cycle(edit doser, both, [water(1800, 7450)]) == "nothing_needed; 0 and 0"
  expect counted_cycle(edit doser, both, [water(1799, 7450)]) == "hourly_cap; 0 and 0"
}

test "a count carries over between cycles, however long it is between them" {
  var doser = new_doser(Settings { ..settings, max_pulses: 1 })
  expect counted_cycle(edit doser, both, [water(1600)])
    == "chlorine 200 finished(target), pulse_limit; 200 and 0"
  _ = tasks.sleep(365 * 24h)
  expect counted_cycle(edit doser, both, [water(1600)])
    == "chlorine 200 finished(target), pulse_limit; 400 and 0"
}

test "a reading clears only the count of a chemical that it doesn't need, whoever's turn it is" {
  (last, counts) = each((water(1800, 8000), "0 and 150"), (water(0, 7450), "300 and 0"))
  var doser = new_doser(Settings { ..settings, max_pulses: 2 })
  expect counted_cycle(edit doser, both, [water(0, 8000), water(0, 8000), last])
    == "acid 150 finished(max_pulse), chlorine 300 finished(max_pulse), pulse_limit; {counts}"
}

test "a reading that's stale, or of water that hadn't mixed, doesn't clear a count" {
  var doser = new_doser(Settings { ..settings, max_pulses: 1 })
  expect counted_cycle(edit doser, both, [water(0), water(2000, age: 1m), water(0)])
    == "chlorine 300 finished(max_pulse), pulse_limit; 300 and 0"
  expect counted_cycle(edit doser, both, [water(2000, age: 301s)])
    == "sensors_failed(stale_reading); 300 and 0"
}

test "a pulse that's canceled counts in full, with its margin" {
  Sensors.readings = [water(0)]
  var doser = new_doser(chlorine_on_relay)
  report = tasks.limit_waits(1s, () => doser.dose(both))
  expect summary_with_counts(report) == "chlorine 300 aborted(canceled), pulse_aborted; 309 and 0"
}

const up_to_limit = "chlorine 300 finished(max_pulse), chlorine 300 finished(max_pulse), chlorine 100 finished(overfeed)"

test "chlorine that has no effect is locked out, and neither time nor a good reading unlocks it" {
  var doser = new_doser(settings)
  expect counted_cycle(edit doser, both, [water(0)])
    == "{up_to_limit}, locked_out; 700 locked and 0"
  _ = tasks.sleep(2h)
  expect counted_cycle(edit doser, both, [water(2000)]) == "locked_out; 700 locked and 0"
  expect counted_cycle(edit doser, both, [water(0)]) == "locked_out; 700 locked and 0"
}

test "a chemical isn't locked out if the last of its limit was enough" {
  var doser = new_doser(settings)
  expect counted_cycle(edit doser, both, [water(0), water(0), water(0), water(1800)])
    == "{up_to_limit}, nothing_needed; 0 and 0"
}

test "the margins have to fit in the limit too" {
  var doser = new_doser(chlorine_on_relay)
  expect counted_cycle(edit doser, both, [water(0)])
    == "chlorine 300 finished(max_pulse), ".repeat(2)
      + "chlorine 70 finished(overfeed), locked_out; 697 locked and 0"
}

test "a limit of one step and its margin gives one step" {
  chlorine = Pump { ..chlorine_on_relay.chlorine, overfeed_limit_ml: 19 }
  var doser = new_doser(Settings { ..settings, chlorine })
  expect counted_cycle(edit doser, both, [water(0)])
    == "chlorine 10 finished(overfeed), locked_out; 19 locked and 0"
}

test "aborted pulses use up the limit, and the next reading locks their chemical out" {
  Pumps.is_jammed = true
  var doser = new_doser(settings)
  for (ml, count) in [(150, 150), (150, 300), (50, 350)] {
    expect counted_cycle(edit doser, both, [water(2000, 8000)])
      == "acid {ml} aborted(pump_fault(\"jammed\")), pulse_aborted; 0 and {count}"
  }

  expect counted_cycle(edit doser, both, [water(2000, 8000)]) == "locked_out; 0 and 350 locked"
}

test "a chemical is locked out even if its cap or max_pulses would allow no pulse" {
  chlorine = Pump { ..settings.chlorine, hourly_cap_ml: each(700, 1000) }
  var doser = new_doser(Settings { ..settings, chlorine, max_pulses: 3 })
  expect counted_cycle(edit doser, both, [water(0)])
    == "{up_to_limit}, locked_out; 700 locked and 0"
}

test "a chemical is locked out in the other's turn, and the other can still cause pulse_limit" {
  var doser = new_doser(Settings { ..settings, max_pulses: 3 })
  expect counted_cycle(edit doser, both, [water(0), water(0), water(0), water(0, 8000)])
    == "{up_to_limit}, pulse_limit; 700 locked and 0"
  expect counted_cycle(edit doser, both, [water(0, 8000)])
    == "acid 150 finished(max_pulse), ".repeat(2)
      + "acid 50 finished(overfeed), locked_out; 700 locked and 350 locked"
}

test "a lockout is reported in place of the other chemical's cap" {
  var doser = new_doser(Settings { ..settings, acid: Pump { ..settings.acid, hourly_cap_ml: 0 } })
  expect counted_cycle(edit doser, both, [water(0, 8000)])
    == "{up_to_limit}, locked_out; 700 locked and 0"
}

test "a reset unlocks a chemical, and leaves its hourly cap as it was" {
  var doser = new_doser(settings)
  expect counted_cycle(edit doser, both, [water(0)])
    == "{up_to_limit}, locked_out; 700 locked and 0"
  doser.reset(:chlorine)
  expect counted_cycle(edit doser, both, [water(0)])
    == "chlorine 300 finished(hourly_cap), hourly_cap; 300 and 0"
}

test "a reset leaves the other chemical locked out" {
  (chemical, counts) =
    each((Chemical.chlorine, "0 and 350 locked"), (Chemical.acid, "700 locked and 0"))
  var doser = new_doser(settings)
  expect counted_cycle(edit doser, both, [water(0, 8000)])
    .ends_with("locked_out; 700 locked and 350 locked")
  doser.reset(chemical)
  expect counted_cycle(edit doser, both, [water(2000)]) == "locked_out; {counts}"
}

test "a reset clears a count that isn't locked out, and leaves the turn and the mixing delay" {
  Pumps.is_jammed = true
  jam = `aborted(pump_fault("jammed")), pulse_aborted`
  var doser = new_doser(settings)
  expect counted_cycle(edit doser, both, [water(0, 8000)]) == "acid 150 {jam}; 0 and 150"
  stopped = Clock.now()
  doser.reset(:acid)
  report = doser.dose(both)
  expect summary_with_counts(report) == "chlorine 300 {jam}; 300 and 0"
  expect report.pulses[0].started - stopped >= 10m
}

fn saved_chlorine(ml: Int, is_locked_out: Bool) -> Start {
  :saved(Counts {
    chlorine: Count { ml, is_locked_out },
    acid: Count { ml: 0, is_locked_out: false },
  })
}

test "a lockout that was saved holds, the other chemical goes on, and every report has it" {
  var doser = Doser(settings, :nothing_dosed, saved_chlorine(700, is_locked_out: true))
  expect counted_cycle(edit doser, both, [water(0, 8000), water(0)])
    == "acid 150 finished(max_pulse), locked_out; 700 locked and 0"
  Sensors.read.answer_next(:fault("no flow"))
  expect counted_cycle(edit doser, both, []) == `sensors_failed(fault("no flow")); 700 locked and 0`
}

test "a count that was saved goes on from where it was, once the unknown hour has passed" {
  var doser = Doser(settings, :unknown, saved_chlorine(600, is_locked_out: false))
  expect counted_cycle(edit doser, both, [water(2000, age: 301s)])
    == "sensors_failed(stale_reading); 600 and 0"
  expect counted_cycle(edit doser, both, [water(0)]) == "hourly_cap; 600 and 0"
  _ = tasks.sleep(2h)
  expect counted_cycle(edit doser, both, [water(0)])
    == "chlorine 100 finished(overfeed), locked_out; 700 locked and 0"
}

test "a saved count that leaves no room is locked out or cleared by the next trusted reading" {
  ml = each(691, 700, 701, Int.max_value())
  (reading, summary) =
    each((water(0), "locked_out; {ml} locked and 0"), (water(1800), "nothing_needed; 0 and 0"))
  var doser = Doser(settings, each(PastHour.all), saved_chlorine(ml, is_locked_out: false))
  expect counted_cycle(edit doser, both, [water(0, age: 301s)])
    == "sensors_failed(stale_reading); {ml} and 0"
  expect counted_cycle(edit doser, both, [reading]) == summary
}

test "a saved lockout holds even if its count leaves room, as after the limit was raised" {
  ml = each(0, 300)
  var doser = Doser(settings, :nothing_dosed, saved_chlorine(ml, is_locked_out: true))
  expect counted_cycle(edit doser, both, [water(0)]) == "locked_out; {ml} locked and 0"
}

test "a lowered target clears a count, though the probe hasn't moved" {
  var doser = Doser(settings, :nothing_dosed, saved_chlorine(600, is_locked_out: false))
  expect counted_cycle(edit doser, :both(Levels { chlorine_ppb: 1200, ph_milli: 7400 }), [
    water(1000),
  ]) == "nothing_needed; 0 and 0"
}
