// Cycles that have only one target.

import /doser { Doser, Settings }
import /src/overfeed { Count, Counts }
import /src/pulses { Pumps }
import /src/sensors { Sensors }
import /src/sizing { Chemical }
import ./rig { Rig, both, chlorine_only, cycle, low_chlorine_limit, new_doser, ph_only, water }

const one_pulse = Settings { ..low_chlorine_limit, max_pulses: 1 }

with Sensors, Pumps = Rig {}

test "chlorine that's left out gets nothing, however low it is" {
  var doser = new_doser(low_chlorine_limit)
  expect cycle(edit doser, ph_only, [water(0, 7600), water(0, 7400)])
    == "acid 150 finished(max_pulse), nothing_needed"
}

test "acid is left out for one cycle alone" {
  var doser = new_doser(low_chlorine_limit)
  expect cycle(edit doser, chlorine_only, [water(1500, 8000), water(2000, 8000)])
    == "chlorine 250 finished(target), nothing_needed"
  expect cycle(edit doser, both, [water(2000, 7500), water(2000, 7400)])
    == "acid 100 finished(target), nothing_needed"
}

test "a chemical that's left out doesn't cause pulse_limit" {
  var doser = new_doser(one_pulse)
  expect cycle(edit doser, chlorine_only, [water(1500, 8000), water(2000, 8000)])
    == "chlorine 250 finished(target), nothing_needed"
}

test "each pulse passes the turn, even to a chemical that's left out" {
  var doser = new_doser(one_pulse)
  for (targets, pulse) in [(ph_only, "acid 150"), (ph_only, "acid 150"), (both, "chlorine 300")] {
    expect cycle(edit doser, targets, [water(0, 8000)])
      == "{pulse} finished(max_pulse), pulse_limit"
  }
}

test "a chemical that's left out doesn't cause hourly_cap, and the other still does" {
  var doser = Doser(low_chlorine_limit, :unknown, :fresh)
  expect cycle(edit doser, ph_only, [water(0, 7400)]) == "nothing_needed"
  expect cycle(edit doser, chlorine_only, [water(0, 7400)]) == "hourly_cap"
}

const chlorine_locked = Counts {
  chlorine: Count { ml: 700, is_locked_out: true },
  acid: Count { ml: 0, is_locked_out: false },
}

test "a chemical that's left out and locked out is reported in place of nothing_needed" {
  var doser = Doser(low_chlorine_limit, :nothing_dosed, :saved(chlorine_locked))
  expect cycle(edit doser, ph_only, [water(0, 7600), water(0, 7400)])
    == "acid 150 finished(max_pulse), locked_out"
  expect doser.counts() == chlorine_locked
}

test "a chemical that's left out and locked out is reported in place of the other's cap" {
  var doser = Doser(low_chlorine_limit, :unknown, :saved(chlorine_locked))
  expect cycle(edit doser, ph_only, [water(0, 7600)]) == "locked_out"
}

test "a chemical that's left out is neither cleared nor locked out, whatever its probe shows" {
  count = Count { ml: each(300, 700, Int.max_value()), is_locked_out: false }
  (targets, reading, kept, cleared) = each(
    (ph_only, water(each(0, 2000), 7400), Chemical.chlorine, Chemical.acid),
    (chlorine_only, water(2000, each(8000, 7400)), Chemical.acid, Chemical.chlorine),
  )

  var doser =
    Doser(low_chlorine_limit, :nothing_dosed, :saved(Counts { chlorine: count, acid: count }))
  expect cycle(edit doser, targets, [reading]) == "nothing_needed"
  expect doser.counts().of(kept) == count
  expect doser.counts().of(cleared) == Count { ml: 0, is_locked_out: false }
}

test "leaving chlorine out between its pulses doesn't get a stuck probe past the overfeed limit" {
  var doser = new_doser(one_pulse)
  for summary in [
    "chlorine 300 finished(max_pulse), pulse_limit",
    "chlorine 300 finished(max_pulse), pulse_limit",
    "chlorine 70 finished(overfeed), locked_out",
  ] {
    expect cycle(edit doser, ph_only, [water(0, 7400)]) == "nothing_needed"
    expect cycle(edit doser, both, [water(0, 7400)]) == summary
  }
}
