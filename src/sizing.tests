const pump = Pump {
  ml_per_minute: 120,
  resolution_ml: 10,
  ml_per_unit: 400,
  max_pulse_ml: 305,
  hourly_cap_ml: 1000,
  has_cutoff: true,
  tolerance: 0,
  overfeed_limit_ml: 5000,
}

test "chlorine is short below its target, and acid above its target" {
  targets = Targets.both(Levels { chlorine_ppb: 2000, ph_milli: 7400 })
  low = Levels { chlorine_ppb: 1500, ph_milli: 7100 }
  high = Levels { chlorine_ppb: 2700, ph_milli: 7600 }
  expect shortfall(:chlorine, low, targets) == 500 and shortfall(:acid, low, targets) == -300
  expect shortfall(:chlorine, high, targets) == -700 and shortfall(:acid, high, targets) == 200
}

test "a pulse is rounded down to the pump's resolution" {
  expect pump.size_pulse(500, 5000, 1000) == PulseSize { ml: 200, limit: :target }
  expect pump.size_pulse(499, 5000, 1000) == PulseSize { ml: 190, limit: :target }
  expect pump.size_pulse(24, 5000, 1000) == PulseSize { ml: 0, limit: :target }
}

test "water at or past its target gets nothing, even when the cap is used up" {
  expect pump.size_pulse(each(0, -1, -100_000), each(0, 5000), each(0, 1000))
    == PulseSize { ml: 0, limit: :target }
}

test "a chemical is needed only beyond its tolerance, and only if a step is" {
  (tolerance, least_needed) = each((0, 25), (23, 25), (24, 25), (25, 26), (200, 201))
  tolerant = Pump { ..pump, tolerance }
  expect tolerant.is_needed(i32(least_needed)) and not tolerant.is_needed(i32(least_needed - 1))
}

test "a pulse is cut to the largest allowed, and to what the cap has left" {
  expect pump.size_pulse(2000, 5000, 1000) == PulseSize { ml: 300, limit: :max_pulse }
  expect pump.size_pulse(2000, 5000, 129) == PulseSize { ml: 120, limit: :hourly_cap }
  expect pump.size_pulse(2000, 5000, 9) == PulseSize { ml: 0, limit: :hourly_cap }
}

test "a pulse is cut to what the overfeed limit has left" {
  expect pump.size_pulse(2000, 129, 1000) == PulseSize { ml: 120, limit: :overfeed }
}

test "in a tie, the target is named first, then the overfeed limit, and then the cap" {
  expect pump.size_pulse(750, each(300, 5000), 300) == PulseSize { ml: 300, limit: :target }
  expect pump.size_pulse(2000, each(300, 309), 300) == PulseSize { ml: 300, limit: :overfeed }
  expect pump.size_pulse(2000, 5000, 300) == PulseSize { ml: 300, limit: :hourly_cap }
}

test "the run time follows from the rate, and is rounded down" {
  expect pump.run_time(300) == 150s
  expect Pump { ..pump, ml_per_minute: 7 }.run_time(1) == 8_571_428us
}

test "the largest numbers don't overflow" {
  huge = Pump {
    ml_per_minute: 1,
    resolution_ml: 1,
    ml_per_unit: max_ml,
    max_pulse_ml: max_ml,
    hourly_cap_ml: max_ml,
    has_cutoff: true,
    tolerance: 0,
    overfeed_limit_ml: 5000,
  }

  expect huge.size_pulse(max_chlorine_ppb, Int.max_value(), max_ml).ml == max_ml
  expect huge.run_time(max_ml).seconds() == 60 * max_ml
}
