part of doser

// What the doser has to know about one pool.
pub data Settings {
  chlorine: Pump,
  acid: Pump,
  // Water with more free chlorine than this is unsafe. It's in parts per billion, up to 100,000.
  max_safe_chlorine_ppb: ChlorinePpb,
  // Water with a lower pH than this is unsafe. It's in thousandths, up to 14,000.
  min_safe_ph_milli: PhMilli,
  // How long a pulse takes to spread through the pool, from when its pump stops.
  mixing_delay: Duration,
  // A reading that's older than this ends the cycle, since the sensors may have frozen.
  max_reading_age: Duration,
  // How long the sensors may take to answer, and how long a pump may take beyond its run time.
  callback_timeout: Duration,
  // The most pulses in one cycle, so that it ends even if the readings never move.
  max_pulses: Int,
}
  where mixing_delay > 0s, "mixing_delay has to be more than 0",
    max_reading_age >= 0s, "max_reading_age can't be negative",
    callback_timeout > 0s, "callback_timeout has to be more than 0",
    max_pulses >= 1, "max_pulses has to be at least 1",
    not chlorine.is_cap_too_small(callback_timeout),
    "chlorine has no cutoff, so hourly_cap_ml has to be 0, or at least resolution_ml plus what it pumps in callback_timeout",
    not acid.is_cap_too_small(callback_timeout),
    "acid has no cutoff, so hourly_cap_ml has to be 0, or at least resolution_ml plus what it pumps in callback_timeout",
    chlorine.overfeed_limit_ml >= chlorine.least_counted(callback_timeout),
    "chlorine's overfeed_limit_ml has to be at least resolution_ml, plus what it pumps in callback_timeout if it has no cutoff",
    acid.overfeed_limit_ml >= acid.least_counted(callback_timeout),
    "acid's overfeed_limit_ml has to be at least resolution_ml, plus what it pumps in callback_timeout if it has no cutoff"

fn Settings.pump(self, chemical: Chemical) -> Pump {
  // Other claims call this, so they wouldn't notice if it mixed the pumps up.
  claim result == if chemical is :chlorine { @chlorine } else { @acid }

  match chemical {
    :chlorine => @chlorine
    :acid => @acid
  }
}

fn Settings.is_unsafe(self, levels: Levels) -> Bool {
  levels.chlorine_ppb > @max_safe_chlorine_ppb or levels.ph_milli < @min_safe_ph_milli
}
