// Works out how much of a chemical one pulse gives, and how long that takes to pump.

// Chlorine raises the free chlorine level, and acid lowers the pH.
pub type Chemical = chlorine | acid

// The limit is far beyond any pool, and is only there to keep the arithmetic in range.
pub const max_ml = 1_000_000_000

// A volume in milliliters.
pub type Ml = Int where 0 <= it <= max_ml
pub type PositiveMl = Int where 1 <= it <= max_ml

// The highest levels that a probe in pool water can really show: 100 ppm, and pH 14.
pub const max_chlorine_ppb = 100_000
pub const max_ph_milli = 14_000

// The state of the water, either measured or wanted.
pub data Levels {
  // Free chlorine in parts per billion, so 2 ppm is 2000.
  chlorine_ppb: Int,
  // pH in thousandths, so pH 7.4 is 7400.
  ph_milli: Int,
} where 0 <= chlorine_ppb <= max_chlorine_ppb and 0 <= ph_milli <= max_ph_milli

// One level by itself, in the units and the range that it has in `Levels`.
pub type ChlorinePpb = Int where 0 <= it <= max_chlorine_ppb
pub type PhMilli = Int where 0 <= it <= max_ph_milli

// What one cycle aims for. A chemical with no target is left out: its pump isn't run, and its count
// and lockout stay as they are.
pub type Targets =
  | both(Levels)
  // Free chlorine in parts per billion. Acid is left out.
  | chlorine_only(ChlorinePpb)
  // pH in thousandths. Chlorine is left out.
  | ph_only(PhMilli)

// One chemical's pump, and the limits on what it gives.
pub data Pump {
  // How fast it pumps.
  ml_per_minute: PositiveMl,
  // The smallest volume that it can measure out. Every pulse is a multiple of this.
  resolution_ml: PositiveMl,
  // The volume that moves this pool by 1 ppm of chlorine, or by 1 pH. If in doubt, give less.
  ml_per_unit: PositiveMl,
  // The most that one pulse may give.
  max_pulse_ml: PositiveMl,
  // The most that may be given in any rolling hour. With 0, the pump never runs.
  hourly_cap_ml: Ml,
  // Whether it stops by itself at the volume that it's asked for. One on a plain relay doesn't, so
  // each of its pulses also counts a margin against the cap: what it pumps in `callback_timeout`.
  // If it's on for longer than that covers, all that it pumps until its stop returns is counted.
  has_cutoff: Bool,
  // How far the water may be short of its target before the chemical is needed. It's in the units
  // of its level, so 0.2 ppm is 200, and 0.05 pH is 50.
  tolerance: Int,
  // The most that its pulses may count as, with their margins or late stops, until a trusted
  // reading shows that it isn't needed. If more is needed than that, the chemical is locked out.
  overfeed_limit_ml: Int,
}
  where resolution_ml <= max_pulse_ml, "a pulse can't be smaller than the pump's resolution",
    tolerance >= 0, "tolerance can't be negative"

// Returns what has to fit in the cap and the overfeed limit on top of a pulse's volume, since the
// pump may be on for `callback_timeout` beyond its run time. That can be far more than either.
pub fn Pump.margin(self, callback_timeout: Duration) -> i128 {
  // Other claims call this, so they wouldn't notice if it held back more or less.
  claim result == @left_on_for(callback_timeout)

  @left_on_for(callback_timeout)
}

// Returns what a pump with no cutoff gives in this time, rounded up to a milliliter. Being left on
// adds nothing if it has one.
pub fn Pump.left_on_for(self, time: Duration) -> i128 {
  claim if @has_cutoff {
    result == 0
  } else {
    (result - 1) * 60_000_000 < time.micros() * @ml_per_minute <= result * 60_000_000
  }

  if @has_cutoff { return 0 }
  (i128(time.micros()) * @ml_per_minute + 59_999_999).floor_div(60_000_000)
}

// Returns what its smallest pulse counts as.
pub fn Pump.least_counted(self, callback_timeout: Duration) -> i128 {
  @resolution_ml + @margin(callback_timeout)
}

// Whether its cap is above 0, but too small for a pump with no cutoff ever to run.
pub fn Pump.is_cap_too_small(self, callback_timeout: Duration) -> Bool {
  not @has_cutoff and 0 < @hourly_cap_ml < @least_counted(callback_timeout)
}

// What kept a pulse from being any larger.
pub type Limit = target | overfeed | hourly_cap | max_pulse

pub data PulseSize { ml: Ml, limit: Limit }

// Returns how far the water is from its target, in thousandths of a unit, in the direction that
// the chemical moves it. That's negative if the water is already past the target, and none
// if the chemical is left out.
pub fn shortfall(chemical: Chemical, measured: Levels, targets: Targets) -> i32? {
  match (chemical, targets) {
    (:chlorine, :both(wanted)) => i32(wanted.chlorine_ppb - measured.chlorine_ppb)
    (:chlorine, :chlorine_only(ppb)) => i32(ppb - measured.chlorine_ppb)
    (:acid, :both(wanted)) => i32(measured.ph_milli - wanted.ph_milli)
    (:acid, :ph_only(milli)) => i32(measured.ph_milli - milli)
    (:chlorine, :ph_only(_)) | (:acid, :chlorine_only(_)) => none
  }
}

// Whether a shortfall is both more than the tolerance, and enough for one step.
pub fn Pump.is_needed(self, shortfall: i32) -> Bool {
  shortfall > @tolerance and Int(shortfall) * @ml_per_unit >= @resolution_ml * 1000
}

// Sizes a pulse to make up a shortfall, when the overfeed limit has `overfeed_room` left, and the
// hourly cap has `room`. A size of 0 means that there's no pulse to give.
pub fn Pump.size_pulse(self, shortfall: i32, overfeed_room: Int, room: Ml) -> PulseSize {
  proved require overfeed_room >= 0

  spec fits_target = result.ml * 1000 <= max(shortfall, 0) * @ml_per_unit
  spec larger = result.ml + @resolution_ml

  // **The size.** It's a whole number of the pump's steps, and within all four limits.
  claim result.ml >= 0 and result.ml % @resolution_ml == 0
  claim fits_target
    and result.ml <= overfeed_room
    and result.ml <= room
    and result.ml <= @max_pulse_ml
  claim result.ml == 0 or @is_needed(shortfall)

  // One more step would break the limit that's named, so it's rounded down by less than a step.
  claim match result.limit {
    :target => larger * 1000 > shortfall * @ml_per_unit or not @is_needed(shortfall)
    :overfeed => larger > overfeed_room
    :hourly_cap => larger > room
    :max_pulse => larger > @max_pulse_ml
  }

  needed = if @is_needed(shortfall) { Int(shortfall) * @ml_per_unit / 1000 } else { 0 }
  steps = min(min(needed, overfeed_room), min(room, @max_pulse_ml)) / @resolution_ml
  ml = steps * @resolution_ml
  limit: Limit = if needed < ml + @resolution_ml {
    :target
  } else if overfeed_room < ml + @resolution_ml {
    :overfeed
  } else if room < ml + @resolution_ml {
    :hourly_cap
  } else {
    :max_pulse
  }

  PulseSize { ml, limit }
}

// Returns how long the pump takes to give a volume.
pub fn Pump.run_time(self, ml: Ml) -> Duration {
  // It's rounded down to a microsecond, so a pump that runs for this long never gives too much.
  claim result.micros() * @ml_per_minute <= ml * 60_000_000
  claim (result.micros() + 1) * @ml_per_minute > ml * 60_000_000

  1m * ml / @ml_per_minute
}
