// Counts what each chemical has given since the sensors last showed that it wasn't needed, and
// locks it out when that reaches its limit.

import ./sizing { Chemical }

// How much of a chemical has been given with no sign that it was enough.
pub data Count {
  // What its pulses counted as, since a trusted reading last didn't need it.
  ml: Int,
  // If it's locked out, it gets no pulse and keeps its count, whatever the sensors show.
  is_locked_out: Bool,
} where ml >= 0, "a count can't be negative"

pub const cleared = Count { ml: 0, is_locked_out: false }

// Returns how much more its pulses may count as.
pub fn Count.room(self, limit: Int) -> Int {
  if @is_locked_out or @ml >= limit { 0 } else { limit - @ml }
}

// Returns the count after a pulse. A late stop can take it past any limit, so it stops at the
// largest count, which leaves no room under any.
pub fn Count.plus(self, counted_ml: i128) -> Count {
  proved require counted_ml >= 0

  ml = if counted_ml > Int.max_value() - @ml { Int.max_value() } else { Int(@ml + counted_ml) }
  Count { ..self, ml }
}

// Returns the count after a trusted reading. `least` is what the smallest pulse would add to it.
pub fn Count.after_reading(self, is_needed: Bool, least: i128, limit: Int) -> Count {
  if @is_locked_out { return self }
  if not is_needed { return cleared }
  Count { ml: @ml, is_locked_out: @room(limit) < least }
}

pub data Counts { chlorine: Count, acid: Count }

pub fn Counts.of(self, chemical: Chemical) -> Count {
  // Other claims call this, so they wouldn't notice if it mixed the counts up.
  claim result == if chemical is :chlorine { @chlorine } else { @acid }

  match chemical {
    :chlorine => @chlorine
    :acid => @acid
  }
}

pub fn Counts.set(edit self, chemical: Chemical, count: Count) {
  match chemical {
    :chlorine => @chlorine = count
    :acid => @acid = count
  }
}

pub fn Counts.has_lockout(self) -> Bool { @chlorine.is_locked_out or @acid.is_locked_out }
