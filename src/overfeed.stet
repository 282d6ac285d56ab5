// Counts what each chemical has given since the sensors last showed that it wasn't needed.

import ./sizing { Chemical }

// How much of a chemical has been given with no sign that it was enough.
pub data Count {
  // The volumes and margins of its pulses, since a trusted reading last didn't need it.
  ml: Int,
} where ml >= 0, "a count can't be negative"

pub const cleared = Count { ml: 0 }

// Returns the count after a trusted reading.
pub fn Count.judged(self, is_needed: Bool) -> Count {
  if is_needed { self } else { cleared }
}

pub data Counts { chlorine: Count, acid: Count }

pub fn Counts.of(self, chemical: Chemical) -> Count {
  // Other claims call this, so they wouldn't notice if it mixed the counts up.
  claim result == if chemical is :chlorine { @chlorine } else { @acid }

  match chemical {
    :chlorine => @chlorine
    :acid => @acid
  }
}

pub fn Counts.set(edit self, chemical: Chemical, count: Count) {
  match chemical {
    :chlorine => @chlorine = count
    :acid => @acid = count
  }
}
