// Remembers what the pool has been given, and decides when it may have more, and how much.

import ./sizing { Chemical, Ml }

// A volume that went into the pool, or may have, at some time from `start` to `end`.
pub data Dose {
  chemical: Chemical,
  // What had to fit in the cap before it could start: its volume and its margin.
  reserved_ml: Ml,
  // What it counts as from then on. That's more only after a late stop, which no cap can limit.
  counted_ml: i128,
  start: MonotonicTime,
  end: MonotonicTime,
} where counted_ml >= reserved_ml

pub data Caps { chlorine: Ml, acid: Ml }

pub fn Caps.of(self, chemical: Chemical) -> Ml {
  // The cap's claim calls this, so it wouldn't notice if this mixed the caps up.
  claim result == if chemical is :chlorine { @chlorine } else { @acid }

  match chemical {
    :chlorine => @chlorine
    :acid => @acid
  }
}

// What was reserved of a chemical in the hour that begins at `from`. All of a dose is in that hour
// if any part of it is, even just its first or last instant.
pub spec fn reserved_in_hour(doses: [Dose], chemical: Chemical, from: MonotonicTime) -> Int {
  doses.sum(dose => {
    is_in_hour = dose.end >= from and dose.start - from <= 1h
    if dose.chemical == chemical and is_in_hour { dose.reserved_ml } else { 0 }
  })
}

// The same, of what was counted.
pub spec fn counted_in_hour(doses: [Dose], chemical: Chemical, from: MonotonicTime) -> Int {
  doses.sum(dose => {
    is_in_hour = dose.end >= from and dose.start - from <= 1h
    if dose.chemical == chemical and is_in_hour { dose.counted_ml } else { 0 }
  })
}

pub type Ledger {
  pub readonly caps: Caps,
  pub readonly mixing_delay: Duration,
  // If it's set, doses that aren't in this ledger may have been given up to this time.
  pub readonly unknown_until: MonotonicTime?,
  // When the mixing delay last started. That's when the latest dose ended, or may have, unless the
  // flow has been lost and has come back since.
  pub readonly mixing_since: MonotonicTime?,
  // Whether the sensors have reported a fault since then. Any fault is taken for lost flow, and
  // still water doesn't mix.
  pub readonly has_lost_flow: Bool = false,
  // The doses that may still count against a cap.
  recent: List<Dose> = [],
  // Every dose that there's ever been, which is what the rules are about.
  pub readonly history: ProofOnly<List<Dose>> = proof_only([]),
} where mixing_delay > 0s
  // **The cap.**
  claim every chemical: Chemical, from: MonotonicTime {
    reserved_in_hour(@history, chemical, from) <= @caps.of(chemical)
  }
  // **Late stops.** Each dose fits beside all that was counted in the hour before it.
  claim every i in 0..@history.size {
    dose = @history[i]
    dose.reserved_ml == 0
      or dose.reserved_ml + counted_in_hour(@history[..i], dose.chemical, dose.start - 1h)
        <= @caps.of(dose.chemical)
  }
  // **The wait.**
  claim every i in 1..@history.size { @history[i].start - @history[i - 1].end >= @mixing_delay }
  // Both rules hold across a restart, whatever was given before it.
  claim if @unknown_until is some(restart) {
    every dose in @history {
      dose.start - restart >= @mixing_delay and (dose.start - restart > 1h or dose.reserved_ml == 0)
    }
  }
  // The stored fields agree with the history.
  claim if (@history.last()?.end else @unknown_until) is some(end) {
    @mixing_since is some(since) and end <= since
  }
  claim every dose in @history { @mixing_since is some(end) and dose.start <= dose.end <= end }
  claim every dose in @recent { @mixing_since is some(end) and dose.start <= end }
  claim every chemical: Chemical, from: MonotonicTime {
    if @mixing_since is not some(end) or end - from <= 1h {
      counted_in_hour(@recent, chemical, from) == counted_in_hour(@history, chemical, from)
    }
  }

pub fn Ledger.new(
  caps: Caps,
  mixing_delay: Duration,
  unknown_until: MonotonicTime? = none,
) -> Ledger {
  require mixing_delay > 0s

  Ledger { caps, mixing_delay, unknown_until, mixing_since: unknown_until }
}

fn still_counts(dose: Dose, now: MonotonicTime) -> Bool { now - dose.end <= 1h }

// Whether the water had finished mixing by the time `age` before `now`.
pub fn Ledger.had_mixed(self, now: MonotonicTime, age: Duration = 0s) -> Bool {
  claim result
    == (@mixing_since is not some(end)
      or (now - end).micros() >= @mixing_delay.micros() + max(age.micros(), 0))

  end = @mixing_since else return true
  now - end >= @mixing_delay and now - end - @mixing_delay >= age
}

pub spec fn Ledger.mixes_from_at_least(self, time: MonotonicTime) -> Bool {
  @mixing_since is some(since) and since >= time
}

// Returns how long it is from `now` until the water has mixed, or 0 if it already has.
pub fn Ledger.mixing_left(self, now: MonotonicTime) -> Duration {
  end = @mixing_since else return 0s
  max(@mixing_delay - (now - end), 0s)
}

pub fn Ledger.note_lost_flow(edit self) { @has_lost_flow = true }

// Starts the mixing delay again, now that the water is known to be circulating.
pub fn Ledger.note_flow_is_back(edit self, now: MonotonicTime) {
  proved require @had_mixed(now)

  @mixing_since = now
  @has_lost_flow = false
}

// Returns how much of a chemical a dose that starts `now` may give.
pub fn Ledger.room(self, chemical: Chemical, now: MonotonicTime) -> Ml {
  proved require @had_mixed(now)

  // It's all that the last hour has left of the cap, so nothing is held back. If part of that
  // hour is unknown, the cap may have been used up then.
  claim result
    == if @unknown_until is some(restart) and now - restart <= 1h {
      0
    } else {
      max(@caps.of(chemical) - counted_in_hour(@history, chemical, now - 1h), 0)
    }

  if @unknown_until is some(restart) and now - restart <= 1h { return 0 }

  var room: Ml = @caps.of(chemical)
  for at, dose in @recent {
    invariant room == @caps.of(chemical) - counted_in_hour(@recent[..at], chemical, now - 1h)

    if dose.chemical == chemical and still_counts(dose, now) {
      // A cap that's been passed has no room.
      if dose.counted_ml > room { return 0 }
      room -= Int(dose.counted_ml)
    }
  }

  room
}

pub fn Ledger.record(edit self, dose: Dose) {
  proved require dose.start <= dose.end and @had_mixed(dose.start)
  proved require dose.reserved_ml <= @room(dose.chemical, dose.start)
  claim @history == old @history + [dose]
  claim @caps == old @caps and @mixing_delay == old @mixing_delay
  claim @unknown_until == old @unknown_until

  @recent.push(dose)
  @recent.retain(each => still_counts(each, dose.end))
  @mixing_since = dose.end
  @history = proof_only(@history + [dose])
}
