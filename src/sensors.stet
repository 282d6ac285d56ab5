// Gets a reading that can be trusted, by waiting until the dosed water has reached the sensors.

import tasks
import ./ledger { Ledger }
import ./sizing { Levels, max_chlorine_ppb, max_ph_milli }

// What the sensors show. The numbers aren't limited here, so that a broken probe's can be passed
// on as they are. They end the cycle with `impossible_reading`.
pub data Reading {
  // Free chlorine in parts per billion, from 0 to 100,000.
  chlorine_ppb: Int,
  // pH in thousandths, from 0 to 14,000.
  ph_milli: Int,
  // How many milliseconds ago the pool was in this state, at most. Count the water's trip to the
  // probes, their response time, and the time since they were last sampled.
  age_ms: Int,
}

// The pool's chlorine and pH probes.
pub port Sensors {
  // Returns the latest reading, or `fault` with the reason that there's none, such as no flow.
  // It has to be a fault if the flow has stopped at any time since the last answer.
  read() readonly within forever -> reading(Reading) | fault(Text)
    guarded claim if result is :reading(reading) {
      0 <= reading.chlorine_ppb <= max_chlorine_ppb
        and 0 <= reading.ph_milli <= max_ph_milli
        and reading.age_ms >= 0
    }
}

// Why the sensors couldn't be used.
pub type SensorProblem =
  // They reported this fault.
  | fault(Text)
  // A level was outside its physical range, or the age was negative.
  | impossible_reading
  // A reading was older than `max_reading_age`.
  | stale_reading
  // They didn't answer within `callback_timeout`.
  | no_answer

pub data Canceled {}

// Levels that already show the effect of every dose, and the time when they were asked for.
pub data Trusted { levels: Levels, at: MonotonicTime }

// Sleeps through what's left of the mixing delay, and then reads until the sensors have caught up.
// After lost flow, the first reading that would have done only starts the delay again.
pub fn read_trusted(
  edit ledger: Ledger,
  max_reading_age: Duration,
  callback_timeout: Duration,
) -> Trusted {
  // **The reading.** The answer is the sensors' latest, and it's of water that had mixed.
  claim if succeeds {
    is_latest(result)
      and last Sensors.read returned :reading(reading)
      and Duration.from_ms(reading.age_ms) <= max_reading_age
      and ledger.had_mixed(result.at, Duration.from_ms(reading.age_ms))
  }

  claim if succeeds { ledger.had_mixed(result.at) }
  claim if succeeds { came_within(callback_timeout) }
  claim before Sensors.read {
    last Clock.monotonic returned now and (old ledger).had_mixed(now)
  }

  // **Lost flow.** After a fault, nothing is trusted until the flow is known to be back.
  claim tracks_lost_flow(old ledger, ledger)
  claim if succeeds {
    not ledger.has_lost_flow and Sensors.read never returned :fault(_)
  }

  // Only a reading that would have been trusted shows that, and from no earlier than it came.
  claim before Ledger.note_flow_is_back(_, since) {
    (old ledger).has_lost_flow
      and last Sensors.read returned :reading(reading)
      and last read(asked) returned _
      and came_within(callback_timeout)
      and Duration.from_ms(reading.age_ms) <= max_reading_age
      and (old ledger).had_mixed(asked, Duration.from_ms(reading.age_ms))
      and after Sensors.read returned _ {
        any Clock.monotonic returned came { came <= since }
      }
  }

  claim keeps_doses(old ledger, ledger)

  // It gives up on the sensors only for what they've just done.
  claim if fails SensorProblem(problem) {
    is_latest_problem(problem, max_reading_age, callback_timeout)
  }

  loop {
    invariant tracks_lost_flow(old ledger, ledger) and keeps_doses(old ledger, ledger)
    invariant Sensors.read never returned :fault(_)

    // The time is taken first, since a slow answer would otherwise look newer than it is.
    now = Clock.monotonic()
    if not ledger.had_mixed(now) {
      sleep(ledger.mixing_left(now))
      continue
    }

    reading = read(now, callback_timeout) catch SensorProblem.fault(why) {
      ledger.note_lost_flow()
      fail SensorProblem.fault(why)
    }

    Reading { chlorine_ppb, ph_milli, age_ms } = reading
    age = Duration.from_ms(age_ms)
    if age > max_reading_age { fail SensorProblem.stale_reading }
    if not ledger.had_mixed(now, age) {
      // The pool has mixed by now, and the sensors are this far behind it.
      sleep(age)
    } else if ledger.has_lost_flow {
      ledger.note_flow_is_back(max(now, Clock.monotonic()))
    } else {
      return Trusted { levels: Levels { chlorine_ppb, ph_milli }, at: now }
    }
  }
}

// Whether the ledger has lost flow just if the flow hasn't come back since a fault, and its mixing
// delay counts from no earlier than it did, or than any time that the flow came back.
pub spec fn tracks_lost_flow(earlier: Ledger, later: Ledger) -> Bool {
  later.has_lost_flow
      == (Sensors.read returned :fault(_)
        or (earlier.has_lost_flow and Ledger.note_flow_is_back never called))
    and (earlier.mixing_since is not some(first) or later.mixes_from_at_least(first))
    and every Ledger.note_flow_is_back(_, since) returned _ { later.mixes_from_at_least(since) }
}

spec fn keeps_doses(earlier: Ledger, later: Ledger) -> Bool {
  later.history == earlier.history
    and later.caps == earlier.caps
    and later.mixing_delay == earlier.mixing_delay
    and later.unknown_until == earlier.unknown_until
}

// Whether it has the levels of the sensors' latest answer, and the time when that was asked for.
pub spec fn is_latest(trusted: Trusted) -> Bool {
  last Sensors.read returned :reading(reading)
    and trusted.levels.chlorine_ppb == reading.chlorine_ppb
    and trusted.levels.ph_milli == reading.ph_milli
    and last read(asked) returned _
    and trusted.at == asked
}

// Whether the clock showed, once the sensors had answered, that the latest read was within its
// time.
pub spec fn came_within(callback_timeout: Duration) -> Bool {
  last read(asked) returned _
    and after Sensors.read returned _ {
      any Clock.monotonic returned now { now - asked <= callback_timeout }
    }
}

// Whether the sensors' latest answer had this problem.
pub spec fn is_latest_problem(
  problem: SensorProblem,
  max_reading_age: Duration,
  callback_timeout: Duration,
) -> Bool {
  last Sensors.read returned answer and match problem {
    :fault(why) => answer is :fault(said) and said == why
    :impossible_reading => answer is :malformed
    :stale_reading =>
      answer is :reading(reading) and Duration.from_ms(reading.age_ms) > max_reading_age
    :no_answer => answer is :timed_out | :canceled
      or (answer is :reading(_)
        and last Clock.monotonic returned now
        and any read(asked) failed _ { now - asked > callback_timeout })
  }
}

// Asks the sensors for a reading. The clock has just shown `asked`.
fn read(asked: MonotonicTime, callback_timeout: Duration) -> Reading {
  claim Sensors.read.calls.size == 1

  match tasks.limit_waits(callback_timeout, () => Sensors.read()) {
    // An answer gets past the time limit if the callback blocks, or the cycle isn't polled. It may
    // then be far older than it says.
    :reading(_) if Clock.monotonic() - asked > callback_timeout => fail SensorProblem.no_answer
    :reading(reading) => reading
    :fault(why) => fail SensorProblem.fault(why)
    :malformed => fail SensorProblem.impossible_reading
    :timed_out | :canceled => {
      if tasks.is_canceled() { fail Canceled {} }
      fail SensorProblem.no_answer
    }
  }
}

fn sleep(time: Duration) {
  if tasks.sleep(time) is not :woke { fail Canceled {} }
}
