// Runs a pump for one pulse, and sees that it's switched off, counted and logged however it ends.

import tasks
import ./ledger { Dose, Ledger }
import ./sizing { Chemical, Limit, Ml, PulseSize, Pump }

// The two dosing pumps.
pub port Pumps {
  // Gives `ml` and no more, which takes `time` at the pump's rate, and returns once that's over.
  // Returns `fault` with the reason if the pump couldn't finish. A pump with no cutoff may stay on
  // until `stop`.
  run(chemical: Chemical, ml: Ml, time: Duration) within forever -> done | fault(Text)

  // Switches a pump off before it returns, and cancels any command that's still on its way there.
  // It's called as a doser is made and after every run, and twice if it or `run` returns an error
  // or panics, so it has to be harmless when the pump is already off.
  stop(chemical: Chemical)
}

// Where each pulse is written as it ends. Unlike a cycle's report, this still gets the pulse if
// the cycle's future is dropped, or another callback returns an error or panics.
pub port PulseLog {
  record(pulse: Pulse)
}

// One run of a pump.
pub data Pulse {
  chemical: Chemical,
  // What the pump was asked for. All of it counts against the cap and the overfeed limit, even if
  // the run was aborted, and so does the margin or the late stop of a pump with no cutoff.
  ml: Ml,
  started: Moment,
  outcome: Outcome,
}

// Why a pulse stopped.
pub type Outcome =
  // The pump gave all that it was asked for, which this limit had set.
  | finished(Limit)
  // The pump may have given any part of what it was asked for.
  | aborted(AbortReason)

pub type AbortReason =
  // The pump reported this fault.
  | pump_fault(Text)
  // The pump's answer hadn't come `callback_timeout` after it should have finished.
  | timed_out
  // The cycle was canceled, as it is when its future is dropped.
  | canceled
  // A pump's callback returned an error, panicked or gave an invalid answer.
  | callback_failed

// A pump run that has begun. Every path has to end it with `close`. If the controller's own error
// tears the call down first, no path runs, and the fields' cleanups do the job instead.
unique type OpenRun {
  unlogged: Unlogged,
  running: Running,
  // A stop that fails once the call is torn down isn't started again, so this is its second try.
  spare: Running,
} must finish

unique type Running { chemical: Chemical } cleanup Pumps.stop(chemical)

unique type Unlogged { chemical: Chemical, ml: Ml, started: Moment }
  cleanup PulseLog.record(Pulse { chemical, ml, started, outcome: :aborted(:callback_failed) })

fn OpenRun.new(chemical: Chemical, ml: Ml) -> OpenRun {
  // Cleanups run newest first, and the pump should be off before the log is written.
  unlogged = Unlogged { chemical, ml, started: Clock.now() }
  OpenRun { unlogged, running: Running { chemical }, spare: Running { chemical } }
}

// Returns the pulse, and the time when its stop returned.
fn OpenRun.close(take self, take outcome: Outcome) -> (Pulse, MonotonicTime) {
  OpenRun { unlogged, running, spare } = take self
  spare.cancel_cleanup()
  _ = take running  // This stops the pump. If that fails, it's started once more.
  stopped = Clock.monotonic()

  pulse = Pulse { chemical: unlogged.chemical, ml: unlogged.ml, started: unlogged.started, outcome }
  unlogged.cancel_cleanup()
  as_cleanup(() => PulseLog.record(pulse))
  (pulse, stopped)
}

// Tells both pumps to stop. If either stop fails, it's tried again, and the other is still told.
pub fn stop_both() {
  chlorine = Running { chemical: :chlorine }
  acid = Running { chemical: :acid }

  // If chlorine's stop tears the call down, this is acid's second try, as in `OpenRun`.
  spare = Running { chemical: :acid }
  _ = take chlorine
  spare.cancel_cleanup()
  _ = take acid
}

// A pulse that was decided on at the time `at`, and takes `time` to pump.
pub data Plan { chemical: Chemical, pump: Pump, size: PulseSize, time: Duration, at: MonotonicTime }

// A pulse that's over, and what it counts as against both its cap and its overfeed limit.
pub data Given { pulse: Pulse, counted_ml: i128 } where counted_ml >= 0

// Gives a pulse that the ledger allows. The pump gets `callback_timeout` beyond its time to say
// that it's done.
pub fn give(edit ledger: Ledger, plan: Plan, callback_timeout: Duration) -> Given {
  spec with_margin = plan.size.ml + plan.pump.margin(callback_timeout)

  proved require callback_timeout > 0s and ledger.had_mixed(plan.at)
  proved require with_margin <= ledger.room(plan.chemical, plan.at)

  // The pump is run once, as planned.
  claim Pumps.run.calls.size == 1
  claim before Pumps.run(chemical, ml, time) {
    chemical == plan.chemical and ml == plan.size.ml and time == plan.time
  }

  // **The pump** and **the log.**
  claim after Pumps.run(chemical) returned _ { Pumps.stop(chemical) called }
  claim if succeeds {
    PulseLog.record.calls.map(call => call.args.pulse) == [result.pulse]
  }

  // The pump is off before the log is written, so a slow log can't keep it running.
  claim if succeeds {
    after Pumps.stop returned _ { PulseLog.record called }
  }

  claim result.pulse.chemical == plan.chemical and result.pulse.ml == plan.size.ml

  // It's finished if the pump said so in time, by the clock's readings on either side of the run.
  claim before Pumps.run { Clock.monotonic.calls.size == 1 }
  claim (result.pulse.outcome is :finished(_))
    == (Pumps.run returned :done and took_at_most(plan.time + callback_timeout))
  claim if result.pulse.outcome is :finished(limit) { limit == plan.size.limit }
  claim if result.pulse.outcome is :aborted(reason) {
    last Pumps.run returned answer and match reason {
      :pump_fault(why) => answer is :fault(said) and said == why
      :timed_out => answer is :timed_out | :canceled | :done
      :canceled => answer is :timed_out | :canceled
      :callback_failed => answer is :malformed
    }
  }

  // The ledger gets all of it, up to a time that the clock showed once the pump had stopped.
  claim ledger.mixing_since is some(end)
    and ledger.history
      == old ledger.history + [
        Dose {
          chemical: plan.chemical,
          reserved_ml: Int(with_margin),
          counted_ml: result.counted_ml,
          start: plan.at,
          end,
        },
      ]
  claim after Pumps.stop returned _ {
    last Clock.monotonic returned now and ledger.mixing_since == max(plan.at, now)
  }

  // **Late stops.** It counts as its volume and its margin, or as all that the pump gives from the
  // clock's reading before the run to its first one after the stop, whichever is more.
  claim Clock.monotonic.calls[0].result is some(began)
    and after Pumps.stop returned _ {
      Clock.monotonic.calls[0].result is some(stopped)
        and result.counted_ml == max(with_margin, plan.pump.left_on_for(stopped - began))
    }

  claim ledger.caps == old ledger.caps and ledger.mixing_delay == old ledger.mixing_delay
  claim ledger.unknown_until == old ledger.unknown_until
  claim ledger.has_lost_flow == old ledger.has_lost_flow

  Plan { chemical, pump, size, time, at } = plan
  reserved_ml = Int(size.ml + pump.margin(callback_timeout))

  time_limit = time + callback_timeout

  // The timer rounds up to a whole millisecond, which a margin doesn't cover.
  patience = if pump.has_cutoff { time_limit } else { time_limit.round_down(1ms) }
  run = OpenRun(chemical, size.ml)
  began = Clock.monotonic()
  answer = tasks.limit_waits(patience, () => Pumps.run(chemical, size.ml, time))
  (pulse, stopped) = run.close(match answer {
    // An answer gets past the time limit if the callback blocks, or the cycle isn't polled. The
    // pump may have been on for all of that time.
    :done if Clock.monotonic() - began > time_limit => :aborted(:timed_out)
    :done => :finished(size.limit)
    :fault(why) => :aborted(:pump_fault(why))
    :timed_out | :canceled => :aborted(if tasks.is_canceled() { :canceled } else { :timed_out })
    :malformed => :aborted(:callback_failed)
  })

  counted_ml = max(i128(reserved_ml), pump.left_on_for(stopped - began))
  end = max(at, Clock.monotonic())
  ledger.record(Dose { chemical, reserved_ml, counted_ml, start: at, end })
  Given { pulse, counted_ml }
}

// Whether the clock's first two readings are no further apart than this.
spec fn took_at_most(limit: Duration) -> Bool {
  Clock.monotonic.calls[0].result is some(began)
    and Clock.monotonic.calls[1].result is some(ended)
    and ended - began <= limit
}
