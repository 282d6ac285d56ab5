// What the claims of `Doser.dose` mean, rule by rule. None of this runs. A function here that asks
// about calls sees those that the cycle has made so far, and `first` is a value as the cycle began.

part of doser

// ## Terms that several rules use

spec fn is_left_out(chemical: Chemical, targets: Targets) -> Bool {
  match targets {
    :both(_) => false
    :chlorine_only(_) => chemical is :acid
    :ph_only(_) => chemical is :chlorine
  }
}

// How far the water is short of its target. That's negative if it's been passed, and 0 for a
// chemical that's left out, so that it's never needed.
spec fn short_by(chemical: Chemical, levels: Levels, targets: Targets) -> Int {
  match (chemical, targets) {
    (:chlorine, :both(wanted)) => wanted.chlorine_ppb - levels.chlorine_ppb
    (:chlorine, :chlorine_only(ppb)) => ppb - levels.chlorine_ppb
    (:acid, :both(wanted)) => levels.ph_milli - wanted.ph_milli
    (:acid, :ph_only(milli)) => levels.ph_milli - milli
    else => 0
  }
}

// The exact volume that would bring the water to its target.
spec fn Settings.microliters_short(
  self,
  chemical: Chemical,
  levels: Levels,
  targets: Targets,
) -> Int {
  short_by(chemical, levels, targets) * @pump(chemical).ml_per_unit
}

// Whether the water is short of its target by more than the tolerance, and by at least a step.
spec fn Settings.is_needed(self, chemical: Chemical, levels: Levels, targets: Targets) -> Bool {
  opaque
  short_by(chemical, levels, targets) > @pump(chemical).tolerance
    and @microliters_short(chemical, levels, targets) >= @pump(chemical).resolution_ml * 1000
}

spec fn Settings.margin(self, chemical: Chemical) -> Int {
  @pump(chemical).margin(@callback_timeout)
}

spec fn Settings.step_with_margin(self, chemical: Chemical) -> Int {
  @pump(chemical).resolution_ml + @margin(chemical)
}

// Whether the overfeed limit has room for a step beside this count.
spec fn Settings.step_fits(self, chemical: Chemical, count: Count) -> Bool {
  count.ml + @step_with_margin(chemical) <= @pump(chemical).overfeed_limit_ml
}

spec fn is_clear(count: Count) -> Bool { count.ml == 0 and not count.is_locked_out }

// Whether a cycle that ends this way does so because of what a trusted reading showed.
spec fn goes_by_reading(ending: Ending) -> Bool {
  ending is :unsafe_water(_) | :nothing_needed | :hourly_cap | :locked_out | :pulse_limit
}

// ## The cap and late stops
// These are claims of the ledger, so what's left to say is that it's told the truth.

// Whether the ledger has gained exactly the runs that were made, each with its margin, and with
// what its pulse counted as.
spec fn has_dose_for_each_run(settings: Settings, earlier: Ledger, later: Ledger) -> Bool {
  only_adds_to(earlier.history, later.history)
    and reserve_runs_with_margins(settings, later.history[earlier.history.size..])
    and reserve_all_that_pumps_can_give(settings, later.history[earlier.history.size..])
    and count_as_their_pulses(later.history[earlier.history.size..])
}

spec fn reserve_runs_with_margins(settings: Settings, doses: [Dose]) -> Bool {
  doses.size == Pumps.run.calls.size and every i in 0..doses.size {
    run = Pumps.run.calls[i].args
    doses[i].chemical == run.chemical
      and doses[i].reserved_ml == run.ml + settings.margin(run.chemical)
  }
}

// A pump with no cutoff can be on for its run time, and then for all of `callback_timeout`.
spec fn reserve_all_that_pumps_can_give(settings: Settings, doses: [Dose]) -> Bool {
  doses.size == Pumps.run.calls.size and every i in 0..doses.size {
    run = Pumps.run.calls[i].args
    pump = settings.pump(run.chemical)
    micros_on = run.time.micros() + settings.callback_timeout.micros()
    doses[i].reserved_ml >= run.ml
      and (pump.has_cutoff or doses[i].reserved_ml * 60_000_000 >= micros_on * pump.ml_per_minute)
  }
}

spec fn count_as_their_pulses(doses: [Dose]) -> Bool {
  doses.size == pulses.give.calls.size and every i in 0..doses.size {
    pulses.give.calls[i].result is some(given) and doses[i].counted_ml == given.counted_ml
  }
}

// Whether a pulse will be counted at its own pump's rate, and from when its reading was asked for,
// which is a time that the clock has already shown.
spec fn has_true_pump_and_start(settings: Settings, plan: Plan) -> Bool {
  plan.pump == settings.pump(plan.chemical)
    and last sensors.read(asked) returned _
    and plan.at == asked
}

spec fn only_adds_to(earlier: [Dose], later: [Dose]) -> Bool {
  earlier.size <= later.size and later[..earlier.size] == earlier
}

// ## The size

// Whether a run is needed, is a whole number of steps, and doesn't overshoot its target.
spec fn is_allowed_size(settings: Settings, targets: Targets, chemical: Chemical, ml: Ml) -> Bool {
  pump = settings.pump(chemical)
  last sensors.read_trusted returned trusted
    and settings.is_needed(chemical, trusted.levels, targets)
    and 0 < ml <= pump.max_pulse_ml
    and ml % pump.resolution_ml == 0
    and ml * 1000 <= settings.microliters_short(chemical, trusted.levels, targets)
}

// Whether one more step would break the limit that will be logged as what stopped the pulse.
spec fn names_its_limit(settings: Settings, targets: Targets, ledger: Ledger, plan: Plan) -> Bool {
  pump = settings.pump(plan.chemical)
  larger = plan.size.ml + pump.resolution_ml
  last sensors.read_trusted returned trusted and match plan.size.limit {
    :target => larger * 1000 > settings.microliters_short(plan.chemical, trusted.levels, targets)
    :overfeed => last Doser.next_count(chemical: plan.chemical) returned count
      and count.ml + larger + settings.margin(plan.chemical) > pump.overfeed_limit_ml
    :hourly_cap => ledger.had_mixed(plan.at)
      and larger + settings.margin(plan.chemical) > ledger.room(plan.chemical, plan.at)
    :max_pulse => larger > pump.max_pulse_ml
  }
}

// ## The wait
// The ledger claims this too. Here it's stated as the clock saw it.

// Whether, since any run was stopped, there's been time for the water to mix, and then to reach the
// sensors. `first` stands for the runs of earlier cycles.
spec fn has_waited_since_stops(settings: Settings, first: Ledger) -> Bool {
  last Sensors.read returned :reading(reading)
    and last sensors.read(asked) returned _
    and first.had_mixed(asked, Duration.from_ms(reading.age_ms))
    and after Pumps.stop returned _ {
      any Clock.monotonic returned stopped {
        asked - stopped - settings.mixing_delay >= Duration.from_ms(reading.age_ms)
      }
    }
}

// Whether the next wait counts from no earlier than the last stop.
spec fn mixes_from_last_stop(ledger: Ledger) -> Bool {
  after Pumps.stop returned _ {
    any Clock.monotonic returned stopped { ledger.mixing_since is some(end) and end >= stopped }
  }
}

// ## The reading

// Whether the latest trusted reading is the sensors' latest answer, is physically possible, isn't
// stale, and hasn't been left to grow old, whether or not a timeout could fire.
spec fn has_fresh_reading(settings: Settings) -> Bool {
  last sensors.read_trusted returned trusted
    and sensors.is_latest(trusted)
    and sensors.came_within(settings.callback_timeout)
    and last Sensors.read returned :reading(reading)
    and 0 <= reading.chlorine_ppb <= 100_000
    and 0 <= reading.ph_milli <= 14_000
    and 0s <= Duration.from_ms(reading.age_ms) <= settings.max_reading_age
}

// ## Lost flow

// Whether the flow has come back since any sensor fault, in this cycle or an earlier one, and the
// latest reading is of water from a whole mixing delay after that.
spec fn has_waited_since_lost_flow(settings: Settings, first: Ledger) -> Bool {
  Sensors.read never returned :fault(_)
    and (not first.has_lost_flow or Ledger.note_flow_is_back called)
    and last Sensors.read returned :reading(reading)
    and last sensors.read(asked) returned _
    and every Ledger.note_flow_is_back(_, since) returned _ {
      asked - since - settings.mixing_delay >= Duration.from_ms(reading.age_ms)
    }
}

// ## Unsafe water

spec fn last_read_safe_water(settings: Settings) -> Bool {
  last Sensors.read returned :reading(reading)
    and reading.chlorine_ppb <= settings.max_safe_chlorine_ppb
    and reading.ph_milli >= settings.min_safe_ph_milli
}

// Whether a cycle that ends on a reading says `unsafe_water` just if that's unsafe, and with its
// levels.
spec fn reports_unsafe_water(settings: Settings, ending: Ending) -> Bool {
  if ending is :unsafe_water(levels) {
    not last_read_safe_water(settings)
      and last Sensors.read returned :reading(reading)
      and levels.chlorine_ppb == reading.chlorine_ppb
      and levels.ph_milli == reading.ph_milli
  } else {
    not goes_by_reading(ending) or last_read_safe_water(settings)
  }
}

// ## The log and the pump

spec fn lists_each_run(log: [Pulse]) -> Bool {
  log.map(pulse => (pulse.chemical, pulse.ml))
    == Pumps.run.calls.map(call => (call.args.chemical, call.args.ml))
}

spec fn pulses_logged() -> [Pulse] { PulseLog.record.calls.map(call => call.args.pulse) }

spec fn has_stopped_each_run() -> Bool {
  after Pumps.run(chemical) returned _ { Pumps.stop(chemical) called }
}

// ## The overfeed limit
// This goes by the pulses and the readings, and not by the doser's own count. Inside an `after`,
// the next two functions see only the calls that came after that reading.

// What the pulses of a chemical have counted as.
spec fn total_counted_ml(chemical: Chemical) -> Int {
  pulses.give.calls.sum(call => match call.result {
    some(given) if given.pulse.chemical == chemical => given.counted_ml
    else => 0
  })
}

// Whether no trusted reading has shown that a chemical isn't needed. None can if it has no target.
spec fn was_never_met(settings: Settings, targets: Targets, chemical: Chemical) -> Bool {
  every sensors.read_trusted returned trusted {
    is_left_out(chemical, targets) or settings.is_needed(chemical, trusted.levels, targets)
  }
}

// Whether a chemical's pulses have counted as no more than `ml`, since a trusted reading last
// showed that it isn't needed. No count goes past the largest Int.
spec fn unmet_pulses_fit_in(
  settings: Settings,
  targets: Targets,
  chemical: Chemical,
  ml: Int,
) -> Bool {
  after sensors.read_trusted returned _ {
    not was_never_met(settings, targets, chemical)
      or ml >= min(total_counted_ml(chemical), Int.max_value())
  }
}

// The most that may have been counted before a run of `ml`.
spec fn Settings.most_before(self, chemical: Chemical, ml: Int) -> Int {
  @pump(chemical).overfeed_limit_ml - ml - @margin(chemical)
}

// Whether a run and its margin fit in the limit beside all of its chemical's unmet pulses. If no
// reading in this cycle has met the need, those include the count that it began with.
spec fn fits_overfeed_limit(first: Doser, targets: Targets, chemical: Chemical, ml: Ml) -> Bool {
  most = first.settings.most_before(chemical, ml)
  (not was_never_met(first.settings, targets, chemical)
      or first.counts.of(chemical).ml + total_counted_ml(chemical) <= most)
    and unmet_pulses_fit_in(first.settings, targets, chemical, most)
}

// ## The counts
// They carry all of those pulses into the next cycle, so the limit holds across cycles too.

spec fn Doser.counts_hold_unmet_pulses(self, targets: Targets) -> Bool {
  every chemical: Chemical {
    unmet_pulses_fit_in(@settings, targets, chemical, @counts.of(chemical).ml)
  }
}

// Whether each count has had just the pulses added to it, unless a reading met its need. With no
// trusted reading, no count or lockout has changed at all.
spec fn Doser.counts_grew_by_pulses(self, first: Counts, targets: Targets) -> Bool {
  (sensors.read_trusted returned _ or @counts == first) and every chemical: Chemical {
    not was_never_met(@settings, targets, chemical)
      or @counts.of(chemical).ml
        == min(first.of(chemical).ml + total_counted_ml(chemical), Int.max_value())
  }
}

// Whether each chemical is locked out or left out, or is needed and has room for a step, or has a
// count of 0.
spec fn Doser.counts_are_up_to_date(self, levels: Levels, targets: Targets) -> Bool {
  every chemical: Chemical {
    count = @counts.of(chemical)
    count.is_locked_out
      or is_left_out(chemical, targets)
      or if @settings.is_needed(chemical, levels, targets) {
        @settings.step_fits(chemical, count)
      } else {
        count.ml == 0
      }
  }
}

// ## The lockout

// Whether a chemical wasn't locked out as the cycle began, and hasn't been since.
spec fn was_never_locked_out(first: Counts, chemical: Chemical) -> Bool {
  not first.of(chemical).is_locked_out
    and every Doser.next_count(_, each) returned count {
      each != chemical or not count.is_locked_out
    }
}

spec fn keeps_lockouts(earlier: Counts, later: Counts) -> Bool {
  every chemical: Chemical {
    not earlier.of(chemical).is_locked_out or later.of(chemical) == earlier.of(chemical)
  }
}

spec fn keeps_new_lockouts(counts: Counts) -> Bool {
  every Doser.next_count(_, chemical) returned count {
    not count.is_locked_out or counts.of(chemical) == count
  }
}

// Whether a chemical has only been locked out if a trusted reading needed it, and its limit has no
// room.
spec fn Doser.new_lockouts_have_cause(self, first: Counts, targets: Targets) -> Bool {
  every chemical: Chemical {
    first.of(chemical).is_locked_out
      or not @counts.of(chemical).is_locked_out
      or (not @settings.step_fits(chemical, @counts.of(chemical))
        and any sensors.read_trusted returned trusted {
          @settings.is_needed(chemical, trusted.levels, targets)
        })
  }
}

// ## Leaving out

spec fn keeps_left_out(targets: Targets, earlier: Counts, later: Counts) -> Bool {
  every chemical: Chemical {
    not is_left_out(chemical, targets) or later.of(chemical) == earlier.of(chemical)
  }
}

// ## The turns

// The chemical that wasn't the latest to be run, or `first` if the cycle hasn't run any.
spec fn whose_turn(first: Chemical) -> Chemical {
  if last Pumps.run(latest) returned _ {
    if latest is :acid { :chlorine } else { :acid }
  } else {
    first
  }
}

// Whether a pulse is in its turn, or else the other chemical isn't needed, is locked out, or has no
// room under its cap.
spec fn keeps_to_turns(first: Doser, targets: Targets, ledger: Ledger, plan: Plan) -> Bool {
  turn = whose_turn(first.turn)
  last sensors.read_trusted returned trusted
    and (plan.chemical == turn
      or not first.settings.is_needed(turn, trusted.levels, targets)
      or (last Doser.next_count(chemical: turn) returned count and count.is_locked_out)
      or (ledger.had_mixed(plan.at)
        and ledger.room(turn, plan.at) < first.settings.step_with_margin(turn)))
}

// ## The ending

// Whether a step of a chemical is needed, within its cap and not locked out.
spec fn Doser.is_due(self, chemical: Chemical, trusted: Trusted, targets: Targets) -> Bool {
  @settings.is_needed(chemical, trusted.levels, targets)
    and not @counts.of(chemical).is_locked_out
    and @ledger.had_mixed(trusted.at)
    and @ledger.room(chemical, trusted.at) >= @settings.step_with_margin(chemical)
}

// What a cycle has to say if it ends on this reading, and the water is safe. So it gives up on a
// step that's needed only for a limit that it has really reached.
spec fn Doser.ending_for(self, trusted: Trusted, targets: Targets) -> Ending {
  if @is_due(:chlorine, trusted, targets) or @is_due(:acid, trusted, targets) {
    :pulse_limit
  } else if @counts.chlorine.is_locked_out or @counts.acid.is_locked_out {
    :locked_out
  } else if @settings.is_needed(:chlorine, trusted.levels, targets)
      or @settings.is_needed(:acid, trusted.levels, targets) {
    :hourly_cap
  } else {
    :nothing_needed
  }
}

// Whether the latest reading is a trusted one, has updated the counts, and calls for this ending.
spec fn Doser.last_reading_calls_for(self, ending: Ending, targets: Targets) -> Bool {
  has_fresh_reading(@settings)
    and last Sensors.read returned :reading(reading)
    and last sensors.read_trusted returned trusted
    and @ledger.had_mixed(trusted.at, Duration.from_ms(reading.age_ms))
    and @counts_are_up_to_date(trusted.levels, targets)
    and (ending is :unsafe_water(_) or ending == @ending_for(trusted, targets))
}

// Whether there are at most `max_pulses`, and exactly that many if the ending names that limit.
spec fn keeps_to_max_pulses(settings: Settings, report: Report) -> Bool {
  report.pulses.size <= settings.max_pulses
    and (report.ending is not :pulse_limit or report.pulses.size == settings.max_pulses)
}

// Whether only the last pulse can be aborted, and the ending says so just if it is.
spec fn ends_at_aborted_pulse(report: Report) -> Bool {
  is_last_aborted = report.pulses.last() is some(pulse) and pulse.outcome is :aborted(_)
  (report.ending is :pulse_aborted) == is_last_aborted
    and every i in 0..report.pulses.size - 1 { report.pulses[i].outcome is :finished(_) }
}

// Whether the sensors are blamed only for their latest answer, and a cancel is passed on as one.
spec fn names_why_reading_failed(settings: Settings, ending: Ending) -> Bool {
  (ending is :canceled) == (sensors.read_trusted failed Canceled(_))
    and (ending is not :sensors_failed(problem)
      or sensors.is_latest_problem(problem, settings.max_reading_age, settings.callback_timeout))
}

// ## The loop's invariants
// These gather what has to hold each time that the cycle goes to read the sensors.

spec fn Doser.waits_hold_so_far(self, first: Doser) -> Bool {
  mixes_from_last_stop(@ledger) and sensors.tracks_lost_flow(first.ledger, @ledger)
}

spec fn Doser.runs_hold_so_far(self, first: Doser, log: [Pulse]) -> Bool {
  lists_each_run(log)
    and pulses_logged() == log
    and has_stopped_each_run()
    and @turn == whose_turn(first.turn)
}

spec fn Doser.lockouts_hold_so_far(self, first: Doser, targets: Targets) -> Bool {
  keeps_lockouts(first.counts, @counts)
    and keeps_new_lockouts(@counts)
    and @new_lockouts_have_cause(first.counts, targets)
    and keeps_left_out(targets, first.counts, @counts)
}

// Whether nothing has happened that should have ended the cycle.
spec fn may_go_on(settings: Settings, log: [Pulse]) -> Bool {
  log.size <= settings.max_pulses
    and every pulse in log { pulse.outcome is :finished(_) }
    and sensors.read_trusted never failed
    and Sensors.read never returned :fault(_)
}
