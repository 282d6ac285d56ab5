// Doses a pool with chlorine and acid in pulses, for a controller that's written in Rust.

// A panic would close the doser, and lose what it knows of the last hour.
must not panic

import tasks
import ./src/ledger { Caps, Dose, Ledger }
import ./src/overfeed { Count, Counts }
import ./src/pulses { Given, Plan, Pulse, PulseLog, Pumps }
import ./src/sensors { Canceled, Reading, SensorProblem, Sensors, Trusted }
import ./src/sizing { Chemical, ChlorinePpb, Levels, Ml, PhMilli, Pump, Targets }

// A pump is only ever run by the one function that counts and logs the run.
claim never uses Pumps.run except [pulses.give]

// The rules about readings are claims of `dose`, so no other export may give a pulse.
claim never uses pulses.give except [Doser.dose]

// The claims take the time of a reading from the call of this function.
claim never uses Sensors.read except [sensors.read]

// Nothing sleeps between a reading and its pulse, or between a run and its stop.
claim never uses tasks.Tasks.sleep except [sensors.read_trusted]

// Only a good reading can show that the flow is back.
claim never uses Ledger.note_flow_is_back except [sensors.read_trusted]

// What the doser has to know about one pool.
pub data Settings {
  chlorine: Pump,
  acid: Pump,
  // Water with more free chlorine than this is unsafe. It's in parts per billion, up to 100,000.
  max_safe_chlorine_ppb: ChlorinePpb,
  // Water with a lower pH than this is unsafe. It's in thousandths, up to 14,000.
  min_safe_ph_milli: PhMilli,
  // How long a pulse takes to spread through the pool, from when its pump stops.
  mixing_delay: Duration,
  // A reading that's older than this ends the cycle, since the sensors may have frozen.
  max_reading_age: Duration,
  // How long the sensors may take to answer, and how long a pump may take beyond its run time.
  callback_timeout: Duration,
  // The most pulses in one cycle, so that it ends even if the readings never move.
  max_pulses: Int,
}
  where mixing_delay > 0s, "mixing_delay has to be more than 0",
    max_reading_age >= 0s, "max_reading_age can't be negative",
    callback_timeout > 0s, "callback_timeout has to be more than 0",
    max_pulses >= 1, "max_pulses has to be at least 1",
    not chlorine.is_cap_too_small(callback_timeout),
    "chlorine has no cutoff, so hourly_cap_ml has to be 0, or at least resolution_ml plus what it pumps in callback_timeout",
    not acid.is_cap_too_small(callback_timeout),
    "acid has no cutoff, so hourly_cap_ml has to be 0, or at least resolution_ml plus what it pumps in callback_timeout",
    chlorine.overfeed_limit_ml >= chlorine.least_counted(callback_timeout),
    "chlorine's overfeed_limit_ml has to be at least resolution_ml, plus what it pumps in callback_timeout if it has no cutoff",
    acid.overfeed_limit_ml >= acid.least_counted(callback_timeout),
    "acid's overfeed_limit_ml has to be at least resolution_ml, plus what it pumps in callback_timeout if it has no cutoff"

fn Settings.pump(self, chemical: Chemical) -> Pump {
  // Other claims call this, so they wouldn't notice if it mixed the pumps up.
  claim result == if chemical is :chlorine { @chlorine } else { @acid }

  match chemical {
    :chlorine => @chlorine
    :acid => @acid
  }
}

fn Settings.is_unsafe(self, levels: Levels) -> Bool {
  levels.chlorine_ppb > @max_safe_chlorine_ppb or levels.ph_milli < @min_safe_ph_milli
}

// What one cycle did, and the counts that it left.
pub data Report { pulses: List<Pulse>, ending: Ending, counts: Counts }

// Why a cycle ended.
pub type Ending =
  // A trusted reading had these levels, and one is beyond its safe level. It gave no pulse.
  | unsafe_water(Levels)
  // Each level that had a target is past it, within its tolerance, or too close for the pump's
  // smallest step. This says nothing about a chemical that was left out.
  | nothing_needed
  // More is needed, but only of a chemical whose cap is used up for now.
  | hourly_cap
  // A chemical is locked out, even if it was left out. The other isn't needed, was left out, is
  // capped or is locked out too.
  | locked_out
  // More is needed, but the cycle has given `max_pulses`.
  | pulse_limit
  // The last pulse was aborted, and its outcome says why.
  | pulse_aborted
  | sensors_failed(SensorProblem)
  // The cycle was canceled between pulses.
  | canceled

// What a new doser may assume about the time before it.
pub type PastHour =
  // Nothing was dosed in the last hour, and nothing is still mixing.
  | nothing_dosed
  // Anything may have been, as after a crash or a restart. The doser takes both caps to have just
  // been used up, so it gives nothing for an hour.
  | unknown

// The counts and lockouts that a new doser starts from.
pub type Start =
  // Both counts are 0, and nothing is locked out. After a restart, this would serve as a reset.
  | fresh
  // They're as the controller last saved them, from a report or from `Doser.counts`.
  | saved(Counts)

// Doses one pool. It remembers the last hour's pulses from one cycle to the next, so keep the same
// one for as long as the controller runs.
pub type Doser {
  settings: Settings,
  ledger: Ledger,
  counts: Counts,
  // The chemical that goes next if both are needed. They take turns, so neither is starved.
  turn: Chemical = :acid,
}
  // The ledger's rules are about the controller's own numbers.
  claim @ledger.caps.chlorine == @settings.chlorine.hourly_cap_ml
  claim @ledger.caps.acid == @settings.acid.hourly_cap_ml
  claim @ledger.mixing_delay == @settings.mixing_delay
  claim every method {
    @settings == old @settings and @ledger.unknown_until == old @ledger.unknown_until
  }
  // No method, even one that's added later, may forget a dose or change its times.
  claim every method { only_adds_to(old @ledger.history, @ledger.history) }
  // **The lockout.** Only a reset changes a chemical that's locked out.
  claim every method except [reset] { keeps_lockouts(old @counts, @counts) }

// Tells both pumps to stop, since a crash may have left one on. If a stop fails, there's no doser.
export fn Doser.new(settings: Settings, past_hour: PastHour, start: Start) -> Doser {
  // **The restart.** No pump is still on from before, and the unknown hour counts from after that.
  claim every chemical: Chemical { Pumps.stop(chemical) returned _ }
  claim if past_hour is :unknown {
    after Pumps.stop returned _ { Clock.monotonic called }
  }

  claim result.settings == settings and result.turn is :acid
  claim match past_hour {
    :nothing_dosed => result.ledger.unknown_until is none
    :unknown => last Clock.monotonic returned now and result.ledger.unknown_until == now
  }

  claim match start {
    :fresh => every chemical: Chemical { is_clear(result.counts.of(chemical)) }
    :saved(saved) => result.counts == saved
  }

  pulses.stop_both()

  caps = Caps { chlorine: settings.chlorine.hourly_cap_ml, acid: settings.acid.hourly_cap_ml }
  unknown_until: MonotonicTime? = match past_hour {
    :nothing_dosed => none
    :unknown => Clock.monotonic()
  }

  counts = match start {
    :fresh => Counts { chlorine: overfeed.cleared, acid: overfeed.cleared }
    :saved(saved) => saved
  }

  Doser { settings, ledger: Ledger(caps, settings.mixing_delay, unknown_until), counts }
}

// Returns the counts as they are now, for a controller that has dropped a cycle and has no report.
export fn Doser.counts(self) -> Counts { @counts }

// Unlocks a chemical and sets its count to 0. Call this once a person has looked at its probe and
// its drum. The last hour's pulses still count against the cap, and still have to mix.
export fn Doser.reset(edit self, chemical: Chemical) {
  // **The reset.** It changes nothing else, so the ledger still has the cap and the wait.
  claim identical(self, Doser { ..old self, counts: @counts })
  claim every each: Chemical {
    if each == chemical {
      is_clear(@counts.of(each))
    } else {
      @counts.of(each) == (old @counts).of(each)
    }
  }

  @counts.set(chemical, overfeed.cleared)
}

// Runs one dosing cycle. It reads the sensors, gives a pulse, sleeps through the mixing delay and
// reads again, until there's nothing more that it should or may give. It's safe to drop the future.
export fn Doser.dose(edit self, targets: Targets) waits -> Report {
  // **The cap** and **the wait** are claims of the ledger, which gets exactly the runs that are
  // made, each with its margin, and from a time that the clock had already shown.
  claim volumes(@ledger.history) == volumes(old @ledger.history) + runs_with_margins(@settings)
  claim before pulses.give(_, plan) { last sensors.read(asked) returned _ and plan.at == asked }

  // What it counts for a run is no less than the pool can get from it.
  claim covers_runs(@settings, @ledger.history[(old @ledger.history).size..])

  // **Late stops.** Each run is timed at its own pump's rate, and the ledger gets its count.
  claim before pulses.give(_, plan) { plan.pump == (old @settings).pump(plan.chemical) }
  claim has_counted_ml(@ledger.history[(old @ledger.history).size..])

  // The next cycle's wait counts from no earlier than this one's last stop.
  claim after Pumps.stop returned _ {
    any Clock.monotonic returned stopped { @ledger.mixing_since is some(end) and end >= stopped }
  }

  // **The size.** The volume that the pump is given doesn't overshoot from the latest reading.
  claim before Pumps.run(chemical, ml, time) {
    pump = (old self).settings.pump(chemical)
    last sensors.read_trusted returned trusted
      and (old @settings).is_needed(chemical, trusted.levels, targets)
      and 0 < ml <= pump.max_pulse_ml
      and ml % pump.resolution_ml == 0
      and ml * 1000 <= (old @settings).microliters_short(chemical, trusted.levels, targets)
      and time == pump.run_time(ml)
  }

  // One more step would break the limit that's logged as the reason that the pulse stopped.
  claim before pulses.give(book, plan) {
    pump = (old self).settings.pump(plan.chemical)
    larger = plan.size.ml + pump.resolution_ml
    last sensors.read_trusted returned trusted and match plan.size.limit {
      :target =>
        larger * 1000 > (old @settings).microliters_short(plan.chemical, trusted.levels, targets)
      :overfeed => last Doser.next_count(chemical: plan.chemical) returned count
        and count.ml + larger + (old @settings).margin(plan.chemical) > pump.overfeed_limit_ml
      :hourly_cap => book.had_mixed(plan.at)
        and larger + (old @settings).margin(plan.chemical) > book.room(plan.chemical, plan.at)
      :max_pulse => larger > pump.max_pulse_ml
    }
  }

  // **The wait** and **the reading,** as the clock saw them. Since any run was stopped, there's
  // been time for the water to mix, and then to reach the sensors.
  claim before Pumps.run {
    last Sensors.read returned :reading(reading)
      and last sensors.read(asked) returned _
      and (old @ledger).had_mixed(asked, Duration.from_ms(reading.age_ms))
      and after Pumps.stop returned _ {
        any Clock.monotonic returned stopped {
          asked - stopped - (old @settings).mixing_delay >= Duration.from_ms(reading.age_ms)
        }
      }
  }

  // **Lost flow.** No pulse follows a sensor fault, in this cycle or an earlier one, until the flow
  // is back, and the reading is of water from a whole delay after that.
  claim before Pumps.run {
    Sensors.read never returned :fault(_)
      and (not (old @ledger).has_lost_flow or Ledger.note_flow_is_back called)
      and last Sensors.read returned :reading(reading)
      and last sensors.read(asked) returned _
      and every Ledger.note_flow_is_back(_, since) returned _ {
        asked - since - (old @settings).mixing_delay >= Duration.from_ms(reading.age_ms)
      }
  }

  // The next cycle knows if the flow is still lost, and of the new delay.
  claim sensors.tracks_lost_flow(old @ledger, @ledger)

  // The trusted reading that a pulse or an ending goes by is the sensors' latest answer.
  claim before Pumps.run {
    last sensors.read_trusted returned trusted and sensors.is_latest(trusted)
  }

  claim if goes_by_reading(result.ending) {
    last sensors.read_trusted returned trusted and sensors.is_latest(trusted)
  }

  // `asked` is from before the sensors were. A later time would make a slow answer look newer than
  // it is.
  claim before sensors.read(asked) { last Clock.monotonic returned now and asked == now }

  // The reading hasn't been left to grow old, whether or not a timeout could fire.
  claim before Pumps.run { sensors.came_within((old @settings).callback_timeout) }

  // That reading is physically possible, and the settings don't call it stale.
  claim before Pumps.run {
    last Sensors.read returned :reading(reading)
      and 0 <= reading.chlorine_ppb <= 100_000
      and 0 <= reading.ph_milli <= 14_000
      and 0s <= Duration.from_ms(reading.age_ms) <= (old @settings).max_reading_age
  }

  // **Unsafe water** gets neither chemical, and no ending passes it off as anything else.
  claim before Pumps.run {
    last Sensors.read returned :reading(reading) and is_safe(old @settings, reading)
  }

  claim if result.ending is :nothing_needed | :hourly_cap | :locked_out | :pulse_limit {
    last Sensors.read returned :reading(reading) and is_safe(@settings, reading)
  }

  // The limits that these two keep to are the controller's own.
  claim before sensors.read_trusted(_, max_reading_age, callback_timeout) {
    max_reading_age == (old @settings).max_reading_age
      and callback_timeout == (old @settings).callback_timeout
  }

  claim before pulses.give(_, _, callback_timeout) {
    callback_timeout == (old @settings).callback_timeout
  }

  // **The log** and **the pump.**
  claim result.pulses.map(pulse => (pulse.chemical, pulse.ml)) == runs_made()
  claim if succeeds {
    PulseLog.record.calls.map(call => call.args.pulse) == result.pulses
  }

  claim after Pumps.run(chemical) returned _ { Pumps.stop(chemical) called }
  claim result.pulses.size <= @settings.max_pulses

  // **The overfeed limit,** going by the pulses and the readings alone. Until a trusted reading
  // shows that a chemical isn't needed, its runs fit in its limit. That holds from any reading on,
  // and from the start of the cycle with the count that was carried in.
  claim before Pumps.run(chemical, ml) {
    not is_never_met(old @settings, chemical, targets)
      or (old @counts).of(chemical).ml + counted(chemical)
        <= (old @settings).most_before(chemical, ml)
  }

  claim before Pumps.run(chemical, ml) {
    most = (old @settings).most_before(chemical, ml)
    match chemical {
      :chlorine => has_runs(old @settings, :chlorine, targets, most)
      :acid => has_runs(old @settings, :acid, targets, most)
    }
  }

  // **The count** that's carried out has all of those runs, so that holds across cycles too.
  claim adds_runs(@settings, :chlorine, targets, (old @counts).chlorine.ml, @counts.chlorine.ml)
  claim has_runs(@settings, :chlorine, targets, @counts.chlorine.ml)
  claim adds_runs(@settings, :acid, targets, (old @counts).acid.ml, @counts.acid.ml)
  claim has_runs(@settings, :acid, targets, @counts.acid.ml)
  claim result.counts == @counts

  // **The lockout.** A pump isn't run if it was locked out before this cycle, or during it.
  claim before Pumps.run(chemical) {
    not (old @counts).of(chemical).is_locked_out
      and every Doser.next_count(_, each) returned count {
        each != chemical or not count.is_locked_out
      }
  }

  claim every Doser.next_count(_, chemical) returned count {
    not count.is_locked_out or @counts.of(chemical) == count
  }

  // A chemical is only locked out if a trusted reading needed it, and its limit has no room.
  claim is_fair(@settings, :chlorine, targets, (old @counts).chlorine, @counts.chlorine)
  claim is_fair(@settings, :acid, targets, (old @counts).acid, @counts.acid)

  // Nothing changes without a trusted reading, and the latest one has updated the count of each
  // chemical that has a target.
  claim if sensors.read_trusted never returned _ { @counts == old @counts }
  claim if goes_by_reading(result.ending) {
    last sensors.read_trusted returned trusted
      and @is_count_up_to_date(:chlorine, trusted.levels, targets)
      and @is_count_up_to_date(:acid, trusted.levels, targets)
  }

  // **Leaving out.** A chemical with no target isn't pumped, and keeps its count and its lockout.
  claim before Pumps.run(chemical) { not is_left_out(chemical, targets) }
  claim keeps_left_out(targets, old @counts, @counts)

  // **The turns.** Every run passes the turn on, however it ends. A chemical is passed over in its
  // turn only if it isn't needed, it's locked out, or its cap has no room for a step.
  claim @turn == whose_turn(old @turn)
  claim before pulses.give(book, plan) {
    turn = whose_turn(old @turn)
    step = (old self).settings.pump(turn).resolution_ml
    last sensors.read_trusted returned trusted
      and (plan.chemical == turn
        or not (old @settings).is_needed(turn, trusted.levels, targets)
        or (last Doser.next_count(chemical: turn) returned count and count.is_locked_out)
        or (book.had_mixed(plan.at)
          and book.room(turn, plan.at) < step + (old @settings).margin(turn)))
  }

  // **The ending.** Unless something went wrong, it's the right one for the latest reading. So a
  // cycle gives up on a step that's needed only for a limit that it has really reached.
  claim if goes_by_reading(result.ending) {
    last Sensors.read returned :reading(reading)
      and last sensors.read(asked) returned _
      and sensors.came_within(@settings.callback_timeout)
      and @ledger.had_mixed(asked, Duration.from_ms(reading.age_ms))
      and Duration.from_ms(reading.age_ms) <= @settings.max_reading_age
      and if result.ending is :unsafe_water(levels) {
        not is_safe(@settings, reading)
          and levels.chlorine_ppb == reading.chlorine_ppb
          and levels.ph_milli == reading.ph_milli
      } else {
        last sensors.read_trusted returned trusted
          and result.ending == @ending_for(trusted, targets)
      }
  }

  claim if result.ending is :pulse_limit { result.pulses.size == @settings.max_pulses }

  // An aborted pulse is the last of its cycle, and the ending says so.
  claim every i in 0..result.pulses.size - 1 { result.pulses[i].outcome is :finished(_) }
  claim (result.ending is :pulse_aborted)
    == (result.pulses.last() is some(pulse) and pulse.outcome is :aborted(_))

  // The sensors are blamed only for their latest answer, and a cancel is passed on as one.
  claim if result.ending is :sensors_failed(problem) {
    sensors.is_latest_problem(problem, @settings.max_reading_age, @settings.callback_timeout)
  }

  claim (result.ending is :canceled) == (sensors.read_trusted failed Canceled(_))

  var log = List<Pulse>()
  loop {
    invariant volumes(@ledger.history)
      == volumes(old @ledger.history) + runs_with_margins(@settings)
    invariant covers_runs(@settings, @ledger.history[(old @ledger.history).size..])
    invariant has_counted_ml(@ledger.history[(old @ledger.history).size..])
    invariant only_adds_to(old @ledger.history, @ledger.history)
    invariant log.map(pulse => (pulse.chemical, pulse.ml)) == runs_made()
    invariant PulseLog.record.calls.map(call => call.args.pulse) == log
    invariant every pulse in log { pulse.outcome is :finished(_) }
    invariant keeps_lockouts(old @counts, @counts)
    invariant keeps_left_out(targets, old @counts, @counts)
    invariant adds_runs(
      @settings,
      :chlorine,
      targets,
      (old @counts).chlorine.ml,
      @counts.chlorine.ml,
    )
    invariant has_runs(@settings, :chlorine, targets, @counts.chlorine.ml)
    invariant adds_runs(@settings, :acid, targets, (old @counts).acid.ml, @counts.acid.ml)
    invariant has_runs(@settings, :acid, targets, @counts.acid.ml)
    invariant is_fair(@settings, :chlorine, targets, (old @counts).chlorine, @counts.chlorine)
    invariant is_fair(@settings, :acid, targets, (old @counts).acid, @counts.acid)
    invariant every Doser.next_count(_, chemical) returned count {
      not count.is_locked_out or @counts.of(chemical) == count
    }

    invariant if sensors.read_trusted never returned _ { @counts == old @counts }
    invariant @turn == whose_turn(old @turn)
    invariant sensors.read_trusted never failed
    invariant log.size <= @settings.max_pulses and @settings == old @settings
    invariant sensors.tracks_lost_flow(old @ledger, @ledger)
    invariant Sensors.read never returned :fault(_)

    invariant after Pumps.stop returned _ {
      any Clock.monotonic returned stopped { @ledger.mixing_since is some(end) and end >= stopped }
    }

    // The prover can do without this, but only by a long search.
    invariant after Pumps.run(chemical) returned _ { Pumps.stop(chemical) called }

    trusted = sensors.read_trusted(
      edit @ledger,
      @settings.max_reading_age,
      @settings.callback_timeout,
    ) catch e {
      ending: Ending = match e {
        SensorProblem(problem) => :sensors_failed(problem)
        Canceled(_) => :canceled
      }

      return @report(log, ending)
    }

    // Updating lowers a count only if this reading doesn't need its chemical, so it keeps its runs.
    prove has_runs(@settings, :chlorine, targets, @counts.chlorine.ml)
    prove has_runs(@settings, :acid, targets, @counts.acid.ml)
    @update_counts(trusted, targets)
    prove has_runs(@settings, :chlorine, targets, @counts.chlorine.ml)
    prove has_runs(@settings, :acid, targets, @counts.acid.ml)
    if @settings.is_unsafe(trusted.levels) { return @report(log, :unsafe_water(trusted.levels)) }

    plan = match @decide(trusted, targets) {
      :give(plan) => plan
      :end(ending) => return @report(log, ending)
    }

    if log.size >= @settings.max_pulses { return @report(log, :pulse_limit) }

    // The count has the runs, and the pulse fits beside the count, so it fits beside the runs.
    spec most = @settings.most_before(plan.chemical, plan.size.ml)
    prove @counts.of(plan.chemical).ml <= most
    prove if plan.chemical is :chlorine { has_runs(@settings, :chlorine, targets, most) }
    prove if plan.chemical is :acid { has_runs(@settings, :acid, targets, most) }
    Given { pulse, counted_ml } = pulses.give(edit @ledger, plan, @settings.callback_timeout)
    @counts.set(plan.chemical, @counts.of(plan.chemical).plus(counted_ml))
    @turn = other(plan.chemical)
    log.push(pulse)
    prove has_runs(@settings, :chlorine, targets, @counts.chlorine.ml)
    prove has_runs(@settings, :acid, targets, @counts.acid.ml)
    if pulse.outcome is :aborted(_) { return @report(log, :pulse_aborted) }
  }
}

spec fn runs_made() -> [(Chemical, Ml)] {
  Pumps.run.calls.map(call => (call.args.chemical, call.args.ml))
}

spec fn is_safe(settings: Settings, reading: Reading) -> Bool {
  reading.chlorine_ppb <= settings.max_safe_chlorine_ppb
    and reading.ph_milli >= settings.min_safe_ph_milli
}

spec fn Settings.margin(self, chemical: Chemical) -> Int {
  @pump(chemical).margin(@callback_timeout)
}

spec fn runs_with_margins(settings: Settings) -> [(Chemical, Int)] {
  Pumps.run.calls.map(
    call => (call.args.chemical, call.args.ml + settings.margin(call.args.chemical))
  )
}

// Whether each run has a dose that's at least what its pump can give. One with no cutoff can be on
// for its run time and then all of `callback_timeout`.
spec fn covers_runs(settings: Settings, doses: [Dose]) -> Bool {
  doses.size == Pumps.run.calls.size and every i in 0..doses.size {
    run = Pumps.run.calls[i].args
    pump = settings.pump(run.chemical)
    micros_on = run.time.micros() + settings.callback_timeout.micros()
    doses[i].chemical == run.chemical
      and doses[i].reserved_ml >= run.ml
      and (pump.has_cutoff or doses[i].reserved_ml * 60_000_000 >= micros_on * pump.ml_per_minute)
  }
}

// Whether each dose counts as its pulse did.
spec fn has_counted_ml(doses: [Dose]) -> Bool {
  doses.size == pulses.give.calls.size and every i in 0..doses.size {
    pulses.give.calls[i].result is some(given) and doses[i].counted_ml == given.counted_ml
  }
}

// What the pulses of a chemical have counted as.
spec fn counted(chemical: Chemical) -> Int {
  pulses.give.calls.sum(call => match call.result {
    some(given) if given.pulse.chemical == chemical => given.counted_ml
    else => 0
  })
}

spec fn is_left_out(chemical: Chemical, targets: Targets) -> Bool {
  match targets {
    :both(_) => false
    :chlorine_only(_) => chemical is :acid
    :ph_only(_) => chemical is :chlorine
  }
}

// Whether no trusted reading has shown that a chemical isn't needed. None can if it has no target.
spec fn is_never_met(settings: Settings, chemical: Chemical, targets: Targets) -> Bool {
  every sensors.read_trusted returned trusted {
    is_left_out(chemical, targets) or settings.is_needed(chemical, trusted.levels, targets)
  }
}

// Whether a count that began the cycle at `first` has just the runs added to it, if no trusted
// reading showed that its chemical isn't needed.
spec fn adds_runs(
  settings: Settings,
  chemical: Chemical,
  targets: Targets,
  first: Int,
  ml: Int,
) -> Bool {
  not is_never_met(settings, chemical, targets)
    or ml == min(first + counted(chemical), Int.max_value())
}

// Whether `ml` covers every run since a trusted reading last showed that the chemical isn't needed.
spec fn has_runs(settings: Settings, chemical: Chemical, targets: Targets, ml: Int) -> Bool {
  after sensors.read_trusted returned _ {
    not is_never_met(settings, chemical, targets) or ml >= min(counted(chemical), Int.max_value())
  }
}

// Whether a lockout, if it's new since `first`, had its cause.
spec fn is_fair(
  settings: Settings,
  chemical: Chemical,
  targets: Targets,
  first: Count,
  count: Count,
) -> Bool {
  first.is_locked_out
    or not count.is_locked_out
    or (not settings.step_fits(chemical, count) and any sensors.read_trusted returned trusted {
      settings.is_needed(chemical, trusted.levels, targets)
    })
}

// The most that may have been counted before a run of `ml`.
spec fn Settings.most_before(self, chemical: Chemical, ml: Int) -> Int {
  @pump(chemical).overfeed_limit_ml - ml - @margin(chemical)
}

spec fn Settings.step_fits(self, chemical: Chemical, count: Count) -> Bool {
  count.ml + @pump(chemical).resolution_ml + @margin(chemical) <= @pump(chemical).overfeed_limit_ml
}

// Whether a chemical is locked out or left out, or is needed and has room for a step, or has a
// count of 0.
spec fn Doser.is_count_up_to_date(
  self,
  chemical: Chemical,
  levels: Levels,
  targets: Targets,
) -> Bool {
  count = @counts.of(chemical)
  count.is_locked_out
    or is_left_out(chemical, targets)
    or if @settings.is_needed(chemical, levels, targets) {
      @settings.step_fits(chemical, count)
    } else {
      count.ml == 0
    }
}

spec fn is_clear(count: Count) -> Bool { count.ml == 0 and not count.is_locked_out }

spec fn keeps_lockouts(earlier: Counts, later: Counts) -> Bool {
  every chemical: Chemical {
    not earlier.of(chemical).is_locked_out or later.of(chemical) == earlier.of(chemical)
  }
}

spec fn keeps_left_out(targets: Targets, earlier: Counts, later: Counts) -> Bool {
  every chemical: Chemical {
    not is_left_out(chemical, targets) or later.of(chemical) == earlier.of(chemical)
  }
}

// The chemical that wasn't the latest to be run, or `first` if the cycle hasn't run any.
spec fn whose_turn(first: Chemical) -> Chemical {
  if last Pumps.run(latest) returned _ {
    if latest is :acid { :chlorine } else { :acid }
  } else {
    first
  }
}

spec fn volumes(doses: [Dose]) -> [(Chemical, Int)] {
  doses.map(dose => (dose.chemical, Int(dose.reserved_ml)))
}

spec fn only_adds_to(earlier: [Dose], later: [Dose]) -> Bool {
  earlier.size <= later.size and later[..earlier.size] == earlier
}

// How far the water is short of its target. That's negative if it's been passed, and 0 for a
// chemical that's left out, so that it's never needed.
spec fn short_by(chemical: Chemical, levels: Levels, targets: Targets) -> Int {
  match (chemical, targets) {
    (:chlorine, :both(wanted)) => wanted.chlorine_ppb - levels.chlorine_ppb
    (:chlorine, :chlorine_only(ppb)) => ppb - levels.chlorine_ppb
    (:acid, :both(wanted)) => levels.ph_milli - wanted.ph_milli
    (:acid, :ph_only(milli)) => levels.ph_milli - milli
    else => 0
  }
}

// The exact volume that would bring the water to its target.
spec fn Settings.microliters_short(
  self,
  chemical: Chemical,
  levels: Levels,
  targets: Targets,
) -> Int {
  short_by(chemical, levels, targets) * @pump(chemical).ml_per_unit
}

// Whether the water is short of its target by more than the tolerance, and by at least a step.
spec fn Settings.is_needed(self, chemical: Chemical, levels: Levels, targets: Targets) -> Bool {
  opaque
  short_by(chemical, levels, targets) > @pump(chemical).tolerance
    and @microliters_short(chemical, levels, targets) >= @pump(chemical).resolution_ml * 1000
}

// Whether the smallest step of a chemical is needed, within its cap and not locked out.
spec fn Doser.is_due(self, chemical: Chemical, trusted: Trusted, targets: Targets) -> Bool {
  @settings.is_needed(chemical, trusted.levels, targets)
    and not @counts.of(chemical).is_locked_out
    and @ledger.had_mixed(trusted.at)
    and @ledger.room(chemical, trusted.at)
      >= @settings.pump(chemical).resolution_ml + @settings.margin(chemical)
}

spec fn goes_by_reading(ending: Ending) -> Bool {
  ending is :unsafe_water(_) | :nothing_needed | :hourly_cap | :locked_out | :pulse_limit
}

// What a cycle has to say if it ends on this reading, and the water is safe.
spec fn Doser.ending_for(self, trusted: Trusted, targets: Targets) -> Ending {
  if @is_due(:chlorine, trusted, targets) or @is_due(:acid, trusted, targets) {
    :pulse_limit
  } else if @counts.chlorine.is_locked_out or @counts.acid.is_locked_out {
    :locked_out
  } else if @settings.is_needed(:chlorine, trusted.levels, targets)
      or @settings.is_needed(:acid, trusted.levels, targets) {
    :hourly_cap
  } else {
    :nothing_needed
  }
}

fn Doser.report(self, take log: List<Pulse>, take ending: Ending) -> Report {
  Report { pulses: log, ending, counts: @counts }
}

// A trusted reading updates the counts whether or not a pulse can follow it.
fn Doser.update_counts(edit self, trusted: Trusted, targets: Targets) {
  claim @is_count_up_to_date(:chlorine, trusted.levels, targets)
    and @is_count_up_to_date(:acid, trusted.levels, targets)

  @counts = Counts {
    chlorine: @next_count(:chlorine, trusted, targets),
    acid: @next_count(:acid, trusted, targets),
  }
}

fn Doser.next_count(self, chemical: Chemical, trusted: Trusted, targets: Targets) -> Count {
  spec count = @counts.of(chemical)

  claim if count.is_locked_out or is_left_out(chemical, targets) {
    result == count
  } else if @settings.is_needed(chemical, trusted.levels, targets) {
    result.ml == count.ml and result.is_locked_out == not @settings.step_fits(chemical, count)
  } else {
    is_clear(result)
  }

  // With no target, the reading can't show that what was given had any effect. If that cleared the
  // count, leaving a chemical out now and then would let a stuck probe get past its limit.
  shortfall = sizing.shortfall(chemical, trusted.levels, targets) else return @counts.of(chemical)
  pump = @settings.pump(chemical)
  is_needed = pump.is_needed(shortfall)
  @counts.of(chemical).after_reading(
    is_needed,
    pump.least_counted(@settings.callback_timeout),
    pump.overfeed_limit_ml,
  )
}

type Decision = give(Plan) | end(Ending)

fn Doser.decide(self, trusted: Trusted, targets: Targets) -> Decision {
  proved require @ledger.had_mixed(trusted.at)
  proved require @is_count_up_to_date(:chlorine, trusted.levels, targets)
  proved require @is_count_up_to_date(:acid, trusted.levels, targets)

  // It gives a pulse whenever one is both needed and allowed.
  claim match result {
    :give(plan) => @is_due(plan.chemical, trusted, targets)
    :end(ending) => ending == @ending_for(trusted, targets) and ending is not :pulse_limit
  }

  // The pulse is within the target, and with its margin it's within the overfeed limit.
  claim if result is :give(plan) {
    plan.pump == @settings.pump(plan.chemical)
      and @counts.of(plan.chemical).ml <= @settings.most_before(plan.chemical, plan.size.ml)
      and plan.size.ml * 1000 <= @settings.microliters_short(plan.chemical, trusted.levels, targets)
  }

  first = @plan(@turn, trusted, targets)
  if first.size.ml > 0 { return :give(first) }
  second = @plan(other(@turn), trusted, targets)
  if second.size.ml > 0 { return :give(second) }

  if @counts.has_lockout() { return :end(:locked_out) }
  is_capped = first.size.limit is :hourly_cap or second.size.limit is :hourly_cap
  :end(if is_capped { :hourly_cap } else { :nothing_needed })
}

fn Doser.plan(self, chemical: Chemical, trusted: Trusted, targets: Targets) -> Plan {
  proved require @ledger.had_mixed(trusted.at)

  pump = @settings.pump(chemical)

  // A chemical that's left out is planned like one that's on target, so it gets nothing and doesn't
  // blame its cap.
  shortfall = sizing.shortfall(chemical, trusted.levels, targets) else 0
  margin = pump.margin(@settings.callback_timeout)
  room = Int(max(@ledger.room(chemical, trusted.at) - margin, 0))
  overfeed_room = Int(max(@counts.of(chemical).room(pump.overfeed_limit_ml) - margin, 0))
  size = pump.size_pulse(shortfall, overfeed_room, room)
  Plan { chemical, pump, size, time: pump.run_time(size.ml), at: trusted.at }
}

fn other(chemical: Chemical) -> Chemical {
  match chemical {
    :chlorine => :acid
    :acid => :chlorine
  }
}
