// Doses a pool with chlorine and acid in pulses, for a controller that's written in Rust.

// A panic would close the doser, and lose what it knows of the last hour.
must not panic

part src/settings, src/rules

import tasks
import ./src/ledger { Caps, Dose, Ledger }
import ./src/overfeed { Count, Counts }
import ./src/pulses { Given, Plan, Pulse, PulseLog, Pumps }
import ./src/sensors { Canceled, Reading, SensorProblem, Sensors, Trusted }
import ./src/sizing { Chemical, ChlorinePpb, Levels, Ml, PhMilli, Pump, Targets }

// Doses one pool. It remembers the last hour's pulses from one cycle to the next, so keep the same
// one for as long as the controller runs.
pub type Doser {
  settings: Settings,
  ledger: Ledger,
  counts: Counts,
  // The chemical that goes next if both are needed. They take turns, so neither is starved.
  turn: Chemical = :acid,
}
  // The ledger's rules are about the controller's own numbers.
  claim @ledger.caps.chlorine == @settings.chlorine.hourly_cap_ml
  claim @ledger.caps.acid == @settings.acid.hourly_cap_ml
  claim @ledger.mixing_delay == @settings.mixing_delay
  claim every method {
    @settings == old @settings and @ledger.unknown_until == old @ledger.unknown_until
  }
  // No method, even one that's added later, may forget a dose or change its times.
  claim every method { only_adds_to(old @ledger.history, @ledger.history) }
  // **The lockout.** Only a reset changes a chemical that's locked out.
  claim every method except [reset] { keeps_lockouts(old @counts, @counts) }

// Runs one dosing cycle. It reads the sensors, gives a pulse, sleeps through the mixing delay and
// reads again, until there's nothing more that it should or may give. It's safe to drop the future.
export fn Doser.dose(edit self, targets: Targets) waits -> Report {
  // src/rules.stet defines these under the same headings.
  spec first = old self
  spec settings = old @settings

  // **The cap** and **late stops.**
  claim has_dose_for_each_run(settings, first.ledger, @ledger)
  claim before pulses.give(_, plan) { has_true_pump_and_start(settings, plan) }
  claim before pulses.give(callback_timeout: given) { given == settings.callback_timeout }

  // **The size.**
  claim before Pumps.run(chemical, ml) { is_allowed_size(settings, targets, chemical, ml) }
  claim before Pumps.run(chemical, ml, time) { time == settings.pump(chemical).run_time(ml) }
  claim before pulses.give(book, plan) { names_its_limit(settings, targets, book, plan) }

  // **The wait.**
  claim before Pumps.run { has_waited_since_stops(settings, first.ledger) }
  claim mixes_from_last_stop(@ledger)

  // **The reading.** It's timed from before it's asked for, or a slow answer would look newer.
  claim before Pumps.run { has_fresh_reading(settings) }
  claim before sensors.read(asked) { last Clock.monotonic returned now and asked == now }
  claim before sensors.read_trusted(max_reading_age: given) { given == settings.max_reading_age }
  claim before sensors.read_trusted(callback_timeout: given) { given == settings.callback_timeout }

  // **Lost flow.**
  claim before Pumps.run { has_waited_since_lost_flow(settings, first.ledger) }
  claim sensors.tracks_lost_flow(first.ledger, @ledger)

  // **Unsafe water.**
  claim before Pumps.run { last_read_safe_water(settings) }
  claim reports_unsafe_water(settings, result.ending)

  // **The log** and **the pump.**
  claim lists_each_run(result.pulses) and has_stopped_each_run()
  claim if succeeds { pulses_logged() == result.pulses }

  // **The overfeed limit** and **the counts.**
  claim before Pumps.run(chemical, ml) { fits_overfeed_limit(first, targets, chemical, ml) }
  claim @counts_hold_unmet_pulses(targets) and @counts_grew_by_pulses(first.counts, targets)
  claim result.counts == @counts

  // **The lockout.**
  claim before Pumps.run(chemical) { was_never_locked_out(first.counts, chemical) }
  claim keeps_new_lockouts(@counts) and @new_lockouts_have_cause(first.counts, targets)

  // **Leaving out.**
  claim before Pumps.run(chemical) { not is_left_out(chemical, targets) }
  claim keeps_left_out(targets, first.counts, @counts)

  // **The turns.**
  claim before pulses.give(book, plan) { keeps_to_turns(first, targets, book, plan) }
  claim @turn == whose_turn(first.turn)

  // **The ending.**
  claim if goes_by_reading(result.ending) { @last_reading_calls_for(result.ending, targets) }
  claim keeps_to_max_pulses(settings, result) and ends_at_aborted_pulse(result)
  claim names_why_reading_failed(settings, result.ending)

  var log = List<Pulse>()
  loop {
    // These restate the claims. Joined into one, they're more than the prover can search through.
    invariant @settings == settings and has_dose_for_each_run(settings, first.ledger, @ledger)
    invariant @waits_hold_so_far(first)
    invariant @runs_hold_so_far(first, log)
    invariant @counts_hold_unmet_pulses(targets)
    invariant @counts_grew_by_pulses(first.counts, targets)
    invariant @lockouts_hold_so_far(first, targets)
    invariant may_go_on(settings, log)

    trusted = sensors.read_trusted(
      edit @ledger,
      @settings.max_reading_age,
      @settings.callback_timeout,
    ) catch e {
      ending: Ending = match e {
        SensorProblem(problem) => :sensors_failed(problem)
        Canceled(_) => :canceled
      }

      return @report(log, ending)
    }

    // The prover loses this invariant unless it's restated after each of the three things that bear
    // on it: the reading, the update and the pulse.
    prove @counts_hold_unmet_pulses(targets)
    @update_counts(trusted, targets)
    prove @counts_hold_unmet_pulses(targets)
    if @settings.is_unsafe(trusted.levels) { return @report(log, :unsafe_water(trusted.levels)) }

    plan = match @decide(trusted, targets) {
      :give(plan) => plan
      :end(ending) => return @report(log, ending)
    }

    if log.size >= @settings.max_pulses { return @report(log, :pulse_limit) }

    // The count holds the unmet pulses, and this one fits beside the count, so it fits beside them.
    spec most = @settings.most_before(plan.chemical, plan.size.ml)
    prove @counts.of(plan.chemical).ml <= most
    prove unmet_pulses_fit_in(@settings, targets, plan.chemical, most)
    Given { pulse, counted_ml } = pulses.give(edit @ledger, plan, @settings.callback_timeout)
    @counts.set(plan.chemical, @counts.of(plan.chemical).plus(counted_ml))
    @turn = other(plan.chemical)
    log.push(pulse)
    prove @counts_hold_unmet_pulses(targets)
    if pulse.outcome is :aborted(_) { return @report(log, :pulse_aborted) }
  }
}

// A trusted reading updates the counts whether or not a pulse can follow it.
fn Doser.update_counts(edit self, trusted: Trusted, targets: Targets) {
  claim @counts_are_up_to_date(trusted.levels, targets)

  @counts = Counts {
    chlorine: @next_count(:chlorine, trusted, targets),
    acid: @next_count(:acid, trusted, targets),
  }
}

fn Doser.next_count(self, chemical: Chemical, trusted: Trusted, targets: Targets) -> Count {
  spec count = @counts.of(chemical)

  claim if count.is_locked_out or is_left_out(chemical, targets) {
    result == count
  } else if @settings.is_needed(chemical, trusted.levels, targets) {
    result.ml == count.ml and result.is_locked_out == not @settings.step_fits(chemical, count)
  } else {
    is_clear(result)
  }

  // With no target, the reading can't show that what was given had any effect. If that cleared the
  // count, leaving a chemical out now and then would let a stuck probe get past its limit.
  shortfall = sizing.shortfall(chemical, trusted.levels, targets) else return @counts.of(chemical)
  pump = @settings.pump(chemical)
  is_needed = pump.is_needed(shortfall)
  @counts.of(chemical).after_reading(
    is_needed,
    pump.least_counted(@settings.callback_timeout),
    pump.overfeed_limit_ml,
  )
}

type Decision = give(Plan) | end(Ending)

fn Doser.decide(self, trusted: Trusted, targets: Targets) -> Decision {
  proved require @ledger.had_mixed(trusted.at)
  proved require @counts_are_up_to_date(trusted.levels, targets)

  // It gives a pulse whenever one is both needed and allowed.
  claim match result {
    :give(plan) => @is_due(plan.chemical, trusted, targets)
    :end(ending) => ending == @ending_for(trusted, targets) and ending is not :pulse_limit
  }

  // The pulse is within the target, and with its margin it's within the overfeed limit.
  claim if result is :give(plan) {
    plan.pump == @settings.pump(plan.chemical)
      and @counts.of(plan.chemical).ml <= @settings.most_before(plan.chemical, plan.size.ml)
      and plan.size.ml * 1000 <= @settings.microliters_short(plan.chemical, trusted.levels, targets)
  }

  first = @plan(@turn, trusted, targets)
  if first.size.ml > 0 { return :give(first) }
  second = @plan(other(@turn), trusted, targets)
  if second.size.ml > 0 { return :give(second) }

  if @counts.has_lockout() { return :end(:locked_out) }
  is_capped = first.size.limit is :hourly_cap or second.size.limit is :hourly_cap
  :end(if is_capped { :hourly_cap } else { :nothing_needed })
}

fn Doser.plan(self, chemical: Chemical, trusted: Trusted, targets: Targets) -> Plan {
  proved require @ledger.had_mixed(trusted.at)

  pump = @settings.pump(chemical)

  // A chemical that's left out is planned like one that's on target, so it gets nothing and doesn't
  // blame its cap.
  shortfall = sizing.shortfall(chemical, trusted.levels, targets) else 0
  margin = pump.margin(@settings.callback_timeout)
  room = Int(max(@ledger.room(chemical, trusted.at) - margin, 0))
  overfeed_room = Int(max(@counts.of(chemical).room(pump.overfeed_limit_ml) - margin, 0))
  size = pump.size_pulse(shortfall, overfeed_room, room)
  Plan { chemical, pump, size, time: pump.run_time(size.ml), at: trusted.at }
}

fn other(chemical: Chemical) -> Chemical {
  match chemical {
    :chlorine => :acid
    :acid => :chlorine
  }
}

// What one cycle did, and the counts that it left.
pub data Report { pulses: List<Pulse>, ending: Ending, counts: Counts }

// Why a cycle ended.
pub type Ending =
  // A trusted reading had these levels, and one is beyond its safe level. It gave no pulse.
  | unsafe_water(Levels)
  // Each level that had a target is past it, within its tolerance, or too close for the pump's
  // smallest step. This says nothing about a chemical that was left out.
  | nothing_needed
  // More is needed, but only of a chemical whose cap is used up for now.
  | hourly_cap
  // A chemical is locked out, even if it was left out. The other isn't needed, was left out, is
  // capped or is locked out too.
  | locked_out
  // More is needed, but the cycle has given `max_pulses`.
  | pulse_limit
  // The last pulse was aborted, and its outcome says why.
  | pulse_aborted
  | sensors_failed(SensorProblem)
  // The cycle was canceled between pulses.
  | canceled

fn Doser.report(self, take log: List<Pulse>, take ending: Ending) -> Report {
  Report { pulses: log, ending, counts: @counts }
}

// What a new doser may assume about the time before it.
pub type PastHour =
  // Nothing was dosed in the last hour, and nothing is still mixing.
  | nothing_dosed
  // Anything may have been, as after a crash or a restart. The doser takes both caps to have just
  // been used up, so it gives nothing for an hour.
  | unknown

// The counts and lockouts that a new doser starts from.
pub type Start =
  // Both counts are 0, and nothing is locked out. After a restart, this would serve as a reset.
  | fresh
  // They're as the controller last saved them, from a report or from `Doser.counts`.
  | saved(Counts)

// Tells both pumps to stop, since a crash may have left one on. If a stop fails, there's no doser.
export fn Doser.new(settings: Settings, past_hour: PastHour, start: Start) -> Doser {
  // **The restart.** No pump is still on from before, and the unknown hour counts from after that.
  claim every chemical: Chemical { Pumps.stop(chemical) returned _ }
  claim if past_hour is :unknown {
    after Pumps.stop returned _ { Clock.monotonic called }
  }

  claim result.settings == settings and result.turn is :acid
  claim match past_hour {
    :nothing_dosed => result.ledger.unknown_until is none
    :unknown => last Clock.monotonic returned now and result.ledger.unknown_until == now
  }

  claim match start {
    :fresh => every chemical: Chemical { is_clear(result.counts.of(chemical)) }
    :saved(saved) => result.counts == saved
  }

  pulses.stop_both()

  caps = Caps { chlorine: settings.chlorine.hourly_cap_ml, acid: settings.acid.hourly_cap_ml }
  unknown_until: MonotonicTime? = match past_hour {
    :nothing_dosed => none
    :unknown => Clock.monotonic()
  }

  counts = match start {
    :fresh => Counts { chlorine: overfeed.cleared, acid: overfeed.cleared }
    :saved(saved) => saved
  }

  Doser { settings, ledger: Ledger(caps, settings.mixing_delay, unknown_until), counts }
}

// Returns the counts as they are now, for a controller that has dropped a cycle and has no report.
export fn Doser.counts(self) -> Counts { @counts }

// Unlocks a chemical and sets its count to 0. Call this once a person has looked at its probe and
// its drum. The last hour's pulses still count against the cap, and still have to mix.
export fn Doser.reset(edit self, chemical: Chemical) {
  // **The reset.** It changes nothing else, so the ledger still has the cap and the wait.
  claim identical(self, Doser { ..old self, counts: @counts })
  claim every each: Chemical {
    if each == chemical {
      is_clear(@counts.of(each))
    } else {
      @counts.of(each) == (old @counts).of(each)
    }
  }

  @counts.set(chemical, overfeed.cleared)
}

// The claims of `dose` rely on there being no other way to make these calls.

// A pump is only ever run by the one function that counts and logs the run.
claim never uses Pumps.run except [pulses.give]

// The rules about readings are claims of `dose`, so no other export may give a pulse.
claim never uses pulses.give except [Doser.dose]

// The claims take the time of a reading from the call of this function.
claim never uses Sensors.read except [sensors.read]

// Nothing sleeps between a reading and its pulse, or between a run and its stop.
claim never uses tasks.Tasks.sleep except [sensors.read_trusted]

// Only a good reading can show that the flow is back.
claim never uses Ledger.note_flow_is_back except [sensors.read_trusted]
