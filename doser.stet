// Doses a pool with chlorine and acid in pulses, for a controller that's written in Rust.

must only panic explicitly

import ./src/ledger { Caps, Ledger }
import ./src/pulses { Plan, Pulse, PulseLog, Pumps }
import ./src/sensors { Canceled, SensorProblem, Sensors, Trusted }
import ./src/sizing { Chemical, Levels, Pump }

// What the doser has to know about one pool.
pub data Settings {
  chlorine: Pump,
  acid: Pump,
  // How long a pulse takes to spread through the pool, from when its pump stops.
  mixing_delay: Duration,
  // A reading that's older than this ends the cycle, since the sensors may have frozen.
  max_reading_age: Duration,
  // How long the sensors may take to answer, and how long a pump may take beyond its run time.
  callback_timeout: Duration,
  // The most pulses in one cycle, so that it ends even if the readings never move.
  max_pulses: Int,
}
  where mixing_delay > 0s, "mixing_delay has to be more than 0",
    max_reading_age >= 0s, "max_reading_age can't be negative",
    callback_timeout > 0s, "callback_timeout has to be more than 0",
    max_pulses >= 1, "max_pulses has to be at least 1"

fn Settings.pump(self, chemical: Chemical) -> Pump {
  match chemical {
    :chlorine => @chlorine
    :acid => @acid
  }
}

// What one cycle did.
pub data Report { pulses: List<Pulse>, ending: Ending }

// Why a cycle ended.
pub type Ending =
  // Each level is past its target, or too close to it for the pump's smallest step.
  | nothing_needed
  // More is needed, but only of a chemical whose cap is used up for now.
  | hourly_cap
  // More is needed, but the cycle has given `max_pulses`.
  | pulse_limit
  // The last pulse was aborted, and its outcome says why.
  | pulse_aborted
  | sensors_failed(SensorProblem)
  // The cycle was canceled between pulses.
  | canceled

// What a new doser may assume about the time before it.
pub type PastHour =
  // Nothing was dosed in the last hour, and nothing is still mixing.
  | nothing_dosed
  // Anything may have been, as after a crash or a restart. The doser takes both caps to have just
  // been used up, so it gives nothing for an hour.
  | unknown

// Doses one pool. It remembers the last hour's pulses from one cycle to the next, so keep the same
// one for as long as the controller runs.
pub type Doser {
  settings: Settings,
  ledger: Ledger,
  // The chemical that goes next if both are needed. They take turns, so neither is starved.
  turn: Chemical = :acid,
}
  // The ledger's rules are about the controller's own numbers.
  claim @ledger.caps.chlorine == @settings.chlorine.hourly_cap_ml
  claim @ledger.caps.acid == @settings.acid.hourly_cap_ml
  claim @ledger.mixing_delay == @settings.mixing_delay
  claim every method {
    @settings == old @settings and @ledger.unknown_until == old @ledger.unknown_until
  }

// Call this when both pumps are off.
export fn Doser.new(settings: Settings, past_hour: PastHour) -> Doser {
  claim result.settings == settings
  claim match past_hour {
    :nothing_dosed => result.ledger.unknown_until is none
    :unknown => last Clock.monotonic returned now and result.ledger.unknown_until == now
  }

  caps = Caps { chlorine: settings.chlorine.hourly_cap_ml, acid: settings.acid.hourly_cap_ml }
  unknown_until: MonotonicTime? = match past_hour {
    :nothing_dosed => none
    :unknown => Clock.monotonic()
  }

  Doser { settings, ledger: Ledger(caps, settings.mixing_delay, unknown_until) }
}

// Runs one dosing cycle. It reads the sensors, gives a pulse, sleeps through the mixing delay and
// reads again, until there's nothing more that it should or may give. It's safe to drop the future.
export fn Doser.dose(edit self, targets: Levels) waits -> Report {
  var log = List<Pulse>()
  loop {
    trusted = sensors.read_trusted(
      @ledger, @settings.max_reading_age, @settings.callback_timeout,
    ) catch e {
      ending: Ending = match e {
        SensorProblem(problem) => :sensors_failed(problem)
        Canceled(_) => :canceled
      }

      return Report { pulses: log, ending }
    }

    plan = match @decide(trusted, targets) {
      :give(plan) => plan
      :end(ending) => return Report { pulses: log, ending }
    }

    if log.size >= @settings.max_pulses { return Report { pulses: log, ending: :pulse_limit } }

    pulse = pulses.give(edit @ledger, plan, @settings.callback_timeout)
    @turn = other(plan.chemical)
    log.push(pulse)
    if pulse.outcome is :aborted(_) { return Report { pulses: log, ending: :pulse_aborted } }
  }
}

type Decision = give(Plan) | end(Ending)

fn Doser.decide(self, trusted: Trusted, targets: Levels) -> Decision {
  proved require @ledger.had_mixed(trusted.at)

  first = @plan(@turn, trusted, targets)
  if first.size.ml > 0 { return :give(first) }
  second = @plan(other(@turn), trusted, targets)
  if second.size.ml > 0 { return :give(second) }

  is_capped = first.size.limit is :hourly_cap or second.size.limit is :hourly_cap
  :end(if is_capped { :hourly_cap } else { :nothing_needed })
}

fn Doser.plan(self, chemical: Chemical, trusted: Trusted, targets: Levels) -> Plan {
  proved require @ledger.had_mixed(trusted.at)

  pump = @settings.pump(chemical)
  shortfall = sizing.shortfall(chemical, trusted.levels, targets)
  size = pump.size_pulse(shortfall, @ledger.room(chemical, trusted.at))
  Plan { chemical, size, time: pump.run_time(size.ml), at: trusted.at }
}

fn other(chemical: Chemical) -> Chemical {
  match chemical {
    :chlorine => :acid
    :acid => :chlorine
  }
}
