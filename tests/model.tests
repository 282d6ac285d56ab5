// Compares the doser with a plain model of SPEC.md and NOTES.md, on generated settings. Both get
// the same answers, and have to make the same calls in the same milliseconds. That covers what the
// claims can't see, such as how long each wait lasts. The model calls none of the library's code.

import random
import sim
import tasks
import /doser { Doser, Settings, Start }
import /src/overfeed { Count, Counts }
import /src/pulses { Pulse, PulseLog, Pumps }
import /src/sensors { Reading, Sensors }
import /src/sizing { Chemical, Levels, Ml, Pump, Targets }
import ./rig { Blocking }

// How a callback answers one call.
data Reply { takes: Duration, is_fault: Bool }
data Sample { reply: Reply, reading: Reading }

// What happens before and during one cycle. Each list of answers is gone through again and again.
data Cycle {
  restarts: Bool,
  // What a restart starts from, if that isn't the counts as they were just before it.
  start: Start?,
  resets: List<Chemical>,
  idle: Duration,
  canceled_after: Duration,
  // Whether its callbacks block the thread, so that their answers come however late they are.
  blocks: Bool,
  targets: Levels,
  // The chemical whose target the doser isn't given.
  left_out: Chemical?,
  samples: List<Sample>,
  // These times are on top of a pump's run time.
  pump_replies: List<Reply>,
  stop_takes: Duration,
}

fn Cycle.given_targets(self) -> Targets {
  match @left_out {
    none => :both(@targets)
    some(:acid) => :chlorine_only(@targets.chlorine_ppb)
    some(:chlorine) => :ph_only(@targets.ph_milli)
  }
}

// No rule says what happens if an answer comes just as its time runs out, so there are no such
// ties. Answers take an even number of seconds, timeouts an odd one, and a cancel is 1 ms late.
fn any_settings(edit rng: random.Rng) -> Settings {
  callback_timeout = pick(edit rng, [3s, 5s, 601s])
  Settings {
    chlorine: any_pump(edit rng, callback_timeout),
    acid: any_pump(edit rng, callback_timeout),
    max_safe_chlorine_ppb: pick(edit rng, [100_000, 100_000, 100_000, 2000, 1999]),
    min_safe_ph_milli: pick(edit rng, [0, 0, 0, 7400, 7401]),
    mixing_delay: pick(edit rng, [2s, 1m, 10m, 30m, 1h, 2h]),
    max_reading_age: pick(edit rng, [0s, 2s, 5m, 5m, 90m]),
    callback_timeout,
    max_pulses: pick(edit rng, [1, 2, 3, 20, 70]),
  }
}

fn any_pump(edit rng: random.Rng, callback_timeout: Duration) -> Pump {
  var pump = Pump {
    ml_per_minute: pick(edit rng, [5, 30, 60]),
    resolution_ml: pick(edit rng, [1, 7, 10]),
    ml_per_unit: pick(edit rng, [10, 333, 1000]),
    max_pulse_ml: pick(edit rng, [10, 25, 300]),
    hourly_cap_ml: pick(edit rng, [0, 10, 45, 400, 10_000]),
    has_cutoff: rng.below(2) == 0,
    tolerance: pick(edit rng, [0, 0, 10, 50, 1000]),
    overfeed_limit_ml: pick(edit rng, [0, 45, 400, 700, 10_000, 1_000_000]),
  }

  // A smaller limit or cap would be refused, which the Rust tests check.
  least = pump.resolution_ml + margin(pump, callback_timeout)
  pump.overfeed_limit_ml = max(pump.overfeed_limit_ml, least)
  if not pump.has_cutoff and pump.hourly_cap_ml > 0 {
    pump.hourly_cap_ml = max(pump.hourly_cap_ml, least)
  }

  pump
}

fn any_cycle(edit rng: random.Rng, settings: Settings) -> Cycle {
  is_canceled = rng.below(4) == 0
  Cycle {
    restarts: rng.below(8) == 0,
    start: any_start(edit rng),
    resets: Chemical.all.filter(_ => rng.below(5) == 0),
    idle: pick(edit rng, [0s, 0s, 1m, 30m, 1h, 1h + 1s]),
    canceled_after: if is_canceled { 1s * rng.below(1500) + 1ms } else { 10_000h },
    // A future can't be dropped while a callback blocks it.
    blocks: not is_canceled and rng.below(3) == 0,
    targets: Levels { chlorine_ppb: 2000 + rng.below(3), ph_milli: 7400 + rng.below(3) },
    left_out: if rng.below(3) == 0 { pick(edit rng, Chemical.all) } else { none },
    samples: List.filled_by(1 + rng.below(4), _ => any_sample(edit rng, settings)),
    pump_replies: List.filled_by(1 + rng.below(4), _ => any_reply(edit rng, settings)),
    // A stop blocks too.
    stop_takes: if is_canceled { 0s } else { pick(edit rng, [0s, 0s, 0s, 2s, 7s, 20m]) },
  }
}

fn any_start(edit rng: random.Rng) -> Start? {
  match rng.below(3) {
    0 => Start.fresh
    1 => Start.saved(Counts { chlorine: any_count(edit rng), acid: any_count(edit rng) })
    else => none
  }
}

fn any_count(edit rng: random.Rng) -> Count {
  Count { ml: pick(edit rng, [0, 35, 390, 700, 2_000_000]), is_locked_out: rng.below(4) == 0 }
}

fn any_sample(edit rng: random.Rng, settings: Settings) -> Sample {
  oldest = settings.max_reading_age
  age = if rng.below(20) == 0 { oldest + 1s } else { min(pick(edit rng, [0s, 2s, 1m, 2h]), oldest) }
  reading = Reading {
    chlorine_ppb: pick(edit rng, [0, 1000, 1950, 1990, 2000, 100_000]),
    ph_milli: pick(edit rng, [0, 7400, 7410, 7450, 8000, 14_000]),
    age_ms: age.ms(),
  }

  Sample { reply: any_reply(edit rng, settings), reading }
}

fn any_reply(edit rng: random.Rng, settings: Settings) -> Reply {
  callback_timeout = settings.callback_timeout
  takes = if rng.below(20) == 0 {
    callback_timeout + 1s
  } else {
    pick(edit rng, [0s, 0s, 2s, callback_timeout - 1s])
  }

  Reply { takes, is_fault: rng.below(20) == 0 }
}

fn pick<T: Copy + Owned>(edit rng: random.Rng, choices: [T]) -> T {
  choices[rng.below(choices.size)]
}

// The controller, which answers as a cycle says, and notes each call with its time.
shared type Controller {
  cycle: Cycle? = none,
  began: MonotonicTime = MonotonicTime.distant_past(),
  reads: Int = 0,
  runs: Int = 0,
  calls: List<Text> = [],
}

fn Controller.note(edit self, call: Str) { @calls.push("{Clock.monotonic() - @began}: {call}") }

Controller is Sensors {
  fn read(edit self) -> Sensors.read {
    cycle = @cycle else panic("no cycle is under way")
    Sample { reply, reading } = cycle.samples[@reads % cycle.samples.size]
    @reads += 1
    @note("read")
    Sim.delay(reply.takes.ms())
    if reply.is_fault { :fault("no flow") } else { :reading(reading) }
  }
}

Controller is Pumps {
  fn run(edit self, chemical: Chemical, ml: Ml, time: Duration) -> Pumps.run {
    cycle = @cycle else panic("no cycle is under way")
    reply = cycle.pump_replies[@runs % cycle.pump_replies.size]
    @runs += 1
    @note("run {chemical} {ml} for {time}")
    Sim.delay((time + reply.takes).ms())
    if reply.is_fault { :fault("jammed") } else { :done }
  }

  fn stop(edit self, chemical: Chemical) {
    @note("stop {chemical}")
    if @cycle is some(cycle) { Sim.delay(cycle.stop_takes.ms()) }
  }
}

Controller is PulseLog {
  fn record(edit self, pulse: Pulse) {
    @note(
      "log {pulse.chemical} {pulse.ml} {pulse.outcome}, begun {Clock.now() - pulse.started} ago"
    )
  }
}

with Sensors, Pumps, PulseLog = Controller {}

// Adds a milliliter at a time, until that covers what a pump with no cutoff gives in its timeout.
fn margin(pump: Pump, callback_timeout: Duration) -> Int {
  var ml = 0
  while not pump.has_cutoff and 1m * ml < callback_timeout * pump.ml_per_minute { ml += 1 }
  ml
}

fn by_chemical(counts: Counts) -> List<(Chemical, Count)> {
  [(:chlorine, counts.chlorine), (:acid, counts.acid)]
}

// `ml` is what counts against the cap.
data Given { chemical: Chemical, ml: Int, stopped: Duration }
data Step { ml: Int, limit: Text }

const not_needed = Step { ml: 0, limit: "target" }

// Its times count from the start of the test.
type Model {
  settings: Settings,
  now: Duration = 0s,
  cancel_at: Duration = 0s,
  given: List<Given> = [],
  // What has been given since a reading last didn't need its chemical.
  unanswered: List<Given> = [],
  locked: List<Chemical> = [],
  // Whether a fault is still to be followed by a good reading, and when the latest of those came.
  has_lost_flow: Bool = false,
  flow_back_at: Duration = -1000h,
  turn: Chemical = :acid,
  reads: Int = 0,
  runs: Int = 0,
  calls: List<Text> = [],
}

type Ended { why: Text }

fn Model.note(edit self, call: Str) { @calls.push("{@now}: {call}") }

fn Model.pump(self, chemical: Chemical) -> Pump {
  if chemical is :acid { @settings.acid } else { @settings.chlorine }
}

// A restart is as if both caps had just been given.
fn Model.restart(edit self, start: Start?) {
  for chemical in Chemical.all { @note("stop {chemical}") }
  @given = Chemical.all.map(chemical => {
    Given { chemical, ml: @pump(chemical).hourly_cap_ml, stopped: @now }
  })

  @turn = :acid
  @has_lost_flow = false
  if start is none { return }
  for chemical in Chemical.all { @reset(chemical) }
  if start is some(:saved(counts)) {
    for (chemical, count) in by_chemical(counts) {
      @unanswered.push(Given { chemical, ml: count.ml, stopped: @now })
      if count.is_locked_out { @locked.push(chemical) }
    }
  }
}

fn Model.reset(edit self, chemical: Chemical) {
  @unanswered.retain(dose => dose.chemical != chemical)
  @locked.retain(locked => locked != chemical)
}

// Returns false if the cycle is canceled first.
fn Model.wait(edit self, time: Duration) -> Bool {
  @now = min(@now + time, @cancel_at)
  @now < @cancel_at
}

// How long a reply is waited for. One that blocks can't be given up on, but it's still too late to
// count as anything but a fault.
fn Model.patience(self, cycle: Cycle, reply: Reply) -> Duration {
  if cycle.blocks { reply.takes } else { min(reply.takes, @settings.callback_timeout) }
}

fn Model.read(edit self, cycle: Cycle) -> Reading {
  stopped = @given.last().map(dose => dose.stopped) else -1000h
  mixed = max(stopped, @flow_back_at) + @settings.mixing_delay
  if not @wait(max(mixed - @now, 0s)) { fail Ended { why: "canceled" } }

  loop {
    Sample { reply, reading } = cycle.samples[@reads % cycle.samples.size]
    age = 1ms * reading.age_ms
    shows_mixed_water = @now - age >= mixed
    @reads += 1
    @note("read")
    waited = @patience(cycle, reply)
    if not @wait(waited) { fail Ended { why: "canceled" } }
    if reply.is_fault and waited == reply.takes {
      @has_lost_flow = true
      fail Ended { why: `sensors_failed(fault("no flow"))` }
    }

    if reply.takes > @settings.callback_timeout { fail Ended { why: "sensors_failed(no_answer)" } }
    if age > @settings.max_reading_age { fail Ended { why: "sensors_failed(stale_reading)" } }
    if shows_mixed_water and @has_lost_flow {
      @has_lost_flow = false
      @flow_back_at = @now
      return @read(cycle)
    }

    if shows_mixed_water { return reading }
    if not @wait(age) { fail Ended { why: "canceled" } }
  }
}

fn Model.count(self, chemical: Chemical) -> Int {
  @unanswered.filter(dose => dose.chemical == chemical).sum(dose => dose.ml)
}

// Takes in what a trusted reading says about one chemical.
fn Model.update_count(edit self, chemical: Chemical, short_by: Int) {
  if @locked.has(chemical) { return }
  pump = @pump(chemical)
  least = pump.resolution_ml + margin(pump, @settings.callback_timeout)
  if short_by <= pump.tolerance or short_by * pump.ml_per_unit < pump.resolution_ml * 1000 {
    @unanswered.retain(dose => dose.chemical != chemical)
  } else if @count(chemical) > pump.overfeed_limit_ml - least {
    @locked.push(chemical)
  }
}

// Adds a step at a time, until the next would break a limit.
fn Model.size(self, chemical: Chemical, short_by: Int, asked_at: Duration) -> Step {
  pump = @pump(chemical)
  used = @given
    .filter(dose => dose.chemical == chemical and dose.stopped >= asked_at - 1h)
    .sum(dose => dose.ml)
  held_back = margin(pump, @settings.callback_timeout)
  counted = @count(chemical)

  if @locked.has(chemical) { return Step { ml: 0, limit: "locked" } }
  if short_by <= pump.tolerance { return Step { ml: 0, limit: "target" } }

  var ml = 0
  loop {
    next = ml + pump.resolution_ml
    if next * 1000 > short_by * pump.ml_per_unit { return Step { ml, limit: "target" } }
    if counted + next + held_back > pump.overfeed_limit_ml { return Step { ml, limit: "overfeed" } }
    if used + next + held_back > pump.hourly_cap_ml { return Step { ml, limit: "hourly_cap" } }
    if next > pump.max_pulse_ml { return Step { ml, limit: "max_pulse" } }
    ml = next
  }
}

// Returns whether the pulse finished.
fn Model.give(edit self, cycle: Cycle, chemical: Chemical, step: Step) -> Bool {
  reply = cycle.pump_replies[@runs % cycle.pump_replies.size]
  time = 1s * (step.ml * 60 / @pump(chemical).ml_per_minute)
  started = @now
  @runs += 1
  @note("run {chemical} {step.ml} for {time}")
  waited = @patience(cycle, reply)
  outcome = if not @wait(time + waited) {
    "aborted(canceled)"
  } else if reply.is_fault and waited == reply.takes {
    `aborted(pump_fault("jammed"))`
  } else if reply.takes > @settings.callback_timeout {
    "aborted(timed_out)"
  } else {
    "finished({step.limit})"
  }

  @note("stop {chemical}")
  @now += cycle.stop_takes
  @note("log {chemical} {step.ml} {outcome}, begun {@now - started} ago")
  pump = @pump(chemical)
  var counted = step.ml + margin(pump, @settings.callback_timeout)
  while not pump.has_cutoff and 1m * counted < (@now - started) * pump.ml_per_minute {
    counted += 1
  }

  dose = Given { chemical, ml: counted, stopped: @now }
  @given.push(dose)
  @unanswered.push(dose)
  @turn = if chemical is :acid { :chlorine } else { :acid }
  outcome.starts_with("finished")
}

// Returns the cycle's ending.
fn Model.dose(edit self, cycle: Cycle) -> Text {
  @cancel_at = @now + cycle.canceled_after
  var pulses = 0
  loop {
    reading = @read(cycle) catch e { return e.why }
    asked_at = @now - cycle.samples[(@reads - 1) % cycle.samples.size].reply.takes
    ph_over = reading.ph_milli - cycle.targets.ph_milli
    chlorine_under = cycle.targets.chlorine_ppb - reading.chlorine_ppb
    var acid = not_needed, chlorine = not_needed
    if cycle.left_out != :acid {
      @update_count(:acid, ph_over)
      acid = @size(:acid, ph_over, asked_at)
    }

    if cycle.left_out != :chlorine {
      @update_count(:chlorine, chlorine_under)
      chlorine = @size(:chlorine, chlorine_under, asked_at)
    }

    Reading { chlorine_ppb, ph_milli, .. } = reading
    if chlorine_ppb > @settings.max_safe_chlorine_ppb or ph_milli < @settings.min_safe_ph_milli {
      return "unsafe_water({Levels { chlorine_ppb, ph_milli }})"
    }

    if acid.ml == 0 and chlorine.ml == 0 {
      if not @locked.is_empty() { return "locked_out" }
      is_fine = acid.limit == "target" and chlorine.limit == "target"
      return if is_fine { "nothing_needed" } else { "hourly_cap" }
    }

    if pulses == @settings.max_pulses { return "pulse_limit" }
    pulses += 1
    is_finished = if chlorine.ml == 0 or (acid.ml > 0 and @turn is :acid) {
      @give(cycle, :acid, acid)
    } else {
      @give(cycle, :chlorine, chlorine)
    }

    if not is_finished { return "pulse_aborted" }
  }
}

// Runs the cycles that a seed gives on both the doser and the model, and returns the calls.
fn compare(seed: Int) -> List<Text> {
  sim.set_max_delay(0ms)
  var rng = random.new(seed)
  settings = any_settings(edit rng)
  var doser = Doser(settings, :nothing_dosed, :fresh), model = Model { settings }
  Sensors.began = Clock.monotonic()
  Sensors.reads = 0
  Sensors.runs = 0
  Sensors.calls = []

  for _ in 0..12 {
    cycle = any_cycle(edit rng, settings)
    if cycle.restarts {
      doser = Doser(settings, :unknown, cycle.start else :saved(doser.counts()))
      model.restart(cycle.start)
    }

    for chemical in cycle.resets {
      doser.reset(chemical)
      model.reset(chemical)
    }

    _ = tasks.sleep(cycle.idle)
    model.now += cycle.idle

    Sensors.cycle = cycle
    report = if cycle.blocks {
      with Sensors, Pumps = Blocking {} { doser.dose(cycle.given_targets()) }
    } else {
      tasks.limit_waits(cycle.canceled_after, () => doser.dose(cycle.given_targets()))
    }

    Sensors.cycle = none
    Sensors.note("end {report.ending}")
    ending = model.dose(cycle)
    model.note("end {ending}")
    expect Sensors.calls == model.calls
    expect report.counts == doser.counts()
    for (chemical, count) in by_chemical(report.counts) {
      expect count.ml == model.count(chemical) and count.is_locked_out == model.locked.has(chemical)
    }
  }

  model.calls
}

test "the doser makes the model's calls, at the model's times" (seed: Int) { _ = compare(seed) }

// A fake has to give valid answers, so the Rust tests have the endings that need invalid ones.
test "the generated cycles reach the endings and outcomes that a fake can cause" {
  var calls = List<Text>()
  for seed in 0..200 { calls.append(compare(seed)) }
  for wanted in [
    "end nothing_needed", "end hourly_cap", "end pulse_limit", "end pulse_aborted", "end canceled",
    "(no_answer)", "(fault(", "(stale_reading)", "finished(target)", "finished(hourly_cap)",
    "finished(max_pulse)", "aborted(canceled)", "aborted(timed_out)", "aborted(pump_fault(",
    "end locked_out", "finished(overfeed)", "end unsafe_water(",
  ] {
    expect calls.count(call => call.contains(wanted)) >= 5
  }
}
