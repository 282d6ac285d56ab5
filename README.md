# Pool chemical pulse doser
A library that a pool controller in Rust calls to dose chlorine and acid. One cycle reads the sensors, gives a pulse, sleeps through the mixing delay, and reads again once the dosed water has reached the sensors. It returns its pulses, why each one stopped, and why the cycle ended. A chemical whose dosing has no effect is locked out until a person has looked.

## Try it
    stet release doser.stet --lib rust -o dist/rust
    cargo run --manifest-path hosts/rust/Cargo.toml

That doses a simulated pool, in which a minute takes a few milliseconds:

    Before: Levels { chlorine_ppb: 1210, ph_milli: 7622 }
    Acid 150 ml: Finished(MaxPulse)
    Chlorine 300 ml: Finished(MaxPulse)
    Acid 70 ml: Finished(Target)
    Chlorine 90 ml: Finished(Target)
    NothingNeeded after 4 pulses
    After: Levels { chlorine_ppb: 1990, ph_milli: 7402 }

## Use it
Add `stet_doser = { path = "dist/rust" }` to your dependencies, and implement three traits. hosts/rust/src has an example of each, and `cargo doc` explains every setting.

| Callback | What it has to do |
|-|-|
| `Sensors::read` | Return the levels and their age, which includes the water's trip to the probes. Return `Fault` if flow has stopped since the last read |
| `Pumps::run` | Give the volume and no more, and return when that's over. A pump with no cutoff may stay on until `stop` |
| `Pumps::stop` | Switch the pump off, and cancel any command that's still on its way |
| `PulseLog::record` | Keep a pulse. It gets each one, even from a cycle that never returns its report |

```rust
use stet_doser::{stet::{CallError, Micros}, *};

// `start` is `Start::Saved(counts)`, or `Start::Fresh` for a pool that has never had a doser.
fn new_doser(start: &Start, pumps: &impl Pumps) -> Result<Doser, CallError> {
    let settings = Settings {
        // ml_per_unit is the volume that moves your pool by 1 ppm, or by 1 pH.
        chlorine: Pump {
            ml_per_minute: 100, resolution_ml: 10, ml_per_unit: 500, max_pulse_ml: 300, hourly_cap_ml: 1000,
            has_cutoff: false, tolerance: 200, overfeed_limit_ml: 1500, // 200 is 0.2 ppm
        },
        acid: Pump {
            ml_per_minute: 50, resolution_ml: 5, ml_per_unit: 1000, max_pulse_ml: 150, hourly_cap_ml: 400,
            has_cutoff: false, tolerance: 50, overfeed_limit_ml: 350, // 50 is 0.05 pH
        },
        max_safe_chlorine_ppb: 10_000, // 10 ppm
        min_safe_ph_milli: 6800, // pH 6.8
        mixing_delay: Micros::from_secs(600),
        max_reading_age: Micros::from_secs(300),
        callback_timeout: Micros::from_secs(5),
        max_pulses: 20,
    };
    Doser::new(&settings, PastHour::Unknown, start, pumps)
}

async fn cycle(doser: &mut Doser, log: &mut impl PulseLog, pool: &(impl Pumps + Sensors)) -> Result<Report, CallError> {
    let targets = Targets::Both(Levels { chlorine_ppb: 2000, ph_milli: 7400 }); // 2 ppm, pH 7.4
    doser.dose(&targets, log, pool, pool).await // Save the report's `counts`.
}
```

- **Keep one `Doser` for each pool,** and run a cycle as often as you like. It's what remembers the last hour. A new one that's told `PastHour::Unknown` gives nothing for an hour, so a restart can't exceed a cap. A controller that restarts more often than hourly never doses.
- **Making a doser tells both pumps to stop,** in case a crash left one on. It logs nothing, and an unknown hour counts from after those stops. If a stop fails, it's tried again, the other pump is still told, and you get no doser. If the settings or the saved counts are refused, neither pump is told.
- **Size and bound a cycle with five more settings.** `ml_per_unit` and `max_pulse_ml` size a pulse, `max_reading_age` and `callback_timeout` say when to give up on a callback, and `max_pulses` ends a cycle whose readings never move.
- **A reading's age is waited on top of the mixing delay.** If your delay already covers the sensors' lag, report an age of 0.
- **Say whether each pump has a cutoff of its own.** One on a plain relay doesn't, and may be on for `callback_timeout` beyond its run time. Its *margin* is what it pumps in that time, rounded up to a milliliter: 9 ml of chlorine and 5 ml of acid above. Each of its pulses counts against the cap and the overfeed limit as its volume plus the margin, however it ends. The pump, the log and the report get the volume alone, and the margin doesn't count against the target or `max_pulse_ml`. A cap that's above 0 but below one step plus the margin is refused.
- **A late stop is counted.** If a pump with no cutoff gives more than its volume plus the margin, from the start of its run until `Pumps::stop` returns, the pulse counts as all of that, rounded up to a milliliter. A limit that's been passed has no room. The log and the report still show the volume that was asked for.
- **To cancel a cycle, drop its future.** The pump is stopped, the pulse is logged as aborted, and the doser can be used again.
- **Report hardware trouble as `Fault(why)`.** An `Err` or a panic from a callback also stops the pump and logs the pulse, but it can close the doser. You then need a new one, with `PastHour::Unknown` and your saved counts.
- **If `Pumps::stop` fails twice, the pump may still be on.** The library doesn't try again, so it's then for your controller to cut the power.

## Unsafe water
A trusted reading above `max_safe_chlorine_ppb` or below `min_safe_ph_milli` gives no pulse of either chemical, even if one is left out. It still clears or locks the overfeed counts as any other does. The cycle then ends with `UnsafeWater` and both levels, in place of any other ending for that reading.

- **Tell someone at once.** The library only withholds its own pulses, so a stuck relay goes on pumping.
- **Dosing resumes by itself** once a trusted reading is safe. A level that's exactly at its setting is safe.
- **Targets aren't checked against the safe levels.** With one that's beyond them, the pool is dosed until it's unsafe.

## When circulation stops
Still water doesn't mix. So after any `Fault` from the sensors, the next reading that would have been trusted isn't. It starts the mixing delay again from when it came, and the cycle sleeps and reads again. That holds across cycles, dropped ones and resets. A timeout, or a stale or impossible reading, neither causes this nor clears it.

- **Report a fault if flow has stopped at any time since the last read,** even if it's back. The library has no other way to know. A read that timed out or was dropped before it answered has told it nothing, so report the fault on the next.
- **Sensors that fault on every other read get no dosing,** since each good reading only starts the delay again.
- **A new doser knows of no earlier fault.** With `PastHour::Unknown` it waits a mixing delay anyway. If your controller has restarted and can't tell whether flow stopped meanwhile, report a fault on its first read.

## Leaving one chemical out
While a drum is changed or a pump's tube is replaced, give each cycle just the other chemical's target:

```rust
doser.dose(&Targets::PhOnly(7400), log, pool, pool).await?; // The chlorine pump isn't run.
doser.dose(&Targets::ChlorineOnly(2000), log, pool, pool).await?; // The acid pump isn't run.
```

- **`NothingNeeded` then speaks only for the chemical that had a target.** The other may be far from where it should be, and never causes `HourlyCap` or `PulseLimit`. If either is locked out, the cycle still says `LockedOut` in place of `NothingNeeded` or `HourlyCap`.
- **The overfeed limit has to cover the time that it's left out,** or catching up afterward locks it out.
- **The choice lasts for that cycle alone.** Let a cycle that's under way end, or drop it, before anyone opens the pump.
- **Both probes are still checked,** so an impossible value from either ends the cycle.
- **The chemical that's left out keeps its overfeed count and any lockout,** whatever its probe shows. If its old drum ran dry, call `doser.reset(chemical)` once the new one is in. Don't make up a target such as 0 ppm, which clears the count with no sign that the dosing worked.

## The overfeed lockout
A stuck probe and an empty drum look alike: the doser gives and gives, and the reading doesn't come good. A chemical is *needed* if its level is short of the target by more than its `tolerance`, and by at least a step. A *trusted* reading is one that a pulse could be sized from, if the water is safe.

Each chemical has a *count* of its pulses, with their margins or late stops, which a trusted reading sets to 0 if that chemical has a target and isn't needed. Pulses have to fit in what the count has left of `overfeed_limit_ml`. If a trusted reading still needs the chemical when no step fits, it's locked out. It then gets no pulse and keeps its count, while the other goes on.

- **Tell someone when a report's `counts` show a lockout.** Cycles end with `LockedOut` in place of `NothingNeeded` or `HourlyCap`, but they can still end in other ways, so go by `counts`.
- **Call `doser.reset(chemical)` once a person has looked.** It unlocks that chemical and sets its count to 0. The caps and the mixing delay stay as they were.
- **Save the counts after every cycle and every reset,** and pass them to the next `Doser::new`. `doser.counts()` gives them between cycles, even after you've dropped one.
- A negative tolerance or count is refused, and so is a limit below one step plus the margin. A count above the limit leaves no room.

**Choosing a tolerance.** Make it well above what the pool uses, on a busy day, from the water that a pulse is sized from to the next trusted reading, plus the probe's noise and one step. That time is the pulse, the mixing delay and the reading's age. The pool above, at 4.1 liters of chlorine a day, uses about 0.07 ppm in 12 minutes, so 0.2 ppm works and 0.05 ppm locks it out. The water can sit a whole tolerance short of its target, so go no higher than you can accept.

**Choosing a limit.** It has to cover the longest time without dosing, such as a night with circulation off, a drum change or a gap between cycles. The worst shortfall is the tolerance plus all that the pool uses in that time, and in the mixing delay that follows a fault. For chlorine, that's at most the whole target. Make the limit more than that shortfall times `ml_per_unit`, plus what the pool uses while it's corrected, plus a margin for each pulse. That goes for acid too, by how far your pH drifts. Keep it below what the pool could safely take when it needed nothing, since a stuck probe gets all of it.

The 1,500 ml above is 3 ppm. It brings that pool up from 0 ppm, so it covers a night or longer. A limit of 700 ml would cover three hours without dosing, and lock the pool out after four.

**Its limits.** Readings can't tell a broken probe from a hungry pool.
- Heavy demand for hours, a longer time without dosing than the limit covers, or a tolerance below what the pool uses between readings, locks out a working system.
- A bad probe that wanders into the tolerance clears the count, and so does a lowered target. One that's stuck within the tolerance gets no dosing and no lockout.
- A crash loses what was counted since the controller last saved, and any lockout since then. So does a callback's `Err` or panic that closes the doser, which then has no counts to give. If that happens on every run, the saved count never grows. To prevent it, have `Pumps::run` save each volume before it starts the pump. Add those since the last saved counts, with their margins, to the counts that you restart from. The log isn't enough, since it misses a run that a crash cuts short.

## What's proved
These hold for any settings, and whatever the sensors and pumps answer. They cover one doser, across all its cycles, as long as each cycle returns its report. What happens after a dropped future, or a callback's error or panic, is only tested.

Below, a chemical that's left out is never *needed*. A cap or an overfeed limit has *room* if one step and the pump's margin both fit.
- **The cap.** In any rolling hour, the volumes that a pump is asked for, with their margins, add up to no more than its cap. A margin covers all that a pump with no cutoff can give in `callback_timeout`. That the pump is told to stop by then is only tested. With `PastHour::Unknown`, a doser asks for nothing in its first hour.
- **Late stops.** A pulse from a pump with no cutoff counts as its volume and margin, or as what the pump gives from before its run until its stop has returned, whichever is more. No pulse starts unless it fits in its cap, with its margin, beside all that was counted in the hour before it.
- **The size.** A pulse is only given if the latest reading needs its chemical. It's a positive multiple of the pump's resolution, and no more than `max_pulse_ml` or than it takes to reach the target. One more step would break the limit that a finished pulse names.
- **The wait.** No pulse starts until the mixing delay has passed since either pump was last stopped after a run.
- **The reading.** A pulse is sized from the latest reading, and only if its stated age shows that it's of water that had finished mixing. That age is no more than `max_reading_age`, and the sensors answered within `callback_timeout`.
- **Lost flow.** After a sensor fault, in any cycle, no reading is trusted until a later one that would have been has started the mixing delay again. A trusted reading's stated age then shows that it's of water from a whole delay after that one came. No other sensor problem starts the delay again.
- **Unsafe water.** No pump is run if the latest reading is beyond either safe level.
- **The log and the pump.** After every run, that pump is told to stop, and the pulse is then put once in the log and once in the report. It's logged as finished exactly when the library sees the pump's `Done` within its run time plus `callback_timeout`. So a pulse that was on time is logged as aborted if the cycle is polled too late. A fault is logged in the pump's own words.
- **The overfeed limit.** Each pulse and its margin fit in the overfeed limit, beside any saved count and all that earlier pulses counted, late stops included. The sum starts again only at a reset, or when the chemical has a target and a trusted reading doesn't need it, even if that reading is wrong.
- **The lockout.** A locked chemical's pump isn't run, and only a reset of that chemical unlocks it or changes its count. A chemical is locked out only if a trusted reading needed it, and its overfeed limit has no room.
- **The counts.** Every report has the doser's own counts and lockouts, and a cycle with no trusted reading changes none of them. If a cycle ends with one of the first five endings below, its last reading has been applied to each unlocked chemical that had a target. One that isn't needed has a count of 0, and one that's needed is locked out if its overfeed limit has no room.
- **Leaving out.** A chemical's pump isn't run in a cycle that leaves it out, and its count and lockout stay as they were.
- **The reset and the restart.** A reset unlocks one chemical and sets its count to 0. It changes nothing else, so the cap and the wait still hold. A new doser has exactly the counts and lockouts that it's given. It has told both pumps to stop, before any unknown hour began.
- **The turns.** Acid goes first, and each run passes the turn to the other chemical, even if it's aborted or the cycle ends. A chemical is passed over in its turn only if it isn't needed, it's locked out, or its cap has no room.
- **The ending.** A cycle gives at most `max_pulses`, and each ending below means what it says. The first five go by the cycle's last reading, which is a trusted one, and is safe unless the ending is `UnsafeWater`. With `PastHour::Unknown`, neither cap has room for the first hour.

  | Ending | Only if |
  |-|-|
  | `UnsafeWater` | The reading has the levels that are given, and one is beyond its safe level |
  | `NothingNeeded` | Neither chemical is needed, and neither is locked out |
  | `HourlyCap` | A chemical is needed, each that's needed has no room under its cap, and neither is locked out |
  | `LockedOut` | A chemical is locked out, and the other isn't needed, has no room under its cap, or is locked out too |
  | `PulseLimit` | The cycle has given exactly `max_pulses`, and an unlocked chemical is still needed and has room |
  | `PulseAborted` | Its last pulse was aborted. An aborted pulse always ends a cycle this way |
  | `SensorsFailed` | The latest read had the problem that's named. Telling `NoAnswer` from `Canceled` is only tested, and so is never calling a possible reading impossible |
- The library's own code never panics.

## What's checked or only tested
**Checked as it runs.** Readings, settings, saved counts and targets are checked against their ranges as they arrive. Given that check, it's proved that no pulse is sized from an impossible reading. That just the right settings and targets are refused is only tested.

**Only tested:**
- **How long each wait lasts:** that the library gives up on a callback just when its time is up, and sleeps no longer than it should. A reading of water that hadn't mixed is retried after a sleep as long as its age, which can be longer than the water needs. tests/model.tests compares every call and its time with a plain model, on generated settings.
- **What a pump with no cutoff really gives.** Generated tests add up how long it's on, and hold that to its cap and its overfeed limit. With late stops, they check that no later pulse starts unless it fits. That a slow log isn't counted is only tested.
- **A dropped future, or a callback's error or panic:** that the right pump is stopped and its pulse is logged. After a drop, the doser still keeps to its caps, its mixing delay and its counts. If a new doser's stop fails, both pumps are still told (hosts/rust/tests).
- Which limit a pulse names in a tie, that `doser.counts()` agrees with the report, and that a count is no higher than it should be when a cycle has cleared it and then dosed again.
- That a cycle ends and gets within its tolerances, that it says `Canceled` only if it was, whether an unanswered run is logged as timed out or as canceled, and a pulse's `started` time.

**Taken on trust.** A pump gives no more than its `ml_per_minute`, and one that's said to have a cutoff stops at its volume.

**Time that the library can't limit is only counted afterward.** A pump with no cutoff can exceed its cap or its overfeed limit by what it pumps while a callback blocks the thread, the cycle's future isn't polled or is woken late, or `Pumps::stop` is slow. That holds back the next pulses, but it's already in the pool. So keep polling, don't block, and stop a pump promptly. If the stop fails, the doser is closed, and nothing is counted.

**A crash during a run leaves the pump on until the next `Doser::new`,** so call that early. The pulse isn't logged or counted. With `panic = "abort"`, a callback's panic is such a crash.

**What the caps don't prevent.** A pump with no cutoff can pass its target, or `max_pulse_ml`, by its margin. If `ml_per_unit` is too high, or `mixing_delay` or a reading's age is too low, the pool can overshoot its targets, though the caps still hold.
