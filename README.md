# Pool chemical pulse doser
This library doses a pool with chlorine and acid, for a controller that's written in Rust. A dose takes a while to show on the sensors, so a simple controller keeps pumping and overshoots. This one gives a small pulse, sleeps while it mixes, and reads the sensors again before it gives another. It keeps each chemical within an hourly cap whatever the sensors say, and it locks out a chemical that has no effect until a person has looked.

## Try it
Run these from the project's top. The first proves the library and builds it as a Rust crate, which can take a few minutes. The second runs [a small controller](hosts/rust/src/main.rs) on a simulated pool, in which a minute takes a few milliseconds.

```sh
stet release doser.stet --lib rust -o dist/rust
cargo run --quiet --manifest-path hosts/rust/Cargo.toml
```

The controller prints this:

```text
Before: Levels { chlorine_ppb: 1210, ph_milli: 7622 }
Acid 150 ml: Finished(MaxPulse)
Chlorine 300 ml: Finished(MaxPulse)
Acid 70 ml: Finished(Target)
Chlorine 90 ml: Finished(Target)
NothingNeeded after 4 pulses
After: Levels { chlorine_ppb: 1990, ph_milli: 7402 }
```

## How it works
A *cycle* reads the sensors, gives a pulse and sleeps through the mixing delay, again and again until there's nothing more that it should or may give. It then returns a report of its pulses, why each one stopped, and why it ended. The rest of this page uses these words.

- A reading is **trusted** if it's physically possible, came within `callback_timeout`, states an age of no more than `max_reading_age`, and is of water that had finished mixing. So its age is waited on top of the mixing delay.
- A **step** is a pump's `resolution_ml`, the least that it can give.
- A chemical is **needed** if its level is short of its target by more than its `tolerance`, and by at least a step. One that a cycle has no target for is **left out**, and is never needed.
- A pump with no cutoff of its own, such as one on a plain relay, may be on for `callback_timeout` beyond its run time. Its **margin** is what it pumps in that time, rounded up to a milliliter. A pump with a cutoff has no margin.
- However it ends, a pulse **counts as** its volume plus the margin, and that's what is held against the hourly cap. If a pump with no cutoff gives more than that before `Pumps::stop` returns, that's a **late stop**, and the pulse counts as all of it, rounded up to a milliliter. The pump, the log and the report still get the volume alone.
- A chemical's **count** is the sum of what its pulses counted as, since it was last reset or a trusted reading showed that it wasn't needed. Its `overfeed_limit_ml` limits that sum, because a stuck probe and an empty drum look alike: the doser gives and gives, and the reading doesn't come good.
- A cap or an overfeed limit has **room** if a step and the margin both fit in what's left of it.
- A chemical is **locked out** if a trusted reading needs it when its overfeed limit has no room. The other chemical goes on as usual.

## Use it
Add `stet_doser = { path = "dist/rust" }` to your dependencies, and implement three traits. hosts/rust/src has an example of each, and `cargo doc` explains every setting.

| Callback | What it has to do |
|-|-|
| `Sensors::read` | Return the levels and their age, which includes the water's trip to the probes. If your mixing delay already covers that lag, report an age of 0. |
| `Pumps::run` | Give the volume and no more, and return when that's over. A pump with no cutoff may stay on until `stop`. |
| `Pumps::stop` | Switch the pump off, and cancel any command that's still on its way. |
| `PulseLog::record` | Keep a pulse. It gets each one, even from a cycle that never returns its report. |

Then make one `Doser` for each pool, and run a cycle as often as you like. Keep that doser, since it's what remembers the last hour.

```rust
use stet_doser::{stet::{CallError, Micros}, *};

// `start` is `Start::Saved(counts)`, or `Start::Fresh` for a pool that has never had a doser.
fn new_doser(start: &Start, pumps: &impl Pumps) -> Result<Doser, CallError> {
    let settings = Settings {
        // ml_per_unit is the volume that moves your pool by 1 ppm, or by 1 pH.
        chlorine: Pump {
            ml_per_minute: 100, resolution_ml: 10, ml_per_unit: 500, max_pulse_ml: 300, hourly_cap_ml: 1000,
            has_cutoff: false, tolerance: 200, overfeed_limit_ml: 1500, // 200 is 0.2 ppm. The margin is 9 ml.
        },
        acid: Pump {
            ml_per_minute: 50, resolution_ml: 5, ml_per_unit: 1000, max_pulse_ml: 150, hourly_cap_ml: 400,
            has_cutoff: false, tolerance: 50, overfeed_limit_ml: 350, // 50 is 0.05 pH. The margin is 5 ml.
        },
        max_safe_chlorine_ppb: 10_000, // 10 ppm
        min_safe_ph_milli: 6800, // pH 6.8
        mixing_delay: Micros::from_secs(600),
        max_reading_age: Micros::from_secs(300),
        callback_timeout: Micros::from_secs(5),
        max_pulses: 20, // This ends a cycle whose readings never move.
    };
    Doser::new(&settings, PastHour::Unknown, start, pumps)
}

async fn cycle(doser: &mut Doser, log: &mut impl PulseLog, pool: &(impl Pumps + Sensors)) -> Result<Report, CallError> {
    let targets = Targets::Both(Levels { chlorine_ppb: 2000, ph_milli: 7400 }); // 2 ppm, pH 7.4
    doser.dose(&targets, log, pool, pool).await // Save the report's `counts`.
}
```

To cancel a cycle, drop its future. The pump is stopped, its pulse is logged as aborted, and the doser can be used again.

### How a cycle ends
The first five endings go by the cycle's last reading, which is a trusted one. Unsafe water comes before any other ending for that reading.

| Ending | What it means |
|-|-|
| `UnsafeWater` | The reading, whose levels are given, is above `max_safe_chlorine_ppb` or below `min_safe_ph_milli`. A level that's exactly at its setting is safe. |
| `NothingNeeded` | Neither chemical is needed, and neither is locked out. |
| `HourlyCap` | A chemical is needed, each that's needed has no room under its cap, and neither is locked out. |
| `LockedOut` | A chemical is locked out, even if it's left out. The other isn't needed, has no room under its cap, or is locked out too. |
| `PulseLimit` | The cycle has given exactly `max_pulses`, and an unlocked chemical is still needed and has room. |
| `PulseAborted` | Its last pulse was aborted. An aborted pulse always ends a cycle this way. |
| `SensorsFailed` | The latest read had the problem that's named. |
| `Canceled` | The cycle was canceled between pulses. |

**On `UnsafeWater`, tell someone at once.** The library only withholds its own pulses, so a stuck relay goes on pumping. Dosing resumes by itself once a trusted reading is safe.

**When a report's `counts` show a lockout, tell someone too.** Go by `counts` and not by the ending, since such a cycle can still end in other ways. Call `doser.reset(chemical)` once a person has looked.

### Restarts
**Save the counts after every cycle and every reset,** and pass them to the next `Doser::new`. `doser.counts()` gives them between cycles, even after you've dropped one.

**Make the doser early,** since a crash during a run leaves that pump on until `Doser::new` tells both to stop. With `panic = "abort"`, a callback's panic is such a crash. Those stops aren't logged. If one fails, it's tried again, the other pump is still told, and you get no doser. If the settings or the saved counts are refused, neither pump is told.

With `PastHour::Unknown`, neither cap has room for the first hour, so that a restart can't exceed a cap. A controller that restarts more often than hourly therefore never doses.

A crash loses the counts and lockouts since the last save, and a pulse that it cuts short is neither logged nor counted. If that happens on every run, the saved count never grows. To prevent it, have `Pumps::run` save each volume before it starts the pump. Add those since the last saved counts, with their margins, to the counts that you restart from.

### When a callback fails
**Report hardware trouble as `Fault(why)`.** An `Err` or a panic from a callback also stops the pump and logs the pulse, but it can close the doser. A closed doser has no counts to give, so it loses them as a crash does. You then need a new one, with `PastHour::Unknown` and your saved counts.

**If the log can't write, have it keep the pulse itself and return `Ok`,** since an `Err` closes the doser and loses that pulse.

**If `Pumps::stop` fails twice, cut the power,** since the pump may still be on and the library doesn't try again.

### When the flow stops
Still water doesn't mix, so the library takes any `Fault` from the sensors for lost flow. The next reading that would have been trusted only starts the mixing delay again, and the cycle sleeps and reads once more. That holds across cycles, dropped ones and resets. Sensors that fault on every other read therefore get no dosing.

**Report a fault if the flow has stopped at any time since the last read,** even if it's back, since the library has no other way to know. A read that timed out or was dropped before it answered has told it nothing, so report the fault on the next.

A new doser knows of no earlier fault, though with `PastHour::Unknown` it waits a mixing delay anyway. If your controller has restarted and can't tell whether the flow stopped meanwhile, report a fault on its first read.

### Leaving one chemical out
While a drum is changed or a pump's tube is replaced, give each cycle just the other chemical's target, as `Targets::PhOnly(7400)` or `Targets::ChlorineOnly(2000)`. That lasts for one cycle alone, so let a cycle that's under way end, or drop it, before anyone opens the pump. Don't make up a target such as 0 ppm, which clears the count with no sign that the dosing worked. If the old drum ran dry, call `doser.reset(chemical)` once the new one is in.

`NothingNeeded` then says nothing about the level that had no target. Both probes are still checked, so an impossible or unsafe value from either ends the cycle.

## Choosing the settings
**Round `ml_per_minute` up.** A pump on a relay that's faster than its setting passes its cap unseen.

**Make the tolerance well above what the pool uses between readings,** on a busy day, plus the probe's noise and one step. That time runs from the water that a pulse is sized from to the next trusted reading, so it's the pulse, the mixing delay and the reading's age. With the settings above, a pool that uses 4.1 liters of chlorine a day uses about 0.07 ppm in those 12 minutes, so 0.2 ppm works and 0.05 ppm locks it out. The water can sit a whole tolerance short of its target, so go no higher than you can accept.

**Make the overfeed limit cover the longest time without dosing,** such as a night with no flow, a time when the chemical is left out, or a gap between cycles. The worst shortfall is the tolerance plus all that the pool uses in that time, and in the mixing delay that follows lost flow. For chlorine, that's at most the whole target. Make the limit more than that shortfall times `ml_per_unit`, plus what the pool uses while it's corrected, plus a margin for each pulse. That goes for acid too, by how far your pH drifts. Keep it below what the pool could safely take when it needed nothing, since a stuck probe gets all of it.

The 1,500 ml above is 3 ppm. It brings that pool up from 0 ppm, so it covers a night or longer. A limit of 700 ml would cover three hours without dosing, and lock the pool out after four.

A negative tolerance or saved count is refused. So is an overfeed limit below one step plus the margin, and so is such a cap for a pump with no cutoff, unless that cap is 0.

## What it can't prevent
- **Readings can't tell a broken probe from a hungry pool.** Heavy demand for hours locks out a working system, as a tolerance or a limit that's too low does. A bad probe that wanders into the tolerance clears the count, and so does a lowered target. One that's stuck within the tolerance gets no dosing and no lockout.
- **A late stop is only counted afterward.** A pump with no cutoff can exceed its cap or its overfeed limit by what it pumps while a callback blocks the thread, the cycle's future isn't polled or is woken late, or `Pumps::stop` is slow. That holds back the next pulses, but it's already in the pool. So keep polling, don't block, and stop a pump promptly. If the stop fails, the doser is closed, and nothing is counted.
- **The pool can overshoot its targets, though the caps still hold.** A pump with no cutoff can pass its target, or `max_pulse_ml`, by its margin. The pool also overshoots if `ml_per_unit` is too high, or `mixing_delay` or a reading's age is too low.
- **Targets aren't checked against the safe levels.** With one that's beyond them, the pool is dosed until it's unsafe.
- **The pumps are taken on trust.** The library assumes that none gives more than its `ml_per_minute`, and that one that's said to have a cutoff stops at its volume.

## What's proved
These hold for any settings, and whatever the sensors and pumps answer. They cover one doser across all its cycles, as long as each cycle returns its report. [doser.stet](doser.stet) and [src/rules.stet](src/rules.stet) state them under the same names.

- **The cap.** In any rolling hour, the volumes that a pump is asked for, with their margins, add up to no more than its cap. A margin covers all that a pump with no cutoff can give in `callback_timeout`. With `PastHour::Unknown`, a doser asks for nothing in its first hour.
- **Late stops.** Each pulse counts as "How it works" says. No pulse starts unless it fits in its cap, with its margin, beside all that was counted in the hour before it.
- **The size.** A pulse is only given if the latest reading needs its chemical. It's a positive number of steps, and no more than `max_pulse_ml` or than it takes to reach the target. One more step would break the limit that a finished pulse names.
- **The wait.** No pulse starts until the mixing delay has passed since either pump was last stopped after a run.
- **The reading.** A pulse is sized from the latest reading, and only if that's trusted, going by the age that it states. That it's physically possible is checked as it arrives, and the proof relies on that check.
- **Lost flow.** After a sensor fault, in any cycle, no reading is trusted until the mixing delay has started again, and the reading is of water from a whole delay after that. A timeout, or a stale or impossible reading, neither causes this nor clears it.
- **Unsafe water.** No pump is run if the latest reading is beyond either safe level.
- **The log and the pump.** After every run, that pump is told to stop, and the pulse is then put once in the log and once in the report. It's logged as finished exactly when the library sees the pump's `Done` within its run time plus `callback_timeout`. So a pulse that was on time is logged as aborted if the cycle is polled too late. A fault is logged in the pump's own words.
- **The overfeed limit.** Each pulse and its margin fit in the overfeed limit, beside any saved count and all that earlier pulses counted. The sum starts again only at a reset, or when the chemical has a target and a trusted reading doesn't need it, even if that reading is wrong.
- **The counts.** Every report has the doser's own counts and lockouts, and a cycle with no trusted reading changes none of them. If a cycle has one of the first five endings, even `UnsafeWater`, its last reading has been applied to each unlocked chemical that had a target. One that isn't needed has a count of 0, and one that's needed is locked out if its overfeed limit has no room.
- **The lockout.** Nothing else locks a chemical out. A locked chemical's pump isn't run, and only a reset of that chemical unlocks it or changes its count.
- **Leaving out.** A chemical's pump isn't run in a cycle that leaves it out, and its count and lockout stay as they were, whatever its probe shows.
- **The turns.** Acid goes first, and each run passes the turn to the other chemical, even if it's aborted or the cycle ends. A chemical is passed over in its turn only if it isn't needed, it's locked out, or its cap has no room.
- **The ending.** A cycle gives at most `max_pulses`, and each ending means what the table above says, apart from the details that the next section lists.
- **The reset.** A reset unlocks one chemical and sets its count to 0, locked or not. It changes nothing else, so the cap and the wait still hold.
- **The restart.** A new doser has exactly the counts and lockouts that it's given. It has told both pumps to stop, before any unknown hour began.

It's also proved that the library's own code never panics.

## What's only tested
Settings, saved counts and targets are checked against their ranges as they arrive. That just the right ones are refused is only tested, and so is each of these.

- **Each wait lasts as long as it should.** The library gives up on a callback, and tells a pump to stop, just when its time is up. A reading of water that hadn't mixed is retried after a sleep as long as its age, which can be longer than the water needs. tests/model.tests compares every call and its time with a plain model, on generated settings.
- **What a pump with no cutoff really gives stays within its limits.** The generated tests in tests/pool_side add up how long it's on, and hold that to its cap and its overfeed limit. With late stops, they check that no later pulse starts unless it fits. A slow log isn't counted as a late stop.
- **After a dropped future, or a callback's error or panic, the right pump is stopped and its pulse is logged.** After a drop, the doser still keeps to its caps, its mixing delay and its counts. hosts/rust/tests checks these, and what follows a failed stop in `Doser::new`.
- **A cycle ends, and gets within its tolerances.**
- **The report's details are right.** Those are a pulse's `started` time, which limit it names in a tie, and whether an unanswered run or read is put down to a timeout or a cancel. A cycle says `Canceled` only if it was, and never calls a possible reading impossible.
- **`doser.counts()` agrees with the report,** and a count is no higher than it should be when a cycle has cleared it and then dosed again.

`stet prove --thorough` checks the proofs, and `stet test --thorough --scripts` runs all the tests.
