# Reviews

## 2027-01-07, at ebe3a3c
**No bug was found.**

### What was tried
A Rust caller on the release crate, and Stet tests on a simulated clock. Neither is committed.
- **Leaving out.** In 6,144 mixes of water, saved counts, lockouts, `max_pulses` and past hour, a cycle with one target gave the same pulses and ending as one with both targets and the other level on target. The count that was left out never changed.
- **Edges.** Targets, readings, ages, tolerances and saved counts at and just past their limits, times from 1 µs to the largest, and a fault's text that's empty, has a NUL or is 50 MB.
- **Interruptions.** A `stop` or a `record` that blocks for 6 s, with `stop` failing up to twice, after a run that finished, timed out, failed, panicked or was dropped. A future dropped before its first poll, on another thread or during a panic, and one polled on a new thread each time. Each run was told to stop, and was logged once. A hung run of 150 s with a timeout of 5 s was stopped at 155.001 s.
- **Load.** 900,000 cycles, a third of them dropped, stayed under 3 MB. 20,000 pulses in one cycle took 0.6 s and kept to the cap. 64 threads dosed their own pools at once.

### Gaps for the owner to decide
Each was tried, and could hurt a pool. The worst is first. Unless it says otherwise, it has README.md's settings, a target of 2 ppm, and a pool that uses 4.1 liters of chlorine a day, with ten minutes between cycles.
1. **A bad probe that sometimes reads within the tolerance is never locked out.** One that shows 1.5, 1.5 and 1.8 ppm over and over got 20.2 liters in a day, which took the pool to 34 ppm. Even one that flickers between 1.799 and 1.800 took it to 7.6 ppm. Every cycle ended with `NothingNeeded`. README.md names this gap. Should there be a daily limit that no reading clears?
2. **A crash during a run neither stops the pump nor logs the pulse.** The caller exited while 150 ml of acid was running, and neither `stop` nor `record` was called. A callback's panic did the same in a build with `panic = "abort"`. A new doser doesn't call `stop` either, so a relay that stays closed goes on pumping. Restarting from what `record` has had, as README.md advises, misses that pulse, so it doesn't help a controller that resets whenever a pump starts. README.md didn't name this gap. Should a new doser stop both pumps, and should a run be logged before it starts?
3. **A pump with no cutoff that's left on isn't charged for the extra time.** With acid at 6,000 ml a minute, a timeout of 100 ms and a mixing delay of 2 ms, a cycle wasn't polled for 6 s. That's 600 ml against a cap of 400. The pulse was logged as timed out but counted as 160 ml, and the next cycle gave 220 ml more. README.md names this gap, and that a pump may stay on after two failed stops. Should the time that it was really on count?
4. **A probe that's stuck within the tolerance raises no alarm.** At 1.9 ppm for a day, all 144 cycles ended with `NothingNeeded` while the pool fell to 0 ppm. README.md names this gap.
5. **Frequent restarts stop all dosing.** With a restart every 50 minutes, the pool got nothing in a day and fell to 0 ppm, and the cycles blamed `HourlyCap`. A single `Err` from `Sensors::read` forces such a restart, even before any pulse. README.md names both, and the ticket accepts what a closed doser loses.
6. **Leaving chlorine out for four hours locks out a working system afterward,** even with the `reset` that README.md advises. The pool fell to 0.63 ppm, and the next cycle gave 670 ml and ended with `LockedOut`. Three hours was fine. That follows from "Choosing a limit", but the advice on changing a drum doesn't warn of it.
7. **An `ml_per_unit` that's too high overshoots with no warning.** At twice the true value, 1.4 ppm went to 2.6 ppm, and the cycle ended with `NothingNeeded`. README.md names this gap.

## 2027-01-07, second review, at b025922
**No bug was found.** This one looked where the first didn't: at the release crate over hours and days, at the process around it, and at trouble in the pool's plumbing.

### What was tried
Rust callers on the release crate, some with a simulated system clock. None is committed.
- **Long runs.** 300,000 cycles on 3,000 pools, a third with README.md's settings and the rest with random ones, were held to a model written from NOTES.md. They mixed all three kinds of target, resets, restarts, 25,000 dropped futures, pauses of up to two hours, a slow `stop`, and a wall clock that jumped to 1970 and past 2090. Callbacks also answered `TimedOut`, `Canceled` and `Malformed` themselves. Every size, turn, count and lockout matched, as did each ending on a trusted reading. Each run was stopped and logged once, with the right `started`, and the caps held across restarts.
- **The process.** Another doser's cycle that's run, dropped or failed inside a callback. Four cycles on one thread, with some hanging or failing. A fork, no free file descriptors, a storm of signals, small stacks, memory limits, and a run whose future panics as it's dropped. Each run that began was stopped and logged.
- **Timing.** 150 hung runs of a pump with no cutoff were each stopped within 0.6 ms of their deadline. In 60,000 pulses, the future never gave way between a reading and its run, or between `Done` and `stop`.
- **README.md's advice.** Its example prints what it says. Its settings dose for three days with no lockout, with sensors up to 5 minutes behind and up to 3 hours between cycles. One reset, or a limit of 1,500 ml, brings the pool up from 0 ppm. Saving each volume in `Pumps::run` does lock out a pump whose every run returns `Err`.

### More gaps for the owner to decide
Each was tried, and the worst is first. The pool and settings are as in the first review, with a pH target of 7.4. A dose shows after ten minutes of circulation, and 1 ml of acid always lowers the pH by 0.001.
1. **Water that's dangerously past a target ends with `NothingNeeded`, and still gets the other chemical.** At pH 3, the pool was given 4.2 liters of chlorine in a day, and all 105 cycles said `NothingNeeded`. Chlorine in water that acidic can give off gas. At 50 ppm and pH 7.5, it was given 100 ml of acid. A relay that sticks closed, though `stop` returns `Ok`, goes unreported in the same way: one took the pool to 46 ppm in four hours, and the sensors showed it, but all 23 cycles said `NothingNeeded`. NOTES.md names the ending, and the report has no levels for the controller to check. Should such a reading have its own ending, and stop both chemicals?
2. **The mixing delay runs on while the water isn't circulating.** From 1.4 ppm, with circulation off for nine minutes after a pulse of 300 ml, the cycle gave 300 ml more and ended with `NothingNeeded` at 2.45 ppm. Reporting it doesn't prevent this. With circulation off for 17 minutes after 150 ml of acid, one cycle ended with `Fault("no flow")`, and the next gave 150 ml more, which took pH 7.55 to 7.25. If the sensors don't report it, two hours without flow put 670 ml of chlorine and 330 ml of acid, in turns, into the same still water. README.md warns of a `mixing_delay` that's too low (8 minutes for 10 took 1.5 ppm to 2.3), but doesn't mention flow. Should a sensor fault start the delay again, and should README.md tell the controller to drop a cycle when flow stops?
3. **A pump on a relay that's faster than its `ml_per_minute` passes its cap and its overfeed limit.** With the acid's rate set to half the true one and a probe stuck at pH 8, the pool got 680 ml within an hour, against a cap of 400 and a limit of 350. README.md takes the rate on trust, but doesn't say to round it up.
4. **A filter pump that's off overnight locks out a working system.** With the sensors reporting `Fault("no flow")` for eight hours, a pool that uses only 2 liters a day was locked out 37 minutes after flow came back, and fell to 0 ppm. At 1.5 liters a day it was fine. This is the first review's gap 6 by an everyday route, and four hours between cycles does the same at 4.1 liters. README.md says that its limit "covers an ordinary day", without saying that this takes dosing around the clock.
5. **One `Err` from `PulseLog::record` loses that pulse.** The second `record` of a cycle failed once, after 280 ml of chlorine. It wasn't tried again, the cycle gave no report, and the closed doser gave no counts. Unlike the other two traits, the log has no `Fault` to return. README.md says that an `Err` can close the doser, and the ticket accepts what's lost. Should README.md tell the controller to keep the pulse itself and return `Ok`?
