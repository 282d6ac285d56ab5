# Reviews

## 2027-01-07, at ebe3a3c
**No bug was found.**

### What was tried
A Rust caller on the release crate, and Stet tests on a simulated clock. Neither is committed.
- **Leaving out.** In 6,144 mixes of water, saved counts, lockouts, `max_pulses` and past hour, a cycle with one target gave the same pulses and ending as one with both targets and the other level on target. The count that was left out never changed.
- **Edges.** Targets, readings, ages, tolerances and saved counts at and just past their limits, times from 1 µs to the largest, and a fault's text that's empty, has a NUL or is 50 MB.
- **Interruptions.** A `stop` or a `record` that blocks for 6 s, with `stop` failing up to twice, after a run that finished, timed out, failed, panicked or was dropped. A future dropped before its first poll, on another thread or during a panic, and one polled on a new thread each time. Each run was told to stop, and was logged once. A hung run of 150 s with a timeout of 5 s was stopped at 155.001 s.
- **Load.** 900,000 cycles, a third of them dropped, stayed under 3 MB. 20,000 pulses in one cycle took 0.6 s and kept to the cap. 64 threads dosed their own pools at once.

### Gaps for the owner to decide
Each was tried, and could hurt a pool. The worst is first. Unless it says otherwise, it has README.md's settings, a target of 2 ppm, and a pool that uses 4.1 liters of chlorine a day, with ten minutes between cycles.
1. **A bad probe that sometimes reads within the tolerance is never locked out.** One that shows 1.5, 1.5 and 1.8 ppm over and over got 20.2 liters in a day, which took the pool to 34 ppm. Even one that flickers between 1.799 and 1.800 took it to 7.6 ppm. Every cycle ended with `NothingNeeded`. README.md names this gap. Should there be a daily limit that no reading clears?
2. **A crash during a run neither stops the pump nor logs the pulse.** The caller exited while 150 ml of acid was running, and neither `stop` nor `record` was called. A callback's panic did the same in a build with `panic = "abort"`. A new doser doesn't call `stop` either, so a relay that stays closed goes on pumping. Restarting from what `record` has had, as README.md advises, misses that pulse, so it doesn't help a controller that resets whenever a pump starts. README.md didn't name this gap. Should a new doser stop both pumps, and should a run be logged before it starts?
3. **A pump with no cutoff that's left on isn't charged for the extra time.** With acid at 6,000 ml a minute, a timeout of 100 ms and a mixing delay of 2 ms, a cycle wasn't polled for 6 s. That's 600 ml against a cap of 400. The pulse was logged as timed out but counted as 160 ml, and the next cycle gave 220 ml more. README.md names this gap, and that a pump may stay on after two failed stops. Should the time that it was really on count?
4. **A probe that's stuck within the tolerance raises no alarm.** At 1.9 ppm for a day, all 144 cycles ended with `NothingNeeded` while the pool fell to 0 ppm. README.md names this gap.
5. **Frequent restarts stop all dosing.** With a restart every 50 minutes, the pool got nothing in a day and fell to 0 ppm, and the cycles blamed `HourlyCap`. A single `Err` from `Sensors::read` forces such a restart, even before any pulse. README.md names both, and the ticket accepts what a closed doser loses.
6. **Leaving chlorine out for four hours locks out a working system afterward,** even with the `reset` that README.md advises. The pool fell to 0.63 ppm, and the next cycle gave 670 ml and ended with `LockedOut`. Three hours was fine. That follows from "Choosing a limit", but the advice on changing a drum doesn't warn of it.
7. **An `ml_per_unit` that's too high overshoots with no warning.** At twice the true value, 1.4 ppm went to 2.6 ppm, and the cycle ended with `NothingNeeded`. README.md names this gap.
