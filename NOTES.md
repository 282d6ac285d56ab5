# Notes

## Open questions
None.

## Rules that must always hold
1. **The cap.** In any rolling hour, the pool gets no more of a chemical than its cap, whatever the sensors say, and even from a pump with no cutoff that stays on for its whole timeout on every pulse. Only a stop that's later than that can pass this limit or rule 7's, and rule 13 then applies.
2. **The size.** A pulse is never negative, is rounded down to the pump's resolution, and is never more than it takes to reach the target.
3. **The wait.** No pulse starts until the previous pulse's mixing delay has passed, whichever chemical that was.
4. **The reading.** A pulse is sized only from a reading that's physically possible, and of water that the previous pulse has had time to reach.
5. **The log.** Every pump run that's started is logged once, under its own chemical, as finished or aborted.
6. **The pump.** However a run of either pump ends, that same pump is told to stop, and told again if that fails. So are both pumps, as a doser is made.
7. **The overfeed limit.** Until a trusted reading (one that a pulse could be sized from, if the water is safe) shows that a chemical isn't needed, or it's reset, the pool gets no more of it than its overfeed limit, over any number of cycles, even if some of them leave it out.
8. **The lockout.** A locked chemical's pump never runs, and only a reset of that chemical unlocks it.
9. **The reset.** No reset lets the pool exceed an hourly cap, or shortens a mixing delay.
10. **Leaving out.** A chemical's pump never runs in a cycle that leaves it out.
11. **Unsafe water.** No pulse is sized from a reading of unsafe water.
12. **Lost flow.** After a sensor fault, no reading is trusted until a whole mixing delay after a later good one.
13. **Late stops.** No pulse starts unless it fits in its cap and overfeed limit, beside all that earlier pulses counted, late stops included.

## Other rules
- A chemical is needed only if the reading is short of its target by more than the tolerance, and by at least a step. That goes for the turns and the endings too. A pulse still aims at the target itself.
- A cycle is given both targets, or just one. The chemical with no target is left out of that cycle alone, and isn't needed as far as the turns and the ending go. Its probe's readings are still checked.
- A chemical that's left out keeps its count and its lockout as they are. With no target, a reading can't show whether it's needed, and clearing the count would get around rule 7.
- Each pulse adds its volume plus its margin to its chemical's count, however it ends, or more after a late stop. A trusted reading that doesn't need the chemical sets the count to 0, unless it's locked out. Time never lowers it.
- A pulse and its margin have to fit in what the count has left of the overfeed limit.
- A trusted reading that needs a chemical locks it out if one step plus the margin no longer fits. Each one judges every chemical that has a target, even if a cap or `max_pulses` allows no pulse. No other reading changes a count or a lockout.
- While either chemical is locked out, even one that isn't needed or is left out, a cycle ends with `LockedOut` in place of `NothingNeeded` or `HourlyCap`. A locked chemical never causes `PulseLimit`, and the other goes on as usual.
- Every report gives both counts and lockouts, and the controller can ask for them between cycles, even after dropping one.
- A reset unlocks one chemical and sets its count to 0, locked or not. It changes nothing else, not even the turn.
- A new doser starts fresh, or from saved counts and lockouts. A negative count is refused. One above the limit leaves no room, but it takes a trusted reading to lock it out or clear it.
- A new doser stops chlorine first. If that stop fails, acid is told twice, even if its own stop works. With `PastHour::NothingDosed`, those stops start no mixing delay.
- A negative tolerance is refused. So is an overfeed limit below one step plus the margin, even for a pump whose cap is 0.
- An aborted pulse counts in full against the cap, is followed by a full mixing delay, and ends its cycle.
- If `Pumps::run` or `Pumps::stop` returns an error or panics, `Pumps::stop` is called twice in all. The pulse is logged as `Aborted(CallbackFailed)` whatever the pump said, and the doser is closed. A closed doser gives no counts, so as in a crash, what was counted since the last save is lost.
- If one more step would break several limits, the pulse names the first of `Target`, `Overfeed`, `HourlyCap` and `MaxPulse`.
- A pulse counts against its cap until more than an hour after its pump was stopped, and so does all of its margin or its late stop.
- A late stop is timed until `Pumps::stop` returns, so a slow `PulseLog::record` adds nothing. It doesn't change how the pulse is logged.
- The cap has room for a step only if the step and the pump's margin both fit. That goes for a pulse's limit, the turns and the ending alike.
- Timers count whole milliseconds. For a pump with no cutoff, its run time plus `callback_timeout` is rounded down to one, so it can be timed out up to 1 ms early. If that leaves no time, the pump isn't started, and the pulse is counted and logged as timed out.
- A cycle doesn't wait for a cap to free up. It goes on with the other chemical, and then ends with `HourlyCap`, unless one is locked out.
- If both chemicals are needed they take turns, also from one cycle to the next, and acid goes first. An aborted pulse uses up its turn, so a jammed pump doesn't keep the other chemical out.
- Nothing lowers chlorine or raises pH, so safe water that's past a target ends a cycle with `NothingNeeded`, unless a chemical is locked out.
- A cycle's last finished pulse is also slept through and followed by a reading, so the ending describes mixed water.
- A reading from before the water had mixed is retried after a sleep as long as its age. A fault, a timeout, an impossible reading or one older than `max_reading_age` ends the cycle with no retry.
- A reading's age is waited on top of the delay that follows a sensor fault, as it is after a pulse. Starting the delay again doesn't make a pulse count against its cap for longer.
- An answer that's seen after its timeout, because a callback blocked or the cycle wasn't polled, counts as a timeout. A late fault or impossible reading is still reported as one, and such a fault starts the mixing delay again like any other.
- `max_reading_age` limits the age that a reading states. The time that its answer took, up to `callback_timeout`, isn't added to that.
- Readings, targets and safe levels go from 0 to 100 ppm and from pH 0 to 14. Volumes are whole milliliters, up to 1,000,000,000. Tolerances, overfeed limits and counts have no upper bound, though a count stops at `i64::MAX`, where no limit has room.
- Settings last as long as their doser, and targets are given for each cycle.
- Waits and caps use the monotonic clock. Only a pulse's `started` is wall-clock time.
