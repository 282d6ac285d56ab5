# Notes

## Rules that must always hold
README.md says what *trusted*, *needed*, *margin* and *count* mean.

1. **The cap.** In any rolling hour, the pool gets no more of a chemical than its cap, whatever the sensors say, and even from a pump with no cutoff that stays on for its whole timeout on every pulse.
2. **The overfeed limit.** Until a trusted reading shows that a chemical isn't needed, or it's reset, the pool gets no more of it than its overfeed limit, over any number of cycles, even if some of them leave it out.
3. **Late stops.** Only a stop that's later than its timeout can pass either of those limits. Even then, no pulse starts unless it fits in both, beside all that earlier pulses counted, late stops included.
4. **The size.** A pulse is never negative, is rounded down to the pump's resolution, and is never more than it takes to reach the target.
5. **The wait.** No pulse starts until the previous pulse's mixing delay has passed, whichever chemical that was.
6. **The reading.** A pulse is sized only from a reading that's physically possible, that shows safe water, and that the previous pulse has had time to reach.
7. **Lost flow.** After a sensor fault, no reading is trusted until a whole mixing delay after a later good one.
8. **The log.** Every pump run that's started is logged once, under its own chemical, as finished or aborted.
9. **The pump.** However a run of either pump ends, that same pump is told to stop, and told again if that fails. So are both pumps, as a doser is made.
10. **The lockout.** A locked chemical's pump never runs, and only a reset of that chemical unlocks it.
11. **The reset.** No reset lets the pool exceed an hourly cap, or shortens a mixing delay.
12. **Leaving out.** A chemical's pump never runs in a cycle that leaves it out.

## Other rules
These are the ones that neither SPEC.md nor README.md gives.

**Cycles**
- Settings last as long as their doser, and targets are given for each cycle.
- A cycle doesn't wait for a cap to free up. It goes on with the other chemical, and then ends.
- Nothing lowers chlorine or raises pH, so safe water that's past a target counts as needing nothing.

**Pulses**
- A pulse aims at the target itself, and not at the edge of the tolerance.
- If one more step would break several limits, the pulse names the first of `Target`, `Overfeed`, `HourlyCap` and `MaxPulse`.
- All that a pulse counts as is held against its cap until more than an hour after its pump was stopped, and starting the mixing delay again doesn't make that longer.
- A late stop doesn't change whether its pulse is logged as finished.
- For a pump with no cutoff, its run time plus `callback_timeout` is rounded down to a millisecond, so it can be timed out up to 1 ms early. If that leaves no time, the pump isn't started, and the pulse is counted and logged as timed out.
- If `Pumps::run` or `Pumps::stop` returns an error or panics, `Pumps::stop` is called twice in all. The pulse is logged as `Aborted(CallbackFailed)` whatever the pump said, and the doser is closed.

**Readings**
- A cycle's last finished pulse is also slept through and followed by a reading, so the ending describes mixed water.
- A fault, a timeout, an impossible reading or one older than `max_reading_age` ends the cycle with no retry.
- An answer that's seen after its timeout, because a callback blocked or the cycle wasn't polled, counts as a timeout. A late fault or impossible reading is still reported as one, and such a fault means lost flow like any other.
- `max_reading_age` limits the age that a reading states. The time that its answer took, up to `callback_timeout`, isn't added to that.

**Counts**
- A trusted reading updates the counts and lockouts even if a cap or `max_pulses` allows no pulse. Time never lowers a count.
- A saved count above the limit leaves no room, but it takes a trusted reading to lock it out or clear it.

**Making a doser**
- It stops chlorine first. If that stop fails, acid is told twice, even if its own stop works. With `PastHour::NothingDosed`, those stops start no mixing delay.
- An overfeed limit below one step plus the margin is refused even for a pump whose cap is 0.

**Ranges and clocks**
- Readings, targets and safe levels go from 0 to 100 ppm and from pH 0 to 14. Volumes are whole milliliters, up to 1,000,000,000. Tolerances, overfeed limits and counts have no upper bound, though a count stops at `i64::MAX`, where no limit has room.
- Waits and caps use the monotonic clock. Only a pulse's `started` is wall-clock time.
