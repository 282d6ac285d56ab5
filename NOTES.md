# Notes

## Rules that must always hold
1. **The cap.** In any rolling hour, the pool gets no more of a chemical than its cap, whatever the sensors say.
2. **The size.** A pulse is never negative, is rounded down to the pump's resolution, and is never more than it takes to reach the target.
3. **The wait.** No pulse starts until the previous pulse's mixing delay has passed, whichever chemical that was.
4. **The reading.** A pulse is sized only from a reading that's physically possible, and of water that the previous pulse has had time to reach.
5. **The log.** Every pump run that's started is logged once, as finished or aborted.
6. **The pump.** A pump is switched off after every run, however the run ended.
