# Notes

## Open questions
- **What if more slowdowns are waiting than the limit on waiting can serve?** No schedule gives ten
  investigations a turn in every four. So a machine keeps at most `(max_wait_turns + 1) / 2` open,
  the limit holds for each of those, and the others queue, oldest first, until one closes.
- **What is a turn?** Here it's one machine building one revision and running its benchmarks until
  they're steady.
- **What makes a slowdown lasting?** Here, the next measured revision is slow too. If there's none
  yet, the slow revision has to be slow again in a second turn.

## Rules that must always hold
1. Timings from different machines are never compared.
2. A single revision is blamed only when it and its immediate predecessor have both been measured
   enough times.
3. A spell in which a machine is slow doesn't get an innocent revision blamed.
4. Neither new revisions nor open investigations wait more than the configured number of turns.
5. A lasting slowdown is tracked to its culprit by halving, or to the narrowest range that the
   revisions which won't build allow.
6. A hung run is killed with all that it started, and holds up no other machine.
7. A finished turn survives a crash or a power cut.
