# Notes

## Open questions
- **Which tables?** SPEC.md speaks of the agency's tables, but gives none. The server reads them from a file at its start, and has no built-in ones. sample-tables.json has made-up equipment, and isn't for use on a fire.
- **Do crews gate each nozzle down to its rated pressure?** The server takes it that they do, as the hand method does, so an open nozzle draws exactly its rated flow. A low nozzle that's left wide open would draw more, and could starve a high one.
- **Must a hose also hold when the nozzles are shut?** The server takes it that it must, which is the safer reading. It assumes that a governor or a relief valve then keeps each pump at its setting.
- **Which units?** Feet, psi and US gallons a minute (gpm).

## Rules that must always hold
1. The flow into every junction equals the flow out, in the whole gpm that the reply shows.
2. No layout is approved or proposed in which a hose exceeds its rating, even after the crew shuts nozzles.
3. No layout is approved or proposed in which an open nozzle gets less than its rated pressure.
4. No pump is asked for more than its table says it can give.
5. Equipment that's missing from the tables is named, and never guessed at.
6. Nobody is sent for a second pump if one would do.
