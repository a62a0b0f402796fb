# Notes

## Open questions
- **Which tables?** SPEC.md speaks of the agency's tables, but gives none. The server reads them from a file at its start, and has no built-in ones. sample-tables.json has made-up equipment, and isn't for use on a fire.
- **Do crews gate each nozzle down to its rated pressure?** The server takes it that they do, as the hand method does, so an open nozzle draws exactly its rated flow. A low nozzle that's left wide open would draw more, and could starve a high one.
- **Must a hose also hold when the nozzles are shut?** The server takes it that it must, which is the safer reading. It assumes that a governor or a relief valve then keeps each pump at its setting.
- **Can a radio or a handheld cut a packet short?** The server takes it that they can't. A request that loses a whole branch from its end is still a good one, and is approved at too low a setting. A closing `END` line would show that, but every handheld would have to send it.
- **Should the spare be tried in place of the first pump?** It isn't. So a weak first pump can get REFUSED or SECOND-PUMP where the spare alone would do.
- **Can the network's users be trusted not to flood it?** Requests are worked out in turn, and the only limit is on each address. On four cores, a small request waited 0.6 s behind one address's burst of the largest layouts, and 26 s behind fifty's. Easy layouts could be answered ahead of the searches instead.
- **Which units?** Feet, psi and US gallons a minute (gpm).

## Rules that must always hold
1. The flow into every junction equals the flow out, in the whole gpm that the reply shows.
2. No layout is approved or proposed in which a hose would exceed its rating, whichever nozzles are shut and whichever pumps stop.
3. No layout is approved or proposed in which an open nozzle gets less than its rated pressure.
4. No pump is asked for more than its table says it can give.
5. Equipment that's missing from the tables is named, and never guessed at.
6. Nobody is sent for a second pump if one would do.
7. A second pump is only ever sent to a coupling.

## Other rules
- Water loses 0.434 psi for each foot that it rises. Losses in fittings and on the first pump's suction side aren't counted, unless the tables allow for them.
- Between two rows, a table is read along a straight line. A flow below the first row reads as that row, but a hose with no flow has no friction. Nothing is read past the last row.
- Pressures are worked out in thousandths of a psi. A reply rounds friction, peaks and needs up, and the other pressures down.
- Pressure mustn't fall below 0 at any point that water has to flow through. A shut branch needs no pressure, but has to hold what reaches it.
- The water above a hose weighs 0.434 psi for each foot down to the hose's lower end. That weight doesn't add to the pumps' pressure, and never helps to serve a nozzle or to feed a pump.
- Being exactly at a rating, a capacity or a nozzle's pressure is allowed. No margin of safety is added to the tables'.
- A second pump goes where the pump or hose that's nearest its limit has the most whole psi to spare. Of equal places, `beside pump` comes first, and then the earliest along the request's hoses. A reply shows a coupling's height rounded to a foot toward its stretch's start, but the pressures are for its exact height.
- A second pump in the line is set to what the nozzles beyond it need at its outlet, rounded up, even if more than that reaches it. Where the first pump can serve those nozzles unaided, the setting is rounded down instead if that leaves more to spare. Two pumps side by side get the lowest setting that serves every nozzle.
- A second pump in the line never lowers the pressure that reaches it. It goes only where water flows, and never straight behind a nozzle. A third pump is never proposed.
- Of equally weak nozzles, the one on the earlier `hose` line is named.
- Names have to match the tables exactly, so `1.50` isn't `1.5`. An unknown spare or shut nozzle is reported even if it wouldn't be used.
- A request is INVALID if no nozzle is open, if a hose spans more height than its length, if a hose leaves a nozzle, or if it names a point twice or calls one `pump` or `pump2`.
- A request may have 8,192 bytes of UTF-8, 200 stretches, 100,000 feet of hose, heights within 30,000 feet and an id of 64 bytes. If its id is missing or too long, the reply's is `?`.
- A reply is one datagram, which is often two or three times the request's size.
- One address may send 16 KiB a second, in bursts of 128 KiB, and a packet counts as at least 256 bytes. Packets past that get no reply.
