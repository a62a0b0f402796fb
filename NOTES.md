# Notes

## Open questions
- **May a second pump that's only there for its valve be left stopped?** Where enough water already reaches it, it adds nothing, and the plan would hold with it stopped. The reply still gives it a setting, as below, and doesn't say that a check valve alone would do.

## Rules that must always hold
1. The flow into every junction equals the flow out, in the whole gpm that the reply shows.
2. No layout is approved or proposed in which a hose would exceed its rating, whichever nozzles are shut and whichever pumps stop.
3. No layout is approved or proposed in which an open nozzle gets less than its rated pressure.
4. No pump is asked for more than its table says it can give.
5. Equipment that's missing from the tables is named, and never guessed at.
6. Nobody is sent for a second pump if one would do.
7. A second pump is only ever sent to a coupling.

## Other rules
- There are no built-in tables.
- Each pump is taken to keep to its setting when nozzles are shut, by a governor or a relief valve.
- Packets are taken to arrive whole, so there's no `END` line.
- The crews' network is trusted. Requests are worked out in turn, so a flood of large layouts delays the small ones.
- Water loses 0.434 psi for each foot that it rises. Losses in fittings and on the first pump's suction side aren't counted, unless the tables allow for them.
- Between two rows, a table is read along a straight line. A flow below the first row reads as that row, but a hose with no flow has no friction. Nothing is read past the last row.
- Pressures are worked out in thousandths of a psi. A reply rounds friction, peaks and needs up, and the other pressures down.
- Pressure mustn't fall below 0 at any point that water has to flow through. A shut branch needs no pressure, but has to hold what reaches it.
- The water above a hose weighs 0.434 psi for each foot down to the hose's lower end. That weight doesn't add to the pumps' pressure, and never helps to serve a nozzle or to feed a pump.
- Being exactly at a rating, a capacity or a nozzle's pressure is allowed. No margin of safety is added to the tables'.
- A second pump goes where the pump or hose that's nearest its limit has the most whole psi to spare. Of equal places, `beside pump` comes first, and then the earliest along the request's hoses. A reply shows a coupling's height rounded to a foot toward its stretch's start, but the pressures are for its exact height.
- A second pump in the line is set to what the nozzles beyond it need at its outlet, rounded up, even if more than that reaches it. Where the first pump can serve those nozzles unaided, the setting is rounded down instead if that leaves more to spare. Two pumps side by side get the lowest setting that serves every nozzle.
- A second pump in the line never lowers the pressure that reaches it. It goes only where water flows, and never straight behind a nozzle. A third pump is never proposed.
- Of equally weak nozzles, the one on the earlier `hose` line is named.
- Names have to match the tables exactly, so `1.50` isn't `1.5`. An unknown spare or shut nozzle is reported even if it wouldn't be used.
- A request is INVALID if no nozzle is open, if a hose spans more height than its length, if a hose leaves a nozzle, or if it names a point twice or calls one `pump` or `pump2`.
- A request may have 8,192 bytes of UTF-8, 200 stretches, 100,000 feet of hose, heights within 30,000 feet and an id of 64 bytes. If its id is missing or too long, the reply's is `?`.
- A reply is one datagram, which is often two or three times the request's size.
- One address may send 16 KiB a second, in bursts of 128 KiB, and a packet counts as at least 256 bytes. Packets past that get no reply.
