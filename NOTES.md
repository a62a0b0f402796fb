# Notes

## Open questions
None.

## Rules that must always hold
1. The flow into every junction equals the flow out, in the whole gpm that the reply shows.
2. No layout is approved or proposed in which a hose would exceed its rating, whichever nozzles are shut and whichever pumps stop.
3. No layout is approved or proposed in which an open nozzle gets less than its rated pressure.
4. No pump is asked for more than its table says it can give, and none that's running gets less than its intake needs.
5. Equipment that's missing from the tables is named, and never guessed at.
6. Nobody is sent for another pump if those in place would do, whichever of them run.
7. The spare is only ever sent to a free coupling, or beside the first pump. No placed pump is moved.
8. A proposal that's sent back as a `placed` line is approved, with the same settings.
9. A `gauge` line never lowers a setting.
10. Every figure in an approval or a proposal is true of the settings that it shows.
11. A layout with `gauge 1` gets the same reply as with no `gauge` line.
12. Every setting is on one of the gauge's marks, or says `do-not-round`, and never both.
13. With fewer than eight pumps placed, no lay is refused that the spare would save at any free place.

## Other rules
- There are no built-in tables.
- Packets are taken to arrive whole, so there's no `END` line.
- The crews' network is trusted. Requests are worked out in turn, so a flood of large layouts delays the small ones.
- Water loses 0.434 psi for each foot that it rises. Losses in fittings and on the first pump's suction side aren't counted, unless the tables allow for them.
- Nothing limits the pressure in a pump's casing. Its table limits only what it adds.
- Between two rows, a table is read along a straight line. A flow below the first row reads as that row, but a hose with no flow has no friction. Nothing is read past the last row.
- Pressures are worked out in thousandths of a psi. A reply rounds friction, peaks and needs up, and the other pressures down.
- Pressure mustn't fall below 0 at any point that water has to flow through. A shut branch needs no pressure, but has to hold what reaches it.
- The water above a hose weighs 0.434 psi for each foot down to the hose's lower end. That weight doesn't add to the pumps' pressure, and never helps to serve a nozzle or to feed a pump.
- Being exactly at a rating, a capacity or a nozzle's pressure is allowed. No margin of safety is added to the tables'.
- The spare goes where the pump or hose that's nearest its limit has the most whole psi to spare. Of equal places, `beside pump` comes first, and then the earliest along the request's hoses. It may go on a shut branch, but never straight behind a nozzle. With eight pumps placed, it isn't proposed.
- A pump with no flow counts toward that margin, with the `reserve` that its line shows.
- A `gauge` line changes no verdict, place or share. Once those and the settings are chosen, each setting is rounded up to a multiple of its step, working outward from the water, unless that would break rule 2 or 4. Two pumps that share the flow are rounded together or not at all.
- A reply shows a coupling's height rounded to a foot toward its stretch's start, but the pressures are for its exact height. So are those of a placed pump.
- A pump in the line never lowers the pressure that reaches it. One that already gets enough is set to 0, and is stopped. It needs only the 0 psi that any point does, but the flow has to be within its table. One with no flow is set to 0, adds nothing and needs no intake pressure. Every valve counts. One whose setting was rounded for a gauge keeps it, even if more than that now reaches it.
- A pump beside the first takes the whole gpm that lets those running give the most pressure, and of equals the least. That may be none, or all. If both take some, they have the same setting. If the two can't carry the flow, there's one `pump-flow` line, for the first pump and the whole flow.
- Wherever a pump stands in the line is a coupling, and the count starts again there. The couplings before it stay where they were. A pump at `distance=0` makes its point a coupling too, so the spare may go `at` that point.
- Of equally weak nozzles, the one on the earlier `hose` line is named.
- Names have to match the tables exactly, so `1.50` isn't `1.5`. An unknown spare or shut nozzle is reported even if it wouldn't be used.
- A request is INVALID if no nozzle is open, if a hose spans more height than its length, if a hose leaves a nozzle, or if it names a point twice or calls one `pump` or `pump2`.
- It's also INVALID if it has a ninth `placed` line, two pumps in one place, a pump at a nozzle or at a place that no earlier line gives, or a pump that's called `pump`, `pump2`, or what a point or another pump is.
- So is one with a second `gauge` line, or a step that isn't 1 to 50 whole psi.
- A request may have 8,192 bytes of UTF-8, 200 stretches, 100,000 feet of hose, heights within 30,000 feet and an id of 64 bytes. Every line counts toward the bytes. A pump that splits a stretch doesn't make it count as two. If a request's id is missing or too long, the reply's is `?`.
- A reply is one datagram, which is often two or three times the request's size.
- One address may send 16 KiB a second, in bursts of 128 KiB, and a packet counts as at least 256 bytes. Packets past that get no reply.
