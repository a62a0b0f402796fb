# Notes

## Open questions
None.

## Rules that must always hold
1. The flow into every junction equals the flow out, in the whole gpm that the reply shows.
2. No layout is approved or proposed in which an open nozzle gets less than its rated pressure, or in which a hose would exceed its rating, whichever nozzles are shut and whichever pumps stop.
3. No pump is asked for more than its table says it can give, and none that's running gets less than its intake needs.
4. Every figure in an approval or a proposal is true of the settings that it shows.
5. Equipment that's missing from the tables is named, and never guessed at.
6. Nobody is sent for another pump if those in place would do, whichever of them run. With fewer than eight placed, no lay is refused that the spare would save at any free place.
7. The spare is only ever sent to a free coupling, or beside the first pump, and no placed pump is moved. A proposal that's sent back as a `placed` line is approved, with the same settings.
8. A `gauge` line never lowers a setting, and `gauge 1` changes nothing. Every setting is on one of the gauge's marks, or says `do-not-round`, and never both.

## Other rules
The water:
- Pressure mustn't fall below 0 at any point that water has to flow through, including a stopped pump's intake. A shut branch needs no pressure, but has to hold what reaches it.
- The water above a hose is weighed down to the hose's lower end. That weight never helps to serve a nozzle or to feed a pump.
- Being exactly at a rating, a capacity or a nozzle's pressure is allowed. No margin of safety is added to the tables'.

The pumps:
- A pump in the line never lowers the pressure that reaches it. It's set to 0 if it already gets enough or has no flow, and its valve still counts.
- A pump beside the first takes the whole gpm that lets those running give the most pressure, and of equals the least. If the two can't carry the flow, there's one `pump-flow` line, for the first pump and the whole flow.
- The spare goes where the pump or hose that's nearest its limit has the most whole psi to spare. A pump with no flow counts toward that margin, with the `reserve` that its line shows. Of equal places, `beside pump` comes first, and then the earliest along the request's hoses. The spare never goes straight behind a nozzle.
- Wherever a pump stands in the line is a coupling, and the couplings before it stay where they were. A pump at `distance=0` makes its point a coupling too, so the spare may go `at` that point.
- Settings are rounded for a gauge working outward from the water, so one pump may reach its mark only because the one before it was rounded.

A request:
- Names have to match the tables exactly, so `1.50` isn't `1.5`. An unknown spare or shut nozzle is reported even if it wouldn't be used.
- A request is INVALID if it breaks README.md's rules for its lines, if no nozzle is open, if a hose spans more height than its length or leaves a nozzle, if a pump is at a nozzle or in another's place, or if a point or a placed pump is called `pump`, `pump2` or what another is.
- A request may have 8,192 bytes of UTF-8, 200 stretches, 100,000 feet of hose, heights within 30,000 feet and an id of 64 bytes. Every line counts toward the bytes. A pump that splits a stretch doesn't make it count as two. If a request's id is missing or too long, the reply's is `?`.

A reply:
- It rounds friction, peaks and needs up, and the other pressures down.
- It shows a coupling's height rounded to a foot toward its stretch's start, but the pressures are for its exact height. So are those of a placed pump.
- Of equally weak nozzles, it names the one on the earlier `hose` line.
- It's one datagram, which is often two or three times the request's size.

The server:
- There are no built-in tables.
- Requests are worked out in turn, so a flood of large layouts delays the small ones.
- One address may send 16 KiB a second, in bursts of 128 KiB, and a packet counts as at least 256 bytes. Packets past that get no reply.
