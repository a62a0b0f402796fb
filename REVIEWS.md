# Reviews
The owner has since decided all nine gaps below. Gaps 1, 2, 3, 6 and 9 are fixed, and the rest stay as built.

## 2027-01-08, at 136a091
**No bug found.** All of this was sent to the built server over UDP.

- About 375,000 random lays, on the sample tables, uneven ones and ones at the limits, with up to eight placed pumps, and with a gauge and without. The figures in each approval and proposal were checked in exact fractions, and each proposal was sent back. On 60,000 proposals and refusals, every free coupling that water flows through was tried for a better place.
- Odd text: line endings, byte order marks, Unicode spaces, odd numbers, names that look like keywords, the longest id, a request twice in one packet, and a reply sent back as a request.
- Tables that were cut short, doubled, mistyped, too precise, linked, or replaced while in use.
- 200 callers at once, and the longest layouts. The slowest took 0.09 s, or 0.16 s with 25-foot sections and tables of 1,000 rows.

### For the owner to decide
NOTES.md gives each of these as a rule, but each could hurt a crew. They use the sample tables, and the worst is first.

1. **A setting that mustn't be rounded up isn't pointed out.** This is NOTES.md's open question, and it happens with an ordinary gauge.

       PLAN 1 portable
       gauge 10
       hose pump top 0.75 1350 -15
       nozzle top tip-10 open

   gets APPROVED with `set=192` and `reserve=143`, which looks like room to spare. The gauge can't show 192. At 190 the nozzle is short, and at 200 the hose bears 207 psi, against a rating of 200.

2. **A stronger pump beside the first is never run alone.** NOTES.md says that its share is "never all", but its rule 6 is that nobody is sent for another pump if those in place would do.

       PLAN 1 mini
       hose pump top 1.5 1000 300
       nozzle top fog-20 open
       placed big engine beside pump

   gets REFUSED with `pump-short mini gpm=1 needs=245 gives=119`, and at a height of 200 it gets SECOND-PUMP. With the two models swapped, both are approved, with the mini at `set=0`. README.md now tells crews to swap them.

3. **The spare is never sent to a shut branch, even where its valve would save the lay.**

       PLAN 1 portable
       hose pump wye 1.5 100 0
       hose wye a 1 100 0
       hose wye b 1.5 1000 600
       hose wye c 0.75 100 0
       nozzle a tip-10 open
       nozzle b tip-10 shut
       nozzle c tip-10 open

   gets REFUSED with `hose-bursts wye c peak=261 rated=200`. With `placed v portable between wye b distance=0` it's approved, so one more pump would help. README.md now says so.

4. **A request that has lost its last branch is approved as a smaller lay.** Take README.md's first lay, with the flank's two lines last, and cut them off. It gets `set=157`, where the whole lay needs 205. UDP delivers a packet whole, so this matters only if a handheld or a radio gateway can cut or split a message.

5. **No margin is added for fittings or for the first pump's suction side.** The weakest nozzle usually gets less than 1 psi to spare, so any such loss leaves it short, unless the agency's tables allow for it.

## 2027-01-08, at f533f78
**No bug found.** This looked where the review above didn't. All of it was sent to the built server over UDP, on the loopback address.

- About 1.3 million random lays, each compared with changed copies of itself: its lines in another order, a point named partway along a slope, a nozzle shut, a shut branch left out, a stronger pump or spare, or one more pump in place. Every request got a reply. The first two changes never changed a verdict, and a stronger pump never made one worse. The other three sometimes did, and the shortest case of each kind follows from a rule in NOTES.md. Shutting a nozzle turned about 2,400 of 181,000 proposals into refusals, and the shortest of those is gap 3 above.
- A restart while busy, after SIGTERM, SIGINT, SIGHUP and SIGKILL. A second server on the same port, IPv6, callers that had gone, and empty packets. 300,000 addresses in turn, with no reply lost and no growth in memory to speak of.
- Floods. Behind 1,000 of the longest layouts from 50 addresses, a small request waited 12 s. Packets that aren't requests use up an address's allowance too, so one noisy device can silence a whole gateway. NOTES.md allows both.
- Tables that were empty or in UTF-16, or had a byte order mark, nulls, fractions of a gpm, a name repeated by an escape, or names like `1½"`. With a row for every gpm, the longest layout took 0.2 s at 290 gpm, and 6 s at 9,990 gpm, which no real lay draws.

### For the owner to decide
Each follows the rules as they're written, but could hurt a crew. They use the sample tables, and the worst is first. The numbers go on from those above.

6. **Crews aren't told that each pump needs a governor or a relief valve.** NOTES.md assumes one, and no hose's `peak` holds without it. README.md's "What a crew has to do" asks only for check valves.

       PLAN 1 portable
       hose pump top 1.5 1000 425
       nozzle top fog-20 open

   gets APPROVED with `set=299 reserve=11` and `peak=299`, on a hose that's rated 300. The pump's table gives 50 psi more at no flow than at this flow. So at a fixed throttle, shutting the nozzle would put nearly 350 psi in the hose.

7. **Nothing limits the pressure inside a pump.** The tables say what a pump can add, but not what its casing or its intake can bear.

       PLAN 1 portable mini
       hose pump top 1 1000 700
       nozzle top tip-10 open

   gets SECOND-PUMP with `pump2 mini set=281`, and about 186 psi at its intake. A `mini` never makes more than 120 psi by itself, and may not be built for either figure.

8. **Leaving out a branch, as README.md says to, can send the spare to the middle of a hose.** The wye is still in the line, but the server no longer restarts the count of couplings there.

       PLAN 1 portable
       hose pump wye 1 1050 250
       hose wye top 1 2000 750
       nozzle top tip-10 open

   gets `place between wye top distance=650`, halfway along a 100-foot hose. With `hose wye side 1 100 250` and `nozzle side tip-10 shut`, it gets `distance=600`, which is a coupling. It takes a short length before the wye, which README.md warns of, but here the server did know of it until the branch was left out.

9. **A crew can be sent for another pump just to feed one that may be left stopped.** NOTES.md says that a stopped pump's intake and table still count, but its rule 6 is that nobody is sent for another pump if those in place would do.

       PLAN 1 mini
       hose pump ridge 1.5 500 220
       hose ridge top 1.5 500 50
       nozzle top tip-10 open
       placed a portable at ridge

   gets SECOND-PUMP with `placed a portable set=0`. Without the `placed` line, the `mini` alone is approved at 98. Likewise a `mini` with a `fog-60` on `hose pump a 2.5 1000 -300`, which gravity feeds, gets a second pump beside it, with both at `set=0`.
