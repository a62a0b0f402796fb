# Reviews

## 2027-01-08, at 136a091
**No bug found.** All of this was sent to the built server over UDP.

- About 375,000 random lays, on the sample tables, uneven ones and ones at the limits, with up to eight placed pumps, and with a gauge and without. The figures in each approval and proposal were checked in exact fractions, and each proposal was sent back. On 60,000 proposals and refusals, every free coupling that water flows through was tried for a better place.
- Odd text: line endings, byte order marks, Unicode spaces, odd numbers, names that look like keywords, the longest id, a request twice in one packet, and a reply sent back as a request.
- Tables that were cut short, doubled, mistyped, too precise, linked, or replaced while in use.
- 200 callers at once, and the longest layouts. The slowest took 0.09 s, or 0.16 s with 25-foot sections and tables of 1,000 rows.

### For the owner to decide
NOTES.md gives each of these as a rule, but each could hurt a crew. They use the sample tables, and the worst is first.

1. **A setting that mustn't be rounded up isn't pointed out.** This is NOTES.md's open question, and it happens with an ordinary gauge.

       PLAN 1 portable
       gauge 10
       hose pump top 0.75 1350 -15
       nozzle top tip-10 open

   gets APPROVED with `set=192` and `reserve=143`, which looks like room to spare. The gauge can't show 192. At 190 the nozzle is short, and at 200 the hose bears 207 psi, against a rating of 200.

2. **A stronger pump beside the first is never run alone.** NOTES.md says that its share is "never all", but its rule 6 is that nobody is sent for another pump if those in place would do.

       PLAN 1 mini
       hose pump top 1.5 1000 300
       nozzle top fog-20 open
       placed big engine beside pump

   gets REFUSED with `pump-short mini gpm=1 needs=245 gives=119`, and at a height of 200 it gets SECOND-PUMP. With the two models swapped, both are approved, with the mini at `set=0`. README.md now tells crews to swap them.

3. **The spare is never sent to a shut branch, even where its valve would save the lay.**

       PLAN 1 portable
       hose pump wye 1.5 100 0
       hose wye a 1 100 0
       hose wye b 1.5 1000 600
       hose wye c 0.75 100 0
       nozzle a tip-10 open
       nozzle b tip-10 shut
       nozzle c tip-10 open

   gets REFUSED with `hose-bursts wye c peak=261 rated=200`. With `placed v portable between wye b distance=0` it's approved, so one more pump would help. README.md now says so.

4. **A request that has lost its last branch is approved as a smaller lay.** Take README.md's first lay, with the flank's two lines last, and cut them off. It gets `set=157`, where the whole lay needs 205. UDP delivers a packet whole, so this matters only if a handheld or a radio gateway can cut or split a message.

5. **No margin is added for fittings or for the first pump's suction side.** The weakest nozzle usually gets less than 1 psi to spare, so any such loss leaves it short, unless the agency's tables allow for it.
