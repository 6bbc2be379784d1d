# Reviews
The owner has since decided each gap that the first two reviews list. NOTES.md and README.md give today's rules.

## 2027-01-07, at 14238d5
**No bug was found.**

### What I tried
All of it ran from a program that adds the package.
- **Earlier releases.** I built the five of them, and ran each beside today's over 20,000 random histories, restoring its save at a random point. Every outcome agreed. A window that was lengthened after the restore never raised a request too soon, or later than README.md allows.
- **A model written from NOTES.md,** over 600,000 samples, cleanings, replacements, entries, adjustments and restarts. They had many ties, refused values, and counts and windows of 2⁶³ − 1. Outcomes, reports and advice all agreed.
- **Known answers.** Flows that should normalize to 40 did so within 10⁻¹³, at every twentieth of a degree and every reference temperature. Of 200,000 screened intervals at the table's ends and the least driving pressure, none gave a sample that was rejected.
- **Damaged saves.** Three million had bytes changed, added or removed, and others were written partly over an older save or were 4 MB of one byte. Nothing panicked or was slow, and no damaged save with a checksum came back.
- **The demo and README.md's examples** work. A sample took 17 ns on a steady skid, and about 32 ns when flows were low at random.

### For the owner to decide
These follow README.md or NOTES.md, so they aren't bugs, but each could hurt an operator. The worst is first. The settings are reference pressure 10 at 25 °C, osmotic pressure 2, 2 baseline samples, trip fraction 0.9, 2 sustained samples, window 48, least driving pressure 5, least flow 10, recovery fraction 0.95 and replacement fraction 0.8. Samples have pressures 14, 12, 1 at 25 °C.

1. **One wild reading can write off new membranes.** A new monitor learns from two screened intervals of 60 readings. All have flow 40, but for one of 65535. None is left out, and the baseline and the original become 585.8. Two flows of 40 then raise a request. Two cleanings to 40 are both poor, and replacement is advised. Likewise, once it has learned 40, one permeate pressure of −9999 in each of two intervals raises a request. Should readings have limits?
2. **A valve that's shut for part of an interval hides fouling.** If 30 of the first interval's 60 readings have no flow, the baseline and the original are 30 and not 40. A flow of 28, which is 30% down, is then normal. Should the least flow apply to each reading while a baseline is learned?
3. **Membranes that a cleaning ruins raise nothing.** Learn 40, acknowledge a cleaning, and give 99,999 flows of 9. There's no request, report or advice, and the only sign is that there's no baseline. It's settled that there's no request. Should there be a report or advice?
4. **Lengthening the window silences a monitor from an earlier release, even if it never raised a request.** The last release saves after 100 flows of 40. Restore that, adjust the window to 1,000, and give flows of 20. The request comes at the 901st. A monitor that began on today's release raises it at the second. This is NOTES.md's second open question.
5. **A save from before reports takes worn membranes for new.** That release learns 40, is cleaned to 30, and saves. Restore it, set the two fractions, and clean to 25 twice. The share is 0.83 where it's truly 0.625, and replacement isn't advised. A controller isn't told that the original was assumed.
6. **A save from before the checksum can be damaged unnoticed.** Of the 696 one-bit changes of one such save, 326 were restored, and 34 of those hid a 30% decline for all of 100 samples. That can only happen until the first new save.
7. **Lowering the trip fraction discards low samples that are still low.** With a sustained count of 12, learn 40, give one flow of 35 and ten of 20, and adjust the fraction to 0.85. Two more flows of 20 make twelve in a row below 34, but the request takes twelve more. This is NOTES.md's first open question.
8. **Raising the sustained count discards most of an earlier release's low run.** The last release saves after learning 40 and 50 flows of 20. Restore that and adjust the count to 30. The repeated request takes 28 more flows of 20, where a monitor that began on today's release takes one. NOTES.md gave this rule, but README.md didn't.

## 2027-01-07, at 18e7374
**No bug was found.** This review looked where the one above didn't.

### What I tried
All of it ran from programs that add the package.
- **Other builds.** Development, optimized, release, JavaScript and Wasm builds agreed bit for bit, saves included, over 900,000 events. Those had five units of pressure, five reference temperatures, screened intervals, infinite, NaN and tiny readings, and counts and windows beyond 2⁵³. A separate model agreed exactly too, once it used the package's table, whose rows are within one unit in the last place of Python's.
- **The heap, measured.** A C program made five million calls under valgrind, with samples, both intervals, acknowledgements, entries, adjustments and reports. Nothing was allocated or freed. Saves did show up, as a control.
- **Chains of upgrades.** In 200,000 histories, one save passed through up to all six releases in turn, running on each. Its outcomes, baseline and `needs_cleaning` matched a monitor that began on today's. A window that was then adjusted never raised a request too soon, or later than README.md allows.
- **Misuse.** A program can't write `needs_cleaning`, rebuild a monitor, or reach inside one or its screened interval. A save that's padded, doubled or stripped of its checksum is refused.
- **Operators' slips, and the gaps that README.md names** but the review above didn't list. They follow.

### For the owner to decide
These follow README.md or NOTES.md, so they aren't bugs, but each could hurt an operator. The worst is first. The settings and samples are as in the review above, whose eight gaps are still open.

1. **A glitch now and then hides any decline.** With a sustained count of 12, learn 40, and give screened intervals of 60 readings with flow 20. In every twelfth interval, make one reading 65535. That interval is a normal 1,112, and ends the low run. After 1,200 intervals at half the flow, there's been no request, and no reading was left out. README.md only warns that wild readings cause false requests and advice, and NOTES.md says that a flaky sensor can't hide a decline, which holds only if its samples are rejected. Should flow have an upper limit?
2. **An interval that spans an acknowledgement puts fouled readings in the fresh baseline.** Learn 40, add 50 readings of 28 to a screened interval, acknowledge a cleaning, add ten of 40 and finish it. Then give an interval of 40. The baseline is 35, a perfect cleaning is reported as poor, and a flow of 32, which is 20% down, is normal. After a replacement, the original is 35 too. README.md doesn't say to discard the open interval at an acknowledgement. Should it?
3. **An acknowledgement that's mistaken or repeated can't be undone,** except from an earlier save.
   - Learn 40, and get a request at 30. Acknowledge a cleaning twice without cleaning, with two flows of 30 after each. Replacement is advised, and a flow of 28 is normal.
   - Learn 40, clean to 30 twice, and acknowledge a replacement in place of a cleaning. The reports and the advice are gone, the original becomes 30, and two cleanings to 25 bring no advice.
   - A panel that acknowledges before every sample, as it may do with its settings, never gets a baseline. After learning 40, 1,000 flows of 20 raised nothing.
4. **Changing any other setting withdraws advice to replace.** Learn 40, and clean to 30 twice, so that it's advised. Start a new monitor, enter the original of 40 as README.md says, and learn 30. The reports are gone, and the advice takes two more cleanings to come back. Neither of them is poor, since the mark is now 30.
5. **A blind monitor raises nothing by itself.** Learn 40, and give 1,000 flows of 5 at 45.1 °C. All are rejected, and no cleaning is needed. Nor is one if the least driving pressure is 11, or the least flow is 41. README.md leaves it to each controller to tell an operator. Should the monitor count such samples?
6. **One kept reading counts as much as a whole interval.** Learn 40, and give two screened intervals that each have 59 readings of a stopped skid and one with flow 20, as at a start. They raise a request. Only `left_out` shows it, and README.md's example and the demo use such a sample anyway. Should an interval need a least number of readings?
7. **A save grows, and README.md gives no greatest size.** It's 195 bytes when new, 244 with one report and 475 with eight. Storage that's sized by a first save would overflow some cleanings later. A save that's cut short is refused, as is one that's read back with its slot's padding, and the monitor is then lost.
8. **A restart from a stale save repeats a request at once.** Learn 40, give a flow of 30, save, and give another, which raises a request. Restore that save, and the next flow of 30 raises a second. README.md warns of this.
