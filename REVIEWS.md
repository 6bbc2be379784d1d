# Reviews

## 2027-01-07, at 14238d5
**No bug was found.**

### What I tried
All of it ran from a program that adds the package.
- **Earlier releases.** I built the five of them, and ran each beside today's over 20,000 random histories, restoring its save at a random point. Every outcome agreed. A window that was lengthened after the restore never raised a request too soon, or later than README.md allows.
- **A model written from NOTES.md,** over 600,000 samples, cleanings, replacements, entries, adjustments and restarts. They had many ties, refused values, and counts and windows of 2⁶³ − 1. Outcomes, reports and advice all agreed.
- **Known answers.** Flows that should normalize to 40 did so within 10⁻¹³, at every twentieth of a degree and every reference temperature. Of 200,000 screened intervals at the table's ends and the least driving pressure, none gave a sample that was rejected.
- **Damaged saves.** Three million had bytes changed, added or removed, and others were written partly over an older save or were 4 MB of one byte. Nothing panicked or was slow, and no damaged save with a checksum came back.
- **The demo and README.md's examples** work. A sample took 17 ns on a steady skid, and about 32 ns when flows were low at random.

### For the owner to decide
These follow README.md or NOTES.md, so they aren't bugs, but each could hurt an operator. The worst is first. The settings are reference pressure 10 at 25 °C, osmotic pressure 2, 2 baseline samples, trip fraction 0.9, 2 sustained samples, window 48, least driving pressure 5, least flow 10, recovery fraction 0.95 and replacement fraction 0.8. Samples have pressures 14, 12, 1 at 25 °C.

1. **One wild reading can write off new membranes.** A new monitor learns from two screened intervals of 60 readings. All have flow 40, but for one of 65535. None is left out, and the baseline and the original become 585.8. Two flows of 40 then raise a request. Two cleanings to 40 are both poor, and replacement is advised. Likewise, once it has learned 40, one permeate pressure of −9999 in each of two intervals raises a request. Should readings have limits?
2. **A valve that's shut for part of an interval hides fouling.** If 30 of the first interval's 60 readings have no flow, the baseline and the original are 30 and not 40. A flow of 28, which is 30% down, is then normal. Should the least flow apply to each reading while a baseline is learned?
3. **Membranes that a cleaning ruins raise nothing.** Learn 40, acknowledge a cleaning, and give 99,999 flows of 9. There's no request, report or advice, and the only sign is that there's no baseline. It's settled that there's no request. Should there be a report or advice?
4. **Lengthening the window silences a monitor from an earlier release, even if it never raised a request.** The last release saves after 100 flows of 40. Restore that, adjust the window to 1,000, and give flows of 20. The request comes at the 901st. A monitor that began on today's release raises it at the second. This is NOTES.md's second open question.
5. **A save from before reports takes worn membranes for new.** That release learns 40, is cleaned to 30, and saves. Restore it, set the two fractions, and clean to 25 twice. The share is 0.83 where it's truly 0.625, and replacement isn't advised. A controller isn't told that the original was assumed.
6. **A save from before the checksum can be damaged unnoticed.** Of the 696 one-bit changes of one such save, 326 were restored, and 34 of those hid a 30% decline for all of 100 samples. That can only happen until the first new save.
7. **Lowering the trip fraction discards low samples that are still low.** With a sustained count of 12, learn 40, give one flow of 35 and ten of 20, and adjust the fraction to 0.85. Two more flows of 20 make twelve in a row below 34, but the request takes twelve more. This is NOTES.md's first open question.
8. **Raising the sustained count discards most of an earlier release's low run.** The last release saves after learning 40 and 50 flows of 20. Restore that and adjust the count to 30. The repeated request takes 28 more flows of 20, where a monitor that began on today's release takes one. NOTES.md gave this rule, but README.md didn't.
