# Notes

## Open questions about the spec
- **Should a stuck acknowledgement be noticed if baselines still complete?** With 1 baseline sample, a panel that acknowledges before every sample makes each one a new baseline. The same goes for any panel that acknowledges just as a baseline is complete. No request is raised, and the baseline is never overdue, since the monitor keeps having one. I kept to the ticket's count, and README.md warns of it.

## Rules that must always hold
1. Two cleaning requests are never raised within one hysteresis window of samples, even with a cleaning, a replacement, an adjustment or a restart from the latest save between them. The window is the one in use at the second.
2. A sample whose net driving pressure is zero or less, or below the least that I set, or whose temperature is outside the table, or whose flow or any pressure is beyond its greatest, is rejected and never affects a baseline or a request, whether it comes alone or through a `ScreenedInterval`.
3. I'm only asked to clean after normalized flow has stayed below the configured fraction of baseline for the sustained count, and the request stands until I acknowledge a cleaning or a replacement. The fraction and the count are those in use at the request. Neither advice nor a poor cleaning raises a request or holds one back, and an adjustment itself neither raises one nor clears one.
4. Once there's a baseline, a decline that lasts is never missed while the skid has enough driving pressure and its readings are within the greatests, however little water it passes and however often the settings are adjusted.
5. A baseline is finite and above zero. Once learned, it stays put until I acknowledge a cleaning or a replacement, which starts a fresh one.
6. The temperature lookup always falls within the table, and no sample can crash the controller.
7. Handling a sample never allocates or frees memory. Nor does an acknowledgement, entering an original, an adjustment, or reading the original, a report, the advice or the alarm settings, or asking whether the baseline is overdue.
8. A save comes back exactly as it was. One with a byte changed, cut short or with bytes added never comes back, even as an older save. Saves from every earlier release are still restored.
9. Replacement is advised exactly when the last two reports since a replacement are both below the replacement fraction now in use, of the original now held.
10. Once there's an original, only entering another or acknowledging a replacement changes it.
11. An adjustment never changes the baseline, even one that's partly learned, the original, the mark or a report that's been made. One that's refused, or that gives the values already in use, changes nothing.
12. A monitor that keeps accepting samples soon has a baseline or says that it's overdue, however often it's acknowledged.
13. No save is larger than `greatest_save_size`.

## Other rules
- The temperature table runs from 0.0 to 45.0 °C and follows the usual curve for polyamide membranes, `exp(k × (1/(273 + T) − 1/298))`, where k is 3020 up to 25 °C and 2640 above.
- Net driving pressure is the mean of the feed and concentrate pressures, less the permeate pressure, less a fixed osmotic pressure from the settings (0 unless it's set).
- A baseline is the mean normalized flow of a configured number of samples, the first after start-up or an acknowledgement.
- A rejected sample neither breaks a run of low ones nor uses up the hysteresis window, so it can't hide a decline or hasten a request. A wrong reading that's accepted can.
- If nobody cleans, a request is repeated after each hysteresis window, for as long as the decline lasts.
- A skid that passes no water after a cleaning raises no request. It has no baseline, so it stays `:learning`, and its baseline becomes overdue.
- The baseline is overdue while there's none, and the samples accepted since there last was one, or since the monitor was new, number at least the baseline samples plus the sustained count now in use. An acknowledgement of either kind doesn't restart that count while there's no baseline. Being overdue changes no outcome, request, report or advice.
- A sample with a NaN or infinite reading is rejected too, as is one whose arithmetic overflows.
- The greatest flow and the greatest pressure are each infinite unless set, and are refused by name unless they're above 0. They limit the distance from zero of the measured flow and of each of the three pressures, and exactly the greatest is accepted. Only `:not_finite` comes before `:beyond_greatest` as a reason.
- A net driving pressure counts as zero if it's no more than a millionth of the sample's largest pressure, or of the reference pressure (taken as 100,000 at most). Rounding can leave that much where pressures cancel.
- Exactly the least driving pressure is accepted. They're compared in F64s, so a tie in decimals can round either way.
- If rounding puts a field of a `ScreenedInterval`'s mean beyond its greatest, its sample has the greatest there. A sum that overflows stays infinite.
- If rounding puts a `ScreenedInterval`'s mean below the least driving pressure, its sample has the last kept reading's pressures, with the mean flow and temperature.
- A temperature is tested against the table's ends before it's rounded, so 45.01 °C is rejected. One that's halfway between two tenths rounds up.
- A flow is compared with the fraction times the baseline in F64s, and isn't low if they're equal. A tie in decimals can round either way, so 11.7 is below 0.9 of 13.
- A flow of zero or less, with driving pressure behind it, is low, but is left out of a baseline that's being learned.
- A sample whose measured flow is below the least for a baseline is accepted, but left out of it. Exactly the least is learned, though an interval's mean of such flows can round to just below it. Once there's a baseline, that setting plays no part.
- No request is raised while a baseline is being learned, though those samples use up the hysteresis window.
- A cleaning may be acknowledged without a request. It ends any run of low samples.
- A controller acknowledges once for each cleaning or replacement, and starts a fresh interval each time. The monitor takes every acknowledgement as real, and every sample as read after the last one.
- The five alarm settings are the trip fraction, the sustained count, the hysteresis window, and the recovery and replacement fractions. They can be adjusted at any time, and outlast cleanings, replacements and restarts. The others need a new monitor and a new baseline.
- An adjustment is checked as a new monitor's settings are. If several values are wrong, it's refused for the first in the order above.
- An adjusted window is measured from the last request. So a shorter one may be over already, and a longer one may start to hold requests back again. Before the first request, no window holds one back.
- An adjusted sustained count is compared with the whole run of low samples so far.
- A run of low samples outlasts an adjustment, unless one of its flows isn't low by the trip fraction in use at the next accepted sample. Then all of it starts again with that sample, which can put a request off by less than one sustained count. A higher fraction doesn't make earlier samples low.
- The recovery and replacement fractions are each 0 unless set, and are refused by name unless they're from 0 to 1. A baseline is compared with the fraction times the mark or the original, as a flow is with the trip fraction, and not by way of its share.
- The first baseline that's completed after a new monitor or a replacement gets no report. It's the first mark, and is the original too unless one has been entered.
- An original can be entered at any time, in place of any that's held. It changes the shares and the advice, but no mark. One that isn't finite and above zero is refused, and changes nothing.
- Each later baseline makes one report once it's complete, however many cleanings were acknowledged on the way. Reports are numbered from 1, and the latest eight are kept.
- A cleaning is poor if its baseline is below the recovery fraction of its mark, by the fraction in use when that baseline is completed. Its baseline becomes the next mark, unless it's the first that's poor against that mark, which then stays for one more try.
- A report's run is how many accepted samples were compared with the baseline before it, so `:learning` samples don't count.
- A run, a report's number and the count toward being overdue stop at 2⁶³ − 1. A share is infinite if the original is so tiny that the division overflows.
- A replacement may be acknowledged without advice. It does all that acknowledging a cleaning does, and forgets the original, even an entered one, the mark and the reports, whose numbers start again.
- A save from before reports is restored with both fractions at 0 and no reports. Its baseline, or else the next that's completed, counts as the first, and its run is counted from the restore.
- A save from before adjustments holds its run of low samples only up to the sustained count, and not their flows. So a higher count carries on from there, and any lower trip fraction starts the run again.
- If such a save's window has run out, its last request counts as one window ago. If it needs no cleaning and has counted more samples than that since its last acknowledgement, it counts as that many ago. That goes for a save that never raised a request too.
- A save from before the greatests is restored with both infinite, and its count toward being overdue starts at the restore.
