# Notes

## Rules that must always hold
1. Two cleaning requests are never raised within one hysteresis window of samples, even with a cleaning, a replacement, an adjustment or a restart from the latest save between them. The window is the one in use at the second.
2. A sample whose net driving pressure is zero or less, or below the least that I set, or whose temperature is outside the table, or whose flow or any pressure is beyond its greatest, is rejected and never affects a baseline or a request, whether it comes alone or through a `ScreenedInterval`.
3. I'm only asked to clean after normalized flow has stayed below the configured fraction of baseline for the sustained count, and the request stands until I acknowledge a cleaning or a replacement. The fraction and the count are those in use at the request. Neither advice nor a poor cleaning raises a request or holds one back, and an adjustment itself neither raises one nor clears one.
4. Once there's a baseline, a decline that lasts is never missed while the skid has enough driving pressure and its readings are within the greatests, however little water it passes and however often the settings are adjusted.
5. A baseline is finite and above zero. Once learned, it stays put until I acknowledge a cleaning or a replacement, which starts a fresh one.
6. The temperature lookup always falls within the table, and no sample can crash the controller.
7. Handling a sample never allocates or frees memory. Nor does an acknowledgement, entering an original, an adjustment, or reading the original, a report, the advice or the alarm settings, or asking whether the baseline is overdue.
8. A save is never larger than `greatest_save_size`, and comes back exactly as it was. One with a byte changed, cut short or with bytes added never comes back, even as an earlier format. Saves from every earlier release are still restored.
9. Replacement is advised exactly when the last two reports since a replacement are both below the replacement fraction now in use, of the original now held.
10. Once there's an original, only entering another or acknowledging a replacement changes it.
11. An adjustment never changes the baseline, even one that's partly learned, the original, the mark or a report that's been made. One that's refused, or that gives the values already in use, changes nothing.
12. A monitor that keeps accepting samples soon has a baseline or says that it's overdue, however often it's acknowledged.

## Other rules
- The temperature table holds `exp(k × (1/(273 + T) − 1/298))`, where k is 3020 up to 25 °C and 2640 above. A temperature is tested against the table's ends before it's rounded, so 45.01 °C is rejected.
- A sample is rejected too if a reading is NaN or infinite, if its arithmetic overflows, or if it's the mean of readings whose sum overflowed.
- A net driving pressure counts as zero if it's no more than a millionth of the sample's largest pressure, or of the reference pressure (taken as 100,000 at most). Rounding can leave that much where pressures cancel.
- If a sample can be rejected for several reasons, it gets the first in `Rejection`'s order. If several settings are wrong, a new monitor or an adjustment is refused for the first in `Settings`'s order.
- Limits are worked out and compared in F64s, and a value that equals its limit is neither below nor beyond it. A flow or a baseline is compared with the fraction times the baseline, the mark or the original, and not by way of a share. A tie in decimals can round either way, so 11.7 is below 0.9 of 13, and the mean of flows at exactly `least_baseline_flow` can be just below it.
- If rounding puts a field of a screened interval's mean beyond its greatest, its sample has the greatest there. If it puts the mean below the least driving pressure, the sample has the last kept reading's pressures.
- A cleaning may be acknowledged without a request, and a replacement without advice. Cleanings that are acknowledged before a baseline is complete share its one report.
- Entering an original changes the shares and the advice, but no mark. A share is infinite if the original is so tiny that the division overflows.
- An adjusted trip fraction is only compared with the run of low samples at the next accepted sample. If it starts the run again, all of the run is forgotten, which can put a request off by less than one sustained count. A higher fraction doesn't make earlier samples low.
- A save from before reports is restored with no reports. Its baseline, or else the next that's completed, counts as the first, and its run is counted from the restore.
- A save from before adjustments holds its run of low samples only up to the sustained count, and not their flows. So a higher count carries on from there, and any lower trip fraction starts the run again.
- If such a save's window has run out, its last request counts as one window ago. If it needs no cleaning and has counted more samples than that since its last acknowledgement, it counts as that many ago. That goes for a save that never raised a request too. So a longer window can put off one request, by no more than the samples that were added.
- A save from before the greatests starts its count toward being overdue at the restore.
