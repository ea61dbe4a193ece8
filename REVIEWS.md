# Reviews

## 2027-01-07, at 4762794
I called the built C library from throwaway programs. Unless it says otherwise, a case has the default limits, a sample a second, no noise, the studio kiln of kiln.tests at full power, and firmware that sets `wants_full_heat` as hosts/c/firing.c does.

**Nothing was wrong with** offsets or the pair's rules, in 10 million random samples against a separate model, with extreme values, limits and clocks. Nor with accuracy, on Type S and N curves and one of 16 pieces with stepped seams (0.55 degrees at worst). I also fired all four kilns with noise, glitches, samples up to 15 seconds apart, and the mishaps below.

### Bugs, worst first
**1. A stuck voltage goes unreported for hours if the terminals are warming, and the pots overfire.**
- Input: the curve is 40 microvolts a degree. Every sample has 40,000,000 nanovolts, `elements_on` and `wants_full_heat`. The terminals start at 25 C and warm by 4 degrees an hour.
- Right answer: `stalled` in about 21 minutes, as it is with steady terminals. The probe or its converter is dead, and SPEC.md and rules 2 and 6 of NOTES.md say that I'm told before the pots overfire. README.md only lists warming terminals as a miss for a shorted probe at part power.
- What it did: gave a temperature for all of 8 hours.
- In a firing to 1,060 C, with the terminals warming by 3 degrees an hour from 20 C, a voltage that froze at 900 C was reported 443 minutes later, with the kiln at **1,344 C**. With steady terminals it's 22 minutes and 961 C. A pair whose voltages both freeze also reached 1,344. With the terminals of kiln.tests, the small kiln reached 1,394, against 1,044 with steady ones.

**2. A sag in the mains or an opened vent ends a good firing near peak heat.**
- Input: a firing to 1,280 C. At 1,250 the mains sag by 10% for 15 minutes, so the elements give 81% of their power. The kiln dips by 3 degrees, and climbs again.
- Right answer: the firing finishes. Rule 2 of NOTES.md says that "an opened vent, sagging mains or a warm board mustn't end a firing", and this isn't a kiln that can get no hotter.
- What it did: `stalled` 21 minutes after the sag began, with the kiln at 1,252 C and climbing at 50 degrees an hour. So did a vent that adds a quarter to the losses for 15 minutes at 1,240 C. At 1,230 both firings finished.

**3. A short disturbance that's well within the margin ends a good climb 20 minutes later.**
- Input: on the same straight curve, with `elements_on` and `wants_full_heat`, the reading climbs from 1,150 C at 30 degrees an hour. An hour in, it's 12 degrees too hot for 25 seconds, and then it's exact again.
- Right answer: a temperature for every sample. Rule 3 says that noise never ends a good firing, and the `margin` for noise is 25 degrees. NOTES.md only warns that hot readings can make honest ones `too_cool`, which these are too small to do.
- What it did: `stalled` at 4,918 seconds, though the reading had gained a degree every 2 minutes throughout. With 8 degrees there's no fault.
- Two degrees of noise that takes five minutes to change also ended 19 of the tired kiln's 200 firings to 1,280 C, and 7 of the heavy kiln's. One degree ended none.

### Gaps for the owner to decide
Figures are the kiln's peak in a firing to 1,060 C, unless they say otherwise.

These two aren't plainly named. A healthy kiln could give the same readings.
- **A gradual, partial slip at full power,** though rule 2 only excepts one under a power limit. From 900 C, the probe's share of the heat fades to 90% with a time constant of 30 minutes: no fault, and 1,175. To 80% with an hour: 1,319. To 95% with 5 minutes: 1,115. The tests' slow slips also make the probe slow to follow the kiln, which stops the reading's climb. These keep its usual 15 seconds.
- **A terminals' sensor that's wrong from the start, but on the curve,** which README.md only names for a pair. If it says -40 C, a firing to 1,222 finishes at 1,317. If it says 125 C, at 1,131.

These are named in README.md or NOTES.md, and each is real:

| Case | Result |
|-|-|
| A probe that gets 80% of the heat from the start | No fault, 1,320 |
| Without `wants_full_heat`, at 95% power: stuck at 900 C, or shorted with the elements never seen on | No fault, 1,324 |
| Without it, at 75% power: a slip to 80% with a time constant of 10 minutes | No fault, 1,157 |
| Stuck at 900 C, with a clock that runs at a tenth of its speed | Reported at 1,271 |
| The small kiln at 95% power, with a probe that gets a tenth of the heat | Reported at 1,144 |
| The small kiln, stuck at 900 C | Reported at 1,044 |
| Stuck at 900 C, with a degree of noise that wanders | Reported at up to 1,023, in five tries |
| Stuck at the setpoint in a four-hour hold, with a degree of noise | No fault, and the kiln fell as far as 834 |
| A pair whose probes both get 90% of the heat, or whose good one breaks at 200 C | No fault for the pair, 1,176 |
| A pair with a probe that reads 10% too hot, firing to 1,222 | Finishes at 1,113 |
| A pair that agrees when cold, with offsets of -200 and 200 | The first is low at five minutes, so losing the second ends the firing |
| A good probe with an offset of -200, firing to 1,222 | Finishes at 1,242 |
| 25 seconds of readings 60 degrees too hot, or a lid that loses 60 degrees in a minute | A good firing ends as `too_cool` |
| Hot spikes in 40% of the samples from the start, or a power cycle of 50 minutes | A good firing ends as `stalled` |
