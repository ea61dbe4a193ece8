# Reviews

## 2027-01-07, at 4762794
I called the built C library from throwaway programs. Unless it says otherwise, a case has the default limits, a sample a second, no noise, the studio kiln of kiln.tests at full power, and firmware that sets `wants_full_heat` as hosts/c/firing.c does.

**Nothing was wrong with** offsets or the pair's rules, in 10 million random samples against a separate model, with extreme values, limits and clocks. Nor with accuracy, on Type S and N curves and one of 16 pieces with stepped seams (0.55 degrees at worst). I also fired all four kilns with noise, glitches, samples up to 15 seconds apart, and the mishaps below.

### Bugs, worst first
**1. A stuck voltage goes unreported for hours if the terminals are warming, and the pots overfire.**
- Input: the curve is 40 microvolts a degree. Every sample has 40,000,000 nanovolts, `elements_on` and `wants_full_heat`. The terminals start at 25 C and warm by 4 degrees an hour.
- Right answer: `stalled` in about 21 minutes, as it is with steady terminals. The probe or its converter is dead, and SPEC.md and rules 2 and 6 of NOTES.md say that I'm told before the pots overfire. README.md only lists warming terminals as a miss for a shorted probe at part power.
- What it did: gave a temperature for all of 8 hours.
- In a firing to 1,060 C, with the terminals warming by 3 degrees an hour from 20 C, a voltage that froze at 900 C was reported 443 minutes later, with the kiln at **1,344 C**. With steady terminals it's 22 minutes and 961 C. A pair whose voltages both freeze also reached 1,344. With the terminals of kiln.tests, the small kiln reached 1,394, against 1,044 with steady ones.

**2. A sag in the mains or an opened vent ends a good firing near peak heat.**
- Input: a firing to 1,280 C. At 1,250 the mains sag by 10% for 15 minutes, so the elements give 81% of their power. The kiln dips by 3 degrees, and climbs again.
- Right answer: the firing finishes. Rule 2 of NOTES.md says that "an opened vent, sagging mains or a warm board mustn't end a firing", and this isn't a kiln that can get no hotter.
- What it did: `stalled` 21 minutes after the sag began, with the kiln at 1,252 C and climbing at 50 degrees an hour. So did a vent that adds a quarter to the losses for 15 minutes at 1,240 C. At 1,230 both firings finished.

**3. A short disturbance that's well within the margin ends a good climb 20 minutes later.**
- Input: on the same straight curve, with `elements_on` and `wants_full_heat`, the reading climbs from 1,150 C at 30 degrees an hour. An hour in, it's 12 degrees too hot for 25 seconds, and then it's exact again.
- Right answer: a temperature for every sample. Rule 3 says that noise never ends a good firing, and the `margin` for noise is 25 degrees. NOTES.md only warns that hot readings can make honest ones `too_cool`, which these are too small to do.
- What it did: `stalled` at 4,918 seconds, though the reading had gained a degree every 2 minutes throughout. With 8 degrees there's no fault.
- Two degrees of noise that takes five minutes to change also ended 19 of the tired kiln's 200 firings to 1,280 C, and 7 of the heavy kiln's. One degree ended none.

### Gaps for the owner to decide
Figures are the kiln's peak in a firing to 1,060 C, unless they say otherwise.

These two aren't plainly named. A healthy kiln could give the same readings.
- **A gradual, partial slip at full power,** though rule 2 only excepts one under a power limit. From 900 C, the probe's share of the heat fades to 90% with a time constant of 30 minutes: no fault, and 1,175. To 80% with an hour: 1,319. To 95% with 5 minutes: 1,115. The tests' slow slips also make the probe slow to follow the kiln, which stops the reading's climb. These keep its usual 15 seconds.
- **A terminals' sensor that's wrong from the start, but on the curve,** which README.md only names for a pair. If it says -40 C, a firing to 1,222 finishes at 1,317. If it says 125 C, at 1,131.

These are named in README.md or NOTES.md, and each is real:

| Case | Result |
|-|-|
| A probe that gets 80% of the heat from the start | No fault, 1,320 |
| Without `wants_full_heat`, at 95% power: stuck at 900 C, or shorted with the elements never seen on | No fault, 1,324 |
| Without it, at 75% power: a slip to 80% with a time constant of 10 minutes | No fault, 1,157 |
| Stuck at 900 C, with a clock that runs at a tenth of its speed | Reported at 1,271 |
| The small kiln at 95% power, with a probe that gets a tenth of the heat | Reported at 1,144 |
| The small kiln, stuck at 900 C | Reported at 1,044 |
| Stuck at 900 C, with a degree of noise that wanders | Reported at up to 1,023, in five tries |
| Stuck at the setpoint in a four-hour hold, with a degree of noise | No fault, and the kiln fell as far as 834 |
| A pair whose probes both get 90% of the heat, or whose good one breaks at 200 C | No fault for the pair, 1,176 |
| A pair with a probe that reads 10% too hot, firing to 1,222 | Finishes at 1,113 |
| A pair that agrees when cold, with offsets of -200 and 200 | The first is low at five minutes, so losing the second ends the firing |
| A good probe with an offset of -200, firing to 1,222 | Finishes at 1,242 |
| 25 seconds of readings 60 degrees too hot, or a lid that loses 60 degrees in a minute | A good firing ends as `too_cool` |
| Hot spikes in 40% of the samples from the start, or a power cycle of 50 minutes | A good firing ends as `stalled` |

## 2027-01-07, second review, at b03fc38
I looked where the review above didn't, and its three bugs aren't repeated here. I called the released C library from throwaway programs. Unless it says otherwise, a case has a curve of 40 microvolts a degree, the default limits, a sample a second and no noise. The kilns and their controls are those of kiln.tests.

**Nothing was wrong with:**
- 2,100 good firings with random climbs, drops and holds, from half to full power, with default or fitted limits. Nor with pauses of up to 19 minutes near the peak, converters with steps of up to 4 degrees, or samples a minute apart.
- README.md's table of climbs and power cycles, in 300 tries of each row and of full power.
- 600 firings by a pair in which one probe slipped, stuck, shorted, was reversed, came loose or floated, while the other had glitches. All finished, at most 3 degrees too hot.
- A Type K curve from -270 to 1,372 C (0.06 degrees at worst), a null list of pieces, one curve for both probes, and the pair's example under C99 and the sanitizers.

### Bugs, worst first
**1. A probe that's shorted from the start goes unreported all day, if the elements switch faster than the samples come and the terminals are warming.**
- Input: every sample has 0 nanovolts and `wants_full_heat`, and none has `elements_on`. The terminals start at 20 C and warm by 4 degrees an hour.
- Right answer: `stalled` in about 22 minutes, as it is with steady terminals. Rule 2 of NOTES.md covers a probe that's shorted from the start at any power limit from half to full, and README.md says that with such elements it's reported while full heat is wanted. The miss that they name takes 25 degrees of warming within a wait.
- What it did: gave a temperature for all of 12 hours. The studio kiln at 95% power, firing to 1,060 C with the terminals of kiln.tests, was stopped after 648 minutes at **1,304 C**, against 130 with steady terminals.
- This is akin to bug 1 above, but the probe reads room temperature throughout, so try both after a fix.

**2. A slow start leaves a stuck reading with a two-hour wait, 800 quick degrees later.**
- Input: the reading climbs from 70 to 100 C at 5 degrees an hour, with `wants_full_heat`, and `elements_on` in 1 sample of 20. It then follows a ramp of 100 degrees an hour to 900 C, with `elements_on` in 15 of 20 and full heat not wanted. There it sticks, with both set. The terminals stay at 20 C.
- Right answer: `stalled` in about 22 minutes, as it is without the slow start. README.md allows a longer wait after a power limit is raised, but NOTES.md says that it "fades within 22 quick degrees".
- What it did: `stalled` after 122 minutes.
- In a firing to 1,060 C, I warmed the studio kiln to 100 C at 5% power under proportional control, held it for 30 minutes, and then lifted the limit for that ramp. It was stopped at **1,155 C**, against 956 with no limit at first. With half power up to 820 C, a ramp of 60 degrees an hour and a reading that stuck at 1,000, it was 1,083 against 1,047. Under the thermostat, the wait did fade.

**3. The example firmware begins its hold on a lone spike, and cuts it short.**
- Input: hosts/c/firing.c as it is, run with `spikes` after `srand(27)`, which I called from a second file.
- Right answer: 72 minutes at heat, as without spikes. The example is to hold for an hour, and test/hosts.sh asks for at least 60 minutes. README.md says not to move the schedule on for one spike, and to start your own firmware from this file.
- What it did: "Finished with the kiln at 1240 C, after 49 minutes at heat." Of the seeds from 1 to 200, 56 gave under an hour. So did a single reading of 1,300 C with the kiln at 1,232, which gave 52 minutes.

**4. With a clock that ticks more slowly than the samples come, a good hold can be `too_cool`, and a shorted probe can go unreported.**
- Input: ten samples a second, with `time_ms` in whole seconds, which README.md allows. The elements cycle once a second, and full heat isn't wanted. In the hold, the reading is a steady 200 C, and `elements_on` is set in the first two samples of each second. For the short, it's a steady 20 C, and `elements_on` is set in all but the first.
- Right answer: the hold goes on, by rule 3, and the short is reported within the hour, by rule 2 and README.md's table for part power. With exact times, the same samples give no fault in 8 hours, and a fault at 44 minutes.
- What it did: ended the hold as `too_cool` after 49 minutes, and gave the short a temperature for all of 12 hours.

### Gaps for the owner to decide
| Case | Named? | Result |
|-|-|-|
| A probe that breaks to a hot voltage that's still on the curve, as when its converter saturates | Only for a pair. NOTES.md says that hot readings are believed. | No fault in a day, with the elements off. When its probe broke to 53 mV at 900 C, hosts/c/firing.c said "Finished", after no time at heat. |
| Stuck 0.2 degrees under the setpoint in a four-hour hold at 1,060 C, under proportional control that sets `wants_full_heat` | Yes | It can overfire as well as underfire: no fault, and 1,173 in the studio kiln or 1,259 in the small one. At 0.4 under, they're reported at 1,185 and 1,310. |
| Stuck at 900 C in the studio kiln, with 4 or 8 degrees of noise that doesn't wander | Only if it wanders | Reported at up to 1,009 or 1,021, in 20 tries each |
| The clock jumps forward by 30 minutes, on a full-power climb at 200 C | No | A good firing ends as `too_cool`. A jump of 20 minutes is harmless. |
| A thousand samples a second, on a climb of 5 degrees an hour | Only as outside the proof | A good climb is `stalled` at 22 minutes. At a hundred a second it isn't. |
