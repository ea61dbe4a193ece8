# The finer points
This page has the exact rules behind [README.md](README.md), and how to fit them to your kiln. Read README.md first. It says what can be missed, what's proved and what's only tested.

## Stalls and part power
### When full heat is wanted
While a sample's `wants_full_heat` is true, the wait for a stall runs by the clock, and no rest starts it again. So a stuck reading is `stalled` as soon as it would be at full power, and so is a kiln that can get no hotter at its power limit. What's `too_cool` still goes by `elements_on`. Firmware that leaves the field false loses only this.

The kiln has to gain a degree in each wait, from the top of one power cycle to the top of a later one. With the default limits and a degree of noise:

| Power cycle | The kiln swings in each by | The climb should be at least |
|-|-|-|
| Up to a minute | Up to 3 degrees | 5 degrees an hour, as at full power |
| Up to 10 minutes | Up to 8 degrees | 6 degrees an hour |
| Up to 10 minutes | Up to 35 degrees | 30 degrees an hour |

For a slower climb or a longer cycle, raise `stall_minutes`, and keep it at twice the cycle or more. A cycle that's longer than `stall_minutes` can stall even a fast climb.

### Dips and brief disturbances
Sagging mains or an opened vent can cool a kiln near peak heat, and a burst of hot readings leaves a false peak for it to pass. **The rule:** if the wait for a stall runs out with the reading a degree above its lowest point in that wait, it gets another. It's `stalled` as soon as it falls back to within a degree of that point. That goes on until it has passed its old peak by a degree. So a reading that stays down or keeps falling is reported after one wait, and one that swings up and down usually when it next falls. All of this goes by an average over about 90 seconds.

**The dips that it allows,** with the default limits, if the reading then keeps climbing as fast as any climb has to:
- The reading falls by less than `margin`, for up to 15 minutes, and has regained two degrees within 18 minutes of the last degree that it gained.
- The mains sag by 10%, or a vent adds a quarter to the losses, for up to 15 minutes. That's for the tests' studio kiln, which climbs at only 40 degrees an hour near its peak.
- Readings are up to 24 degrees too hot or too cool for up to a minute, on a climb of 6 degrees an hour or more.

A longer or deeper dip ends the firing, and so can a second one before the first is made up. Raise `stall_minutes` for a longer one. A kiln that has gained over 40 degrees in about the last 10 minutes gets no second wait, since a sag can't cool one that's so fast, and its probe is more likely slipping.

### A voltage that stands still
A dead probe's reading climbs as its terminals warm, so the voltage is watched too. **The rule:** it's `stalled` if the voltage's average stays within half a degree's worth of where it was, through a whole wait. A fall counts as much as a rise, and a burst of interference that's over in half a minute doesn't count. So a frozen or shorted probe is usually reported in 20 to 30 minutes, however the terminals drift.

**Its limit:** a good kiln that climbs at its terminals' rate gives the same samples. With the default wait, **the two rates have to differ by 2 degrees an hour,** either way. A longer wait needs less in proportion, so raise `stall_minutes` if your board warms about as fast as your slowest climb. On a curve that's twice as steep in the kiln as at the terminals, as platinum's is, halve the terminals' rate.

### At part power
**The rule:** a reading is `too_cool` if it stays within 25 degrees (`margin`) of where it was, through heating that would warm the slowest kiln by twice that. Heating only counts while it's ample, which means that on average that kiln would climb at a third of `slowest_climb` or more. Rests in the cycle don't start that stretch of heating again.

**It assumes** that, given ample heat, a healthy kiln gains those 50 degrees when the slowest kiln would. At a share of the power, the slowest kiln climbs at that share of `slowest_climb` from cold, tapering to nothing at that share of `slow_from`. At half power, that's 40 degrees an hour, tapering to nothing at 500 C. A kiln that needs half power to hold 95 C with its lid open does worse, so lower `slow_from` for such a firing.

**Where it stops,** with the default limits, if full heat is never wanted:

| Samples with `elements_on` | A steady 20 C is reported within | A steady reading is reported, within two hours, up to |
|-|-|-|
| 95% | 30 minutes | 590 C |
| 75% | 56 minutes | 390 C |
| 50% | 85 minutes | 140 C |
| 45% | 95 minutes | 90 C |
| 40% | 110 minutes | 40 C |
| 35% or fewer | Never | |

- **A reading that sticks partway through can take up to two hours more,** if a stretch that began at a nearby temperature has to run out first.
- **A hotter reading is taken for a hold,** however long it lasts. The line is at `(share - 1/3) * slow_from - margin`, so a lower `slow_from` or a wider `margin` lowers it. Keep it above your terminals' temperature, which is what a shorted probe reads.
- **Only the samples' word counts as heat.** Elements that switch between samples lose a sample in each cycle, so half power shows as 9 in 20, or 4 in 10. That's why the rule reaches a little below half. At half power, use a cycle of 20 samples or more, or 10 if the terminals are under 40 C.
- **Elements that switch faster than the samples come** are never seen to be on. A probe that's left out, shorted from the start or stuck is then only reported while full heat is wanted.

## A pair's reading
A pair's reading is the first of these that applies:

| If | The pair's reading is |
|-|-|
| It has been a fault | That same fault |
| Both probes are faults | The fault of the one that was reported later, or the first's on a tie |
| One is a fault, and the other is low | The fault `probes_disagree` |
| Both give a temperature | The hotter, low or not |
| One gives a temperature, and isn't low | That temperature |
| Anything else | `doubtful`, with the reason of the first probe that's doubtful |

**A low probe.** Each probe has a count, which only moves in samples where both give a temperature. If the probe is more than `most_apart` cooler than the other, the time since the sample before is added, up to 4 seconds. Otherwise half of that is taken off, down to zero. Once the count reaches five minutes, the probe is `low` until you start again. Both can be low. By itself that's only a warning.

### Choosing `most_apart`
It's in tenths of a degree, from 1 to 20,000. **Log both probes' own readings through a good firing, and take their widest steady gap with half as much again.** The gap is usually widest at peak heat, or in a fast climb or cooling if one sheath is thicker. Lone spikes don't matter, since a probe has to be too cool in over a third of the samples. Until you have a log, 300 (30 C) suits probes that are within 1.5% of each other, which is 18 degrees at 1,222 C.
- **Too small,** and a good probe is marked low. You then lose the firing if the other breaks.
- **Too large,** and a bad one is marked late or never. If the good one is then lost, the pots can overfire by `most_apart` or more. At 300, a probe that gets 90% of the heat is low five minutes after the kiln passes 320 C, and one that gets 98% isn't low in a firing to 1,300.

## Offsets
### Choosing an offset from a witness cone
**A probe that reads too hot needs a negative offset,** and leaves the cones underfired. One that reads too cool overfires them, and needs a positive offset.
1. Fire witness cones near the probe, with a steady last climb and no hold, since a hold bends them further. Note the probe's temperature at the peak. In a pair, note each probe's own, and not the pair's.
2. Find the cone that has just bent, and look up its temperature in the maker's chart, for your rate of climb.
3. Take the probe's temperature from the cone's, in tenths. If the cone says 1,204 C and the probe said 1,222, that's 12040 - 12220 = **-180**.
4. Add any offset that the probe had in that firing, since the new one replaces it. If it had -50, set -230.

A probe that needs more than 50 degrees should be replaced, or checked to see that it's all the way in.

### What an offset does and doesn't change
- **A probe's own faults go by what it reads before its offset.** So a new offset isn't taken for a fall or a climb, and can't hide a dead probe. The same voltages are off the curve. The limits, and the temperatures under [Act on the answer](README.md#act-on-the-answer), are for those uncorrected readings.
- **A pair goes by the corrected temperatures,** both for which is hotter and for which is `low`. An offset is the same at any heat, but probes that differ at the peak may agree when cold. So keep `most_apart` well above the difference between the two offsets, or one can be low five minutes into the firing.
- **It clears nothing.** A probe that's low or reported stays so until you start again.
- **A wrong offset is believed.** One that's too low overfires the pots by that much, unless a pair's other probe is right.
