# Notes

## Rules that must always hold
Rules 2 to 4 hold within the limits that README.md names, and that its DETAILS.md gives in full. The library assumes no more of a healthy kiln than they say.

1. A temperature is within a degree of the exact curve plus that probe's offset, even where two pieces meet.
2. If my probe breaks or slips out, I'm told before the kiln overfires my pots. If it's left out or shorted from the start, that goes for any power limit from half to full.
3. If my reading or its voltage sticks, at full power or while my firmware wants full heat, it's `stalled` as soon as it would be at full power, however the elements cycle. That's about as soon as with steady terminals, however they drift.
4. A good firing is never ended by noise, a long hold at any heat, a controlled cooling, the slow climb near peak heat, an opened vent or sagging mains. That's so with or without a power limit, and whether or not my firmware says when it wants full heat. A warm board only ends a climb that's at about its terminals' rate.
5. A fault stays the same, and a low probe stays low, until I start again.
6. A stopped clock always ends in a fault.
7. Nothing that the firmware passes in can crash or hang the controller.

Those go for a pair of probes too. There I'm told of one bad probe by its own reading or by `low`, and the pair is a fault once no probe is left to go by. A pair also keeps these, in which each probe's temperature includes its offset:

8. Whatever one probe says, the pair never gives a temperature that's cooler than the other's own, and never goes by a low probe alone.
9. As long as one probe gives a temperature and isn't low, and the pair has had no fault, I get a temperature. So losing one probe doesn't cost me the firing.
10. Two good probes that stay within `most_apart` of each other are never marked low, and never end a firing that either would have finished alone.
11. A probe's own reading is exactly what it would get alone from the same samples and offsets, even after the pair's fault.

## Other rules
**Readings and evidence**
- A temperature is that sample's own, and isn't smoothed. A voltage in the gap where a seam steps up is read as the seam's temperature.
- A reading between one and two margins too cool is passed on, and counts toward a fault. A cooler one is `doubtful`.
- A sample counts for at most 4 seconds, so the 20 seconds of evidence take at least five samples. Samples that share a time add none.
- A good sample undoes half as much as a bad one adds, so a contact that spoils more than a third of the samples is reported. Samples that are off the curve or cooler than the kiln can be add up, and the fault has the last one's reason.
- A new probe takes 20 seconds to learn the kiln's temperature. Spikes in under a third of the samples don't keep it from that, even if the first sample is one. Cool ones are then judged like any cool reading. But 20 seconds of hot readings are believed, and honest ones after them can be `too_cool`.

**Stalls**
- A new probe takes 90 seconds before it begins to time a stall.
- With the default limits and no noise, a climb at full power needs about 3 degrees an hour. If the kiln slowed gradually, it needs a degree in two hours at the least.
- A rest doesn't start the wait for a stall again if it directly follows a glitch, shows in at most two samples, and the wait is already a minute old. A glitch is a sample that counts against the probe, or is over a margin and 5 degrees hotter than the recent average.
- The voltage has its own wait, which rests start again in the same way. It begins after 90 seconds of heating, and is as long as the reading's is then. The voltage has moved once its average has been half a degree's worth away for two minutes, less half of the time between, and it isn't reported while it's away.
- A kiln that has been slow at full power, or while full heat was wanted, may wait about as long as its last 12 degrees took, not counting the very last. Degrees gained between rests that start the wait again count as quick, however long they take, and so does a climb back from a dip that has outlasted a wait. The longer wait is forgotten once the kiln has cooled by 15 degrees.

**At part power**
- A steady reading that's too cool for part power is passed on until its fault. Its 20 seconds of evidence are weighed apart from other bad samples.
- A stretch of heating starts again after 20 seconds of readings that are a margin away, up or down. A second one begins once a reading is half a margin warmer than the first one's, and either can report. One sample stands for at most a minute of heating.

**A pair**
- If several of its values are out of range, the refusal names the first, and `most_apart` comes after the limits.
- A low probe's count goes by the time since the very last sample, even if that one didn't give two temperatures. The first sample adds nothing, and half of an odd millisecond isn't rounded.
