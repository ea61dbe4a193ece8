# Notes

## Open questions
None.

## Rules that must always hold
1. A temperature is within a degree of the exact curve plus that probe's offset, even where two pieces meet. With an offset of 0, every answer is as if none had ever been set.
2. If my probe breaks or slips out, I'm told before the kiln overfires my pots. If it's left out or shorted from the start, that goes for any power limit from half to full. An opened vent, sagging mains or a warm board mustn't end a firing, within the dips and rates that README.md gives. So the library assumes no more of a healthy kiln than it says there, and that leaves three limits with the defaults:
   - A slow, partial slip under a power limit can be missed, since a healthy kiln could give its readings. Setting `fastest_cooling` catches more of them, and `wants_full_heat` those that stop the reading's climb.
   - So can a small slip at any power, whose reading dips and climbs back as it would after a sag.
   - In a small, fast kiln at part power, a dead probe that keeps warming by 25 degrees within each wait can be reported too late, unless `slowest_climb` fits the kiln.
3. Noise, a long hold at any heat, a controlled cooling or the slow climb near peak heat never ends a good firing, with or without a power limit, and whether or not my firmware says when it wants full heat. That's within README.md's limits, and a warm board only ends a climb that's at about its terminals' rate.
4. Once the probe has been reported, it stays reported until I start again.
5. Nothing that the firmware passes in can crash or hang the controller.
6. If my reading sticks while the firmware wants full heat, it's `stalled` as soon as it would be at full power, however the elements cycle. What's `too_cool` goes by `elements_on` alone, so at full power that can come sooner.
7. A stopped clock always ends in a fault.
8. If the voltage sticks at full power, or while I want full heat, I'm told about as soon as with steady terminals, however they drift.

Those go for a pair of probes too. There I'm told of one bad probe by its own reading or by `low`, and the pair is a fault once no probe is left to go by. A pair also keeps these, in which each probe's temperature includes its offset:

9. Whatever one probe says, the pair never gives a temperature that's cooler than the other's own, and never goes by a low probe alone.
10. As long as one probe gives a temperature and isn't low, and the pair has had no fault, I get a temperature. So losing one probe doesn't cost me the firing.
11. Two good probes that stay within `most_apart` of each other are never marked low, and never end a firing that either would have finished alone.
12. A probe's own reading is exactly what it would get alone from the same samples and offsets, even after the pair's fault.
13. A low probe stays low, and the pair's fault stays the same, until I start again.

## Other rules
- A temperature is that sample's own, and isn't smoothed. A hot spike that's on the curve is passed on.
- A reading between one and two margins too cool is passed on, and counts toward a fault. A cooler one is `doubtful`.
- A sample counts for at most 4 seconds, so the 20 seconds of evidence take at least five samples.
- A good sample undoes half as much as a bad one adds, so a contact that spoils more than a third of the samples is reported. Samples that are off the curve or cooler than the kiln can be add up, and the fault has the last one's reason.
- A new probe takes 20 seconds to learn the kiln's temperature, and 90 before it begins to time a stall.
- Spikes in under a third of the samples don't keep the probe from learning the kiln's temperature, even if the first sample is one. Cool ones are then judged like any cool reading. But 20 seconds of hot readings are believed, and honest ones after them can be `too_cool`.
- A kiln that can get no hotter at full power, or while full heat is wanted, is `stalled`. With the default limits, a climb at full power needs about 3 degrees an hour, or 5 with a degree of noise, unless the kiln slowed gradually. Then it needs a degree in two hours at the least.
- A rest of the elements starts the wait for a stall again, unless full heat is wanted in that sample. Nor does it if it directly follows a glitch, shows in at most two samples, and the wait is already a minute old. A glitch is a sample that counts against the probe, or is over a margin and 5 degrees hotter than the recent average.
- The voltage has its own wait, which rests start again in the same way. It begins after 90 seconds of heating, and is as long as the reading's is then. The voltage has moved once its average has been half a degree's worth away for two minutes, less half of the time between, and it isn't reported while it's away.
- The time that a reading takes to climb back from a dip, once it has outlasted a wait, earns no longer wait.
- A kiln that has been slow at full power, or while full heat was wanted, may wait about as long as its last 12 degrees took, not counting the very last. That fades within 22 quick degrees beyond where it was slow. Degrees gained between rests that start the wait again count as quick, however long they take. The longer wait is forgotten once the kiln has cooled by 15.
- A steady reading that's too cool for part power is passed on until its fault. Its 20 seconds of evidence are weighed apart from other bad samples.
- The count at part power starts again after 20 seconds of readings that are a margin away, up or down. A second count begins once a reading is half a margin warmer than the first count's, and either can report. One sample stands for at most a minute of heating.
- Opening a hot kiln's lid can be reported as `too_cool`. Raise `fastest_cooling` for a firing that does so.
- Samples that share a time add no evidence against the probe. A step forward of 2^31 ms (25 days) or more is taken as a step back.
- A voltage in the gap where a seam steps up is read as the seam's temperature.
- If several of a pair's values are out of range, the refusal names the first, and `most_apart` comes after the limits.
- A low probe's count goes by the time since the very last sample, even if that one didn't give two temperatures. The first sample adds nothing, and half of an odd millisecond isn't rounded.
- A probe's offset changes only its temperatures, since its own faults go by its uncorrected readings. It's doubtful or reported in the same samples, and for the same reasons, whatever its offsets have been.
- Setting an offset clears nothing: not a fault, `low`, or the evidence toward either. It's accepted even after a fault.
