# Kiln probe reader
This library is for kiln firmware in C. It turns a thermocouple's voltages into temperatures, and tells you when the probe can no longer be trusted, so that you can stop a firing before the pots overfire. Your firmware keeps the relays and the schedule.

It uses no heap and no floating point, and needs only `memmove` and `memset`. Nothing has to be freed. A probe takes under 2.5 KB, and a pair under 5 KB. Stet, the language that it's written in, builds for 64-bit processors only.

The next two sections are all that a first firing needs. Before you leave a kiln to it, read [what it can miss](#what-it-can-miss). [What's proved](#whats-proved) and [what's only tested](#whats-only-tested) come last, and the finer points are in [DETAILS.md](DETAILS.md).

## Try it
There are three calls. Make a curve at startup, make a probe for each firing, and pass it a sample about once a second. Save this as example.c, in this folder:
```c
#include "kilnprobe.h"
#include <stdio.h>

int main(void) {
  // An invented probe, which gives 40 microvolts a degree from -50 to 1,400 C.
  kilnprobe_Piece piece = {.from = -500, .to = 14000, .coefficients = {{0, 80000000}}};
  kilnprobe_CurveOrBadCurve curve = kilnprobe_Curve_new((kilnprobe_PieceSlice){&piece, 1});
  if (curve.kind != kilnprobe_CurveOrBadCurve_ok) return 1;

  kilnprobe_Limits limits = kilnprobe_default_limits();
  kilnprobe_ProbeOrBadLimit probe = kilnprobe_Probe_new(&curve.ok, &limits);
  if (probe.kind != kilnprobe_ProbeOrBadLimit_ok) return 1;

  for (unsigned second = 0;; second++) {
    kilnprobe_Sample sample = {
      .time_ms = second * 1000,
      .nanovolts = second < 2 ? 40000000 : 200000000,  // The probe breaks after two samples.
      .terminals = 200,                                // 20 C
      .elements_on = true,
      .wants_full_heat = true,
    };
    kilnprobe_Reading reading = kilnprobe_Probe_read(&probe.ok, &sample);
    if (reading.kind == kilnprobe_Reading_temperature) {
      printf("Second %u: %.1f C\n", second, reading.temperature / 10.0);
    } else if (reading.kind == kilnprobe_Reading_fault) {
      printf("Second %u: the probe has failed, so turn the elements off.\n", second);
      return 0;
    }
  }
}
```
Then build the library, and run the example:
```sh
stet release --lib c kilnprobe.stet --freestanding -o dist/c
cc -O2 -Idist/c example.c dist/c/kilnprobe_rt.c dist/c/libkilnprobe.a -o dist/example
dist/example
```
It prints this. The samples in between are `doubtful`, since a fault takes 20 seconds of evidence.
```text
Second 0: 1020.0 C
Second 1: 1020.0 C
Second 21: the probe has failed, so turn the elements off.
```
Start your own firmware from [hosts/c/firing.c](hosts/c/firing.c), or for two probes from [hosts/c/pair.c](hosts/c/pair.c). Each is a whole controller, which fires a simulated kiln. The header, dist/c/kilnprobe.h, describes every type and call.
```sh
cc -O2 -Idist/c hosts/c/firing.c dist/c/kilnprobe_rt.c dist/c/libkilnprobe.a -o dist/firing
dist/firing        # A good firing
dist/firing slip   # The probe slips out at 1,100 C, and the firing is stopped. Try "break" and "spikes".
dist/firing stick  # The reading sticks at 900 C under a power limit, and the firing is stopped

cc -O2 -Idist/c hosts/c/pair.c dist/c/kilnprobe_rt.c dist/c/libkilnprobe.a -o dist/pair
dist/pair break    # One of two probes breaks, and the firing finishes. Try "partial" and "both".
```

## Your first firing
Temperatures are in tenths of a degree Celsius, voltages in nanovolts, and times in milliseconds.

### Give it your curve
The curve gives the voltage at each temperature, as published tables do, in up to 16 pieces of degree 10 or less. If a table gives `c[k]` in millivolts per degree to the k, pass `c[k] * 1e6 * 2000^k`, rounded. Type K's exponential term has to be fitted into the pieces. The curve should cover the coldest workshop as well as the hottest firing. One that's flat or falls is refused, and so is a seam that steps down by 0.8 degrees of either piece, or up by about a degree.

### Set your kiln's limits
The library works out the coolest that the kiln can be from its earlier readings, what the elements have done since, and these limits. `kilnprobe_default_limits` suits most electric kilns, but is loose. **Set them from your own kiln,** with some room for a full load and worn elements.

| Limit | Default | Meaning |
|-|-|-|
| `slowest_climb` | 80 | Degrees an hour at full power, from cold |
| `slow_from` | 10000 (1,000 C) | Where that climb may have tapered to nothing |
| `fastest_cooling` | 2000 | Degrees an hour with the elements off, at 1,000 C |
| `margin` | 250 (25 C) | The allowance for noise and lag |
| `stall_minutes` | 20 | Shorten it for a small, fast kiln, which can gain 50 degrees or more in that time |

### Fill in each sample
`time_ms` comes from a 32-bit clock that may wrap. Up to 100 samples in a row may have the same time, and any step forward starts that count again. `terminals` is the temperature at the board's terminals. `elements_on` has to be false if the elements have been off at all since the sample before, or a hold can look like a stall.

The field `wants_full_heat` keeps a stuck reading from looking like a hold.
- **Set it** if, ever since the sample before, the firmware has been short of its setpoint and asking for all the heat that it's allowed. Keep it set through the rests of a power limit, and through any rest for a doubtful sample or a lone spike.
- **Clear it** if the firmware reached its setpoint or asked for less at any time since then, as it does in a hold, on a ramp that the kiln keeps up with, and while cooling. Clear it too while heating is paused, as for a delayed start or an open lid. It takes a sample with both this and `elements_on` false to start the wait again.
- **Have it and the elements go by the same temperature,** such as the cooler of the last two, as hosts/c/firing.c does. Then a lone spike doesn't clear it. If the elements rest on peaks of noise that leave it set, a hold can be `stalled`.

### Act on the answer
`kilnprobe_Probe_read` gives one of three results:

| Result | What to do |
|-|-|
| `temperature` | Use it. It may still be a spike, so don't move the schedule on for just one. |
| `doubtful`, with a reason | It may only be a glitch. Go by the last temperature. |
| `fault`, with a reason | Turn the elements off. That probe gives the same fault from now on. |

A reason is one of these:

| Reason | Evidence | Likely cause |
|-|-|-|
| `above_curve`, `below_curve` | 20 seconds of voltages that are off the curve | A broken or reversed probe |
| `bad_terminals` | The same for the terminals' temperature | The board's own sensor |
| `too_cool` | 20 seconds of readings more than `margin` below the coolest that the kiln can be, or of a steady reading that [should have climbed](DETAILS.md#at-part-power) | A probe that has slipped out, shorted, broken or stuck, or dead elements |
| `stalled` | `stall_minutes` at full power or with full heat wanted, without the reading gaining a degree, or without [the voltage moving](DETAILS.md#a-voltage-that-stands-still). That wait is up to two hours if the kiln was already slow, and a reading that's [climbing back from a dip](DETAILS.md#dips-and-brief-disturbances) gets more. | A stuck reading or voltage, or a kiln that can get no hotter at the power that it's allowed |
| `clock_went_back` | One sample that's older than the last | The firmware |
| `clock_stopped` | 101 samples in a row with the same time, whatever their voltages | A stopped clock, or `time_ms` isn't set |
| `probes_disagree` | Only for [a pair](#two-probes): one probe has been reported, and the other is low | Two bad probes, one that read too hot and then failed, or too small a `most_apart` |

## What it can miss
One probe can't show that a reading is false while it still behaves like a healthy kiln, so **keep an independent cutoff as well.** Even with `wants_full_heat`, these can be missed or reported too late.

**Wrong readings**
- A terminals' sensor that's wrong but on the curve is believed. So is a probe that breaks to a hot voltage on the curve.
- A probe can be missed if it's only partly out from early in the firing, or creeps out so slowly that the controller keeps up. Limits that fit the kiln catch more of these.
- A gradual, partial slip can be missed even at full power. Fading to 90% of the heat, with a time constant of 30 minutes, took a firing for 1,060 C to 1,175.
- A slip under a power limit can be missed while its reading keeps climbing. If the reading stops, `wants_full_heat` has it reported after a wait.
- A small slip can be missed at any power, if its reading dips and climbs back as it would after a sag.
- At part power, a probe that's shorted or left out puts off its report each time that it warms by 25 degrees. A shorted one warms with its terminals, which only matters if full heat isn't wanted. If the probe gets a tenth of the kiln's heat, a small, fast kiln can reach 1,000 C, unless `slowest_climb` fits it.

**Stuck readings**
- A reading that sticks at the setpoint in a hold is missed while the elements go on cycling. One that sticks just under the setpoint can overfire the pots (1,207 C for 1,060). One that sticks lower is missed too, if noise or runs of spikes keep clearing `wants_full_heat`.
- A small, fast kiln can gain over 100 degrees in the default wait for a stall. Any kiln that has been slow is given a longer wait, which takes up to 22 quick degrees to fade, even if its power limit is raised.
- Noise that wanders starts the wait again with each degree that it gains, so a degree of it can put off the report for an hour or more. A voltage that wanders like that isn't standing still, so it can be missed for as long as the terminals warm by 3 degrees an hour or more. Over 2 degrees of ordinary noise can then put the report off for an hour or more too.

**Bad samples**
- Any bad probe can be missed if the firmware's clock runs far too slowly, since every wait goes by it.
- A slip or a stuck reading can be missed if spikes that are on the curve have spoiled a third of the samples or more, ever since the start.

**Without `wants_full_heat`, it can also miss these**
- It can miss a slow or partial slip while the elements cycle, as they always do under a power limit. Each rest lets the kiln cool at `fastest_cooling`, so with the defaults and the elements on for 15 seconds in 20, a reading of 900 C may fall by over 500 degrees an hour. A probe that slips there to 80% of the heat, with a time constant of 10 minutes, is never reported, and a firing to 1,060 C can overshoot by 100 degrees or more. Nor is one that slips to half of the heat with a time constant of an hour. **If you limit the power, set `fastest_cooling` from your own kiln.** That catches the first of these in every simulated kiln, though smaller and slower slips can still pass.
- It can miss a reading that sticks up to 30 degrees below the setpoint (the margin and 5), if noise or spikes of that size keep reaching it.
- It can miss a stuck reading if the firmware rests for glitches or hot spikes, and those come more than once a minute or the rests show in three samples or more.
- If the firmware never gives full power, a stuck reading is taken for a hold unless it's [too cool for that power](DETAILS.md#at-part-power). That means over 590 C at 95%, over 140 C at half power, and any reading at 35% or less. A cooler one can take one or two hours, or two more if it sticks partway through. That's too long for a small, fast kiln unless `slowest_climb` fits it.
- It misses any dead or stuck probe if the elements switch faster than the samples come.
- A clock that ticks more slowly than the samples come spoils the rule for part power. At ten samples a tick, with a one-second power cycle, a short was missed.

## What can end a good firing
These go for one probe and for a pair, with the default limits.
- A climb can be `stalled` if it's slower than about 5 degrees an hour with a degree of noise. [A long power cycle](DETAILS.md#when-full-heat-is-wanted) needs a faster one, and a cycle that's longer than `stall_minutes` can stall any climb.
- A climb can be `stalled` if it's within 2 degrees an hour of [its terminals' rate](DETAILS.md#a-voltage-that-stands-still).
- [A dip](DETAILS.md#dips-and-brief-disturbances) can end a firing if it's deeper than `margin`, falls for over 15 minutes, is slow to climb back, or comes before the last one is made up.
- Opening a hot kiln's lid can be `too_cool`. Raise `fastest_cooling` for a firing that does so.
- A good climb can be ended by a clock that jumps forward 30 minutes, by a thousand samples a second, or by two degrees of noise that wanders. It can also look stalled if spikes on the curve have always spoiled a third of the samples or more.
- A clock that ticks more slowly than the samples come can end a hold, since it spoils the rule for part power. At ten samples a tick, with a one-second power cycle, a good hold was `too_cool`.

## Two probes
Two probes side by side can show that one is only partly in the kiln, and can finish a firing after one breaks.
1. For each firing, pass a curve for each probe, the limits and `most_apart` to `kilnprobe_Pair_new`. The curves may differ. A refusal names the value that's out of range.
2. About once a second, pass a sample to `kilnprobe_Pair_read`. It has one time, `elements_on` and `wants_full_heat`, and each probe's voltage and terminals.
3. Treat the answer's `reading` as you would a single probe's. **Go by the pair's temperature for the elements and for `wants_full_heat`,** and never by one probe's.
4. Show `first` and `second` on the display. Each has the `reading` that the probe would get alone, and whether it's `low`. One that's a fault or low needs attention, even if the firing finishes.

A probe is `low` once it has been more than `most_apart` cooler than the other for five minutes. The pair goes by the hotter probe, and never by a low one alone. Until you've [measured your own](DETAILS.md#choosing-most_apart), use 300 (30 C) for `most_apart`. DETAILS.md has [the exact rules](DETAILS.md#a-pairs-reading).

### What a pair can miss
**Two probes can't show which is right, so one that reads too hot is believed.** That includes one that breaks to a hot voltage on the curve, or whose terminals' sensor reads too warm. Unless it's [corrected](#correcting-a-probe), it can underfire the pots or hold up a cooling, and have the good one marked low. A reading that sticks in a hold or a cooling does that once the kiln is cooler than it. The schedule then waits while the kiln cools with its elements off. If the hot probe is reported after the good one is low, the firing ends with `probes_disagree`. So check both probes when one is low.

While one probe is good and hasn't been reported, none of [a single probe's misses](#what-it-can-miss) in the other can overfire the pots, since the pair goes by the hotter. Keep the independent cutoff for these cases:
- Once one probe has been reported, all of those misses apply to the one that's left. It's no longer compared with anything, so if it's partly out and wasn't yet low, it's trusted.
- They all apply if both probes go wrong, as when their holder is partly out, or they share a converter that sticks. Neither is low if they stay within `most_apart`. The pair's fault waits for the later of the two to be reported, unless that one is low.
- A pair is no help with what the two share. That may be a clock that runs far too slowly or ticks more slowly than the samples come, or a terminals' temperature that's wrong for both but still on the curve.
- If both readings stick, and the firmware rests for lone spikes, each probe's spikes start the other's wait for a stall again. Keeping `wants_full_heat` set through a lone spike, as hosts/c/pair.c does, prevents that.

## Correcting a probe
Probes drift with age, so each has an **offset** that's added to every temperature it gives, even past an end of the curve. It's in tenths of a degree, from -500 to 500. Set it with `kilnprobe_Probe_set_offset`, or in a pair with `kilnprobe_Pair_set_first_offset` and `kilnprobe_Pair_set_second_offset`:
```c
// The second probe reads 20 degrees too hot.
if (!kilnprobe_Pair_set_second_offset(pair, -200)) puts("That offset is out of range.");
```
You can set it at any time. It applies from the next sample, and replaces the one before. If it's out of range, the call returns false and changes nothing. A new probe or pair starts at 0, so set it again for each firing. It doesn't correct the terminals' temperature, or change `kilnprobe_Curve_temperature`.

A wrong offset is believed. DETAILS.md says [how to choose one](DETAILS.md#choosing-an-offset-from-a-witness-cone), and [what it changes](DETAILS.md#what-an-offset-does-and-doesnt-change).

## What's proved
The proofs are about the numbers that the firmware passes in. None says how hot the kiln has got by the time of a fault, so that pots are safe is [only tested](#whats-only-tested).

**For any input:**
- Every temperature is within a degree of the exact curve plus the probe's offset, seams included. That's for the voltage and terminals' temperature that you give, so an error in either is passed on. The exact curve is your polynomials with no rounding, taken at every tenth of a degree and on both sides of each seam.
- A good curve is accepted. That's one whose pieces are in range and joined, which gains over 66 nanovolts across any 0.8 degrees or more, and which doesn't jump up at a seam. (The tenth that ends at a seam has to gain at least 44 nanovolts less than the degree before it.)
- With the terminals on the curve, `kilnprobe_Curve_temperature` converts every voltage between those at the curve's two ends, and none more than 44 nanovolts beyond them.
- Limits are accepted just when each is from 1 to 20,000, and are kept as given.
- An offset is accepted just when it's from -500 to 500, alone or in a pair, and one that's refused changes nothing.
- An offset only moves temperatures. The last one that was accepted is added to each, and every other answer is as it would be with none ([laws/offset.stet](laws/offset.stet)).
- Unless there's been a fault already, `clock_went_back` is reported just when the clock steps back, or forward by 2^31 ms or more. `clock_stopped` is reported just at the 101st sample in a row with the same time.
- A fault is the answer to every later sample.
- No call panics or loops forever, whatever numbers it's given.

The rest are laws about runs of samples ([proved.stet](proved.stet) and [laws/](laws)). They're for any limits unless they say otherwise. Those about one probe are for samples at most 4 seconds apart, and for its readings before any offset. **What they ask of the readings has to be true of every sample,** so what happens with spikes and glitches is mostly only tested.

**A bad probe is reported.**
- **A break.** 20 seconds of voltages that are off the curve end in a fault.
- **A sudden fall.** Once the probe has read at least some temperature for 44 seconds, the kiln is taken to be that hot, less what `fastest_cooling` lets it lose in every rest since those seconds began. 20 seconds of readings more than the margin below that end in a fault, and one more than twice the margin below is never given as a temperature. This says nothing of a slip that's slower or smaller.
- **A stuck reading.** One that stays exactly the same at full power is reported within 10 minutes and two waits. If full heat is wanted, it's 14 minutes and two waits, however the elements cycle. A wait is `stall_minutes`, or up to two hours if the library has found the kiln to be slow. So the bound can be over four hours, which is too late for most kilns.
- **A stuck voltage.** One that stays exactly the same, at full power or while full heat is wanted, is reported within 10 minutes and two such waits, whatever the terminals do. One that's dead from the first sample, with that heat on throughout, takes 4 minutes more than `stall_minutes` (or 8 minutes, if that's longer).
- **Wanted heat is as good as full power.** Whatever the readings, if full heat is wanted they're reported no later than they'd be `stalled` at full power. The samples mustn't share a time. The law stops at a sample that counts against the probe in just one of the two cases, as one that's only too cool for full power does.
- **A steady reading [at part power](DETAILS.md#at-part-power).** Readings that are all less than a margin apart are reported within 50 seconds of when the slowest kiln would have gained two margins for good. That kiln is taken at a margin above the hottest of them, and the margin has to take `slowest_climb` at least 20 seconds.
  - The time runs from any sample that gives a temperature, and the heating since then has to have been ample at every moment.
  - The readings have to have been that steady since the probe was new, or else for 116 minutes already. With other limits, that's as long as `slowest_climb` takes to make six margins, and 200 seconds more.
  - On those terms the default limits give the table in DETAILS.md from 40% up, except that at 95% the proof is of 43 minutes and not 30.
- **A probe that's dead from the start.** With the default limits, one that first reads 100 C or less, and stays less than 25 degrees from there, is reported within 101 minutes. The elements have to have been on for at least half of the time so far, at every moment.

**A good firing goes on.**
- **A healthy kiln** gets a temperature for every sample, unless it stalls or the clock stops. Here that's a kiln which:
  - is always read on the curve, to within half the margin.
  - never cools while the elements are on, and climbs as `slowest_climb` and `slow_from` say. So an open lid, or a vent or sagging mains that cool it, isn't covered, and can end a firing.
  - otherwise cools no faster than `fastest_cooling`, taken as a straight line through that rate at 1,000 C and nothing at -50.
  - keeps to the assumption [at part power](DETAILS.md#at-part-power).
- **Such a kiln only stalls** after `stall_minutes` of heating, and time in which full heat is wanted is heating. A rest is sure to start that time again in two cases. One is within a minute's heating of the start, or of the last such rest. The other is once the readings have stayed for 8 minutes within a range of the margin plus 4 degrees (29 by default).
- **So a hold isn't a stall,** from the first such rest, at any heat and for any time. Its readings have to stay in that range, and its heating mustn't last `stall_minutes` at a stretch.
- **Nor is a steady climb,** if it's fast enough for its noise, unless its voltage stands still. With the defaults that's 4 degrees an hour if it's read to the nearest tenth, 10 if it's never more than a degree off, and 82 if it can be 12 degrees off. A power cycle's swing counts as noise.
  - In general, its slowest rate has to gain 1.01 degrees and twice the noise in 90 seconds less than `stall_minutes`. Noise that needs over 190 degrees an hour isn't covered.
  - The climb has to begin with a new wait, and with no earlier reading hotter than its noise allows. So climbing back from a dip or a false peak is only tested.
  - Its samples have to be at least 0.1 seconds apart, and none may count against the probe. None does in a healthy kiln.
- **A voltage doesn't stand still** if it keeps rising, or keeps falling, by 0.51 degrees' worth and twice the noise in 90 seconds less than `stall_minutes`. With steady terminals, that's true of every such climb. With the defaults, the kiln's rate and the terminals' have to differ by 2 degrees an hour if it's read to the nearest tenth, or 9 if it's never more than a degree off.
  - A bend in the curve counts as noise, over the range that the terminals cover.
  - That has to begin with a new probe or a rest that starts the wait again, and the same goes for its samples as for a climb's.

**A pair** ([laws/paired.stet](laws/paired.stet)). These are for any samples, however far apart, and any offsets, whenever they're set.
- It's accepted just when the limits and `most_apart` are each from 1 to 20,000.
- Each probe's own reading is exactly what it would get alone with the same samples and offsets, even after the pair's fault. So the laws above go for each of them. A probe alone never gives `probes_disagree`.
- A probe is low just when its count says so, and the pair's reading is that of [the table](DETAILS.md#a-pairs-reading). A low probe stays low, and a fault is the answer to every later sample.
- The pair's temperature is within a degree of one probe's exact curve plus that probe's offset. It's never cooler than either probe's own, and never from a low probe unless the other gives a temperature too.
- If a probe gives a temperature and isn't low, the pair gives a temperature.
- Until the probes' temperatures are first more than `most_apart` apart, even for one sample, neither is low, and the pair is only a fault if each would be one alone.
- The pair is never `doubtful` for 20 seconds on end, or for 80 if both probes are low. A sample counts for at most 4 of those.
- 101 samples in a row with the same time end in the pair's fault, whatever came before.

## What's only tested
**Conversion and faults**
- Readings are accurate between the tenths, on invented curves of up to degree 10. A seam that steps up is refused.
- Faults have the right reasons, and a refusal names the right value, for a pair too. Loose contacts and samples more than 4 seconds apart are tried.

**The pots are safe**
- Four simulated kilns under two kinds of control have their probes shorted or pulled out every 50 minutes until the final cooling. Each is reported before the kiln is 15 degrees too hot, or while it's still under 650 C. So are three slow or partial slips, and stuck readings, on the climb above 900 C with no power limit, though the smallest kiln needs `stall_minutes` at 5 for the stuck ones.
- Power limits are tried from half to full, in cycles of 10 seconds to 10 minutes. A probe that's left out or shorted from the start is reported under 650 C. In a firing to 700 C, one that slips to half of the heat or less, with a time constant of up to 5 minutes, is reported within 3 minutes. A few slower and smaller slips are tried at 900 C, at 75% and 95%.
- With firmware that sets `wants_full_heat`, a reading that sticks on the climb is reported within 50 minutes under any of those power limits, and slow slips at 900 C are reported. In the studio kiln at 75% and 95%, one that sticks at 900 C is reported under 1,000.
- A frozen voltage is usually reported after a single wait, and within 50 minutes with a degree of noise, as the terminals warm, cool or swing. In the studio kiln, one that freezes at 900 C is reported under 1,000, and a short from the start under 200.
- A stuck reading is reported though it's noisy, and usually after a single wait. One that swings by up to 10 degrees either way, in up to 20 minutes, is reported within an hour.
- A slow kiln's longer wait is about as long as its last 12 degrees took, and fades on quick degrees, with or without rests. The coolest that the kiln can be rises by as much as `slowest_climb` at full power.
- At part power, a steady 20 C is reported in 30 minutes at 95%, and a hotter reading or less power than [the table's](DETAILS.md#at-part-power) is never reported. Dead probes are tried with glitches, and as they warm by up to 12 degrees an hour.
- A spike in the first sample, and in every 20 seconds after it, neither ends a good firing nor hides a short. Nor does it hide a stuck reading, if the firmware heats through it. Firmware that rests for glitches is tested with one in 70 seconds or more.

**Good firings finish**
- They finish through noise, glitches, four-hour holds and controlled cooling, with or without a power limit or `wants_full_heat`. They finish a last climb of 4 degrees an hour with a degree of noise, which may take up to five minutes to change.
- A good climb goes on through steps in the terminals' temperature, which turn its voltage around.
- The table of [climbs and power cycles](DETAILS.md#when-full-heat-is-wanted) is only tested, and so is all that's said of [dips and disturbances](DETAILS.md#dips-and-brief-disturbances).

**A pair**
- In the studio kiln, a firing to 1,222 C peaks within 10 degrees of that if either probe gets 90% of the heat from the start, or breaks, shorts, slips or sticks at 900 C. In every kiln, from half to full power, one that's lost on the climb leaves the peak within 15.
- If both break, short, fall out or stick, at 900 or 1,000 C in the studio kiln, firmware that sets `wants_full_heat` is stopped within 100 degrees of the second loss. Two that are dead from the start are reported under 650 C.
- Two good probes, with noise, glitches and 1.5% between them, are never low or reported in those kilns.
- Offsets put a firing right. In the studio kiln, a firing to 1,222 C peaks within 10 degrees of that if one probe reads 20 degrees too hot and is corrected from the start, or both are 50 degrees off and are corrected at 1,150 C.

**The C library**
- test/hosts.sh runs the two controllers, and checks the built library's size and what it links to. test/spikes.sh checks that a lone spike begins neither one's hold, and test/readme.sh runs the example above.

To run it all, use `stet prove --thorough`, and then `stet test --thorough --scripts`.
