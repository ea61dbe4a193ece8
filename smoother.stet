// Averages the readings, closely enough to see a climb that's far smaller than their noise.
must not panic

import ./evidence { weight }
import ./polynomial { Tenths }
import ./streak { Streak }
import ./units { Fine, fine_per_tenth }

// About how far back the average goes.
const memory_ms = 90_000

// A reading counts as being no further than 5 degrees from the average, so a spike hardly moves it.
const reach = 50 * fine_per_tenth

pub type Smoother {
  pub readonly level: Fine? = none,
  pub readonly seen_ms: Int = 0,
  // The readings that are out of its reach. Those below it are negated.
  above: Streak = Streak {},
  below: Streak = Streak {},
} where 0 <= seen_ms <= memory_ms

pub fn Smoother.new() -> Smoother { Smoother {} }

// Returns the smoothed temperature, or none until there have been enough readings to tell.
pub fn Smoother.add(edit self, tenths: Tenths, elapsed_ms: u32) -> Fine? {
  spec given = tenths * fine_per_tenth

  claim @level is some(level) and follows(old @level else given, level, given, elapsed_ms)
  claim @level is some(level) and follows(-(old @level else given), -level, -given, elapsed_ms)
  claim every heat: Tenths {
    if heat <= tenths and elapsed_ms <= 4_000 {
      @ms_behind(heat) <= max((old self).ms_behind(heat) - elapsed_ms, 0)
    }
  }

  reading = tenths * fine_per_tenth
  counted_ms = weight(elapsed_ms)

  // Until the memory is full this is a plain mean, so that the first reading's noise soon fades.
  @seen_ms = min(@seen_ms + counted_ms, memory_ms)
  before = @level else reading
  var level = toward(before, reading.clamp(before - reach, before + reach), counted_ms, @seen_ms)

  // A fast kiln outruns the average, and a spike in the first sample starts it far away. So it
  // jumps to the nearest of a streak of readings that are out of its reach.
  if @above.add(reading, level + reach, elapsed_ms) is some(lowest) { level = max(level, lowest) }
  if @below.add(-reading, reach - level, elapsed_ms) is some(lowest) { level = min(level, -lowest) }

  @level = level
  if @seen_ms == memory_ms { level } else { none }
}

// The average moves toward a reading and never past it. On one that's up to 5 degrees above it, it
// gains at least the sample's share of 90 seconds.
pub spec fn follows(before: Int, after: Int, reading: Int, elapsed_ms: Int) -> Bool {
  if reading < before { return reading <= after <= before }

  pull = min(reading - before, 50 * fine_per_tenth)
  before <= after <= reading and (after - before + 1) * 90_000 > pull * min(elapsed_ms, 4_000)
}

// A streak takes 20 seconds, and its last sample can run 4 seconds over.
const longest_streak_ms = 24_000

// From within its reach, the average gains at least one fine unit in each millisecond. So this is
// how long it can take to go from 5 degrees behind to 0.9, which is 410,000 of them.
const longest_closing_ms = 410_000

// It may need two streaks to get within reach, if the one that's under way holds a cooler reading.
// This comes to 458 seconds.
const longest_behind_ms = 2 * longest_streak_ms + longest_closing_ms

// The longest that readings of `heat` or more can take to bring it to within 0.9 degrees of that.
pub spec fn Smoother.ms_behind(self, heat: Tenths) -> Int {
  claim 0 <= result <= longest_behind_ms

  level = @level else return longest_behind_ms
  goal = heat * fine_per_tenth
  if level < goal - reach {
    streaks = if @above.lowest >= goal { 1 } else { 2 }
    return streaks * longest_streak_ms - @above.ms + longest_closing_ms
  }

  max(goal - 9 * fine_per_tenth - level, memory_ms - @seen_ms)
}

// Goes `part` out of `whole` of the way to the goal.
fn toward(start: Fine, goal: Fine, part: Int, whole: Int) -> Fine {
  require 0 <= part <= whole <= memory_ms

  if part == 0 { start } else { start + (goal - start) * part / whole }
}
