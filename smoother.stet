// Averages the readings, closely enough to see a climb that's far smaller than their noise.
must not panic

import ./doubt { weight }
import ./floor { Fine, fine_per_tenth }
import ./polynomial { Tenths }
import ./streak { Streak }

// About how far back the average goes.
const memory_ms = 90_000

// A reading counts as being no further than 5 degrees from the average, so a spike hardly moves it.
const reach = 50 * fine_per_tenth

pub type Smoother {
  level: Fine? = none,
  seen_ms: Int = 0,
  // The readings that are out of its reach. Those below it are negated.
  above: Streak = Streak {},
  below: Streak = Streak {},
} where 0 <= seen_ms <= memory_ms

pub fn Smoother.new() -> Smoother { Smoother {} }

// Returns the smoothed temperature, or none until there have been enough readings to tell.
pub fn Smoother.add(edit self, tenths: Tenths, elapsed_ms: u32) -> Fine? {
  reading = tenths * fine_per_tenth
  counted_ms = weight(elapsed_ms)

  // Until the memory is full this is a plain mean, so that the first reading's noise soon fades.
  @seen_ms = min(@seen_ms + counted_ms, memory_ms)
  before = @level else reading
  var level = toward(before, reading.clamp(before - reach, before + reach), counted_ms, @seen_ms)

  // A fast kiln outruns the average, and a spike in the first sample starts it far away. So it
  // jumps to the nearest of a streak of readings that are out of its reach.
  if @above.add(reading, level + reach, elapsed_ms) is some(lowest) { level = max(level, lowest) }
  if @below.add(-reading, reach - level, elapsed_ms) is some(lowest) { level = min(level, -lowest) }

  @level = level
  if @seen_ms == memory_ms { level } else { none }
}

// Goes `part` out of `whole` of the way to the goal.
fn toward(start: Fine, goal: Fine, part: Int, whole: Int) -> Fine {
  require 0 <= part <= whole <= memory_ms

  if part == 0 { start } else { start + (goal - start) * part / whole }
}
