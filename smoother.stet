// Averages the readings, closely enough to see a climb that's far smaller than their noise.
must not panic

import ./doubt { needed_ms, weight }
import ./floor { Fine, fine_per_tenth }
import ./polynomial { Tenths }

// About how far back the average goes.
const memory_ms = 90_000

// A reading counts as being no further than 5 degrees from the average, so a spike hardly moves it.
const reach = 50 * fine_per_tenth

// The readings of the last few seconds.
data Window { lowest: Fine, highest: Fine, ms: Int } where lowest <= highest and 0 <= ms < needed_ms

pub type Smoother { level: Fine? = none, seen_ms: Int = 0, window: Window? = none }
  where 0 <= seen_ms <= memory_ms

pub fn Smoother.new() -> Smoother { Smoother {} }

// Returns the smoothed temperature, or none until there have been enough readings to tell.
pub fn Smoother.add(edit self, tenths: Tenths, elapsed_ms: u32) -> Fine? {
  reading = tenths * fine_per_tenth
  counted_ms = weight(elapsed_ms)

  // Until the memory is full this is a plain mean, so that the first reading's noise soon fades.
  @seen_ms = min(@seen_ms + counted_ms, memory_ms)
  before = @level else reading
  var level = toward(before, reading.clamp(before - reach, before + reach), counted_ms, @seen_ms)

  window = @window else Window { lowest: reading, highest: reading, ms: 0 }
  (lowest, highest) = (min(window.lowest, reading), max(window.highest, reading))
  ms = window.ms + counted_ms
  if ms < needed_ms {
    @window = Window { lowest, highest, ms }
  } else {
    // A fast kiln outruns the average, which jumps once a whole window has been out of its reach.
    if level < lowest - reach { level = lowest }
    if level > highest + reach { level = highest }
    @window = none
  }

  @level = level
  if @seen_ms == memory_ms { level } else { none }
}

// Goes `part` out of `whole` of the way to the goal.
fn toward(start: Fine, goal: Fine, part: Int, whole: Int) -> Fine {
  require 0 <= part <= whole <= memory_ms

  if part == 0 { start } else { start + (goal - start) * part / whole }
}
