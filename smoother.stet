// Follows the middle of the readings, closely enough to see a climb that's far smaller than their
// noise. It takes small fixed steps and doesn't average, so a spike of any size hardly moves it.
must not panic

import ./doubt { needed_ms, weight }
import ./floor { Fine, fine_per_tenth }
import ./polynomial { Tenths }

// A hundredth of a degree. A sample that comes in less than a second moves it less.
const longest_step = fine_per_tenth / 10

// The readings of the last few seconds.
data Window { lowest: Fine, highest: Fine, ms: Int } where lowest <= highest and 0 <= ms < needed_ms

pub type Smoother { level: Fine? = none, window: Window? = none }

pub fn Smoother.new() -> Smoother { Smoother {} }

// Returns the smoothed temperature.
pub fn Smoother.add(edit self, tenths: Tenths, elapsed_ms: u32) -> Fine {
  reading = tenths * fine_per_tenth
  step = min(Int(elapsed_ms), 1_000) * longest_step / 1_000
  before = @level else reading
  var level: Fine = reading.clamp(before - step, before + step)

  window = @window else Window { lowest: reading, highest: reading, ms: 0 }
  (lowest, highest) = (min(window.lowest, reading), max(window.highest, reading))
  ms = window.ms + weight(elapsed_ms)
  if ms < needed_ms {
    @window = Window { lowest, highest, ms }
  } else {
    // Small steps can't keep up with a fast kiln, so it jumps once a whole window has left it
    // behind.
    level = level.clamp(lowest, highest)
    @window = none
  }

  @level = level
  level
}
