// Notices when the readings stay above a line. A few that don't are let pass, or a relay that
// spoils a sample in each cycle could hide the rest for as long as it went on.
must not panic

import ./evidence { needed_ms, weight }
import ./units { Fine, fine_scale }

// `lowest` is the lowest of the readings that were above the line.
pub data Streak { ms: Int = 0, lowest: Fine = fine_scale } where 0 <= ms < needed_ms

// Returns the streak's lowest reading once it has lasted for 20 seconds, and starts again. A
// reading that isn't above the line undoes twice as much as one that is, so it takes more than two
// in three, and spikes can't make a streak of their own.
pub fn Streak.add(edit self, reading: Fine, line: Int, elapsed_ms: u32) -> Fine? {
  if reading <= line {
    ms = @ms - 2 * weight(elapsed_ms)
    self = if ms > 0 { Streak { ..self, ms } } else { Streak {} }
    return none
  }

  (ms, lowest) = (@ms + weight(elapsed_ms), min(@lowest, reading))
  self = if ms < needed_ms { Streak { ms, lowest } } else { Streak {} }
  if ms < needed_ms { none } else { lowest }
}
