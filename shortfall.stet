// Counts the time for which one probe of a pair has been too far below the other.
must not panic

import ./doubt { weight }
import ./units { minute_ms }

// This is longer than a run of hot spikes in the other probe, or a lag as the elements come on.
const low_after_ms = 5 * minute_ms

// Other samples undo half as much as a cool one adds, so it's counted in half milliseconds.
pub type Shortfall { pub readonly amount: Int = 0 } where 0 <= amount <= 2 * low_after_ms

pub fn Shortfall.new() -> Shortfall { Shortfall {} }

// Call this for each sample in which both probes give a temperature. A low probe stays low.
pub fn Shortfall.add(edit self, is_short: Bool, elapsed_ms: u32) {
  if is_short {
    @amount = min(@amount + 2 * weight(elapsed_ms), 2 * low_after_ms)
  } else if not @is_low() {
    @amount = max(@amount - weight(elapsed_ms), 0)
  }
}

pub fn Shortfall.is_low(self) -> Bool { @amount == 2 * low_after_ms }
