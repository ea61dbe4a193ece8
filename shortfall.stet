// Counts the time for which one probe of a pair has been too far below the other.
must not panic

import ./evidence { Evidence }
import ./units { minute_ms }

// This is longer than a run of hot spikes in the other probe, or a lag as the elements come on.
const low_after_ms = 5 * minute_ms

pub type Shortfall { pub readonly evidence: Evidence<low_after_ms> = Evidence.new() }

pub fn Shortfall.new() -> Shortfall { Shortfall {} }

// Call this for each sample in which both probes give a temperature. A low probe stays low.
pub fn Shortfall.add(edit self, is_short: Bool, elapsed_ms: u32) {
  if not @is_low() { @evidence.weigh(is_short, elapsed_ms) }
}

pub fn Shortfall.is_low(self) -> Bool { @evidence.is_enough() }
