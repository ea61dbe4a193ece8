// How long something has been waited for.
must not panic

import ./units { minute_ms }

// No limit allows a longer wait than this.
const longest_wait_ms = 20_000 * minute_ms

pub type Wait = Int where 0 <= it <= longest_wait_ms

// It takes several samples to show a climb, so one long pause mustn't use up a wait.
pub fn waited_after(waited_ms: Wait, elapsed_ms: u32) -> Wait {
  min(waited_ms + min(Int(elapsed_ms), minute_ms), longest_wait_ms)
}
