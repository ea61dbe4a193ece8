// The longer wait for a stall that a slow kiln earns. A kiln that has been slow with all its heat
// can't overfire quickly, so it's given about as long as its last dozen degrees took, up to a
// limit.
must not panic

import ./units { Fine, degree, fine_scale, minute_ms }
import ./wait { Wait }

// Noise can make any few degrees slow or quick, so it goes by this many.
const degrees_of_patience = 12
const longest_patience_ms = 120 * minute_ms

// A kiln that has cooled this far may be much faster than it was.
const pace_holds_within = 15 * degree

pub type Earned = Int where 0 <= it <= longest_patience_ms

// How long the last degree took, where it ended, and what those before it have earned. It only
// counts once another follows it, since a probe that sticks often ends on a slow one.
pub data Pace { last_ms: Wait, at: Fine, earned_ms: Earned }

// Each degree adds its time, and fades those before it.
fn Pace.earned_by_next_degree(self) -> Earned {
  min(@earned_ms - @earned_ms / degrees_of_patience + @last_ms, longest_patience_ms)
}

// A degree that wasn't timed doesn't show that the kiln is slow, so it counts as a quick one.
// That's so while the elements cycle, and when the average jumps several at once.
fn Pace.faded_up_to(self, level: Int) -> Pace {
  require level <= fine_scale
  claim result.earned_ms + result.last_ms <= @earned_ms + @last_ms
  claim if level < @at + degree { result == self }

  var pace = self
  while pace.at + degree <= level {
    decreases level - pace.at

    pace = Pace { last_ms: 0, at: pace.at + degree, earned_ms: pace.earned_by_next_degree() }
  }

  pace
}

pub type Patience { pub readonly pace: Pace? = none }

pub fn Patience.new() -> Patience { Patience {} }

// Call this with each smoothed reading. If that has just gained a degree which was timed, `took_ms`
// is how long it took.
pub fn Patience.add(edit self, smoothed: Fine, took_ms: Wait?) {
  if @pace is some(pace) and smoothed < pace.at - pace_holds_within { @pace = none }

  if took_ms is some(last_ms) {
    earned_ms =
      @pace.map(pace => pace.faded_up_to(smoothed - degree).earned_by_next_degree()) else 0
    @pace = Pace { last_ms, at: smoothed, earned_ms }
  } else if @pace is some(pace) {
    @pace = pace.faded_up_to(smoothed)
  }
}

pub fn Patience.earned_ms(self) -> Earned { @pace?.earned_ms else 0 }
