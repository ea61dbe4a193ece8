// Keeps track of the coolest that the kiln can be, given what it has read and what the elements
// have done since. A probe that has broken or slipped out reads cooler than that.
must not panic

import ./doubt { needed_ms, weight }
import ./limits { CheckedLimits }
import ./polynomial { Tenths, full_scale }

// The floor moves by far less than a tenth between samples, so it's kept in finer units.
pub const fine_per_tenth = 10_000
const fine_scale = full_scale * fine_per_tenth

pub type Fine = Int where -fine_scale <= it <= fine_scale

pub type Floor {
  pub readonly level: Fine = -fine_scale,
  // A spike mustn't raise the floor, or honest readings would then seem too cool. So it's only
  // raised at the end of each window, to the lowest of the window's readings.
  pub readonly lowest: Fine = fine_scale,
  pub readonly window_ms: Int = 0,
} where 0 <= window_ms < needed_ms

pub type Verdict = plausible | suspect | impossible

pub fn Floor.new() -> Floor { Floor {} }

pub fn Floor.pass_time(edit self, limits: CheckedLimits, elapsed_ms: u32, is_heated: Bool) {
  @level = coolest_after(@level, limits, elapsed_ms, is_heated)
  @lowest = coolest_after(@lowest, limits, elapsed_ms, is_heated)
}

pub fn Floor.verdict(self, limits: CheckedLimits, reading: Tenths) -> Verdict {
  shortfall = @level - reading * fine_per_tenth
  margin = limits.margin * fine_per_tenth
  if shortfall <= margin {
    :plausible
  } else if shortfall <= 2 * margin {
    :suspect
  } else {
    :impossible
  }
}

pub fn Floor.add(edit self, reading: Tenths, elapsed_ms: u32) {
  @lowest = min(@lowest, reading * fine_per_tenth)
  window_ms = @window_ms + weight(elapsed_ms)
  if window_ms < needed_ms {
    @window_ms = window_ms
  } else {
    self = Floor { level: max(@level, @lowest) }
  }
}

// In tenths of a degree. No workshop is colder than `coldest_room`.
const coldest_room = -500
const cooling_given_at = 10_000

// How long a tenth of a degree takes at one degree an hour.
const ms_per_tenth = 360_000

// The coolest that a kiln within the limits can be, a while after it was at `start`.
pub fn coolest_after(start: Fine, limits: CheckedLimits, elapsed_ms: u32, is_heated: Bool) -> Fine {
  claim if is_heated { result >= start } else { result <= start }

  if is_heated {
    top = limits.slow_from * fine_per_tenth
    time_constant = (limits.slow_from * ms_per_tenth).ceil_div(limits.slowest_climb)
    if start < top { approach(start, top, elapsed_ms, time_constant) } else { start }
  } else {
    bottom = coldest_room * fine_per_tenth
    time_constant = (cooling_given_at - coldest_room) * ms_per_tenth / limits.fastest_cooling
    if start > bottom { approach(start, bottom, elapsed_ms, time_constant) } else { start }
  }
}

// Moves toward the goal at a rate that would reach it in one time constant, and rounds down.
fn approach(start: Fine, goal: Fine, elapsed_ms: u32, time_constant: Int) -> Fine {
  require time_constant > 0
  claim min(start, goal) <= result <= max(start, goal)

  start + ((goal - start) * min(Int(elapsed_ms), time_constant)).floor_div(time_constant)
}
