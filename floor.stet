// Keeps track of the coolest that the kiln can be, given what it has read and what the elements
// have done since. A probe that has broken or slipped out reads cooler than that.
must not panic

import ./evidence { needed_ms, weight }
import ./limits { CheckedLimits }
import ./polynomial { Tenths }
import ./streak { Streak }
import ./units { Fine, fine_per_tenth, fine_scale, ms_per_tenth }

type Distance = Int where -2 * fine_scale <= it <= 2 * fine_scale

pub type Floor {
  pub readonly level: Fine = -fine_scale,
  // A spike mustn't raise the floor, or honest readings would then seem too cool. So it's only
  // raised at the end of each window, to the lowest of the window's readings.
  pub readonly lowest: Fine = fine_scale,
  pub readonly window_ms: Int = 0,
  // But a cool spike in every window mustn't hold it down, so it's also raised by a streak of
  // readings that are more than a margin above it.
  above: Streak = Streak {},
} where 0 <= window_ms < needed_ms

pub type Verdict = plausible | suspect | impossible

pub fn Floor.new() -> Floor { Floor {} }

pub fn Floor.pass_time(edit self, limits: CheckedLimits, elapsed_ms: u32, is_heated: Bool) {
  @level = coolest_after(@level, limits, elapsed_ms, is_heated)
  @lowest = coolest_after(@lowest, limits, elapsed_ms, is_heated)
  @above.lowest = coolest_after(@above.lowest, limits, elapsed_ms, is_heated)
}

pub fn Floor.verdict(self, limits: CheckedLimits, reading: Tenths) -> Verdict {
  shortfall = @level - reading * fine_per_tenth
  margin = limits.margin * fine_per_tenth
  if shortfall <= margin {
    :plausible
  } else if shortfall <= 2 * margin {
    :suspect
  } else {
    :impossible
  }
}

pub fn Floor.add(edit self, limits: CheckedLimits, reading: Tenths, elapsed_ms: u32) {
  line = @level + limits.margin * fine_per_tenth
  if @above.add(reading * fine_per_tenth, line, elapsed_ms) is some(lowest) {
    @level = max(@level, lowest)
  }

  @lowest = min(@lowest, reading * fine_per_tenth)
  window_ms = @window_ms + weight(elapsed_ms)
  if window_ms < needed_ms {
    @window_ms = window_ms
  } else {
    self = Floor { level: max(@level, @lowest), above: @above }
  }
}

// In tenths of a degree. No workshop is colder than `coldest_room`.
const coldest_room = -500
const cooling_given_at = 10_000

// The coolest that a kiln within the limits can be, a while after it was at `start`.
pub fn coolest_after(start: Fine, limits: CheckedLimits, elapsed_ms: u32, is_heated: Bool) -> Fine {
  claim if is_heated { result >= start } else { result <= start }

  start
    + share(distance_left(start, limits, is_heated), elapsed_ms, time_constant(limits, is_heated))
}

// How far the worst kiln would go if the elements were left as they are.
fn distance_left(start: Fine, limits: CheckedLimits, is_heated: Bool) -> Distance {
  if is_heated {
    max(limits.slow_from * fine_per_tenth - start, 0)
  } else {
    min(coldest_room * fine_per_tenth - start, 0)
  }
}

// How many milliseconds that would take at its present rate.
pub fn time_constant(limits: CheckedLimits, is_heated: Bool) -> Int {
  claim result > 0

  if is_heated {
    (limits.slow_from * ms_per_tenth).ceil_div(limits.slowest_climb)
  } else {
    (cooling_given_at - coldest_room) * ms_per_tenth / limits.fastest_cooling
  }
}

// The part of the distance that's covered, rounded down.
fn share(distance: Distance, elapsed_ms: u32, whole_ms: Int) -> Int {
  require whole_ms > 0
  claim min(distance, 0) <= result <= max(distance, 0)

  (distance * min(Int(elapsed_ms), whole_ms)).floor_div(whole_ms)
}

// If the floor is at most `noise` above the kiln, it stays so while the kiln keeps to its limits.
pub proof fn keeps_its_distance(
  level: Fine,
  kiln: Fine,
  noise: Int,
  limits: CheckedLimits,
  elapsed_ms: u32,
  is_heated: Bool,
) {
  claim if noise >= 0 and level <= kiln + noise {
    coolest_after(level, limits, elapsed_ms, is_heated)
      <= coolest_after(kiln, limits, elapsed_ms, is_heated) + noise
  }

  (for_level, for_kiln) =
    (distance_left(level, limits, is_heated), distance_left(kiln, limits, is_heated))
  shares_differ_less(
    min(for_level, for_kiln),
    max(for_level, for_kiln),
    elapsed_ms,
    time_constant(limits, is_heated),
  )
}

proof fn shares_differ_less(less: Distance, more: Distance, elapsed_ms: u32, whole_ms: Int) {
  require less <= more, whole_ms > 0
  claim 0 <= share(more, elapsed_ms, whole_ms) - share(less, elapsed_ms, whole_ms) <= more - less
}
