// Notices a reading that stays far too cool for the share of the time that the elements are on.
// Unlike the floor and the stall, it keeps its evidence through the rests of a power limit.
must not panic

import ./evidence { Doubt, Evidence, needed_ms }
import ./floor { time_constant }
import ./limits { CheckedLimits }
import ./polynomial { Tenths }
import ./units { minute_ms, ms_per_tenth }

// This holds the longest stretch that any limits allow.
type Span = Int where 0 <= it <= 9 * 20_000 * ms_per_tenth

// As with a stall, one long pause mustn't stand for all of the heating.
const longest_heating_ms = minute_ms

// A time in which the power has been ample, and the reading has stayed within a margin of `from`.
pub type Stretch {
  pub readonly from: Tenths,
  pub readonly ms: Span = 0,
  pub readonly on_ms: Span = 0,
  // The evidence that the reading has moved on. A glitch doesn't end a stretch, and a stretch that
  // began with a large one soon ends.
  pub readonly moved: Evidence<needed_ms> = Evidence.new(),
  // The evidence that it hasn't, when it should have.
  pub readonly doubt: Doubt = Doubt.new(),
} where on_ms <= ms

pub fn Stretch.new(from: Tenths) -> Stretch { Stretch { from } }

// The stretch once a sample's time has passed, or none if it's over.
pub fn Stretch.after(self, limits: CheckedLimits, elapsed_ms: u32, elements_on: Bool) -> Stretch? {
  // At ample power the slowest kiln has gained three margins by then, so it has long been judged.
  ms = @ms + elapsed_ms
  if limits.slowest_climb * ms > 9 * limits.margin * ms_per_tenth { return none }

  heated_ms = if elements_on { min(Int(elapsed_ms), longest_heating_ms) } else { 0 }
  longer = Stretch { ..self, ms, on_ms: @on_ms + heated_ms }
  if longer.has_ample_power(limits) { longer } else { none }
}

// Returns none once the reading has moved on.
fn Stretch.with_reading(self, limits: CheckedLimits, reading: Tenths, elapsed_ms: u32) -> Stretch? {
  is_steady = (reading - @from).abs() < limits.margin
  var weighed = self
  weighed.doubt.weigh(is_steady and @is_due(limits), elapsed_ms)
  weighed.moved.weigh(not is_steady, elapsed_ms)
  if weighed.moved.is_enough() { none } else { weighed }
}

// Whether the slowest kiln would climb at a third of `slowest_climb` or more. With less to spare, a
// steady reading may be an honest hold.
pub fn Stretch.has_ample_power(self, limits: CheckedLimits) -> Bool {
  3 * @spare_heat(limits) >= @ms * limits.slow_from
}

// Whether the slowest kiln would have gained two margins. A healthy one has moved on long before,
// so it's free to cool as fast as its limits allow once the elements go off.
pub fn Stretch.is_due(self, limits: CheckedLimits) -> Bool {
  @spare_heat(limits) >= 2 * limits.margin * time_constant(limits, is_heated: true)
}

// The slowest kiln needs full power to stay at `slow_from`, and less in proportion when it's
// cooler. This is how long the elements were on beyond what it needs to stay a margin above
// `from`, in milliseconds, times `slow_from`.
pub fn Stretch.spare_heat(self, limits: CheckedLimits) -> Int {
  @on_ms * limits.slow_from - @ms * (@from + limits.margin)
}

// A stretch that began on a slightly cool spike has used up some of its margin, so a dead probe's
// drift could start it again just before it's due. So a backup begins at any reading that's half a
// margin warmer. The two only differ in when they begin.
pub type Stretches { pub readonly main: Stretch? = none, pub readonly backup: Stretch? = none }

pub fn Stretches.new() -> Stretches { Stretches {} }

// Call this for every sample, and then `add` if it gives a temperature.
pub fn Stretches.pass_time(edit self, limits: CheckedLimits, elapsed_ms: u32, elements_on: Bool) {
  @main = @main?.after(limits, elapsed_ms, elements_on)
  @backup = @backup?.after(limits, elapsed_ms, elements_on)
}

pub fn Stretches.add(edit self, limits: CheckedLimits, reading: Tenths, elapsed_ms: u32) {
  main = @main?.with_reading(limits, reading, elapsed_ms) else Stretch.new(reading)
  @main = main
  @backup = @backup?.with_reading(limits, reading, elapsed_ms)
  if @backup is none and 2 * (reading - main.from) >= limits.margin {
    @backup = Stretch.new(reading)
  }
}

pub fn Stretches.is_overdue(self) -> Bool { has_enough_doubt(@main) or has_enough_doubt(@backup) }

fn has_enough_doubt(stretch: Stretch?) -> Bool { stretch?.doubt.is_enough() else false }
