// Notices when the reading stops climbing, though the elements stay on or full heat is wanted. Near
// peak heat the floor no longer rises, so only this can find a probe that's stuck at a plausible
// reading there.
must not panic

import ./limits { CheckedLimits }
import ./patience { Patience }
import ./rests { Phase }
import ./units { Fine, degree, fine_per_tenth, fine_scale, minute_ms }
import ./wait { Wait, waited_after }

pub type Stage =
  // The first degree after the elements come on isn't timed, since it includes their lag.
  | first
  | timed
  // The reading is climbing back from a dip, and has to stay this hot. That's a degree above its
  // lowest in the wait before, so one that only wanders is soon reported.
  | comeback(Fine)

// A sag or a vent can't cool a kiln that has lately gained over 40 degrees in 10 minutes, so a dip
// is then a probe that's slipping. A burst within the default margin doesn't pass for such a gain.
const lately_ms = 10 * minute_ms
const fast_gain = 40 * degree

pub type Gain = Int where 0 <= it <= 2 * fine_scale

// The climb toward the next degree.
pub data Climb {
  from: Fine,
  // The lowest point of this wait.
  lowest: Fine,
  stage: Stage,
  waited_ms: Wait = 0,
  // About how much was gained in the 10 minutes before this wait.
  gained_lately: Gain = 0,
}

// The climb that follows this one, once it has gained its degree.
fn Climb.next(self, smoothed: Fine) -> Climb {
  require smoothed >= @from

  kept = @gained_lately * max(lately_ms - @waited_ms, 0) / lately_ms
  gained_lately = min(kept + smoothed - @from, 2 * fine_scale)
  Climb { from: smoothed, lowest: smoothed, stage: :timed, gained_lately }
}

// The kiln may still be falling when the elements come on, so the first degree is counted from the
// lowest point. Later ones aren't, or noise could pass for a climb again and again.
fn Climb.lowered_to(self, smoothed: Fine) -> Climb {
  from = if @stage == :first { min(@from, smoothed) } else { @from }
  Climb { ..self, from, lowest: min(@lowest, smoothed) }
}

// A wait that runs out is followed by another, if the reading is on its way back from a dip.
fn Climb.with_any_comeback(self, limits: CheckedLimits, smoothed: Fine, allowed_ms: Wait) -> Climb {
  if @waited_ms < allowed_ms or not @is_coming_back(limits, smoothed) { return self }

  // The new wait needs a degree of its own, or a stuck reading could get a third.
  Climb { from: max(@from, smoothed), lowest: smoothed, stage: :comeback(@lowest + degree) }
}

// Whether the reading has regained a degree, in a dip that a good kiln and probe could give.
fn Climb.is_coming_back(self, limits: CheckedLimits, smoothed: Fine) -> Bool {
  smoothed >= @lowest + degree
    and @from - @lowest <= limits.margin * fine_per_tenth
    and @gained_lately <= fast_gain
}

pub type Stall {
  pub readonly climb: Climb? = none,
  pub readonly patience: Patience = Patience.new(),
}

pub fn Stall.new() -> Stall { Stall {} }

// Call this for every sample, and then `add` if it's plausible.
pub fn Stall.pass_time(edit self, elapsed_ms: u32, phase: Phase) {
  if phase.ends_a_wait(@waited_ms()) { @climb = none }
  if phase == :heating and edit @climb is some(climb) {
    climb.waited_ms = waited_after(climb.waited_ms, elapsed_ms)
  }
}

pub fn Stall.add(edit self, limits: CheckedLimits, smoothed: Fine) {
  climb = @climb else Climb { from: smoothed, lowest: smoothed, stage: :first }
  has_gained = smoothed >= climb.from + degree
  @patience.add(smoothed, if has_gained and climb.stage == :timed { climb.waited_ms } else { none })
  @climb = if has_gained {
    climb.next(smoothed)
  } else {
    climb.lowered_to(smoothed).with_any_comeback(limits, smoothed, @allowed_ms(limits))
  }
}

pub fn Stall.is_overdue(self, limits: CheckedLimits) -> Bool {
  claim if result {
    @waited_ms() >= limits.stall_minutes * minute_ms or @is_in_a_comeback()
  }

  claim if @waited_ms() >= max(limits.stall_minutes, 120) * minute_ms { result }

  climb = @climb else return false
  climb.waited_ms >= @allowed_ms(limits)
    or (climb.stage is :comeback(least) and climb.lowest < least)
}

// Whether a whole wait has already run out, and been followed by another.
pub spec fn Stall.is_in_a_comeback(self) -> Bool {
  @climb is some(climb) and climb.stage is :comeback(_)
}

// How long a wait may last.
pub fn Stall.allowed_ms(self, limits: CheckedLimits) -> Wait {
  max(limits.stall_minutes * minute_ms, @patience.earned_ms())
}

// How long the heating has gone on without the reading gaining a degree.
pub fn Stall.waited_ms(self) -> Int { @climb?.waited_ms else 0 }
