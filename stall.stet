// Notices when the reading stops climbing, though the elements stay on or full heat is wanted. Near
// peak heat the floor no longer rises, so only this can find a probe that's stuck at a plausible
// reading there.
must not panic

import ./limits { CheckedLimits }
import ./units { Fine, degree, fine_per_tenth, fine_scale, minute_ms }

// A kiln that has been slow with all its heat can't overfire quickly, so it's given about as long
// as its last dozen degrees took, up to a limit. Noise can make any few of them slow or quick.
const degrees_of_patience = 12
const longest_patience_ms = 120 * minute_ms

// A kiln that has cooled this far may be much faster than it was.
const pace_holds_within = 15 * degree

// A reading that's this much and a margin above the smoothed one is a glitch. Noise mustn't pass
// for one, since a hold at nearly full power only rests on the peaks of its noise.
const spike = 5 * degree

// No limit allows a longer wait than this.
const longest_wait_ms = 20_000 * minute_ms

pub type Wait = Int where 0 <= it <= longest_wait_ms

// It takes several samples to show a climb, so one long pause mustn't use up a wait.
pub fn waited_after(waited_ms: Wait, elapsed_ms: u32) -> Wait {
  min(waited_ms + min(Int(elapsed_ms), minute_ms), longest_wait_ms)
}

pub type Stage =
  // The first degree after the elements come on isn't timed, since it includes their lag.
  | first
  | timed
  // The reading is climbing back from a dip, and has to stay this hot. That's a degree above its
  // lowest in the wait before, so one that only wanders is soon reported.
  | comeback(Fine)

// A sag or a vent can't cool a kiln that has lately gained over 40 degrees in 10 minutes, so a dip
// is then a probe that's slipping. A burst within the default margin doesn't pass for such a gain.
const lately_ms = 10 * minute_ms
const fast_gain = 40 * degree

pub type Gain = Int where 0 <= it <= 2 * fine_scale

// The climb toward the next degree.
pub data Climb {
  from: Fine,
  // The lowest point of this wait.
  lowest: Fine,
  stage: Stage,
  waited_ms: Wait = 0,
  // About how much was gained in the 10 minutes before this wait.
  gained_lately: Gain = 0,
}

// The climb that follows this one, once it has gained its degree.
fn Climb.next(self, smoothed: Fine) -> Climb {
  require smoothed >= @from

  kept = @gained_lately * max(lately_ms - @waited_ms, 0) / lately_ms
  gained_lately = min(kept + smoothed - @from, 2 * fine_scale)
  Climb { from: smoothed, lowest: smoothed, stage: :timed, gained_lately }
}

// Whether the reading has regained a degree, in a dip that a good kiln and probe could give.
fn Climb.is_coming_back(self, limits: CheckedLimits, smoothed: Fine) -> Bool {
  smoothed >= @lowest + degree
    and @from - @lowest <= limits.margin * fine_per_tenth
    and @gained_lately <= fast_gain
}

pub type Patience = Int where 0 <= it <= longest_patience_ms

// How long the last degree took, where it ended, and what those before it have earned. It only
// counts once another follows it, since a probe that sticks often ends on a slow one.
pub data Pace { last_ms: Wait, at: Fine, earned_ms: Patience }

// Each degree adds its time, and fades those before it.
fn Pace.earned_by_next_degree(self) -> Patience {
  min(@earned_ms - @earned_ms / degrees_of_patience + @last_ms, longest_patience_ms)
}

// A degree that wasn't timed doesn't show that the kiln is slow, so it counts as a quick one.
// That's so while the elements cycle, and when the average jumps several at once.
fn Pace.faded_up_to(self, level: Int) -> Pace {
  require level <= fine_scale
  claim result.earned_ms + result.last_ms <= @earned_ms + @last_ms
  claim if level < @at + degree { result == self }

  var pace = self
  while pace.at + degree <= level {
    decreases level - pace.at

    pace = Pace { last_ms: 0, at: pace.at + degree, earned_ms: pace.earned_by_next_degree() }
  }

  pace
}

pub type Stall {
  pub readonly climb: Climb? = none,
  pub readonly pace: Pace? = none,
  pub readonly was_glitch: Bool = false,
  // Whether the last sample was a rest that directly followed a glitch.
  pub readonly was_reaction: Bool = false,
}

pub fn Stall.new() -> Stall { Stall {} }

// Call this for every sample, and then `add` if it's plausible.
pub fn Stall.pass_time(edit self, elapsed_ms: u32, elements_on: Bool, wants_full_heat: Bool) {
  // A rest isn't a hold's if the firmware wants all the heat that it can get.
  is_heating = elements_on or wants_full_heat

  // Firmware that's holding a temperature rests the elements now and then, however briefly. But a
  // glitch can make it do that too, and occasional ones mustn't hide a stuck probe. Such a rest
  // shows in two samples if the relay closes again just after the first.
  is_excused = @follows_a_glitch() and @waited_ms() >= minute_ms
  if not is_heating and not is_excused { @climb = none }
  @was_reaction = @was_glitch and not elements_on
  @was_glitch = true

  if is_heating and edit @climb is some(climb) {
    climb.waited_ms = waited_after(climb.waited_ms, elapsed_ms)
  }
}

// Whether a rest in the next sample may be the firmware's answer to a glitch.
pub fn Stall.follows_a_glitch(self) -> Bool { @was_glitch or @was_reaction }

pub fn Stall.add(edit self, limits: CheckedLimits, reading: Fine, smoothed: Fine) {
  @was_glitch = reading > smoothed + limits.margin * fine_per_tenth + spike
  if @pace is some(pace) and smoothed < pace.at - pace_holds_within { @pace = none }

  var climb = @climb else Climb { from: smoothed, lowest: smoothed, stage: :first }
  has_gained = smoothed >= climb.from + degree
  is_timed = has_gained and climb.stage == :timed
  if @pace is some(pace) {
    @pace = pace.faded_up_to(if is_timed { smoothed - degree } else { smoothed })
  }

  if is_timed {
    earned_ms = @pace.map(pace => pace.earned_by_next_degree()) else 0
    @pace = Pace { last_ms: climb.waited_ms, at: smoothed, earned_ms }
  }

  // The kiln may still be falling when the elements come on, so the first degree is counted from
  // the lowest point. Later ones aren't, or noise could pass for a climb again and again.
  climb.lowest = min(climb.lowest, smoothed)
  if climb.stage == :first { climb.from = min(climb.from, smoothed) }

  @climb = if has_gained {
    climb.next(smoothed)
  } else if climb.waited_ms >= @allowed_ms(limits) and climb.is_coming_back(limits, smoothed) {
    // The new wait needs a degree of its own, or a stuck reading could get a third.
    Climb {
      from: max(climb.from, smoothed),
      lowest: smoothed,
      stage: :comeback(climb.lowest + degree),
    }
  } else {
    climb
  }
}

pub fn Stall.is_overdue(self, limits: CheckedLimits) -> Bool {
  claim if result {
    @waited_ms() >= limits.stall_minutes * minute_ms or @is_in_a_comeback()
  }

  claim if @waited_ms() >= max(limits.stall_minutes, 120) * minute_ms { result }

  climb = @climb else return false
  climb.waited_ms >= @allowed_ms(limits)
    or (climb.stage is :comeback(least) and climb.lowest < least)
}

// Whether a whole wait has already run out, and been followed by another.
pub spec fn Stall.is_in_a_comeback(self) -> Bool {
  @climb is some(climb) and climb.stage is :comeback(_)
}

// How long a wait may last.
pub fn Stall.allowed_ms(self, limits: CheckedLimits) -> Wait {
  max(limits.stall_minutes * minute_ms, @pace?.earned_ms else 0)
}

// How long the heating has gone on without the reading gaining a degree.
pub fn Stall.waited_ms(self) -> Int { @climb?.waited_ms else 0 }
