// Decides which rests of the elements start a wait for a stall again. Firmware that's holding a
// temperature rests them now and then, however briefly. But a glitch can make it do that too, and
// occasional ones mustn't hide a stuck probe.
must not panic

import ./limits { CheckedLimits }
import ./units { Fine, degree, fine_per_tenth, minute_ms }

// A reading that's this much and a margin above the smoothed one is a glitch. Noise mustn't pass
// for one, since a hold at nearly full power only rests on the peaks of its noise.
const spike = 5 * degree

// What the firmware is doing in a sample.
pub type Phase =
  // The elements are on, or it wants all the heat that it can get, so no rest is a hold's.
  | heating
  | rest
  // This may only be its answer to a glitch.
  | rest_after_glitch

// Whether this ends a wait that has had `age_ms` of heating. A young wait gets no excuse, since a
// relay that spoils a sample in each cycle would then turn a hold into a stall.
pub fn Phase.ends_a_wait(self, age_ms: Int) -> Bool {
  match self {
    :heating => false
    :rest => true
    :rest_after_glitch => age_ms < minute_ms
  }
}

pub type Rests {
  pub readonly was_glitch: Bool = false,
  // Whether the last sample was a rest that directly followed a glitch. Such a rest shows in two
  // samples if the relay closes again just after the first.
  pub readonly was_reaction: Bool = false,
}

pub fn Rests.new() -> Rests { Rests {} }

// Call this once for every sample, and then `add` if it's plausible and there's an average.
pub fn Rests.next_phase(edit self, elements_on: Bool, wants_full_heat: Bool) -> Phase {
  follows_a_glitch = @was_glitch or @was_reaction
  @was_reaction = @was_glitch and not elements_on

  // A sample that's off the curve or too cool never gets as far as `add`. So each is taken for a
  // glitch until `add` has compared it with the average.
  @was_glitch = true

  if elements_on or wants_full_heat { return :heating }
  if follows_a_glitch { :rest_after_glitch } else { :rest }
}

pub fn Rests.add(edit self, limits: CheckedLimits, reading: Fine, smoothed: Fine) {
  @was_glitch = reading > smoothed + limits.margin * fine_per_tenth + spike
}
