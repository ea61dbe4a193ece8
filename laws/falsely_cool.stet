// A probe that breaks, or reads cooler than the kiln can be, is reported.
part of proved

// Whatever came before, 20 seconds of voltages that are off the curve end in a fault.
pub fn open_circuit_is_reported(edit probe: Probe, steps: [Step]) {
  require probe.last_ms is not none
  proved require every step in steps { temperature_of(probe.curve, step) is none }
  claim if duration_ms(steps) >= 20_000 { probe.fault is not none }

  for at, step in steps {
    invariant identical(probe.curve, old probe.curve) and probe.last_ms is not none
    invariant probe.fault is not none or has_doubted_for(probe, duration_ms(steps[..at]))

    _ = feed(edit probe, step)
  }
}

spec fn has_doubted_for(probe: Probe, ms: Int) -> Bool {
  2 * ms <= probe.doubt.amount and ms < 20_000
}

// The most that a kiln at `heat` may cool during these samples. Each one that isn't heated from
// start to end allows its share of `fastest_cooling`. `were_on` is what the sample before said.
spec fn fall(limits: CheckedLimits, heat: Int, were_on: Bool, steps: [Step]) -> Int {
  claim result >= 0
  claim if were_on and every step in steps { step.elements_on } { result == 0 }

  last = steps.last() else return 0
  earlier = steps[..steps.size - 1]
  fall(limits, heat, were_on, earlier) + fall_in(limits, heat, ends_on(were_on, earlier), last)
}

// The rate is given at 1,000 degrees, which is 10,500 tenths above where it tapers to nothing.
// Dividing by one less, and adding a fine unit, allows for the floor's rounding.
spec fn fall_in(limits: CheckedLimits, heat: Int, were_on: Bool, step: Step) -> Int {
  claim result >= 0

  if were_on and step.elements_on { return 0 }
  limits.fastest_cooling * max(heat + 500 * 10_000, 0) * step.gap_ms / (360_000 * 10_499) + 1
}

// The coolest that a kiln which was at `heat` can be after these samples.
spec fn coolest(probe: Probe, heat: Int, steps: [Step]) -> Int {
  heat - fall(probe.limits, heat, probe.were_elements_on, steps)
}

// Whether the probe knows that the kiln is at least this hot, or has already been reported.
spec fn believes(probe: Probe, heat: Int) -> Bool {
  probe.fault is not none or probe.floor.level >= heat
}

// Whatever the elements do, a temperature that has been read for 44 seconds is believed, less what
// the kiln may have lost while they rested.
pub fn heat_is_believed(edit probe: Probe, steps: [Step], heat: Fine) {
  require probe.last_ms is not none
  proved require every step in steps {
    temperature_of(probe.curve, step) is some(tenths) and tenths * fine_per_tenth >= heat
  }

  claim if duration_ms(steps) >= 44_000 { believes(probe, coolest(old probe, heat, steps)) }

  for at, step in steps {
    // It's in the window that was already open, or else in one that has only seen this heat.
    invariant believes(probe, coolest(old probe, heat, steps[..at]))
      or duration_ms(steps[..at]) <= probe.floor.window_ms
      or (probe.floor.lowest >= coolest(old probe, heat, steps[..at])
        and duration_ms(steps[..at]) < 24_000 + probe.floor.window_ms)

    proof falls_no_further(old probe, probe, probe.floor.level, heat, steps, at)
    proof falls_no_further(old probe, probe, probe.floor.lowest, heat, steps, at)
    _ = feed_floor(edit probe, step)
  }
}

// From then on, nothing more than twice the margin cooler than the kiln can be is given as a
// temperature, whatever the voltages are. That's before the probe's offset.
pub fn falsely_cool_is_withheld(edit probe: Probe, steps: [Step], heat: Fine) -> ProofOnly<Bool> {
  require probe.last_ms is not none
  proved require believes(probe, heat)
  claim result and believes(probe, coolest(old probe, heat, steps))

  spec var is_withheld = true
  for at, step in steps {
    invariant is_withheld and believes(probe, coolest(old probe, heat, steps[..at]))

    proof falls_no_further(old probe, probe, probe.floor.level, heat, steps, at)
    reading = feed_floor(edit probe, step)
    spec is_withheld = is_withheld
      and if reading is :temperature(tenths) {
        (tenths - probe.offset + 2 * probe.limits.margin) * fine_per_tenth
          >= coolest(old probe, heat, steps[..at + 1])
      }
  }

  proof_only(is_withheld)
}

// And 20 seconds of samples that are off the curve, or more than the margin cooler, end in a fault.
pub fn falsely_cool_is_reported(edit probe: Probe, steps: [Step], heat: Fine) {
  require probe.last_ms is not none
  proved require believes(probe, heat)
  proved require every at in 0..steps.size {
    if temperature_of(probe.curve, steps[at]) is some(tenths) {
      (tenths + probe.limits.margin) * fine_per_tenth < coolest(probe, heat, steps[..at + 1])
    }
  }

  claim if duration_ms(steps) >= 20_000 { probe.fault is not none }

  for at, step in steps {
    invariant believes(probe, coolest(old probe, heat, steps[..at]))
    invariant probe.fault is not none or has_doubted_for(probe, duration_ms(steps[..at]))

    proof falls_no_further(old probe, probe, probe.floor.level, heat, steps, at)
    _ = feed_floor(edit probe, step)
  }
}

// One sample of the laws above, and what it does to the floor.
fn feed_floor(edit probe: Probe, step: Step) -> Reading {
  spec before = old probe
  spec level = aged(before, before.floor.level, step)
  spec lowest = aged(before, before.floor.lowest, step)
  spec margin = before.limits.margin * fine_per_tenth

  proved require probe.last_ms is not none
  claim has_read(probe, before, [step])
  claim if probe.fault is none { before.fault is none and probe.floor.level >= level }
  claim if result is :temperature(tenths) {
    probe.fault is none and (tenths - probe.offset) * fine_per_tenth + 2 * margin >= level
  }

  claim if probe.fault is none {
    if temperature_of(before.curve, step) is some(tenths)
        and tenths * fine_per_tenth + margin >= level {
      if before.floor.window_ms + step.gap_ms < 20_000 {
        probe.floor.window_ms == before.floor.window_ms + step.gap_ms
          and probe.floor.lowest == min(lowest, tenths * fine_per_tenth)
      } else {
        probe.floor.level >= min(lowest, tenths * fine_per_tenth)
          and probe.floor.lowest == Floor.new().lowest
          and probe.floor.window_ms == 0
      }
    } else {
      probe.doubt.amount == before.doubt.amount + 2 * step.gap_ms and probe.doubt.amount < 40_000
    }
  }

  feed(edit probe, step)
}

// The floor's formula never takes a level below `coolest`.
proof fn falls_no_further(
  first: Probe,
  probe: Probe,
  level: Fine,
  heat: Fine,
  steps: [Step],
  at: Int,
) {
  require 0 <= at < steps.size, has_read(probe, first, steps[..at])
  claim coolest(first, heat, steps[..at + 1]) <= heat
  claim if probe.fault is none and level >= coolest(first, heat, steps[..at]) {
    aged(probe, level, steps[at]) >= coolest(first, heat, steps[..at + 1])
  }

  (step, were_on) = (steps[at], probe.were_elements_on)
  if not (were_on and step.elements_on) {
    keeps_its_distance(min(level, heat), level, 0, probe.limits, step.gap_ms, false)
    cools_at_most(probe.limits, min(level, heat), heat, were_on, step)
  }
}

proof fn cools_at_most(limits: CheckedLimits, level: Fine, heat: Fine, were_on: Bool, step: Step) {
  require level <= heat, not (were_on and step.elements_on)
  claim level - coolest_after(level, limits, step.gap_ms, false)
    <= fall_in(limits, heat, were_on, step)

  whole_ms = time_constant(limits, is_heated: false)
  fallen = level - coolest_after(level, limits, step.gap_ms, false)
  distance = max(heat + 500 * 10_000, 0)
  prove limits.fastest_cooling * whole_ms >= 360_000 * 10_499
  if fallen > 1 {
    prove (fallen - 1) * whole_ms <= max(level + 500 * 10_000, 0) * step.gap_ms
    prove (fallen - 1) * whole_ms * limits.fastest_cooling
      <= distance * step.gap_ms * limits.fastest_cooling
  }
}
