// Runs of samples, and what every law needs to say of a probe that reads them.
part of proved

// The laws have their own, so that a slip in the library's can't change them too.
const degree = 10 * fine_per_tenth

pub type Gap = u32 where it <= 4_000

// A sample, which comes `gap_ms` after the one before.
pub data Step {
  gap_ms: Gap,
  nanovolts: Int,
  terminals: Int,
  elements_on: Bool,
  wants_full_heat: Bool,
}

// A sample, and the kiln's true temperature when it was taken.
pub data Observation { step: Step, kiln: Fine }

fn feed(edit probe: Probe, step: Step) -> Reading {
  time_ms = (probe.last_ms else 0) +% step.gap_ms
  probe.read(Sample {
    time_ms,
    nanovolts: step.nanovolts,
    terminals: step.terminals,
    elements_on: step.elements_on,
    wants_full_heat: step.wants_full_heat,
  })
}

fn temperature_at(curve: Curve, nanovolts: Int, terminals: Int) -> Tenths? {
  curve.temperature(nanovolts, terminals) catch _ { return none }
}

fn temperature_of(curve: Curve, step: Step) -> Tenths? {
  temperature_at(curve, step.nanovolts, step.terminals)
}

spec fn duration_ms(steps: [Step]) -> Int { steps.sum(step => Int(step.gap_ms)) }

spec fn heated_ms(steps: [Step]) -> Int {
  steps.sum(step => if step.elements_on { Int(step.gap_ms) } else { 0 })
}

spec fn heated_part(step: Step) -> Int {
  if step.elements_on { step.gap_ms } else { 0 }
}

// Whether the elements are on after these samples.
spec fn ends_on(were_on: Bool, steps: [Step]) -> Bool {
  if steps.size == 0 { were_on } else { steps[steps.size - 1].elements_on }
}

// What stays true of a probe that began as `first`, once it has read these samples.
spec fn has_read(probe: Probe, first: Probe, steps: [Step]) -> Bool {
  identical(probe.curve, first.curve)
    and probe.limits == first.limits
    and probe.last_ms is not none
    and (probe.fault is not none
      or probe.were_elements_on == ends_on(first.were_elements_on, steps))
}

// Where the floor's formula takes a level in the next sample's time.
spec fn aged(probe: Probe, level: Fine, step: Step) -> Fine {
  coolest_after(level, probe.limits, step.gap_ms, probe.were_elements_on and step.elements_on)
}

// Whether the last sample wasn't counted against the probe, so that it reached the stall.
fn was_timed(probe: Probe, reading: Reading) -> Bool {
  reading == :fault(:stalled) or (probe.fault is none and probe.doubt.amount == 0)
}
