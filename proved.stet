// Laws about whole runs of samples. This file is only here for its proofs, and isn't built.
import ./curve { Curve }
import ./floor { Fine, Floor, coolest_after, fine_per_tenth, keeps_its_distance }
import ./kilnprobe { Probe, Reading, Sample }
import ./limits { Limits }
import ./polynomial { Tenths }

pub type Gap = u32 where it <= 4_000

// A sample, which comes `gap_ms` after the one before.
pub data Step { gap_ms: Gap, nanovolts: Int, terminals: Int, elements_on: Bool }

fn feed(edit probe: Probe, step: Step) -> Reading {
  time_ms = (probe.last_ms else 0) +% step.gap_ms
  probe.read(Sample {
    time_ms,
    nanovolts: step.nanovolts,
    terminals: step.terminals,
    elements_on: step.elements_on,
  })
}

fn temperature_of(curve: Curve, step: Step) -> Tenths? {
  curve.temperature(step.nanovolts, step.terminals) catch _ { return none }
}

spec fn duration_ms(steps: [Step]) -> Int { steps.sum(step => Int(step.gap_ms)) }

// Whatever came before, 20 seconds of voltages that are off the curve end in a fault.
pub fn open_circuit_is_reported(edit probe: Probe, steps: [Step]) {
  require probe.last_ms is not none
  proved require every step in steps { temperature_of(probe.curve, step) is none }
  claim if duration_ms(steps) >= 20_000 { probe.fault is not none }

  for at, step in steps {
    invariant identical(probe.curve, old probe.curve) and probe.last_ms is not none
    invariant probe.fault is not none or has_doubted_for(probe, duration_ms(steps[..at]))

    _ = feed(edit probe, step)
  }
}

spec fn has_doubted_for(probe: Probe, ms: Int) -> Bool {
  2 * ms <= probe.doubt.amount and ms < 20_000
}

// While the elements stay on, a temperature that has been read for 44 seconds is believed.
pub fn heat_is_believed(edit probe: Probe, steps: [Step], heat: Tenths) {
  require is_heating(probe)
  proved require every step in steps {
    step.elements_on and temperature_of(probe.curve, step) is some(tenths) and tenths >= heat
  }

  claim if duration_ms(steps) >= 44_000 { believes(probe, heat) }

  for at, step in steps {
    invariant identical(probe.curve, old probe.curve)
    invariant probe.fault is not none or is_heating(probe)

    // It's in the window that was already open, or else in one that has only seen this heat.
    invariant believes(probe, heat)
      or duration_ms(steps[..at]) <= probe.floor.window_ms
      or (probe.floor.lowest >= heat * fine_per_tenth
        and duration_ms(steps[..at]) < 24_000 + probe.floor.window_ms)

    _ = feed(edit probe, step)
  }
}

// From then on, while they stay on, nothing more than twice the margin cooler is given as a
// temperature, whatever the voltages are.
pub fn falsely_cool_is_withheld(edit probe: Probe, steps: [Step], heat: Tenths) -> Bool {
  require is_heating(probe)
  proved require believes(probe, heat), every step in steps { step.elements_on }
  claim result and believes(probe, heat)

  for step in steps {
    invariant probe.limits == old probe.limits and believes(probe, heat)
    invariant probe.fault is not none or is_heating(probe)

    if feed(edit probe, step) is :temperature(tenths) and tenths < heat - 2 * probe.limits.margin {
      return false
    }
  }

  true
}

// And 20 seconds of samples that are off the curve, or more than the margin cooler, end in a fault.
pub fn falsely_cool_is_reported(edit probe: Probe, steps: [Step], heat: Tenths) {
  require is_heating(probe)
  proved require believes(probe, heat)
  proved require every step in steps {
    step.elements_on
      and if temperature_of(probe.curve, step) is some(tenths) {
        tenths < heat - probe.limits.margin
      }
  }

  claim if duration_ms(steps) >= 20_000 { probe.fault is not none }

  for at, step in steps {
    invariant believes(probe, heat)
    invariant probe.fault is not none
      or (is_heating(probe) and has_doubted_for(probe, duration_ms(steps[..at])))

    _ = feed(edit probe, step)
  }
}

fn is_heating(probe: Probe) -> Bool { probe.last_ms is not none and probe.were_elements_on }

// Whether the probe knows that the kiln is at least this hot, or has already been reported.
spec fn believes(probe: Probe, heat: Int) -> Bool {
  probe.fault is not none or probe.floor.level >= heat * fine_per_tenth
}

// A sample, and the kiln's true temperature when it was taken.
pub data Observation { step: Step, kiln: Fine }

// However long the firing, a kiln that keeps to its limits is never doubted by a probe that reads
// it to within half the margin. The only fault that this leaves possible is a stall.
pub fn healthy_kiln_is_trusted(curve: Curve, limits: Limits, firing: [Observation]) -> Bool {
  proved require every seen in firing {
    temperature_of(curve, seen.step) is some(tenths)
      and 2 * (tenths * fine_per_tenth - seen.kiln).abs() <= limits.margin * fine_per_tenth
  }

  claim result

  var probe = Probe.new(curve, limits) catch _ { return true }
  spec noise = limits.margin * fine_per_tenth / 2
  for at, seen in firing {
    invariant identical(probe.curve, curve) and probe.limits.margin == limits.margin
    invariant probe.fault is none and probe.doubt.amount == 0
    invariant (probe.last_ms is none) == (at == 0)
    invariant if at == 0 {
      probe.floor == Floor.new()
    } else {
      probe.floor.level <= firing[at - 1].kiln + noise
    }

    if at > 0 {
      before = firing[at - 1].kiln
      is_heated = probe.were_elements_on and seen.step.elements_on

      // The law says nothing once the kiln has done worse than its limits.
      if seen.kiln < coolest_after(before, probe.limits, seen.step.gap_ms, is_heated) {
        return true
      }

      proof keeps_its_distance(
        probe.floor.level, before, noise, probe.limits, seen.step.gap_ms, is_heated,
      )
    }

    reading = feed(edit probe, seen.step)
    if reading == :fault(:stalled) { return true }
    if reading is not :temperature(_) { return false }
  }

  true
}
