// A probe that breaks, or reads cooler than the kiln can be, is reported.
part of proved

// Whatever came before, 20 seconds of voltages that are off the curve end in a fault.
pub fn open_circuit_is_reported(edit probe: Probe, steps: [Step]) {
  require probe.last_ms is not none
  proved require every step in steps { temperature_of(probe.curve, step) is none }
  claim if duration_ms(steps) >= 20_000 { probe.fault is not none }

  for at, step in steps {
    invariant identical(probe.curve, old probe.curve) and probe.last_ms is not none
    invariant probe.fault is not none or has_doubted_for(probe, duration_ms(steps[..at]))

    _ = feed(edit probe, step)
  }
}

spec fn has_doubted_for(probe: Probe, ms: Int) -> Bool {
  2 * ms <= probe.doubt.amount and ms < 20_000
}

// While the elements stay on, a temperature that has been read for 44 seconds is believed.
pub fn heat_is_believed(edit probe: Probe, steps: [Step], heat: Tenths) {
  require is_heating(probe)
  proved require every step in steps {
    step.elements_on and temperature_of(probe.curve, step) is some(tenths) and tenths >= heat
  }

  claim if duration_ms(steps) >= 44_000 { believes(probe, heat) }

  for at, step in steps {
    invariant identical(probe.curve, old probe.curve)
    invariant probe.fault is not none or is_heating(probe)

    // It's in the window that was already open, or else in one that has only seen this heat.
    invariant believes(probe, heat)
      or duration_ms(steps[..at]) <= probe.floor.window_ms
      or (probe.floor.lowest >= heat * fine_per_tenth
        and duration_ms(steps[..at]) < 24_000 + probe.floor.window_ms)

    _ = feed(edit probe, step)
  }
}

// From then on, while they stay on, nothing more than twice the margin cooler is given as a
// temperature, whatever the voltages are.
pub fn falsely_cool_is_withheld(edit probe: Probe, steps: [Step], heat: Tenths) -> Bool {
  require is_heating(probe)
  proved require believes(probe, heat), every step in steps { step.elements_on }
  claim result and believes(probe, heat)

  for step in steps {
    invariant probe.limits == old probe.limits and believes(probe, heat)
    invariant probe.fault is not none or is_heating(probe)

    if feed(edit probe, step) is :temperature(tenths) and tenths < heat - 2 * probe.limits.margin {
      return false
    }
  }

  true
}

// And 20 seconds of samples that are off the curve, or more than the margin cooler, end in a fault.
pub fn falsely_cool_is_reported(edit probe: Probe, steps: [Step], heat: Tenths) {
  require is_heating(probe)
  proved require believes(probe, heat)
  proved require every step in steps {
    step.elements_on
      and if temperature_of(probe.curve, step) is some(tenths) {
        tenths < heat - probe.limits.margin
      }
  }

  claim if duration_ms(steps) >= 20_000 { probe.fault is not none }

  for at, step in steps {
    invariant believes(probe, heat)
    invariant probe.fault is not none
      or (is_heating(probe) and has_doubted_for(probe, duration_ms(steps[..at])))

    _ = feed(edit probe, step)
  }
}

fn is_heating(probe: Probe) -> Bool { probe.last_ms is not none and probe.were_elements_on }

// Whether the probe knows that the kiln is at least this hot, or has already been reported.
spec fn believes(probe: Probe, heat: Int) -> Bool {
  probe.fault is not none or probe.floor.level >= heat * fine_per_tenth
}
