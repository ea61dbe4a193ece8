// A steady reading that's too cool for the power is reported.
part of proved

// With the default limits, a probe that stays within 25 degrees of a cool first reading is reported
// in 101 minutes, however the elements cycle, if they've always been on for half the time so far.
pub fn dead_probe_is_reported(curve: Curve, first: Step, steps: [Step], room: Tenths) -> Bool {
  proved require temperature_of(curve, first) == some(room) and room <= 1_000
  proved require every step in steps {
    temperature_of(curve, step) is some(tenths) and (tenths - room).abs() < 250
  }

  proved require every end in 0..steps.size + 1 {
    2 * heated_ms(steps[..end]) >= duration_ms(steps[..end])
  }

  claim if duration_ms(steps) >= 101 * 60_000 { result }

  var probe = Probe.new(curve, default_limits()) catch _ { return false }
  _ = feed(edit probe, first)
  for at, step in steps {
    invariant probe.fault is not none or (probe.last_ms is not none and probe.stretch is not none)

    // After 100 minutes a sample adds to the stretch's doubt, or if it's withheld, to the probe's.
    invariant if probe.fault is none and probe.stretch is some(stretch) {
      stretch.from == room
        and stretch.moved.amount == 0
        and stretch.ms == duration_ms(steps[..at])
        and stretch.on_ms == heated_ms(steps[..at])
        and stretch.doubt.amount < 40_000
        and 4 * (stretch.ms - 100 * 60_000) <= 3 * stretch.doubt.amount + 2 * probe.doubt.amount
    }

    if probe.fault is none and probe.stretch is some(stretch) {
      proof half_power_is_ample(stretch, probe.limits, step)
    }

    _ = feed(edit probe, step)
  }

  probe.fault is not none
}

proof fn half_power_is_ample(stretch: Stretch, limits: CheckedLimits, step: Step) {
  require limits.slowest_climb == 80, limits.slow_from == 10_000, limits.margin == 250
  require stretch.from <= 1_000, stretch.ms <= 101 * 60_000
  require 2 * (stretch.on_ms + if step.elements_on { Int(step.gap_ms) } else { 0 })
    >= stretch.ms + step.gap_ms
  claim stretch.after(limits, step.gap_ms, step.elements_on) is some(longer)
    and (longer.ms < 100 * 60_000 or longer.is_due(limits))
}
