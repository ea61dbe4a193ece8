// Laws about whole runs of samples. This file is only here for its proofs, and isn't built.
import ./curve { Curve }
import ./floor { Fine, Floor, coolest_after, fine_per_tenth, keeps_its_distance, time_constant }
import ./kilnprobe { Probe, Reading, Sample }
import ./limits { CheckedLimits, Limits, default_limits }
import ./polynomial { Tenths }
import ./stretch { Stretch }

pub type Gap = u32 where it <= 4_000

// A sample, which comes `gap_ms` after the one before.
pub data Step { gap_ms: Gap, nanovolts: Int, terminals: Int, elements_on: Bool }

fn feed(edit probe: Probe, step: Step) -> Reading {
  time_ms = (probe.last_ms else 0) +% step.gap_ms
  probe.read(Sample {
    time_ms,
    nanovolts: step.nanovolts,
    terminals: step.terminals,
    elements_on: step.elements_on,
  })
}

fn temperature_of(curve: Curve, step: Step) -> Tenths? {
  curve.temperature(step.nanovolts, step.terminals) catch _ { return none }
}

spec fn duration_ms(steps: [Step]) -> Int { steps.sum(step => Int(step.gap_ms)) }

// Whatever came before, 20 seconds of voltages that are off the curve end in a fault.
pub fn open_circuit_is_reported(edit probe: Probe, steps: [Step]) {
  require probe.last_ms is not none
  proved require every step in steps { temperature_of(probe.curve, step) is none }
  claim if duration_ms(steps) >= 20_000 { probe.fault is not none }

  for at, step in steps {
    invariant identical(probe.curve, old probe.curve) and probe.last_ms is not none
    invariant probe.fault is not none or has_doubted_for(probe, duration_ms(steps[..at]))

    _ = feed(edit probe, step)
  }
}

spec fn has_doubted_for(probe: Probe, ms: Int) -> Bool {
  2 * ms <= probe.doubt.amount and ms < 20_000
}

// While the elements stay on, a temperature that has been read for 44 seconds is believed.
pub fn heat_is_believed(edit probe: Probe, steps: [Step], heat: Tenths) {
  require is_heating(probe)
  proved require every step in steps {
    step.elements_on and temperature_of(probe.curve, step) is some(tenths) and tenths >= heat
  }

  claim if duration_ms(steps) >= 44_000 { believes(probe, heat) }

  for at, step in steps {
    invariant identical(probe.curve, old probe.curve)
    invariant probe.fault is not none or is_heating(probe)

    // It's in the window that was already open, or else in one that has only seen this heat.
    invariant believes(probe, heat)
      or duration_ms(steps[..at]) <= probe.floor.window_ms
      or (probe.floor.lowest >= heat * fine_per_tenth
        and duration_ms(steps[..at]) < 24_000 + probe.floor.window_ms)

    _ = feed(edit probe, step)
  }
}

// From then on, while they stay on, nothing more than twice the margin cooler is given as a
// temperature, whatever the voltages are.
pub fn falsely_cool_is_withheld(edit probe: Probe, steps: [Step], heat: Tenths) -> Bool {
  require is_heating(probe)
  proved require believes(probe, heat), every step in steps { step.elements_on }
  claim result and believes(probe, heat)

  for step in steps {
    invariant probe.limits == old probe.limits and believes(probe, heat)
    invariant probe.fault is not none or is_heating(probe)

    if feed(edit probe, step) is :temperature(tenths) and tenths < heat - 2 * probe.limits.margin {
      return false
    }
  }

  true
}

// And 20 seconds of samples that are off the curve, or more than the margin cooler, end in a fault.
pub fn falsely_cool_is_reported(edit probe: Probe, steps: [Step], heat: Tenths) {
  require is_heating(probe)
  proved require believes(probe, heat)
  proved require every step in steps {
    step.elements_on
      and if temperature_of(probe.curve, step) is some(tenths) {
        tenths < heat - probe.limits.margin
      }
  }

  claim if duration_ms(steps) >= 20_000 { probe.fault is not none }

  for at, step in steps {
    invariant believes(probe, heat)
    invariant probe.fault is not none
      or (is_heating(probe) and has_doubted_for(probe, duration_ms(steps[..at])))

    _ = feed(edit probe, step)
  }
}

fn is_heating(probe: Probe) -> Bool { probe.last_ms is not none and probe.were_elements_on }

// Whether the probe knows that the kiln is at least this hot, or has already been reported.
spec fn believes(probe: Probe, heat: Int) -> Bool {
  probe.fault is not none or probe.floor.level >= heat * fine_per_tenth
}

spec fn heated_ms(steps: [Step]) -> Int {
  steps.sum(step => if step.elements_on { Int(step.gap_ms) } else { 0 })
}

// With the default limits, a probe that stays within 25 degrees of a cool first reading is reported
// in 101 minutes, however the elements cycle, if they've always been on for half the time so far.
pub fn dead_probe_is_reported(curve: Curve, first: Step, steps: [Step], room: Tenths) -> Bool {
  proved require temperature_of(curve, first) == some(room) and room <= 1_000
  proved require every step in steps {
    temperature_of(curve, step) is some(tenths) and (tenths - room).abs() < 250
  }

  proved require every end in 0..steps.size + 1 {
    2 * heated_ms(steps[..end]) >= duration_ms(steps[..end])
  }

  claim if duration_ms(steps) >= 101 * 60_000 { result }

  var probe = Probe.new(curve, default_limits()) catch _ { return false }
  _ = feed(edit probe, first)
  for at, step in steps {
    invariant probe.fault is not none or (probe.last_ms is not none and probe.stretch is not none)

    // After 100 minutes a sample adds to the stretch's doubt, or if it's withheld, to the probe's.
    invariant if probe.fault is none and probe.stretch is some(stretch) {
      stretch.from == room
        and stretch.moved.amount == 0
        and stretch.ms == duration_ms(steps[..at])
        and stretch.on_ms == heated_ms(steps[..at])
        and stretch.doubt.amount < 40_000
        and 4 * (stretch.ms - 100 * 60_000) <= 3 * stretch.doubt.amount + 2 * probe.doubt.amount
    }

    if probe.fault is none and probe.stretch is some(stretch) {
      proof half_power_is_ample(stretch, probe.limits, step)
    }

    _ = feed(edit probe, step)
  }

  probe.fault is not none
}

proof fn half_power_is_ample(stretch: Stretch, limits: CheckedLimits, step: Step) {
  require limits.slowest_climb == 80, limits.slow_from == 10_000, limits.margin == 250
  require stretch.from <= 1_000, stretch.ms <= 101 * 60_000
  require 2 * (stretch.on_ms + if step.elements_on { Int(step.gap_ms) } else { 0 })
    >= stretch.ms + step.gap_ms
  claim stretch.after(limits, step.gap_ms, step.elements_on) is some(longer)
    and (longer.ms < 100 * 60_000 or longer.is_due(limits))
}

// A sample, and the kiln's true temperature when it was taken.
pub data Observation { step: Step, kiln: Fine }

// What's assumed of a healthy kiln at part power, as it goes from `before` to `after` in `ms`. At a
// share of the power, the slowest kiln climbs at that share of `slowest_climb`, tapering to nothing
// at that share of `slow_from`. If that's a third of `slowest_climb` or more, and makes two margins
// within the time that `slowest_climb` takes to make nine, a healthy kiln gains two margins too.
spec fn answers_to_heat(limits: Limits, before: Int, after: Int, ms: Int, on_ms: Int) -> Bool {
  (margin, slow_from) = (limits.margin * fine_per_tenth, limits.slow_from * fine_per_tenth)

  // The share of the power that's left for climbing, times `ms` and `slow_from`.
  spare = on_ms * slow_from - ms * (before + margin / 2)
  if 3 * spare >= ms * slow_from
      and limits.slowest_climb * spare >= 2 * limits.margin * 360_000 * slow_from
      and limits.slowest_climb * ms <= 9 * limits.margin * 360_000 {
    after >= before + 2 * margin
  }
}

// By the time that a stretch is due, such a kiln has gained two margins.
proof fn has_gained_when_due(
  limits: Limits,
  checked: CheckedLimits,
  stretch: Stretch,
  before: Fine,
  after: Fine,
) {
  require checked.margin == limits.margin,
    checked.slow_from == limits.slow_from,
    checked.slowest_climb == limits.slowest_climb
  require answers_to_heat(limits, before, after, stretch.ms, stretch.on_ms)
  require before - stretch.from * fine_per_tenth <= limits.margin * fine_per_tenth / 2
  require stretch.has_ample_power(checked), stretch.is_due(checked)
  require limits.slowest_climb * stretch.ms <= 9 * limits.margin * 360_000
  claim after >= before + 2 * limits.margin * fine_per_tenth

  whole_ms = time_constant(checked, is_heated: true)
  prove limits.slowest_climb * whole_ms >= 360_000 * limits.slow_from
  prove limits.slowest_climb * stretch.spare_heat(checked)
    >= limits.slowest_climb * (2 * limits.margin * whole_ms)
}

spec fn time_ms(firing: [Observation]) -> Int { firing.sum(seen => Int(seen.step.gap_ms)) }

spec fn time_on_ms(firing: [Observation]) -> Int {
  firing.sum(seen => if seen.step.elements_on { Int(seen.step.gap_ms) } else { 0 })
}

// However long the firing, a kiln that keeps to its limits and answers to heat is never doubted by
// a probe that reads it to within half the margin. The only fault that's left possible is a stall.
pub fn healthy_kiln_is_trusted(curve: Curve, limits: Limits, firing: [Observation]) -> Bool {
  proved require every seen in firing {
    temperature_of(curve, seen.step) is some(tenths)
      and 2 * (tenths * fine_per_tenth - seen.kiln).abs() <= limits.margin * fine_per_tenth
  }

  proved require every end in 0..firing.size {
    every start in 0..end {
      answers_to_heat(
        limits,
        firing[start].kiln,
        firing[end].kiln,
        time_ms(firing[start + 1..end + 1]),
        time_on_ms(firing[start + 1..end + 1]),
      )
    }
  }

  claim result

  var probe = Probe.new(curve, limits) catch _ { return true }
  spec noise = limits.margin * fine_per_tenth / 2
  spec var start = 0
  for at, seen in firing {
    invariant identical(probe.curve, curve) and probe.limits == limits.checked()
    invariant probe.fault is none and probe.doubt.amount == 0
    invariant (probe.last_ms is none) == (at == 0)
    invariant if at == 0 {
      probe.floor == Floor.new()
    } else {
      probe.floor.level <= firing[at - 1].kiln + noise
    }

    invariant if probe.stretch is some(stretch) {
      0 <= start < at
        and stretch.doubt.amount == 0
        and (stretch.from * fine_per_tenth - firing[start].kiln).abs() <= noise
        and stretch.ms == time_ms(firing[start + 1..at])
        and stretch.on_ms == time_on_ms(firing[start + 1..at])
    }

    if at > 0 {
      before = firing[at - 1].kiln
      is_heated = probe.were_elements_on and seen.step.elements_on

      // The law says nothing once the kiln has done worse than its limits.
      if seen.kiln < coolest_after(before, probe.limits, seen.step.gap_ms, is_heated) {
        return true
      }

      proof keeps_its_distance(
        probe.floor.level, before, noise, probe.limits, seen.step.gap_ms, is_heated,
      )
    }

    if probe.stretch is some(stretch)
        and stretch.after(probe.limits, seen.step.gap_ms, seen.step.elements_on) is some(longer)
        and longer.is_due(probe.limits) {
      prove longer.ms == time_ms(firing[start + 1..at + 1])
      prove longer.on_ms == time_on_ms(firing[start + 1..at + 1])
      proof has_gained_when_due(limits, probe.limits, longer, firing[start].kiln, seen.kiln)
    }

    reading = feed(edit probe, seen.step)
    spec start = if probe.stretch is some(stretch)
        and stretch.ms == 0
        and reading == :temperature(stretch.from) {
      at
    } else {
      start
    }

    if reading == :fault(:stalled) { return true }
    if reading is not :temperature(_) { return false }
  }

  true
}
