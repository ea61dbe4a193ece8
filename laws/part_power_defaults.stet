// What the rule at part power comes to with the default limits.
part of proved

// With the default limits, a probe that stays within 25 degrees of a cool first reading is reported
// in 101 minutes, however the elements cycle, if they've always been on for half the time so far.
pub fn dead_probe_is_reported(curve: Curve, first: Step, steps: [Step], room: Tenths) -> Bool {
  proved require temperature_of(curve, first) == some(room) and room <= 1_000
  proved require every step in steps {
    temperature_of(curve, step) is some(tenths) and (tenths - room).abs() < 250
  }

  proved require every end in 0..steps.size + 1 {
    2 * heated_ms(steps[..end]) >= duration_ms(steps[..end])
  }

  claim if duration_ms(steps) >= 101 * 60_000 { result }

  var probe = Probe.new(curve, default_limits()) catch _ { return false }
  _ = feed(edit probe, first)
  for at, step in steps {
    invariant probe.fault is not none
      or (probe.last_ms is not none and probe.stretches.main is not none)

    // After 100 minutes a sample adds to the stretch's doubt, or if it's withheld, to the probe's.
    invariant if probe.fault is none and probe.stretches.main is some(stretch) {
      stretch.from == room
        and stretch.moved.amount == 0
        and stretch.ms == duration_ms(steps[..at])
        and stretch.on_ms == heated_ms(steps[..at])
        and stretch.doubt.amount < 40_000
        and 4 * (stretch.ms - 100 * 60_000) <= 3 * stretch.doubt.amount + 2 * probe.doubt.amount
    }

    if probe.fault is none and probe.stretches.main is some(stretch) {
      proof half_power_is_ample(stretch, probe.limits, step)
    }

    _ = feed(edit probe, step)
  }

  probe.fault is not none
}

proof fn half_power_is_ample(stretch: Stretch, limits: CheckedLimits, step: Step) {
  require limits.slowest_climb == 80, limits.slow_from == 10_000, limits.margin == 250
  require stretch.from <= 1_000, stretch.ms <= 101 * 60_000
  require 2 * (stretch.on_ms + if step.elements_on { Int(step.gap_ms) } else { 0 })
    >= stretch.ms + step.gap_ms
  claim stretch.after(limits, step.gap_ms, step.elements_on) is some(longer)
    and (longer.ms < 100 * 60_000 or longer.is_due(limits))
}

// DETAILS.md's table. A reading of up to 25 degrees is reported within `minutes`, and one of up to
// `hottest` tenths within two hours.
pub table Power | percent: Int | minutes: Int | hottest: Int {
  at_95         | 95           | 43           | 5_900
  at_75         | 75           | 56           | 3_900
  at_50         | 50           | 85           | 1_400
  at_45         | 45           | 95           | 900
  at_40         | 40           | 110          | 400
}

// The times run from `first`, which is any sample that isn't withheld, and after which the elements
// have always been on for that share of the time so far. The reading has to have been steady since
// the probe was new, or else for 116 minutes, whatever the elements did then.
pub fn table_is_kept(
  edit probe: Probe,
  earlier: [Step],
  first: Step,
  steps: [Step],
  band: Band,
  power: Power,
) -> Bool {
  proved require probe.limits.are(default_limits()), band.high - band.low < 250
  proved require probe.stretches.main is none
    or (probe.last_ms is not none and duration_ms(earlier) >= 116 * 60_000)
  proved require every step in earlier { band.holds(probe.curve, step) }
  proved require band.holds(probe.curve, first), band.high <= power.hottest
  proved require every step in steps { band.holds(probe.curve, step) }
  proved require every end in 0..steps.size + 1 {
    100 * heated_ms(steps[..end]) >= power.percent * duration_ms(steps[..end])
  }

  claim if duration_ms(steps) >= 120 * 60_000 { result }
  claim if duration_ms(steps) >= power.minutes * 60_000 and band.high <= 250 { result }

  longest_ms = 6_750_001
  stretch_follows_a_steady_reading(edit probe, earlier, band, longest_ms)
  tenths = temperature_of(probe.curve, first) else return false
  if feed_steady(edit probe, first, tenths, band, longest_ms) is :doubtful(_) { return true }

  due_ms = if band.high <= 250 { power.minutes * 60_000 - 50_000 } else { longest_ms }
  prove every end in 0..steps.size + 1 {
    is_enough_power(probe.limits, band, due_ms, duration_ms(steps[..end]), heated_ms(steps[..end]))
  } by {
    row_has_enough_power(
      probe.limits,
      band,
      power,
      due_ms,
      duration_ms(steps[..end]),
      heated_ms(steps[..end]),
    )
  }

  steady_reading_is_reported(edit probe, steps, band, longest_ms, due_ms)
  probe.fault is not none
}

proof fn row_has_enough_power(
  limits: CheckedLimits,
  band: Band,
  power: Power,
  due_ms: Int,
  ms: Int,
  on_ms: Int,
) {
  require limits.are(default_limits()), band.high <= power.hottest
  require due_ms == if band.high <= 250 { power.minutes * 60_000 - 50_000 } else { 6_750_001 }
  require ms >= 0, 100 * on_ms >= power.percent * ms
  claim is_enough_power(limits, band, due_ms, ms, on_ms)
}
