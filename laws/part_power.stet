// A steady reading at part power is reported, for any limits and at any point of a firing.
part of proved

// The readings' range, in tenths of a degree. It has to be narrower than the margin.
pub data Band { low: Tenths, high: Tenths } where low <= high

spec fn Band.holds(self, curve: Curve, step: Step) -> Bool {
  temperature_of(curve, step) is some(tenths) and @low <= tenths <= @high
}

// How long the elements were on beyond what the slowest kiln needs to stay a margin above `heat`,
// times `slow_from`. These three are written from DETAILS.md, and share nothing with the stretch.
spec fn spare(limits: CheckedLimits, heat: Int, ms: Int, on_ms: Int) -> Int {
  on_ms * limits.slow_from - ms * (heat + limits.margin)
}

// Whether that kiln would have climbed at a third of `slowest_climb` or more.
spec fn is_ample(limits: CheckedLimits, heat: Int, ms: Int, on_ms: Int) -> Bool {
  3 * spare(limits, heat, ms, on_ms) >= ms * limits.slow_from
}

// Whether it would have gained two margins. The last term allows for rounding.
spec fn gains_two_margins(limits: CheckedLimits, spare_heat: Int) -> Bool {
  limits.slowest_climb * spare_heat
    >= 2 * limits.margin * (360_000 * limits.slow_from + limits.slowest_climb)
}

// Whether any ample power gains two margins within `ms`, which is about the time that
// `slowest_climb` takes to make six. A stretch lasts for nine, which has to leave time for
// evidence.
spec fn is_longest_stretch(limits: CheckedLimits, ms: Int) -> Bool {
  gains_two_margins(limits, ms * limits.slow_from / 3)
    and limits.slowest_climb * (ms + 54_000) <= 9 * limits.margin * 360_000
}

// Whether the main stretch, if there is one, began in the band and has lost no evidence.
spec fn began_in(probe: Probe, band: Band, longest_ms: Int) -> Bool {
  if probe.fault is none and probe.stretches.main is some(stretch) {
    band.low <= stretch.from <= band.high
      and stretch.has_ample_power(probe.limits)
      and stretch.moved.amount == 0
      and stretch.doubt.amount < 40_000
      and 4 * (stretch.ms - longest_ms) <= evidence(probe)
  }
}

// Once a stretch is due, a steady sample adds 4 a millisecond to this, whether it's withheld or
// not.
spec fn evidence(probe: Probe) -> Int {
  3 * (probe.stretches.main?.doubt.amount else 0) + 2 * probe.doubt.amount
}

// Whatever the elements do, the stretch is of a steady reading for as long as that lasts. That's so
// from the start for a new probe, and at the latest once any earlier stretch has run out.
pub fn stretch_follows_a_steady_reading(
  edit probe: Probe,
  steps: [Step],
  band: Band,
  longest_ms: Int,
) {
  proved require band.high - band.low < probe.limits.margin
  proved require is_longest_stretch(probe.limits, longest_ms)
  proved require if probe.stretches.main is not none { probe.last_ms is not none }
  proved require every step in steps { band.holds(probe.curve, step) }
  claim identical(probe.curve, old probe.curve) and probe.limits == old probe.limits
  claim if probe.stretches.main is not none { probe.last_ms is not none }
  claim if began_in(old probe, band, longest_ms) or duration_ms(steps) > longest_ms + 200_000 {
    began_in(probe, band, longest_ms)
  }

  for at, step in steps {
    invariant began_in(probe, band, longest_ms)
      or (not began_in(old probe, band, longest_ms)
        and progress_ms(probe, longest_ms) >= duration_ms(steps[..at]))

    if temperature_of(probe.curve, step) is some(tenths) {
      _ = feed_steady(edit probe, step, tenths, band, longest_ms)
    }
  }
}

// How far a stretch has got toward its end. Once it has to be due, each sample adds to the evidence
// that the reading has moved on, or that it hasn't.
spec fn progress_ms(probe: Probe, longest_ms: Int) -> Int {
  stretch = probe.stretches.main else return 0
  weighed_ms = 2 * (stretch.doubt.amount + stretch.moved.amount) + probe.doubt.amount
  min(stretch.ms, longest_ms + weighed_ms)
}

// From a sample that gave a temperature, if the power so far is always ample, a steady reading is
// reported within 50 seconds of when the slowest kiln has gained two margins for good.
pub fn steady_reading_is_reported(
  edit probe: Probe,
  steps: [Step],
  band: Band,
  longest_ms: Int,
  due_ms: Size,
) {
  proved require band.high - band.low < probe.limits.margin
  proved require is_longest_stretch(probe.limits, longest_ms), began_in(probe, band, longest_ms)
  proved require probe.fault is not none
    or (probe.stretches.main is not none and probe.last_ms is not none)
  proved require every step in steps { band.holds(probe.curve, step) }
  proved require every end in 0..steps.size + 1 {
    is_enough_power(probe.limits, band, due_ms, duration_ms(steps[..end]), heated_ms(steps[..end]))
  }

  claim if duration_ms(steps) >= due_ms + 50_000 { probe.fault is not none }

  for at, step in steps {
    invariant probe.fault is not none
      or (probe.last_ms is not none
        and probe.stretches.main is some(stretch)
        and includes(stretch, probe.limits, duration_ms(steps[..at]), heated_ms(steps[..at]))
        and 4 * (duration_ms(steps[..at]) - due_ms) <= evidence(probe))

    if probe.fault is not none { return }
    if probe.stretches.main is some(stretch) {
      spec ms = duration_ms(steps[..at])
      spec on_ms = heated_ms(steps[..at])
      prove duration_ms(steps[..at + 1]) == ms + step.gap_ms
      prove heated_ms(steps[..at + 1]) == on_ms + heated_part(step)
      proof stretch_goes_on(stretch, probe.limits, band, step, longest_ms, due_ms, ms, on_ms)
    }

    if temperature_of(probe.curve, step) is some(tenths) {
      _ = feed_steady(edit probe, step, tenths, band, longest_ms)
    }
  }
}

spec fn is_enough_power(
  limits: CheckedLimits,
  band: Band,
  due_ms: Int,
  ms: Int,
  on_ms: Int,
) -> Bool {
  is_ample(limits, band.high, ms, on_ms)
    and if ms >= due_ms {
      gains_two_margins(limits, spare(limits, band.high, ms, on_ms))
    }
}

// Whether the stretch has all of this heating, on top of an earlier part that was ample.
spec fn includes(stretch: Stretch, limits: CheckedLimits, ms: Int, on_ms: Int) -> Bool {
  0 <= ms <= stretch.ms and is_ample(limits, stretch.from, stretch.ms - ms, stretch.on_ms - on_ms)
}

proof fn stretch_goes_on(
  stretch: Stretch,
  limits: CheckedLimits,
  band: Band,
  step: Step,
  longest_ms: Int,
  due_ms: Int,
  ms: Int,
  on_ms: Int,
) {
  require includes(stretch, limits, ms, on_ms), stretch.from <= band.high
  require is_longest_stretch(limits, longest_ms), stretch.ms <= longest_ms + 50_000
  require is_enough_power(limits, band, due_ms, ms + step.gap_ms, on_ms + heated_part(step))
  claim stretch.after(limits, step.gap_ms, step.elements_on) is some(longer)
    and includes(longer, limits, ms + step.gap_ms, on_ms + heated_part(step))
    and (ms + step.gap_ms < due_ms or longer.is_due(limits))

  (later_ms, later_on_ms) = (ms + step.gap_ms, on_ms + heated_part(step))
  prove later_ms * stretch.from <= later_ms * band.high
  two_margins_are_due(limits, spare(limits, band.high, later_ms, later_on_ms))
}

proof fn two_margins_are_due(limits: CheckedLimits, spare_heat: Int) {
  claim if gains_two_margins(limits, spare_heat) {
    spare_heat >= 2 * limits.margin * time_constant(limits, is_heated: true)
  }

  whole_ms = time_constant(limits, is_heated: true)
  prove limits.slowest_climb * whole_ms <= 360_000 * limits.slow_from + limits.slowest_climb
}

proof fn long_stretch_is_due(stretch: Stretch, limits: CheckedLimits, longest_ms: Int) {
  require is_longest_stretch(limits, longest_ms), stretch.has_ample_power(limits)
  claim longest_ms > 0 and (stretch.ms < longest_ms or stretch.is_due(limits))

  two_margins_are_due(limits, longest_ms * limits.slow_from / 3)
}

// One sample of the laws above.
fn feed_steady(
  edit probe: Probe,
  step: Step,
  tenths: Tenths,
  band: Band,
  longest_ms: Int,
) -> Reading {
  spec before = old probe

  proved require band.high - band.low < probe.limits.margin, band.low <= tenths <= band.high
  proved require temperature_of(probe.curve, step) == some(tenths)
  proved require is_longest_stretch(probe.limits, longest_ms)
  proved require if probe.stretches.main is not none { probe.last_ms is not none }
  claim identical(probe.curve, before.curve) and probe.limits == before.limits
  claim if probe.stretches.main is not none { probe.last_ms is not none }
  claim if result is not :doubtful(_) {
    probe.fault is not none or probe.stretches.main is not none
  }

  claim if began_in(before, band, longest_ms) { began_in(probe, band, longest_ms) }
  claim began_in(probe, band, longest_ms)
    or progress_ms(probe, longest_ms) >= progress_ms(before, longest_ms) + step.gap_ms

  claim if probe.fault is none
      and began_in(before, band, longest_ms)
      and carried(before, step) is some(longer) {
    probe.stretches.main is some(stretch)
      and has_same_span(stretch, longer)
      and if longer.is_due(before.limits) { evidence(probe) >= evidence(before) + 4 * step.gap_ms }
  }

  proof long_stretch_is_due(carried(probe, step) else Stretch.new(0), probe.limits, longest_ms)
  feed_stretch(edit probe, step, tenths)
}

// The stretch once a sample's time has passed, and before its reading is weighed.
spec fn carried(probe: Probe, step: Step) -> Stretch? {
  opaque

  claim if result is some(longer) {
    probe.stretches.main is some(shorter)
      and (longer.from, longer.moved, longer.doubt) == (shorter.from, shorter.moved, shorter.doubt)
      and longer.ms == shorter.ms + step.gap_ms
      and longer.has_ample_power(probe.limits)
  }

  shorter = probe.stretches.main else return none
  shorter.after(probe.limits, step.gap_ms, step.elements_on)
}

spec fn has_same_span(one: Stretch, other: Stretch) -> Bool {
  one.from == other.from and one.ms == other.ms and one.on_ms == other.on_ms
}

// What a sample that's on the curve does to the stretch.
fn feed_stretch(edit probe: Probe, step: Step, tenths: Tenths) -> Reading {
  spec before = old probe
  spec gap_ms = Int(step.gap_ms)

  proved require temperature_of(probe.curve, step) == some(tenths)
  proved require if probe.stretches.main is not none { probe.last_ms is not none }
  claim identical(probe.curve, before.curve) and probe.limits == before.limits
  claim if probe.stretches.main is not none { probe.last_ms is not none }
  claim if probe.fault is none { before.fault is none }
  claim if probe.fault is none and result is :doubtful(_) {
    probe.stretches.main == carried(before, step)
      and if probe.stretches.main is not none {
        probe.doubt.amount == before.doubt.amount + 2 * gap_ms
      }
  }

  claim if probe.fault is none and result is not :doubtful(_) {
    probe.doubt.amount >= before.doubt.amount - gap_ms
      and probe.stretches.main is some(stretch)
      and stretch.doubt.amount < 40_000
      and if carried(before, step) is some(longer) {
        is_weighed(longer, stretch, before.limits, tenths, gap_ms)
      } else {
        stretch == Stretch.new(tenths)
      }
  }

  feed(edit probe, step)
}

// A reading is evidence either that the stretch is overdue, or that it's of the wrong temperature.
spec fn is_weighed(
  before: Stretch,
  after: Stretch,
  limits: CheckedLimits,
  tenths: Tenths,
  gap_ms: Int,
) -> Bool {
  if (tenths - before.from).abs() < limits.margin {
    (after == Stretch.new(tenths) and before.moved.amount == 40_000)
      or (has_same_span(after, before)
        and after.moved.amount == max(before.moved.amount - gap_ms, 0)
        and if before.is_due(limits) { after.doubt.amount == before.doubt.amount + 2 * gap_ms })
  } else {
    after == Stretch.new(tenths)
      or (has_same_span(after, before)
        and after.moved.amount == before.moved.amount + 2 * gap_ms
        and after.doubt.amount >= before.doubt.amount - gap_ms)
  }
}
