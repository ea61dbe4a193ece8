// A reading that's stuck at full power is reported.
part of proved

// Whatever came before, the smoothing catches up with a stuck reading in 8 minutes at full power,
// unless the probe is reported first.
pub fn stuck_reading_settles(edit probe: Probe, steps: [Step], stuck: Tenths) {
  require is_heating(probe)
  proved require every step in steps { is_stuck_at(probe.curve, step, stuck) }
  claim if duration_ms(steps) >= 8 * 60_000 { has_settled(probe, stuck) }

  for at, step in steps {
    // A reading that's too cool for the floor isn't smoothed, but it's soon reported.
    invariant probe.fault is not none
      or probe.smoother.ms_behind(stuck) <= max(460_000 - duration_ms(steps[..at]), 0)
      or is_reported_by(probe, stuck, 480_000 - duration_ms(steps[..at]))

    feed_stuck(edit probe, step, stuck)
  }
}

// From then on it's reported within two waits and a minute, since it can still gain one degree. A
// wait is `stall_minutes`, or the patience that its timed degrees have earned, up to two hours.
pub fn stuck_reading_is_reported(edit probe: Probe, steps: [Step], stuck: Tenths) {
  spec wait_ms = max((old probe).limits.stall_minutes * 60_000, most_earned_ms(old probe))

  require is_heating(probe)
  proved require has_settled(probe, stuck)
  proved require every step in steps { is_stuck_at(probe.curve, step, stuck) }
  claim if duration_ms(steps) >= 2 * wait_ms + 60_000 { probe.fault is not none }

  for at, step in steps {
    invariant has_settled(probe, stuck)
    invariant probe.fault is not none
      or is_reported_by(probe, stuck, 2 * wait_ms + 60_000 - duration_ms(steps[..at]))
      or is_stalled_by(probe, stuck, wait_ms, 2 * wait_ms + 30_000 - duration_ms(steps[..at]))

    feed_stuck(edit probe, step, stuck)
  }
}

// The most patience that the probe can have, now or after one more degree.
spec fn most_earned_ms(probe: Probe) -> Int {
  pace = probe.stall.pace else return 0
  min(pace.earned_ms + pace.last_ms, 120 * 60_000)
}

fn is_heating(probe: Probe) -> Bool { probe.last_ms is not none and probe.were_elements_on }

spec fn is_stuck_at(curve: Curve, step: Step, stuck: Tenths) -> Bool {
  step.elements_on and temperature_of(curve, step) == some(stuck)
}

spec fn has_settled(probe: Probe, stuck: Tenths) -> Bool {
  probe.fault is not none or probe.smoother.ms_behind(stuck) == 0
}

// Whether the floor is too high for the reading, and will have had its evidence within `ms`.
spec fn is_reported_by(probe: Probe, stuck: Tenths, ms: Int) -> Bool {
  probe.floor.level > (stuck + probe.limits.margin) * fine_per_tenth
    and ms > 0
    and probe.doubt.amount + 2 * ms >= 40_000
}

const degree = 10 * fine_per_tenth

// Whether a reading that has settled will have used up its waits within `ms`.
spec fn is_stalled_by(probe: Probe, stuck: Tenths, wait_ms: Int, ms: Int) -> Bool {
  opaque

  climb = probe.stall.climb else return most_earned_ms(probe) <= wait_ms and ms >= wait_ms + 8_000

  left_ms = max(wait_ms - climb.waited_ms, 1)
  if max(probe.smoother.level else 0, stuck * fine_per_tenth) >= climb.from + degree {
    most_earned_ms(probe) <= wait_ms and ms >= left_ms + wait_ms + 8_000
  } else {
    (probe.stall.pace?.earned_ms else 0) <= wait_ms and ms >= left_ms
  }
}

// One sample of the laws above. The floor either doubts it, or lets it be smoothed and timed.
fn feed_stuck(edit probe: Probe, step: Step, stuck: Tenths) {
  spec before = old probe
  spec is_doubted = coolest_after(before.floor.level, before.limits, step.gap_ms, is_heated: true)
    > (stuck + before.limits.margin) * fine_per_tenth

  proved require probe.fault is not none or is_heating(probe)
  proved require is_stuck_at(probe.curve, step, stuck)
  claim identical(probe.curve, before.curve) and probe.limits == before.limits
  claim if probe.fault is none { before.fault is none and is_heating(probe) }
  claim if probe.fault is none and is_doubted {
    probe.floor.level > (stuck + probe.limits.margin) * fine_per_tenth
      and probe.doubt.amount == before.doubt.amount + 2 * step.gap_ms
      and probe.doubt.amount < 40_000
      and probe.smoother == before.smoother
  }

  claim if probe.fault is none and not is_doubted {
    probe.smoother.ms_behind(stuck) <= max(before.smoother.ms_behind(stuck) - step.gap_ms, 0)
  }

  claim every wait_ms: Int {
    every ms: Int {
      if probe.fault is none
          and not is_doubted
          and has_settled(before, stuck)
          and wait_ms >= probe.limits.stall_minutes * 60_000
          and is_stalled_by(before, stuck, wait_ms, ms) {
        is_stalled_by(probe, stuck, wait_ms, ms - step.gap_ms)
      }
    }
  }

  _ = feed(edit probe, step)
}
