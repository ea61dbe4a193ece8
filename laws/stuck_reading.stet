// A reading that's stuck is reported, at full power or while the firmware wants full heat.
part of proved

// Whatever came before, the smoothing catches up with a stuck reading in 12 minutes, or in 8 at
// full power, unless the probe is reported first.
pub fn stuck_reading_settles(edit probe: Probe, steps: [Step], stuck: Tenths) {
  spec is_full_power = (old probe).were_elements_on and every step in steps { step.elements_on }

  require probe.last_ms is not none
  proved require every step in steps { is_stuck_at(probe.curve, step, stuck) }
  claim if duration_ms(steps) >= 12 * 60_000 { has_settled(probe, stuck) }
  claim if duration_ms(steps) >= 8 * 60_000 and is_full_power { has_settled(probe, stuck) }

  for at, step in steps {
    // A reading that's too cool for the floor isn't smoothed. Rests can let the floor sink to it
    // again, but it's reported if that leaves out more than a third of the samples. 460,000 is just
    // over the most that `ms_behind` can be.
    invariant has_settled(probe, stuck)
      or 3 * probe.smoother.ms_behind(stuck) - probe.doubt.amount
        <= 3 * 460_000 - 2 * duration_ms(steps[..at])

    // With no rests, it's soon reported.
    invariant if is_full_power and probe.fault is none {
      probe.were_elements_on
        and (probe.smoother.ms_behind(stuck) <= max(460_000 - duration_ms(steps[..at]), 0)
          or is_reported_by(probe, stuck, 480_000 - duration_ms(steps[..at])))
    }

    feed_stuck(edit probe, step, stuck)
  }
}

// From then on it's reported within two waits and a minute, since it can still gain or regain one
// degree. A wait is `stall_minutes`, or the patience that its timed degrees have earned, up to two
// hours.
pub fn stuck_reading_is_reported(edit probe: Probe, steps: [Step], stuck: Tenths) {
  spec wait_ms = max((old probe).limits.stall_minutes * 60_000, most_earned_ms(old probe))

  require probe.last_ms is not none
  proved require has_settled(probe, stuck)
  proved require every step in steps { is_stuck_at(probe.curve, step, stuck) }
  claim if duration_ms(steps) >= 2 * wait_ms + 60_000 { probe.fault is not none }

  for at, step in steps {
    invariant has_settled(probe, stuck)
    invariant probe.fault is not none
      or is_stalled_by(probe, stuck, wait_ms, 2 * wait_ms + 60_000 - duration_ms(steps[..at]))

    feed_stuck(edit probe, step, stuck)
  }
}

// Whatever the readings, and however the elements cycle, a probe whose firmware wants full heat is
// reported by the sample at which it would stall at full power. What's too cool does go by the
// elements, so this says nothing once a sample has counted against just one of the two.
pub fn wanted_heat_stalls_as_soon(probe: Probe, steps: [Step]) -> Bool {
  require probe.last_ms is not none, probe.fault is none
  proved require every step in steps { step.wants_full_heat and step.gap_ms > 0 }
  claim result

  var cycling = probe, at_full_power = probe
  for step in steps {
    invariant cycling.fault is none and at_full_power.fault is none
    invariant waits_alike(cycling, at_full_power)

    _ = feed(edit cycling, step)
    _ = feed(edit at_full_power, Step { ..step, elements_on: true, wants_full_heat: false })
    if cycling.fault is not none or cycling.doubt != at_full_power.doubt { return true }
    if at_full_power.fault is some(reason) { return reason != :stalled }
  }

  true
}

spec fn waits_alike(one: Probe, other: Probe) -> Bool {
  identical(one.curve, other.curve)
    and one.limits == other.limits
    and one.last_ms is not none
    and one.last_ms == other.last_ms
    and one.doubt == other.doubt
    and one.smoother == other.smoother
    and one.stall.climb == other.stall.climb
    and one.stall.patience.pace == other.stall.patience.pace
    and one.standstill == other.standstill
}

// The most patience that the probe can have, now or after one more degree.
spec fn most_earned_ms(probe: Probe) -> Int {
  pace = probe.stall.patience.pace else return 0
  min(pace.earned_ms + pace.last_ms, 120 * 60_000)
}

spec fn is_stuck_at(curve: Curve, step: Step, stuck: Tenths) -> Bool {
  (step.elements_on or step.wants_full_heat) and temperature_of(curve, step) == some(stuck)
}

spec fn has_settled(probe: Probe, stuck: Tenths) -> Bool {
  probe.fault is not none or probe.smoother.ms_behind(stuck) == 0
}

// Whether the floor is too high for the reading, and will have had its evidence within `ms`.
spec fn is_reported_by(probe: Probe, stuck: Tenths, ms: Int) -> Bool {
  probe.floor.level > (stuck + probe.limits.margin) * fine_per_tenth
    and ms > 0
    and probe.doubt.amount + 2 * ms >= 40_000
}

// Whether a reading that has settled will have used up its waits within `ms`.
spec fn is_stalled_by(probe: Probe, stuck: Tenths, wait_ms: Int, ms: Int) -> Bool {
  opaque

  // Only a sample that the floor allows can begin or end a wait. One comes by then, or a fault
  // does.
  allowed_ms = max((40_001 - probe.doubt.amount) / 2, 1)
  whole_ms = wait_ms + 24_000
  climb = probe.stall.climb
    else return most_earned_ms(probe) <= wait_ms and ms >= allowed_ms + 4_000 + whole_ms

  left_ms = if climb.waited_ms < wait_ms { whole_ms - climb.waited_ms } else { allowed_ms }
  highest = max(probe.smoother.level else 0, stuck * fine_per_tenth)
  if highest >= min(climb.from, climb.lowest) + degree {
    most_earned_ms(probe) <= wait_ms and ms >= left_ms + 4_000 + whole_ms
  } else if probe.stall.patience.pace is some(pace) and highest >= pace.at + degree {
    most_earned_ms(probe) <= wait_ms and ms >= left_ms
  } else {
    (probe.stall.patience.pace?.earned_ms else 0) <= wait_ms and ms >= left_ms
  }
}

// One sample of a stuck reading. The floor either doubts it, or lets it be smoothed and timed.
fn feed_stuck(edit probe: Probe, step: Step, stuck: Tenths) {
  spec before = old probe
  spec is_doubted =
    aged(before, before.floor.level, step) > (stuck + before.limits.margin) * fine_per_tenth

  proved require probe.last_ms is not none
  proved require is_stuck_at(probe.curve, step, stuck)
  claim has_read(probe, before, [step])
  claim if probe.fault is none { before.fault is none }
  claim if probe.fault is none and is_doubted {
    probe.floor.level > (stuck + probe.limits.margin) * fine_per_tenth
      and probe.doubt.amount == before.doubt.amount + 2 * step.gap_ms
      and probe.doubt.amount < 40_000
      and probe.smoother == before.smoother
  }

  claim if probe.fault is none and not is_doubted {
    probe.smoother.ms_behind(stuck) <= max(before.smoother.ms_behind(stuck) - step.gap_ms, 0)
      and probe.doubt.amount >= before.doubt.amount - step.gap_ms
  }

  claim every wait_ms: Int {
    every ms: Int {
      if probe.fault is none
          and has_settled(before, stuck)
          and probe.limits.stall_minutes * 60_000 <= wait_ms <= 20_000 * 60_000
          and is_stalled_by(before, stuck, wait_ms, ms) {
        is_stalled_by(probe, stuck, wait_ms, ms - step.gap_ms)
      }
    }
  }

  _ = feed(edit probe, step)
}
