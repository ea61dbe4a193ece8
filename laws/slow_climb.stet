// A slow climb isn't a stall.
part of proved

// A kiln that keeps climbing is never `stalled`, if in 90 seconds less than `stall_minutes` it
// gains 1.01 degrees and twice the noise, unless its voltage stands still. This says nothing once a
// sample has counted against the probe, which `healthy_kiln_is_trusted` rules out.
pub fn slow_climb_is_not_a_stall(edit probe: Probe, firing: [Observation], ascent: Ascent) -> Bool {
  require probe.last_ms is not none, probe.fault is none, probe.doubt.amount == 0
  proved require has_just_begun_to_wait(probe)

  // It's so if no earlier reading was hotter, since the smoother never goes past a reading.
  proved require if probe.smoother.level is some(level) { level <= ascent.from + ascent.noise }
  proved require ascent.outruns_a_stall(probe.limits)
  proved require every at in 0..firing.size {
    ascent.allows(probe.curve, kiln_before(firing, at, ascent), firing[at])
  }

  claim result

  for at, seen in firing {
    // This is why the smoother gains its degree before the wait runs out.
    invariant ascent.is_followed_by(probe, kiln_before(firing, at, ascent))

    before = if at == 0 { ascent.from } else { firing[at - 1].kiln }
    tenths = temperature_of(probe.curve, seen.step) else return false
    reading = feed_climbing(edit probe, before, seen, tenths, ascent)
    if reading == :fault(:stalled) { return stands_still(probe) }
    if probe.fault is not none or probe.doubt.amount > 0 { return true }
  }

  true
}

// As it has when it's new, and after each rest that counts and each degree that's gained.
spec fn has_just_begun_to_wait(probe: Probe) -> Bool {
  if probe.stall.climb is some(climb) {
    climb.waited_ms == 0
      and not probe.stall.is_in_a_comeback()
      and probe.smoother.level == some(climb.from)
      and probe.smoother.seen_ms == 90_000
  }
}

spec fn kiln_before(firing: [Observation], at: Int, ascent: Ascent) -> Int {
  if 0 < at <= firing.size { firing[at - 1].kiln } else { ascent.from }
}

spec fn Ascent.outruns_a_stall(self, limits: CheckedLimits) -> Bool {
  @noise >= 0
    and @rate * (limits.stall_minutes * 60_000 - 90_000) >= ms_per_fine * (101_000 + 2 * @noise)
}

// Much closer samples than these lose the smoother's small steps to rounding.
spec fn Ascent.allows(self, curve: Curve, before: Int, seen: Observation) -> Bool {
  seen.step.gap_ms >= 100
    and ms_per_fine * (seen.kiln - before) >= @rate * seen.step.gap_ms
    and temperature_of(curve, seen.step) is some(tenths)
    and (tenths * fine_per_tenth - seen.kiln).abs() <= @noise
}

// Since the wait began the kiln has climbed, and the smoother has been at most 90 seconds behind.
spec fn Ascent.is_followed_by(self, probe: Probe, kiln: Int) -> Bool {
  level = probe.smoother.level else return probe.stall.climb is none
  level <= kiln + @noise
    and if probe.stall.climb is some(climb) {
      probe.smoother.seen_ms == 90_000
        and not probe.stall.is_in_a_comeback()
        and ms_per_fine * (kiln + @noise - climb.from) >= @rate * climb.waited_ms
        and ms_per_fine * (level + 2 * @noise + 900 - climb.from)
          >= @rate * climb.waited_ms - @rate * 90_000
    }
}

fn feed_climbing(
  edit probe: Probe,
  before: Fine,
  seen: Observation,
  tenths: Tenths,
  ascent: Ascent,
) -> Reading {
  proved require probe.last_ms is not none, probe.fault is none, probe.doubt.amount == 0
  proved require ascent.outruns_a_stall(probe.limits), ascent.allows(probe.curve, before, seen)
  proved require temperature_of(probe.curve, seen.step) == some(tenths)
  proved require ascent.is_followed_by(probe, before)
  claim identical(probe.curve, old probe.curve) and probe.limits == old probe.limits
  claim probe.last_ms is not none and (result != :fault(:stalled) or stands_still(probe))
  claim if probe.fault is none and probe.doubt.amount == 0 {
    ascent.is_followed_by(probe, seen.kiln)
  }

  earlier = probe
  reading = feed_timed(edit probe, seen.step, tenths)
  if earlier.stall.climb is some(climb)
      and earlier.smoother.level is some(was)
      and probe.smoother.level is some(level)
      and was_timed(probe, reading) {
    (rate, gap_ms, waited_ms) = (ascent.rate, seen.step.gap_ms, probe.stall.waited_ms())
    spec longest_ms = climb.waited_ms + gap_ms
    spec line = ms_per_fine * (climb.from - 2 * ascent.noise) + rate * climb.waited_ms
    proof smoother_keeps_up(was, level, tenths * fine_per_tenth, line, rate, gap_ms)
    prove rate * waited_ms <= rate * climb.waited_ms + rate * gap_ms
    stall_ms = probe.limits.stall_minutes * 60_000
    prove if longest_ms >= stall_ms { rate * longest_ms >= rate * stall_ms }
  }

  reading
}

// What such a sample does to the smoother and the wait.
fn feed_timed(edit probe: Probe, step: Step, tenths: Tenths) -> Reading {
  spec before = old probe

  proved require probe.last_ms is not none, probe.fault is none, probe.doubt.amount == 0
  proved require step.gap_ms > 0, temperature_of(probe.curve, step) == some(tenths)
  proved require if probe.stall.climb is not none { probe.smoother.seen_ms == 90_000 }
  proved require not probe.stall.is_in_a_comeback()
  claim identical(probe.curve, before.curve) and probe.limits == before.limits
  claim probe.last_ms is not none
  claim if result == :fault(:stalled) {
    probe.stall.waited_ms() >= probe.limits.stall_minutes * 60_000
      or probe.stall.is_in_a_comeback()
      or stands_still(probe)
  }

  claim if was_timed(probe, result) {
    probe.smoother.level is some(level)
      and follows(
        before.smoother.level else tenths * fine_per_tenth,
        level,
        tenths * fine_per_tenth,
        step.gap_ms,
      )
  }

  claim if was_timed(probe, result)
      and probe.stall.climb is some(climb)
      and probe.smoother.level is some(level) {
    probe.smoother.seen_ms == 90_000
      and ((climb.waited_ms == 0 and climb.from == level and not probe.stall.is_in_a_comeback())
        or (before.stall.climb is some(earlier)
          and level < earlier.from + degree
          and climb.waited_ms <= earlier.waited_ms + step.gap_ms
          and if probe.stall.is_in_a_comeback() {
            earlier.waited_ms + step.gap_ms >= probe.limits.stall_minutes * 60_000
          } else {
            climb.from <= earlier.from
          }))
  }

  feed(edit probe, step)
}
