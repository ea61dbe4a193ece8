// A healthy kiln is trusted.
part of proved

// What the limits say of a kiln, as it goes from `before` to `after` in `ms`. With the elements on,
// it climbs at `slowest_climb` from 0 degrees, tapering to nothing at `slow_from`. Otherwise it
// may fall at `fastest_cooling` from 1,000 degrees, tapering to nothing at -50. This is written
// from README.md with no rounding, and mustn't share anything with the floor that it checks.
spec fn keeps_to(limits: Limits, before: Int, after: Int, ms: Int, is_heated: Bool) -> Bool {
  (slow_from, coldest) = (limits.slow_from * 10_000, -500 * 10_000)
  if is_heated {
    after >= before
      and (after >= slow_from
        or (after - before) * 360_000 * limits.slow_from
          >= limits.slowest_climb * (slow_from - before) * ms)
  } else {
    after >= before
      or (before - after) * 360_000 * 10_500 <= limits.fastest_cooling * (before - coldest) * ms
  }
}

// Such a kiln is never cooler than the floor's formula says.
proof fn formula_allows(
  limits: Limits,
  checked: CheckedLimits,
  before: Fine,
  after: Fine,
  gap_ms: Gap,
  is_heated: Bool,
) {
  require checked.are(limits), keeps_to(limits, before, after, gap_ms, is_heated)
  claim after >= coolest_after(before, checked, gap_ms, is_heated)

  whole_ms = time_constant(checked, is_heated)
  if is_heated {
    distance = limits.slow_from * 10_000 - before
    if after < limits.slow_from * 10_000 {
      prove (after - before) * (limits.slowest_climb * whole_ms)
        >= (after - before) * (360_000 * limits.slow_from)
      prove (after - before) * whole_ms >= distance * gap_ms
    }
  } else if after < before {
    prove (before - after) * (limits.fastest_cooling * whole_ms)
      <= (before - after) * (360_000 * 10_500)
    prove (before - after) * whole_ms <= (before + 500 * 10_000) * gap_ms
  }
}

// What's assumed of a healthy kiln at part power, as it goes from `before` to `after` in `ms`. At a
// share of the power, the slowest kiln climbs at that share of `slowest_climb`, tapering to nothing
// at that share of `slow_from`. If that's a third of `slowest_climb` or more, and makes two margins
// within the time that `slowest_climb` takes to make nine, a healthy kiln gains two margins too.
spec fn answers_to_heat(limits: Limits, before: Int, after: Int, ms: Int, on_ms: Int) -> Bool {
  (margin, slow_from) = (limits.margin * fine_per_tenth, limits.slow_from * fine_per_tenth)

  // The share of the power that's left for climbing, times `ms` and `slow_from`.
  spare = on_ms * slow_from - ms * (before + margin / 2)
  if 3 * spare >= ms * slow_from
      and limits.slowest_climb * spare >= 2 * limits.margin * 360_000 * slow_from
      and limits.slowest_climb * ms <= 9 * limits.margin * 360_000 {
    after >= before + 2 * margin
  }
}

// By the time that a stretch is due, such a kiln has gained two margins.
proof fn has_gained_when_due(
  limits: Limits,
  checked: CheckedLimits,
  stretch: Stretch,
  before: Fine,
  after: Fine,
) {
  require checked.are(limits)
  require answers_to_heat(limits, before, after, stretch.ms, stretch.on_ms)
  require before - stretch.from * fine_per_tenth <= limits.margin * fine_per_tenth / 2
  require stretch.has_ample_power(checked), stretch.is_due(checked)
  require limits.slowest_climb * stretch.ms <= 9 * limits.margin * 360_000
  claim after >= before + 2 * limits.margin * fine_per_tenth

  whole_ms = time_constant(checked, is_heated: true)
  prove limits.slowest_climb * whole_ms >= 360_000 * limits.slow_from
  prove limits.slowest_climb * stretch.spare_heat(checked)
    >= limits.slowest_climb * (2 * limits.margin * whole_ms)
}

spec fn time_ms(firing: [Observation]) -> Int { firing.sum(seen => Int(seen.step.gap_ms)) }

spec fn time_on_ms(firing: [Observation]) -> Int {
  firing.sum(seen => if seen.step.elements_on { Int(seen.step.gap_ms) } else { 0 })
}

spec fn answers_between(limits: Limits, firing: [Observation], start: Int, end: Int) -> Bool {
  0 <= start < end < firing.size
    and answers_to_heat(
      limits,
      firing[start].kiln,
      firing[end].kiln,
      time_ms(firing[start + 1..end + 1]),
      time_on_ms(firing[start + 1..end + 1]),
    )
}

// What a firing has shown so far that bears on a stall.
data Heating {
  // How long the readings have been in a hold, which is from `hold` to a margin and 4 degrees
  // above it.
  held_ms: Int = 0,
  // How long the elements have been on, or full heat has been wanted, since a rest that has to
  // count. Those are the rests in which it isn't wanted, and that come within a minute's heating of
  // the last one, or 8 minutes or more into the hold.
  on_ms: Int = 0,
}

fn Heating.after(self, step: Step, tenths: Tenths, hold: Tenths, margin: Limit) -> Heating {
  held_ms = if hold <= tenths <= hold + margin + 40 { @held_ms + step.gap_ms } else { 0 }
  if step.elements_on or step.wants_full_heat {
    return Heating { held_ms, on_ms: @on_ms + step.gap_ms }
  }

  has_to_count = @on_ms < 60_000 or @held_ms >= 8 * 60_000
  Heating { held_ms, on_ms: if has_to_count { 0 } else { @on_ms } }
}

// Whether the probe has kept up with what the firing has shown. The average catches up with a hold
// in 458 seconds, so by 470 no sample is a glitch, and by 480 no rest is an answer to one.
spec fn Heating.fits(self, probe: Probe, hold: Tenths) -> Bool {
  opaque

  stall_ms = probe.limits.stall_minutes * 60_000
  probe.stall.waited_ms() <= @on_ms
    and (@on_ms >= stall_ms or not probe.stall.is_in_a_comeback())
    and (probe.standstill.spell is not some(spell) or is_no_older(spell, @on_ms, stall_ms))
    and probe.smoother.ms_behind(hold) <= max(470_000 - @held_ms, 0)
    and (@held_ms < 470_000 or not probe.rests.was_glitch)
    and (@held_ms < 8 * 60_000 or not probe.rests.was_reaction)
}

// Whether a spell has lasted for `ms` at most, and can't be overdue before `stall_ms`.
spec fn is_no_older(spell: Spell, ms: Int, stall_ms: Int) -> Bool {
  spell.smoother.seen_ms <= ms
    and if spell.watch is some(watch) { watch.waited_ms <= ms and watch.allowed_ms >= stall_ms }
}

// Whether a stretch has no doubt, and the next reading is too warm to give it any.
spec fn is_outrun(current: Stretch?, limits: CheckedLimits, step: Step, tenths: Tenths) -> Bool {
  stretch = current else return true
  stretch.doubt.amount == 0
    and if stretch.after(limits, step.gap_ms, step.elements_on) is some(longer) {
      not longer.is_due(limits) or tenths >= stretch.from + limits.margin
    }
}

// Whether a stretch still has no doubt, and either began at this sample or has taken it in.
spec fn goes_on(before: Stretch?, after: Stretch?, step: Step, tenths: Tenths) -> Bool {
  stretch = after else return true
  stretch.doubt.amount == 0
    and (begins_at(after, tenths)
      or (before is some(shorter)
        and stretch.from == shorter.from
        and stretch.ms == shorter.ms + step.gap_ms
        and stretch.on_ms == shorter.on_ms + heated_part(step)))
}

spec fn begins_at(current: Stretch?, tenths: Tenths) -> Bool {
  current is some(stretch) and stretch.ms == 0 and stretch.from == tenths
}

// Whether a stretch began at the sample `start`, and has taken in the others that came before `at`.
spec fn dates_from(
  current: Stretch?,
  firing: [Observation],
  start: Int,
  at: Int,
  noise: Int,
) -> Bool {
  stretch = current else return true
  0 <= start < at <= firing.size
    and stretch.doubt.amount == 0
    and (stretch.from * fine_per_tenth - firing[start].kiln).abs() <= noise
    and stretch.ms == time_ms(firing[start + 1..at])
    and stretch.on_ms == time_on_ms(firing[start + 1..at])
}

// A kiln that answers to heat has always moved on before such a stretch is due.
proof fn outruns_a_stretch(
  limits: Limits,
  checked: CheckedLimits,
  current: Stretch?,
  firing: [Observation],
  start: Int,
  at: Int,
  tenths: Tenths,
) {
  require checked.are(limits), 0 <= at < firing.size
  require dates_from(current, firing, start, at, limits.margin * fine_per_tenth / 2)
  require 2 * (tenths * fine_per_tenth - firing[at].kiln).abs() <= limits.margin * fine_per_tenth
  require if 0 <= start < at { answers_between(limits, firing, start, at) }
  claim is_outrun(current, checked, firing[at].step, tenths)

  step = firing[at].step
  if current is some(stretch)
      and stretch.after(checked, step.gap_ms, step.elements_on) is some(longer)
      and longer.is_due(checked) {
    has_gained_when_due(limits, checked, longer, firing[start].kiln, firing[at].kiln)
  }
}

// One sample of the law below, whose reading is too warm for the floor or a stretch to doubt.
fn feed_healthy(
  edit probe: Probe,
  edit heating: Heating,
  step: Step,
  tenths: Tenths,
  hold: Tenths,
) -> Reading {
  spec before = old probe
  spec floor = if before.last_ms is none {
    before.floor.level
  } else {
    is_heated = before.were_elements_on and step.elements_on
    coolest_after(before.floor.level, before.limits, step.gap_ms, is_heated)
  }

  proved require probe.fault is none, probe.doubt.amount == 0, heating.fits(probe, hold)
  proved require if probe.last_ms is none {
    probe.stretches.main is none
      and probe.stretches.backup is none
      and probe.samples_at_last_ms == 0
      and heating.held_ms == 0
  }

  proved require step.gap_ms > 0 or probe.samples_at_last_ms < 100
  proved require temperature_of(probe.curve, step) == some(tenths)
  proved require floor <= (tenths + probe.limits.margin) * fine_per_tenth
  proved require is_outrun(probe.stretches.main, probe.limits, step, tenths)
  proved require is_outrun(probe.stretches.backup, probe.limits, step, tenths)
  claim identical(probe.curve, before.curve) and probe.limits == before.limits
  claim probe.offset == before.offset
  claim probe.last_ms is not none and probe.were_elements_on == step.elements_on
  claim probe.doubt.amount == 0 and probe.floor.level <= max(floor, tenths * fine_per_tenth)
  claim probe.samples_at_last_ms <= if step.gap_ms == 0 { before.samples_at_last_ms + 1 } else { 1 }
  claim heating.fits(probe, hold)
  claim if result == :fault(:stalled) {
    heating.on_ms >= probe.limits.stall_minutes * 60_000
  } else {
    result == :temperature(tenths + probe.offset) and probe.fault is none
  }

  claim if result != :fault(:stalled) {
    goes_on(before.stretches.main, probe.stretches.main, step, tenths)
  }

  claim if result != :fault(:stalled) {
    goes_on(before.stretches.backup, probe.stretches.backup, step, tenths)
  }

  heating = heating.after(step, tenths, hold, probe.limits.margin)
  feed(edit probe, step)
}

// However long the firing, a kiln that keeps to its limits and answers to heat is never doubted by
// a probe that reads it to within half the margin. The only fault that's left possible is a stall,
// and that takes `stall_minutes` of heating without a rest that has to count. So a hold is never a
// stall, whatever heat it's at and whatever came before it.
pub fn healthy_kiln_is_trusted(
  curve: Curve,
  limits: Limits,
  firing: [Observation],
  hold: Tenths,
) -> Bool {
  proved require every seen in firing {
    temperature_of(curve, seen.step) is some(tenths)
      and 2 * (tenths * fine_per_tenth - seen.kiln).abs() <= limits.margin * fine_per_tenth
  }

  proved require every at in 1..firing.size {
    keeps_to(
      limits,
      firing[at - 1].kiln,
      firing[at].kiln,
      firing[at].step.gap_ms,
      firing[at - 1].step.elements_on and firing[at].step.elements_on,
    )
  }

  proved require every end in 0..firing.size {
    every start in 0..end { answers_between(limits, firing, start, end) }
  }

  // No 101 samples in a row have the same time.
  proved require every at in 100..firing.size {
    any since in at - 99..at + 1 { firing[since].step.gap_ms > 0 }
  }

  claim result == limits.are_in_range()

  var probe = Probe.new(curve, limits) catch _ { return false }
  var heating = Heating {}
  spec noise = limits.margin * fine_per_tenth / 2
  spec var start = 0
  spec var backup_start = 0
  for at, seen in firing {
    invariant probe.fault is none and probe.doubt.amount == 0
    invariant (probe.last_ms is none) == (at == 0)
    invariant if at == 0 {
      probe.floor == Floor.new() and heating.held_ms == 0
    } else {
      probe.floor.level <= firing[at - 1].kiln + noise
        and probe.were_elements_on == firing[at - 1].step.elements_on
    }

    // The samples that the probe has counted at its last time really do share it.
    invariant probe.samples_at_last_ms <= at
    invariant every since in at - probe.samples_at_last_ms + 1..at {
      firing[since].step.gap_ms == 0
    }

    // The main stretch is timed from a real sample, so what's assumed of the kiln applies to it.
    invariant dates_from(probe.stretches.main, firing, start, at, noise)

    // So is the backup.
    invariant dates_from(probe.stretches.backup, firing, backup_start, at, noise)

    if at > 0 {
      before = firing[at - 1].kiln
      is_heated = probe.were_elements_on and seen.step.elements_on
      proof formula_allows(limits, probe.limits, before, seen.kiln, seen.step.gap_ms, is_heated)
      proof keeps_its_distance(
        probe.floor.level, before, noise, probe.limits, seen.step.gap_ms, is_heated,
      )
    }

    tenths = temperature_of(curve, seen.step) else return false
    proof outruns_a_stretch(limits, probe.limits, probe.stretches.main, firing, start, at, tenths)
    proof outruns_a_stretch(
      limits, probe.limits, probe.stretches.backup, firing, backup_start, at, tenths,
    )
    reading = feed_healthy(edit probe, edit heating, seen.step, tenths, hold)
    spec start = if begins_at(probe.stretches.main, tenths) { at } else { start }
    spec backup_start = if begins_at(probe.stretches.backup, tenths) { at } else { backup_start }
    if reading == :fault(:stalled) { return heating.on_ms >= limits.stall_minutes * 60_000 }
    if reading != :temperature(tenths) or probe.doubt.amount > 0 { return false }
  }

  true
}
