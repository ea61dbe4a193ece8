// A voltage that keeps moving isn't said to stand still.
part of proved

// How a voltage moves. Its lead is what it reads above the terminals, if those are anywhere from
// `coolest` to `warmest`, and is negated if it's falling. That climbs as `ascent` says.
pub data Movement { ascent: Ascent, is_falling: Bool, coolest: Int, warmest: Int }

// A sample, and its voltage's true lead.
pub data Lead { step: Step, lead: Int }

// A voltage that keeps rising, or keeps falling, never stands still if in 90 seconds less than
// `stall_minutes` it moves by 0.51 degrees and twice the noise. With steady terminals its lead
// climbs just as the kiln does, so that's true of any kiln in `slow_climb_is_not_a_stall`.
pub fn moving_voltage_is_trusted(edit probe: Probe, run: [Lead], movement: Movement) -> Bool {
  require probe.last_ms is not none, probe.fault is none, probe.doubt.amount == 0

  // As it is when it's new, and after each rest that counts.
  proved require probe.standstill.spell is none
  proved require movement.outruns_a_standstill(probe.limits)
  proved require every at in 0..run.size {
    movement.allows(probe.curve, lead_before(run, at, movement), run[at])
  }

  claim result

  for at, seen in run {
    // This is why the average has left before the wait runs out.
    invariant movement.is_followed_by(
      probe.standstill.spell,
      probe.limits,
      lead_before(run, at, movement),
    )

    before = if at == 0 { movement.ascent.from } else { run[at - 1].lead }
    reading = feed_moving(edit probe, before, seen, movement)
    if not was_timed(probe, reading) { return true }
    if stands_still(probe) { return false }
    if probe.fault is not none { return true }
  }

  true
}

spec fn lead_before(run: [Lead], at: Int, movement: Movement) -> Int {
  if 0 < at <= run.size { run[at - 1].lead } else { movement.ascent.from }
}

spec fn Movement.outruns_a_standstill(self, limits: CheckedLimits) -> Bool {
  @ascent.noise >= 0
    and @ascent.rate * (limits.stall_minutes * 60_000 - 90_000)
      >= ms_per_fine * (51_000 + 2 * @ascent.noise)
}

spec fn Movement.signed(self, fine: Int) -> Int {
  if @is_falling { -fine } else { fine }
}

spec fn Movement.lead_of(self, fine: Int, terminals: Int) -> Int {
  @signed(fine) - @signed(terminals * fine_per_tenth)
}

spec fn Movement.allows(self, curve: Curve, before: Int, seen: Lead) -> Bool {
  seen.step.gap_ms >= 100
    and ms_per_fine * (seen.lead - before) >= @ascent.rate * seen.step.gap_ms
    and @coolest <= seen.step.terminals <= @warmest
    and every terminals in @coolest..@warmest + 1 {
      if temperature_at(curve, seen.step.nanovolts, terminals) is some(tenths) {
        (@lead_of(tenths * fine_per_tenth, terminals) - seen.lead).abs() <= @ascent.noise
      }
    }
}

// Since the watch began the lead has climbed, and the average has been at most 90 seconds behind.
spec fn Movement.is_followed_by(self, current: Spell?, limits: CheckedLimits, lead: Int) -> Bool {
  spell = current else return true
  level = spell.smoother.level else return false
  (rate, noise, average) = (@ascent.rate, @ascent.noise, @lead_of(level, spell.terminals))
  @coolest <= spell.terminals <= @warmest
    and average <= lead + noise
    and not spell.is_overdue()
    and if spell.watch is some(watch) {
      from = @lead_of(watch.from, spell.terminals)
      watch.allowed_ms >= limits.stall_minutes * 60_000
        and ms_per_fine * (lead + noise - from) >= rate * watch.waited_ms
        and ms_per_fine * (average + 2 * noise + 900 - from)
          >= rate * watch.waited_ms - rate * 90_000
    }
}

fn feed_moving(edit probe: Probe, before: Int, seen: Lead, movement: Movement) -> Reading {
  proved require probe.last_ms is not none, probe.fault is none, probe.doubt.amount == 0
  proved require movement.outruns_a_standstill(probe.limits)
  proved require movement.allows(probe.curve, before, seen)
  proved require movement.is_followed_by(probe.standstill.spell, probe.limits, before)
  claim has_read(probe, old probe, [seen.step])
  claim if was_timed(probe, result) {
    movement.is_followed_by(probe.standstill.spell, probe.limits, seen.lead)
  }

  spec earlier = probe
  reading = feed_watched(edit probe, seen.step)
  proof keeps_moving(earlier, before, seen, movement, probe.stall.allowed_ms(probe.limits))
  reading
}

proof fn keeps_moving(probe: Probe, before: Int, seen: Lead, movement: Movement, allowed_ms: Wait) {
  spec stall_ms = probe.limits.stall_minutes * 60_000

  require movement.outruns_a_standstill(probe.limits), allowed_ms >= stall_ms
  require movement.allows(probe.curve, before, seen)
  require movement.is_followed_by(probe.standstill.spell, probe.limits, before)

  claim movement.is_followed_by(spell_after(probe, seen.step, allowed_ms), probe.limits, seen.lead)

  if probe.standstill.spell is some(spell)
      and spell.watch is some(watch)
      and spell.smoother.level is some(was)
      and (seen.step.elements_on or seen.step.wants_full_heat)
      and temperature_at(probe.curve, seen.step.nanovolts, spell.terminals) is some(tenths)
      and spell_after(probe, seen.step, allowed_ms) is some(after)
      and after.smoother.level is some(level)
      and after.watch is some(longer) {
    (rate, gap_ms) = (movement.ascent.rate, seen.step.gap_ms)
    line = ms_per_fine * (movement.signed(watch.from) - 2 * movement.ascent.noise)
      + rate * watch.waited_ms
    smoother_keeps_up(
      movement.signed(was),
      movement.signed(level),
      movement.signed(tenths * fine_per_tenth),
      line,
      rate,
      gap_ms,
    )
    prove rate * longer.waited_ms <= rate * watch.waited_ms + rate * gap_ms
    prove if longer.waited_ms >= stall_ms { rate * longer.waited_ms >= rate * stall_ms }
  }
}
