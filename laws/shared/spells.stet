// What a sample does to a spell, which is a time of heating in which the voltage hasn't moved.
part of proved

fn stands_still(probe: Probe) -> Bool {
  probe.standstill.spell is some(spell) and spell.is_overdue()
}

// All the time that could yet earn patience.
spec fn time_in_climbs(probe: Probe) -> Int {
  probe.stall.waited_ms()
    + (probe.stall.patience.pace.map(pace => pace.earned_ms + pace.last_ms) else 0)
}

fn phase_of(probe: Probe, step: Step) -> Phase {
  if step.elements_on or step.wants_full_heat { return :heating }
  if probe.rests.was_glitch or probe.rests.was_reaction { :rest_after_glitch } else { :rest }
}

// The spell once the sample's time has passed.
fn aged_spell(probe: Probe, step: Step) -> Spell? {
  (try probe.standstill.spell).after(step.gap_ms, phase_of(probe, step))
}

// The spell once a plausible sample has been read.
fn spell_after(probe: Probe, step: Step, allowed_ms: Wait) -> Spell? {
  if not step.elements_on and not step.wants_full_heat { return aged_spell(probe, step) }
  spell = aged_spell(probe, step) else Spell.new(step.terminals)
  tenths = try temperature_at(probe.curve, step.nanovolts, spell.terminals)
  spell.with_reading(tenths, step.gap_ms, allowed_ms)
}

// What one sample does to the spell, and when it's a stall.
fn feed_watched(edit probe: Probe, step: Step) -> Reading {
  spec before = old probe
  spec is_plausible = temperature_of(before.curve, step) is some(tenths)
    and aged(before, before.floor.level, step) <= (tenths + before.limits.margin) * fine_per_tenth

  proved require probe.last_ms is not none, probe.fault is none
  claim has_read(probe, before, [step])
  claim if result == :fault(:stalled) {
    is_plausible and (probe.stall.is_overdue(probe.limits) or stands_still(probe))
  }

  claim if is_plausible and (probe.fault is none or result == :fault(:stalled)) {
    probe.standstill.spell == spell_after(before, step, probe.stall.allowed_ms(probe.limits))
      and probe.doubt.amount == max(before.doubt.amount - step.gap_ms, 0)
  }

  claim if probe.fault is none {
    time_in_climbs(probe) <= time_in_climbs(before) + step.gap_ms
      and if is_plausible {
        not probe.stall.is_overdue(probe.limits) and not stands_still(probe)
      } else {
        probe.standstill.spell == aged_spell(before, step)
          and probe.doubt.amount == before.doubt.amount + 2 * step.gap_ms
          and probe.doubt.amount < 40_000
      }
  }

  feed(edit probe, step)
}
