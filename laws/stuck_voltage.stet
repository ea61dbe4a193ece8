// A voltage that stands still is reported, whatever the terminals do.
part of proved

// Whatever came before, a voltage that stays the same at full power, or while full heat is wanted,
// is reported within 10 minutes and two waits of `wait_ms`. This says nothing once the library has
// found the kiln so slow that it gives the voltage a longer wait than that.
pub fn stuck_voltage_is_reported(
  edit probe: Probe,
  steps: [Step],
  nanovolts: Int,
  wait_ms: Wait,
) -> Bool {
  require probe.last_ms is not none
  proved require every step in steps { is_stuck_on(step, nanovolts) }
  claim if duration_ms(steps) >= 2 * wait_ms + 10 * 60_000 { result }

  for at, step in steps {
    invariant probe.fault is not none
      or is_overdue_by(
        probe,
        nanovolts,
        wait_ms,
        2 * wait_ms + 10 * 60_000 - duration_ms(steps[..at]),
      )

    if probe.fault is not none or waits_longer(probe, wait_ms) { return true }
    feed_still(edit probe, step)
  }

  probe.fault is not none or waits_longer(probe, wait_ms)
}

// One that's dead from the start takes a single wait and 4 minutes, since the terminals' degrees
// can't earn it a longer one.
pub fn dead_voltage_is_reported(curve: Curve, limits: Limits, first: Step, steps: [Step]) -> Bool {
  spec wait_ms = max(limits.stall_minutes, 4) * 60_000

  proved require limits.are_in_range(), is_stuck_on(first, first.nanovolts)
  proved require every step in steps { is_stuck_on(step, first.nanovolts) }
  claim if duration_ms(steps) >= wait_ms + 4 * 60_000 { result }

  var probe = Probe.new(curve, limits) catch _ { return false }
  _ = feed(edit probe, first)
  for at, step in steps {
    invariant probe.fault is not none
      or (is_exact(probe, first.nanovolts)
        and not waits_longer(probe, wait_ms)
        and time_in_climbs(probe) <= duration_ms(steps[..at])
        and is_overdue_by(
          probe,
          first.nanovolts,
          wait_ms,
          wait_ms + 4 * 60_000 - duration_ms(steps[..at]),
        ))

    if probe.fault is not none { return true }
    feed_still(edit probe, step)
  }

  probe.fault is not none
}

spec fn is_stuck_on(step: Step, nanovolts: Int) -> Bool {
  (step.elements_on or step.wants_full_heat) and step.nanovolts == nanovolts
}

fn waits_longer(probe: Probe, wait_ms: Int) -> Bool {
  probe.standstill.spell is some(spell)
    and spell.watch is some(watch)
    and watch.allowed_ms > wait_ms
}

// Whether the spell has seen no other voltage.
spec fn is_exact(probe: Probe, nanovolts: Int) -> Bool {
  spell = probe.standstill.spell else return true
  temperature_at(probe.curve, nanovolts, spell.terminals) is some(tenths)
    and spell.smoother.level == some(tenths * fine_per_tenth)
    and if spell.watch is some(watch) {
      watch.from == tenths * fine_per_tenth and watch.moved.amount == 0
    }
}

// `is_overdue_by` counts in half milliseconds, as a doubt does, unless a name says `ms`.

// Until a probe is reported, at least two samples in three are plausible, and only those are
// averaged. So each millisecond that has to be averaged can take three halves.
const per_averaged_ms = 3

// A watch begins after 90 seconds of averaging, and ends after 120 seconds away. In each case the
// last sample can run 4 seconds over.
const ms_to_begin = 90_000 + 4_000
const ms_to_move = 120_000 + 4_000

// Only a plausible sample can report a stall. One comes within this, which is just over 20 seconds,
// or else the doubt is a fault.
const longest_doubt = 40_001

// So a wait can overrun by that, by the 4 seconds of its last sample, and by a half for rounding.
const longest_overrun = longest_doubt + 2 * 4_000 + 1

// Whether the voltage will have used up its waits within `ms`. A spell that has seen another
// voltage may end, and be followed by one that's exact.
spec fn is_overdue_by(probe: Probe, nanovolts: Int, wait_ms: Int, ms: Int) -> Bool {
  opaque

  spare = 2 * ms - (longest_doubt - probe.doubt.amount)
  whole_wait = 2 * wait_ms + longest_overrun
  whole_spell = per_averaged_ms * ms_to_begin + whole_wait
  spell = probe.standstill.spell else return spare >= whole_spell

  after = if is_exact(probe, nanovolts) { 0 } else { per_averaged_ms * ms_to_move + whole_spell }
  watch =
    spell.watch else return spare >= whole_spell - per_averaged_ms * spell.smoother.seen_ms + after

  if watch.waited_ms < wait_ms {
    2 * ms >= whole_wait - 2 * watch.waited_ms + after
  } else {
    spare >= after - per_averaged_ms * watch.moved.amount / 2
  }
}

// One sample of a stuck voltage.
fn feed_still(edit probe: Probe, step: Step) {
  spec before = old probe

  proved require probe.last_ms is not none, probe.fault is none
  proved require step.elements_on or step.wants_full_heat
  claim has_read(probe, before, [step])
  claim if probe.fault is none and is_exact(before, step.nanovolts) {
    is_exact(probe, step.nanovolts)
  }

  claim if probe.fault is none {
    time_in_climbs(probe) <= time_in_climbs(before) + step.gap_ms
  }

  claim if probe.fault is none
      and probe.standstill.spell is some(spell)
      and spell.watch is some(watch) {
    if before.standstill.spell is some(earlier) and earlier.watch is some(was) {
      watch.allowed_ms == was.allowed_ms
    } else {
      watch.allowed_ms <= max(probe.limits.stall_minutes * 60_000, time_in_climbs(probe))
    }
  }

  claim every wait_ms: Wait {
    every ms: Int {
      if probe.fault is none
          and not waits_longer(before, wait_ms)
          and is_overdue_by(before, step.nanovolts, wait_ms, ms) {
        is_overdue_by(probe, step.nanovolts, wait_ms, ms - step.gap_ms)
      }
    }
  }

  _ = feed_watched(edit probe, step)
}
