// Laws about whole runs of samples. This module is only here for its proofs, and isn't built.

// A bad probe is reported.
part laws/falsely_cool
part laws/part_power
part laws/part_power_defaults
part laws/stopped_clock
part laws/stuck_reading
part laws/stuck_voltage

// A good firing goes on.
part laws/healthy_kiln
part laws/moving_voltage
part laws/slow_climb

// Offsets and pairs do as README.md says.
part laws/offset
part laws/paired

import ./curve { Curve }
import ./floor { Floor, coolest_after, keeps_its_distance, time_constant }
import ./kilnprobe { Probe, Reading, Reason, Sample }
import ./limits { CheckedLimits, Limit, Limits, default_limits }
import ./pair { Measurement, Pair, PairAnswer, PairSample }
import ./polynomial { Tenths }
import ./rests { Phase }
import ./smoother { follows }
import ./standstill { Spell }
import ./stretch { Stretch }
import ./units { Fine, fine_per_tenth }
import ./wait { Wait }

pub type Gap = u32 where it <= 4_000

// A sample, which comes `gap_ms` after the one before.
pub data Step {
  gap_ms: Gap,
  nanovolts: Int,
  terminals: Int,
  elements_on: Bool,
  wants_full_heat: Bool,
}

fn feed(edit probe: Probe, step: Step) -> Reading {
  time_ms = (probe.last_ms else 0) +% step.gap_ms
  probe.read(Sample {
    time_ms,
    nanovolts: step.nanovolts,
    terminals: step.terminals,
    elements_on: step.elements_on,
    wants_full_heat: step.wants_full_heat,
  })
}

fn temperature_of(curve: Curve, step: Step) -> Tenths? {
  curve.temperature(step.nanovolts, step.terminals) catch _ { return none }
}

spec fn duration_ms(steps: [Step]) -> Int { steps.sum(step => Int(step.gap_ms)) }

spec fn heated_ms(steps: [Step]) -> Int {
  steps.sum(step => if step.elements_on { Int(step.gap_ms) } else { 0 })
}
