// Laws about whole runs of samples. This module is only here for its proofs, and isn't built.

// A bad probe is reported.
part laws/falsely_cool
part laws/part_power
part laws/part_power_defaults
part laws/stopped_clock
part laws/stuck_reading
part laws/stuck_voltage

// A good firing goes on.
part laws/healthy_kiln
part laws/moving_voltage
part laws/slow_climb

// Offsets and pairs keep to their rules.
part laws/offset
part laws/paired

// The terms and lemmas that several of those use.
part laws/shared/ascents
part laws/shared/spells
part laws/shared/steps

import ./curve { Curve }
import ./floor { Floor, coolest_after, keeps_its_distance, time_constant }
import ./kilnprobe { Probe, Reading, Reason, Sample }
import ./limits { CheckedLimits, Limit, Limits, default_limits }
import ./pair { Measurement, Pair, PairAnswer, PairSample }
import ./polynomial { Tenths }
import ./rests { Phase }
import ./smoother { follows }
import ./standstill { Spell }
import ./stretch { Stretch }
import ./units { Fine, fine_per_tenth }
import ./wait { Wait }
