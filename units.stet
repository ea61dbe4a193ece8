// The units that the detectors share.
must not panic

import ./polynomial { full_scale }

// The floor and the averages move by far less than a tenth of a degree between samples, so they're
// kept in finer units.
pub const fine_per_tenth = 10_000
pub const degree = 10 * fine_per_tenth
pub const fine_scale = full_scale * fine_per_tenth

pub type Fine = Int where -fine_scale <= it <= fine_scale

pub const minute_ms = 60_000

// How long a tenth of a degree takes at one degree an hour.
pub const ms_per_tenth = 360_000
