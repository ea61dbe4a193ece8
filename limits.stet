// What the firmware says about its kiln, which decides how much evidence a fault needs.
must not panic

// The worst that a healthy kiln and probe may do. Temperatures are in tenths of a degree Celsius,
// and rates in degrees an hour. The closer these are to the real kiln, the sooner a fault is found.
pub data Limits {
  // The slowest climb at full power, at 0 degrees. From 1 to 20,000.
  slowest_climb: Int,
  // That climb tapers to nothing at this temperature. At part power, both shrink in proportion.
  // From 1 to 20,000.
  slow_from: Int,
  // The fastest fall with the elements off, at 1,000 degrees. It tapers to nothing at -50. From 1
  // to 20,000.
  fastest_cooling: Int,
  // How far noise and lag may take a reading below what those rates allow. From 1 to 20,000.
  margin: Int,
  // How long the elements may stay on, or full heat be wanted, without the reading gaining a
  // degree. A kiln that has been climbing slowly is given longer. From 1 to 20,000.
  stall_minutes: Int,
}

// Limits that are loose enough for anything from a small test kiln to a heavily loaded one.
export fn default_limits() -> Limits {
  Limits {
    slowest_climb: 80,
    slow_from: 10_000,
    fastest_cooling: 2_000,
    margin: 250,
    stall_minutes: 20,
  }
}

// The limit that's out of range.
pub type BadLimit =
  | slowest_climb
  | slow_from
  | fastest_cooling
  | margin
  | stall_minutes
  // Only a pair of probes has this one.
  | most_apart

// Zero is refused, since that's what C leaves in a field that was forgotten.
pub type Limit = Int where 1 <= it <= 20_000

pub data CheckedLimits {
  slowest_climb: Limit,
  slow_from: Limit,
  fastest_cooling: Limit,
  margin: Limit,
  stall_minutes: Limit,
}

pub fn Limits.checked(self) -> CheckedLimits fails BadLimit {
  claim succeeds == @are_in_range()
  claim if succeeds { result.are(self) }

  CheckedLimits {
    slowest_climb: Limit.of(@slowest_climb) else fail :slowest_climb,
    slow_from: Limit.of(@slow_from) else fail :slow_from,
    fastest_cooling: Limit.of(@fastest_cooling) else fail :fastest_cooling,
    margin: Limit.of(@margin) else fail :margin,
    stall_minutes: Limit.of(@stall_minutes) else fail :stall_minutes,
  }
}

pub spec fn Limits.are_in_range(self) -> Bool {
  1 <= @slowest_climb <= 20_000
    and 1 <= @slow_from <= 20_000
    and 1 <= @fastest_cooling <= 20_000
    and 1 <= @margin <= 20_000
    and 1 <= @stall_minutes <= 20_000
}

// Whether these are just the limits that the firmware gave.
pub spec fn CheckedLimits.are(self, given: Limits) -> Bool {
  @slowest_climb == given.slowest_climb
    and @slow_from == given.slow_from
    and @fastest_cooling == given.fastest_cooling
    and @margin == given.margin
    and @stall_minutes == given.stall_minutes
}
