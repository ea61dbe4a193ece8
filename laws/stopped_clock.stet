// A clock that has stopped is reported, and no other is said to have.
part of proved

// Whatever came before, and whatever they read, 101 samples with the same time end in a fault.
pub fn stopped_clock_is_reported(edit probe: Probe, samples: [Sample], time_ms: u32) {
  proved require every sample in samples { sample.time_ms == time_ms }
  claim if samples.size >= 101 { probe.fault is not none }

  for at, sample in samples {
    invariant at == 0
      or probe.fault is not none
      or (probe.last_ms == some(time_ms) and at <= probe.samples_at_last_ms)

    _ = probe.read(sample)
  }
}

// A firing's first fault is `clock_stopped` just when it comes at the 101st sample in a row with
// the same time.
pub fn clock_stops_at_the_101st(curve: Curve, limits: Limits, samples: [Sample]) -> Bool {
  claim result == limits.are_in_range()

  var probe = Probe.new(curve, limits) catch _ { return false }
  var in_a_row = 0
  for at, sample in samples {
    invariant probe.fault is none and in_a_row == probe.samples_at_last_ms
    invariant probe.last_ms == if at == 0 { none } else { some(samples[at - 1].time_ms) }

    in_a_row = if at > 0 and sample.time_ms == samples[at - 1].time_ms { in_a_row + 1 } else { 1 }
    reading = probe.read(sample)
    if (reading == :fault(:clock_stopped)) != (in_a_row == 101) { return false }
    if reading is :fault(_) { return true }
  }

  true
}
