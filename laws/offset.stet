// An offset moves a probe's temperatures, and does nothing else.
part of proved

// A sample, and the offsets that the firmware tries to set just before it.
pub data Corrected { offsets: List<Int>, sample: Sample }

// Whenever offsets are set, a probe answers as one that never had any, except that the last one in
// range is added to each temperature. So none can end a good firing, or hide a bad probe.
pub fn offset_only_moves_temperatures(curve: Curve, limits: Limits, run: [Corrected]) -> Bool {
  claim result == limits.are_in_range()

  var plain = Probe.new(curve, limits) catch _ { return false }
  var probe = copy plain
  var last_in_range = 0
  for turn in run {
    invariant identical(probe.with_offset(0), plain) and probe.offset == last_in_range

    for offset in turn.offsets {
      invariant identical(probe.with_offset(0), plain) and probe.offset == last_in_range

      _ = probe.set_offset(offset)
      if -500 <= offset <= 500 { last_in_range = offset }
    }

    var expected = plain.read(turn.sample)
    if expected is :temperature(tenths) { expected = :temperature(tenths + last_in_range) }
    if probe.read(turn.sample) != expected { return false }
  }

  true
}
