// What an offset does to a lone probe. A pair's are in pair.tests.
import ./bench { Bench }
import ./kilnprobe { Reading }

fn Bench.with_offset(offset: Int) -> Bench {
  var bench = Bench.new()
  expect bench.probe.set_offset(offset)
  bench
}

test "an offset is added to every temperature" {
  offset = each(120, -120, 0)
  var bench = Bench.with_offset(offset)
  for _ in 0..=3_600 { expect bench.read(5_000) == :temperature(5_000 + offset) }
}

test "an offset that's out of range is refused, and the last one stays" {
  var bench = Bench.new()
  for offset in [500, -500, 120] { expect bench.probe.set_offset(offset) }
  for offset in [501, -501, Int.max_value(), Int.min_value()] {
    expect not bench.probe.set_offset(offset)
    expect bench.read(5_000) == :temperature(5_120)
  }
}

test "a new offset applies from the next sample, and replaces the one before" {
  var bench = Bench.new()
  for _ in 0..600 { expect bench.read(5_000) == :temperature(5_000) }
  for offset in [30, 50, 0] {
    expect bench.probe.set_offset(offset)
    for _ in 0..600 { expect bench.read(5_000) == :temperature(5_000 + offset) }
  }
}

test "an offset may take a temperature past an end of the curve, but doesn't move the ends" {
  (offset, tenths, reading) = each(
    (500, 13_900, Reading.temperature(14_400)),
    (-500, -400, Reading.temperature(-900)),
    (-500, 14_100, Reading.doubtful(:above_curve)),
    (500, -600, Reading.doubtful(:below_curve)),
  )

  var bench = Bench.with_offset(offset)
  expect bench.read(tenths) == reading
}

test "an offset doesn't correct the terminals" {
  var raised = Bench.with_offset(500), lowered = Bench.with_offset(-500)
  (raised.terminals, lowered.terminals) = (-60.0, -40.0)
  expect raised.read(5_000) == :doubtful(:bad_terminals)
  expect lowered.read(5_000) == :temperature(4_500)
}

test "a lower offset isn't taken for a fall" {
  var bench = Bench { ..Bench.new(), elements_on: each(false, true) }
  for offset in [500, -500] {
    expect bench.probe.set_offset(offset)
    for _ in 0..600 { expect bench.read(11_000) == :temperature(11_000 + offset) }
  }
}

test "a lower offset doesn't stall a slow climb" {
  var bench = Bench { ..Bench.new(), elements_on: true }
  for second in 0..3 * 3_600 {
    if second == 3_600 { expect bench.probe.set_offset(-200) }
    expect bench.read(12_000 + second / 60) is :temperature(_)
  }
}

test "a higher offset doesn't hide a fall" {
  var bench = Bench.settled_at(11_000, true)
  expect bench.probe.set_offset(400)
  for _ in 0..19 { expect bench.read(10_600) == :temperature(11_000) }
  expect bench.read(10_600) == :fault(:too_cool)
}

test "a rising offset doesn't pass for a climb, or clear a fault" {
  var bench = Bench { ..Bench.new(), elements_on: true }
  for second in 0..1_500 {
    offset = second / 3
    expect bench.probe.set_offset(offset)
    expect bench.read(12_000)
      == if second < 90 + 1_200 { :temperature(12_000 + offset) } else { :fault(:stalled) }
  }
}

test "an offset doesn't make a shorted probe pass for a hold at part power" {
  var bench = Bench.with_offset(500)
  for second in 0..110 * 60 {
    bench.elements_on = second % 20 < 8
    _ = bench.read(200)
  }

  expect bench.probe.fault == some(:too_cool)
}
