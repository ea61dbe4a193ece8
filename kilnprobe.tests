// A lone probe's limits and clock, and the samples that count against it.
import ./bench { Bench, open_circuit }
import ./curves { line }
import ./limits { default_limits }

test "a limit that's out of range is named" {
  curve = Curve.new([line(0, 100)])
  good = default_limits()
  bad = each(Int.min_value(), 0, 20_001)
  expect Probe.new(curve, Limits { ..good, slowest_climb: bad }) fails :slowest_climb
  expect Probe.new(curve, Limits { ..good, slow_from: bad }) fails :slow_from
  expect Probe.new(curve, Limits { ..good, fastest_cooling: bad }) fails :fastest_cooling
  expect Probe.new(curve, Limits { ..good, margin: bad }) fails :margin
  expect Probe.new(curve, Limits { ..good, stall_minutes: bad }) fails :stall_minutes
}

// ---- The clock ----

test "the clock may wrap or repeat, but not go back" {
  var bench = Bench { ..Bench.new(), time_ms: 4_294_965_000 }
  for _ in 0..5 { expect bench.read(200) == :temperature(200) }
  bench.period_ms = 0
  for _ in 0..2 { expect bench.read(200) == :temperature(200) }
  bench.time_ms -= 1
  expect bench.read(200) == :fault(:clock_went_back)
}

test "a step of under 25 days is a step forward" {
  var bench = Bench { ..Bench.new(), period_ms: (1 << 31) - 1 }
  for _ in 0..3 { expect bench.read(200) == :temperature(200) }
  bench.time_ms += 1
  expect bench.read(200) == :fault(:clock_went_back)
}

test "the 101st sample with the same time is a fault, whatever its voltage" {
  (tenths, reading) =
    each((open_circuit, Reading.doubtful(:above_curve)), (5_000, Reading.temperature(5_000)))
  var bench = Bench { ..Bench.new(), period_ms: 0 }
  for _ in 0..100 { expect bench.read(tenths) == reading }
  expect bench.read(tenths) == :fault(:clock_stopped)
  bench.time_ms += 1_000
  expect bench.read(5_000) == :fault(:clock_stopped)
}

test "100 samples may share each tick of the clock" {
  var bench = Bench { ..Bench.new(), period_ms: 0 }
  tick_ms = each(u32(1), 1_000)
  for _ in 0..600 {
    for _ in 0..100 { expect bench.read(5_000) == :temperature(5_000) }
    bench.time_ms += tick_ms
  }
}

// ---- Bad samples ----

test "20 seconds of bad samples are a fault, which lasts" {
  (tenths, terminals, reason) = each(
    (open_circuit, 20.0, Reason.above_curve),
    (-600, 20.0, Reason.below_curve),
    (200, -60.0, Reason.bad_terminals),
  )

  var bench = Bench.new()
  expect bench.read(200) == :temperature(200)
  bench.terminals = terminals
  for _ in 0..19 { expect bench.read(tenths) == :doubtful(reason) }
  expect bench.read(tenths) == :fault(reason)
  bench.terminals = 20.0
  for _ in 0..100 { expect bench.read(200) == :fault(reason) }
}

test "a fault takes five samples, however far apart they are" {
  var bench = Bench { ..Bench.new(), period_ms: 600_000 }
  expect bench.read(200) == :temperature(200)
  for _ in 0..4 { expect bench.read(open_circuit) == :doubtful(:above_curve) }
  expect bench.read(open_circuit) == :fault(:above_curve)
}

test "glitches are forgotten if they spoil no more than a third of the samples" {
  var bench = Bench.new()
  burst = each(1, 19)
  for _ in 0..100 {
    for _ in 0..2 * burst { expect bench.read(200) == :temperature(200) }
    for _ in 0..burst { expect bench.read(open_circuit) == :doubtful(:above_curve) }
  }
}

test "a loose contact that spoils every other sample is a fault" {
  var bench = Bench.new()
  for _ in 0..38 {
    expect bench.read(200) == :temperature(200)
    expect bench.read(open_circuit) == :doubtful(:above_curve)
  }

  expect bench.read(200) == :temperature(200)
  expect bench.read(open_circuit) == :fault(:above_curve)
}

test "bad samples of different kinds add up, and the fault has the last one's reason" {
  var bench = Bench.flat_out()
  for _ in 0..60 { expect bench.read(11_000) == :temperature(11_000) }
  for _ in 0..10 {
    expect bench.read_voltage(200_000_000) == :doubtful(:above_curve)
  }

  for _ in 0..9 { expect bench.read_voltage(0) == :doubtful(:too_cool) }
  bench.terminals = -60.0
  expect bench.read_voltage(43_200_000) == :fault(:bad_terminals)
  bench.terminals = 20.0
  expect bench.read(11_000) == :fault(:bad_terminals)
}

// ---- Readings that are cooler than the kiln can be ----

test "a sudden drop is withheld, and then reported" {
  var bench = Bench.settled_at(11_000, each(false, true))
  for _ in 0..19 { expect bench.read(200) == :doubtful(:too_cool) }
  expect bench.read(200) == :fault(:too_cool)
}

test "a drop of just over the margin is passed on, and then reported" {
  var bench = Bench.settled_at(11_000, true)
  for _ in 0..100 { expect bench.read(10_750) == :temperature(10_750) }
  for _ in 0..19 { expect bench.read(10_749) == :temperature(10_749) }
  expect bench.read(10_749) == :fault(:too_cool)
}

test "a burst of hot readings doesn't make honest ones look cool" {
  var bench = Bench.new()
  for _ in 0..each(0..21) { expect bench.read(5_000) == :temperature(5_000) }
  for _ in 0..19 { expect bench.read(13_000) == :temperature(13_000) }
  for _ in 0..100 { expect bench.read(5_000) == :temperature(5_000) }
}

test "a kiln may cool through a long pause in the samples" {
  var bench = Bench.settled_at(11_000, false)
  bench.time_ms += 36_000_000
  bench.elements_on = true
  for _ in 0..100 { expect bench.read(200) == :temperature(200) }
}

test "a relay that spoils samples doesn't hide a good climb" {
  var bench = Bench.new()
  for second in 0..6 * 3_600 {
    bench.elements_on = second % 20 < 15
    kiln = min(200 + second, 6_000)
    tenths = if second % 10 == 0 { 200 } else { kiln }

    // The spoiled samples are withheld once the kiln is known to be two margins hotter.
    is_withheld = tenths == 200 and kiln >= 730
    expect bench.read(tenths)
      == if is_withheld { :doubtful(:too_cool) } else { :temperature(tenths) }
  }
}

test "a relay that has always spoiled a sample in each cycle doesn't hide a short at full heat" {
  var bench = Bench.new()
  for second in 0..20_000 {
    bench.elements_on = second % 20 < 15
    tenths = if second % 20 == 0 { 200 } else { 200 + second / 2 }
    expect bench.read(tenths) is not :fault(_)
  }

  for _ in 0..19 { expect bench.read(200) == :doubtful(:too_cool) }
  expect bench.read(200) == :fault(:too_cool)
}
