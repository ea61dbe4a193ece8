import ./bench { open_circuit, straight }
import ./curves { invented, measured }
import ./limits { default_limits }

// A pair on a straight curve, with its terminals at 20 degrees, and a clock that starts at 0.
type PairBench { pair: Pair, time_ms: u32 = 0, period_ms: u32 = 1_000 }

fn straight_pair(limits: Limits, most_apart: Int) -> Pair {
  curve = Curve.new(straight())
  Pair.new(curve, curve, limits, most_apart)
}

fn PairBench.new() -> PairBench { PairBench { pair: straight_pair(default_limits(), 300) } }

fn reads(tenths: Int) -> Measurement {
  Measurement { nanovolts: (tenths - 200) * 4_000, terminals: 200 }
}

fn PairBench.read(edit self, first: Int, second: Int) -> PairAnswer {
  @measure(reads(first), reads(second))
}

fn PairBench.measure(edit self, first: Measurement, second: Measurement) -> PairAnswer {
  sample = PairSample { time_ms: @time_ms, first, second, elements_on: false }
  @time_ms = @time_ms +% @period_ms
  @pair.read(sample)
}

const reversed = -600
const no_voltage = 200

fn good(tenths: Int) -> ProbeStatus { ProbeStatus { reading: :temperature(tenths), low: false } }

fn low(tenths: Int) -> ProbeStatus { ProbeStatus { reading: :temperature(tenths), low: true } }

fn both_good(first: Int, second: Int, pair: Int) -> PairAnswer {
  PairAnswer { reading: :temperature(pair), first: good(first), second: good(second) }
}

// A pair whose probes have both read 500 degrees for 10 minutes.
fn PairBench.settled() -> PairBench {
  var bench = PairBench.new()
  for _ in 0..600 {
    expect bench.read(5_000, 5_000) == both_good(5_000, 5_000, pair: 5_000)
  }

  bench
}

test "a value that's out of range is refused by name" {
  expect straight_pair(default_limits(), each(0, 20_001, -1, Int.max_value())) fails :most_apart
  expect straight_pair(Limits { ..default_limits(), margin: 0 }, each(300, 0)) fails :margin
  for most_apart in [1, 20_000] {
    expect straight_pair(default_limits(), most_apart).most_apart == most_apart
  }
}

test "of several values that are out of range, the first is named" {
  limits = Limits { ..default_limits(), slow_from: 0, stall_minutes: 20_001 }
  expect straight_pair(limits, most_apart: 0) fails :slow_from
}

// ---- Which probe the pair goes by ----

test "the pair gives the hotter of two steady readings" {
  (first, second) = each((5_000, 5_100), (5_100, 5_000))
  var bench = PairBench.new()
  for _ in 0..=7_200 {
    expect bench.read(first, second) == both_good(first, second, pair: 5_100)
  }
}

test "each probe has its own curve and its own terminals" {
  (first, second) = each((5_000, 5_100), (5_100, 5_000))
  pair = Pair.new(Curve.new(straight()), Curve.new(invented()), default_limits(), 300)
  var bench = PairBench { pair }
  curved = Measurement { nanovolts: measured(invented(), F64(second) / 10.0, 35.0), terminals: 350 }
  for _ in 0..=7_200 {
    expect bench.measure(reads(first), curved) == both_good(first, second, pair: 5_100)
  }
}

test "if both probes are doubtful, the pair has the first's reason" {
  var bench = PairBench.settled()
  expect bench.read(open_circuit, reversed).reading == :doubtful(:above_curve)
  expect bench.read(reversed, open_circuit).reading == :doubtful(:below_curve)
  expect bench.read(5_000, open_circuit).reading == :temperature(5_000)
}

test "hot spikes are passed on, and count against neither probe" {
  var bench = PairBench.new()
  spike_at = each(0, 9)
  for second in 0..=7_200 {
    first = if second % 10 == spike_at { 9_000 } else { 5_000 }
    expect bench.read(first, 5_000) == both_good(first, 5_000, pair: first)
  }
}

// ---- Probes that are reported ----

test "the pair goes on after one probe breaks, until the other does too" {
  var bench = PairBench.settled()
  for second in 1..=620 {
    answer = bench.read(open_circuit, 5_000)
    expect answer.reading == :temperature(5_000) and answer.second == good(5_000)
    expect answer.first.reading
      == if second < 20 { :doubtful(:above_curve) } else { :fault(:above_curve) }
  }

  for second in 1..=60 {
    answer = bench.read(open_circuit, no_voltage)
    expect answer.reading == if second < 20 { :doubtful(:too_cool) } else { :fault(:too_cool) }
    expect answer.second.reading == answer.reading and answer.first.reading == :fault(:above_curve)
  }
}

test "the pair's fault has the later probe's reason, or the first's on a tie" {
  (first_breaks, second_breaks, reason) =
    each((0, 1, Reason.below_curve), (1, 0, Reason.above_curve), (1, 1, Reason.above_curve))
  var bench = PairBench.settled()
  for second in 0..60 {
    answer = bench.read(
      if second >= first_breaks { open_circuit } else { 5_000 },
      if second >= second_breaks { reversed } else { 5_000 },
    )

    expect (answer.reading == :fault(reason)) == (second >= 20)
  }
}

test "a probe that reads hot for a minute is reported, and the pair goes by the other" {
  var bench = PairBench.settled()
  for _ in 0..60 {
    expect bench.read(9_000, 5_000) == both_good(9_000, 5_000, pair: 9_000)
  }

  for second in 1..=3_600 {
    answer = bench.read(5_000, 5_000)
    expect answer.reading == :temperature(5_000) and answer.second == good(5_000)
    expect answer.first.reading
      == if second < 20 { :doubtful(:too_cool) } else { :fault(:too_cool) }
  }
}

test "two dead voltages are stalled in 20 to 25 minutes, though the terminals warm" {
  var pair = straight_pair(default_limits(), 300)
  rate = each(0, 4, 10)
  for second in 0..=25 * 60 {
    dead = Measurement { nanovolts: 40_000_000, terminals: 250 + rate * second / 360 }
    answer = pair.read(PairSample {
      time_ms: u32(second * 1_000),
      first: dead,
      second: dead,
      elements_on: true,
      wants_full_heat: true,
    })

    if second < 20 * 60 { expect answer.reading is :temperature(_) }
  }

  expect pair.fault == some(:stalled)
}

test "a pair outlasts one frozen voltage on a warming board" {
  var pair = straight_pair(default_limits(), 300)
  for second in 0..=7_200 {
    terminals = 200 + 4 * second / 360
    kiln = measured(straight(), 1_120.0 + F64(second) / 120.0, F64(terminals) / 10.0)
    answer = pair.read(PairSample {
      time_ms: u32(second * 1_000),
      first: Measurement { nanovolts: 44_000_000, terminals },
      second: Measurement { nanovolts: kiln, terminals },
      elements_on: true,
      wants_full_heat: true,
    })

    expect answer.first.reading
      == if second < 1_290 { :temperature(11_000 + terminals) } else { :fault(:stalled) }
    expect not answer.first.low and not answer.second.low
    expect answer.reading is :temperature(_) and answer.reading == answer.second.reading
    if second == 7_200 { expect answer.reading == :temperature(11_800) }
  }
}

test "a stopped clock is the pair's fault at the 101st sample" {
  var bench = PairBench { ..PairBench.new(), period_ms: 0 }
  for _ in 0..100 {
    expect bench.read(5_000, 5_000) == both_good(5_000, 5_000, pair: 5_000)
  }

  expect bench.read(5_000, 5_000).reading == :fault(:clock_stopped)
}

test "a clock that goes back is the pair's fault" {
  var bench = PairBench.settled()
  bench.time_ms -= 1_001
  expect bench.read(5_000, 5_000).reading == :fault(:clock_went_back)
}

// ---- A low probe ----

test "a probe is low after five minutes, and the firing can't finish on it alone" {
  var bench = PairBench.new()
  for second in 0..600 {
    first = if second < 300 { good(5_000) } else { low(5_000) }
    expect bench.read(5_000, 5_400)
      == PairAnswer { reading: :temperature(5_400), first, second: good(5_400) }
  }

  for _ in 0..3_600 {
    expect bench.read(5_400, 5_400)
      == PairAnswer { reading: :temperature(5_400), first: low(5_400), second: good(5_400) }
  }

  for _ in 0..19 {
    answer = bench.read(5_400, open_circuit)
    expect answer.reading == :doubtful(:above_curve) and answer.second.reading == answer.reading
    expect answer.first == low(5_400)
  }

  for second in 0..60 {
    answer = bench.read(5_400, if second == 0 { open_circuit } else { 5_400 })
    expect answer.reading == :fault(:probes_disagree)
    expect answer.first == low(5_400) and answer.second.reading == :fault(:above_curve)
  }
}

// A pair whose second probe has just become low, at 500 degrees against 540.
fn PairBench.with_second_low() -> PairBench {
  var bench = PairBench.new()
  for _ in 0..300 {
    expect bench.read(5_400, 5_000) == both_good(5_400, 5_000, pair: 5_400)
  }

  expect bench.read(5_400, 5_000).second == low(5_000)
  bench
}

test "the pair's fault stays the same when the low probe is reported too" {
  var bench = PairBench.with_second_low()
  for _ in 0..19 {
    expect bench.read(open_circuit, 5_000).reading == :doubtful(:above_curve)
  }

  for second in 0..60 {
    answer = bench.read(open_circuit, if second == 0 { 5_000 } else { reversed })
    expect answer.reading == :fault(:probes_disagree) and answer.second.low
    expect (answer.second.reading == :fault(:below_curve)) == (second >= 20)
  }
}

test "the pair goes on if it's the low probe that breaks" {
  var bench = PairBench.with_second_low()
  for _ in 0..600 {
    expect bench.read(5_400, open_circuit).reading == :temperature(5_400)
  }
}

test "if both probes are reported at once, it doesn't matter that one was low" {
  var bench = PairBench.with_second_low()
  for _ in 0..19 {
    expect bench.read(reversed, open_circuit).reading == :doubtful(:below_curve)
  }

  expect bench.read(reversed, open_circuit).reading == :fault(:below_curve)
}

test "both probes can be low, and then the pair only gives a temperature when both do" {
  var bench = PairBench.with_second_low()
  for second in 1..=300 {
    answer = bench.read(5_400, 5_800)
    expect answer.reading == :temperature(5_800) and answer.first.low == (second == 300)
  }

  expect bench.read(5_400, reversed).reading == :doubtful(:below_curve)
  expect bench.read(open_circuit, 5_800).reading == :doubtful(:above_curve)
  expect bench.read(5_400, 5_800)
    == PairAnswer { reading: :temperature(5_800), first: low(5_400), second: low(5_800) }
}

test "a probe that's just `most_apart` cooler is never low, and one that's a tenth more is" {
  (first, second) = each((5_000, 5_300), (5_300, 5_000), (5_000, 5_301), (5_301, 5_000))
  var bench = PairBench.new()
  for _ in 0..3_600 { _ = bench.read(first, second) }
  answer = bench.read(first, second)
  expect answer.first.low == (second == 5_301) and answer.second.low == (first == 5_301)
}

test "the count stands still while either probe gives no temperature" {
  (first, second) = each((open_circuit, 5_400), (5_000, open_circuit))
  var bench = PairBench.new()
  for _ in 0..299 { expect not bench.read(5_000, 5_400).first.low }
  for _ in 0..10 { expect not bench.read(first, second).first.low }
  expect not bench.read(5_000, 5_400).first.low
  expect bench.read(5_000, 5_400).first.low
}

test "the count goes by the clock, which may wrap, but a sample adds at most 4 seconds" {
  (period_ms, samples) = each((u32(100), 3_000), (u32(4_000), 75), (u32(600_000), 75))
  var bench = PairBench { ..PairBench.new(), time_ms: 4_294_900_000, period_ms }
  for _ in 0..samples { expect not bench.read(5_000, 5_400).first.low }
  expect bench.read(5_000, 5_400).first.low
}

// ---- Offsets ----

fn PairBench.with_offsets(first: Int, second: Int) -> PairBench {
  var bench = PairBench.new()
  expect bench.pair.set_first_offset(first)
  expect bench.pair.set_second_offset(second)
  bench
}

test "the first probe keeps its last offset that was in range, and the second is left alone" {
  var bench = PairBench.settled()
  for offset in [500, -500, 120] { expect bench.pair.set_first_offset(offset) }
  for offset in [501, -501] { expect not bench.pair.set_first_offset(offset) }
  expect bench.read(5_000, 5_000) == both_good(5_120, 5_000, pair: 5_120)
}

test "the second probe keeps its last offset that was in range, and the first is left alone" {
  var bench = PairBench.settled()
  for offset in [500, -500, 120] { expect bench.pair.set_second_offset(offset) }
  for offset in [501, -501] { expect not bench.pair.set_second_offset(offset) }
  expect bench.read(5_000, 5_000) == both_good(5_000, 5_120, pair: 5_120)
}

test "neither probe is low if an offset brings them together" {
  var bench = PairBench.with_offsets(0, -400)
  for _ in 0..=7_200 {
    expect bench.read(5_000, 5_400) == both_good(5_000, 5_000, pair: 5_000)
  }
}

test "the pair goes by the probe that's hotter after its offset" {
  var bench = PairBench.with_offsets(200, 0)
  for _ in 0..=7_200 {
    expect bench.read(5_000, 5_100) == both_good(5_200, 5_100, pair: 5_200)
  }
}

test "a probe is low if the offsets take the two apart" {
  var bench = PairBench.with_offsets(-200, 200)
  for second in 0..600 {
    first = if second < 300 { good(4_800) } else { low(4_800) }
    expect bench.read(5_000, 5_000)
      == PairAnswer { reading: :temperature(5_200), first, second: good(5_200) }
  }
}

test "an offset clears neither `low` nor the pair's fault" {
  var bench = PairBench.with_second_low()
  expect bench.pair.set_second_offset(400)
  for _ in 0..3_600 { expect bench.read(5_400, 5_000).second == low(5_400) }

  for _ in 0..20 { _ = bench.read(open_circuit, 5_000) }
  expect bench.pair.set_first_offset(0)
  expect bench.read(5_400, 5_000).reading == :fault(:probes_disagree)
}
