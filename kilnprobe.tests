import random
import ./bench { Bench, minute, open_circuit }
import ./curves { line, whole }
import ./limits { default_limits }

test "20 seconds of bad samples are a fault, which lasts" {
  (tenths, terminals, reason) = each(
    (open_circuit, 20.0, Reason.above_curve),
    (-600, 20.0, Reason.below_curve),
    (200, -60.0, Reason.bad_terminals),
  )

  var bench = Bench.new()
  expect bench.read(200) == :temperature(200)
  bench.terminals = terminals
  for _ in 0..19 { expect bench.read(tenths) == :doubtful(reason) }
  expect bench.read(tenths) == :fault(reason)
  bench.terminals = 20.0
  for _ in 0..100 { expect bench.read(200) == :fault(reason) }
}

test "a fault takes five samples, however far apart they are" {
  var bench = Bench { ..Bench.new(), period_ms: 600_000 }
  expect bench.read(200) == :temperature(200)
  for _ in 0..4 { expect bench.read(open_circuit) == :doubtful(:above_curve) }
  expect bench.read(open_circuit) == :fault(:above_curve)
}

test "glitches are forgotten if they spoil no more than a third of the samples" {
  var bench = Bench.new()
  burst = each(1, 19)
  for _ in 0..100 {
    for _ in 0..2 * burst { expect bench.read(200) == :temperature(200) }
    for _ in 0..burst { expect bench.read(open_circuit) == :doubtful(:above_curve) }
  }
}

test "a loose contact that spoils every other sample is a fault" {
  var bench = Bench.new()
  for _ in 0..38 {
    expect bench.read(200) == :temperature(200)
    expect bench.read(open_circuit) == :doubtful(:above_curve)
  }

  expect bench.read(200) == :temperature(200)
  expect bench.read(open_circuit) == :fault(:above_curve)
}

test "bad samples of different kinds add up, and the fault has the last one's reason" {
  var bench = Bench.flat_out()
  for _ in 0..60 { expect bench.read(11_000) == :temperature(11_000) }
  for _ in 0..10 {
    expect bench.read_voltage(200_000_000) == :doubtful(:above_curve)
  }

  for _ in 0..9 { expect bench.read_voltage(0) == :doubtful(:too_cool) }
  bench.terminals = -60.0
  expect bench.read_voltage(43_200_000) == :fault(:bad_terminals)
  bench.terminals = 20.0
  expect bench.read(11_000) == :fault(:bad_terminals)
}

test "the clock may wrap or repeat, but not go back" {
  var bench = Bench { ..Bench.new(), time_ms: 4_294_965_000 }
  for _ in 0..5 { expect bench.read(200) == :temperature(200) }
  bench.period_ms = 0
  for _ in 0..2 { expect bench.read(200) == :temperature(200) }
  bench.time_ms -= 1
  expect bench.read(200) == :fault(:clock_went_back)
}

test "a step of under 25 days is a step forward" {
  var bench = Bench { ..Bench.new(), period_ms: (1 << 31) - 1 }
  for _ in 0..3 { expect bench.read(200) == :temperature(200) }
  bench.time_ms += 1
  expect bench.read(200) == :fault(:clock_went_back)
}

test "the 101st sample with the same time is a fault, whatever its voltage" {
  (tenths, reading) =
    each((open_circuit, Reading.doubtful(:above_curve)), (5_000, Reading.temperature(5_000)))
  var bench = Bench { ..Bench.new(), period_ms: 0 }
  for _ in 0..100 { expect bench.read(tenths) == reading }
  expect bench.read(tenths) == :fault(:clock_stopped)
  bench.time_ms += 1_000
  expect bench.read(5_000) == :fault(:clock_stopped)
}

test "100 samples may share each tick of the clock" {
  var bench = Bench { ..Bench.new(), period_ms: 0 }
  tick_ms = each(u32(1), 1_000)
  for _ in 0..600 {
    for _ in 0..100 { expect bench.read(5_000) == :temperature(5_000) }
    bench.time_ms += tick_ms
  }
}

test "a sudden drop is withheld, and then reported" {
  var bench = Bench.settled_at(11_000, each(false, true))
  for _ in 0..19 { expect bench.read(200) == :doubtful(:too_cool) }
  expect bench.read(200) == :fault(:too_cool)
}

test "a drop of just over the margin is passed on, and then reported" {
  var bench = Bench.settled_at(11_000, true)
  for _ in 0..100 { expect bench.read(10_750) == :temperature(10_750) }
  for _ in 0..19 { expect bench.read(10_749) == :temperature(10_749) }
  expect bench.read(10_749) == :fault(:too_cool)
}

test "a burst of hot readings doesn't make honest ones look cool" {
  var bench = Bench.new()
  for _ in 0..each(0..21) { expect bench.read(5_000) == :temperature(5_000) }
  for _ in 0..19 { expect bench.read(13_000) == :temperature(13_000) }
  for _ in 0..100 { expect bench.read(5_000) == :temperature(5_000) }
}

test "a kiln may cool through a long pause in the samples" {
  var bench = Bench.settled_at(11_000, false)
  bench.time_ms += 36_000_000
  bench.elements_on = true
  for _ in 0..100 { expect bench.read(200) == :temperature(200) }
}

test "a limit that's out of range is named" {
  curve = Curve.new([line(0, 100)])
  good = default_limits()
  bad = each(Int.min_value(), 0, 20_001)
  expect Probe.new(curve, Limits { ..good, slowest_climb: bad }) fails :slowest_climb
  expect Probe.new(curve, Limits { ..good, slow_from: bad }) fails :slow_from
  expect Probe.new(curve, Limits { ..good, fastest_cooling: bad }) fails :fastest_cooling
  expect Probe.new(curve, Limits { ..good, margin: bad }) fails :margin
  expect Probe.new(curve, Limits { ..good, stall_minutes: bad }) fails :stall_minutes
}

test "a reading that's stuck at full power is reported after 20 minutes" {
  var bench = Bench { ..Bench.new(), elements_on: true }

  // The smoothing takes 90 seconds to begin.
  for _ in 0..90 + 1_200 { expect bench.read(12_000) == :temperature(12_000) }
  expect bench.read(12_000) == :fault(:stalled)
}

test "hot spikes that make the firmware rest don't hide a stuck reading" {
  var bench = Bench.new()
  for second in 0..23 * 60 {
    bench.elements_on = second % 300 != 201
    _ = bench.read(if second % 300 == 200 { 13_000 } else { 12_000 })
  }

  expect bench.probe.fault == some(:stalled)
}

// That's how it shows when the relay closes again just after a sample.
test "hot spikes don't hide a stuck reading, though each one's rest shows in two samples" {
  var bench = Bench.new()
  for second in 0..23 * 60 {
    bench.elements_on = second % 300 is not 201 | 202
    _ = bench.read(if second % 300 == 200 { 13_000 } else { 12_000 })
  }

  expect bench.probe.fault == some(:stalled)
}

test "one long pause at full power doesn't use up the wait for a stall" {
  var bench = Bench { ..Bench.new(), elements_on: true }
  for _ in 0..100 { expect bench.read(12_000) == :temperature(12_000) }
  bench.time_ms += 30 * 60_000
  for _ in 0..600 { expect bench.read(12_020) == :temperature(12_020) }
}

test "a hold that needs nearly full power isn't a stall" {
  var bench = Bench.new()
  for second in 0..86_400 {
    bench.elements_on = second % 1_000 != 0
    expect bench.read(12_000) == :temperature(12_000)
  }
}

// In tenths of a degree, up to half of the default margin.
type Noise = Int where 1 <= it <= 125

test "a hold isn't a stall though only its noise ever reaches the setpoint" (
  noise: Noise,
  seed: u64,
) {
  var bench = Bench { ..Bench.new(), elements_on: true }, rng = random.new(seed)
  for second in 0..7_200 {
    tenths = 12_000 + rng.between(-noise, noise)
    expect bench.read(tenths) == :temperature(tenths)

    // The first five minutes are the end of a slow climb.
    bench.elements_on = second < 300 or tenths < 12_000 + noise * 9 / 10
  }
}

test "a noisy climb of 6 degrees an hour isn't a stall, at any rate of sampling" {
  set_time_limit(120s)
  period_ms = each(u32(100), 1_000, 10_000)
  var bench = Bench { ..Bench.new(), period_ms, elements_on: true }
  var rng = random.new(each(u64(1), 2, 3))
  while bench.time_ms < 5 * 3_600_000 {
    tenths = 12_500 + Int(bench.time_ms) / 60_000 + rng.between(-20, 20)
    expect bench.read(tenths) == :temperature(tenths)
  }
}

test "heavy noise on a stuck reading doesn't pass for a climb" {
  var bench = Bench { ..Bench.new(), period_ms: 5_000, elements_on: true }
  var rng = random.new(each(u64(1), 2, 3))
  while bench.read(12_000 + rng.between(-50, 50)) != :fault(:stalled) {
    expect bench.time_ms < 3 * 3_600_000
  }
}

test "a hold isn't a stall though the relay spoils a sample each time that it closes" {
  var bench = Bench.new()
  (seconds_on, cycle) = each((1, 10), (9, 10), (119, 120))
  for second in 0..7_200 {
    bench.elements_on = second % cycle < seconds_on
    tenths = if second % cycle == 0 { open_circuit } else { 12_000 }
    expect bench.read(tenths) is not :fault(_)
  }
}

// Reads a steady temperature for 12 hours, with the elements on for the first `on` of every `cycle`
// samples. Returns the minute in which it's called too cool, if it is. Every sample until then has
// to give its temperature.
fn minute_of_fault(degrees: Int, on: Int, cycle: Int, noise: Int = 0) -> Int? {
  var bench = Bench.new(), rng = random.new(1)
  for second in 0..12 * 3_600 {
    bench.elements_on = second % cycle < on
    tenths = degrees * 10 + rng.between(-noise, noise)
    reading = bench.read(tenths)
    if reading == :fault(:too_cool) { return second / 60 }
    expect reading == :temperature(tenths)
  }

  none
}

test "a probe that gives no voltage is reported at part power" {
  (on, cycle, minutes) = each((15, 20, 60), (45, 60, 60), (10, 20, 120))
  expect minute_of_fault(20, on, cycle) is some(minutes_taken) and minutes_taken < minutes
}

test "a steady 300 degrees at 95% power is reported" {
  expect minute_of_fault(300, 19, 20, noise: each(0, 10)) is some(minutes_taken)
    and minutes_taken < 90
}

test "drying with the lid open, and hot holds at part power, are trusted" {
  set_time_limit(120s)
  (degrees, on) = each((95, 5), (600, 12), (900, 18), (1_200, 19))
  expect minute_of_fault(degrees, on, 20, noise: each(0, 20)) is none
}

// README.md has this table.
test "the power decides how soon a steady reading is reported, and up to what heat" {
  set_time_limit(120s)
  (on, minutes, degrees) =
    each((8, 110, 40), (9, 95, 90), (10, 85, 140), (15, 56, 390), (19, 30, 590))
  expect minute_of_fault(20, on, 20) is some(soonest) and soonest < minutes
  expect minute_of_fault(degrees, on, 20) is some(minutes_taken) and minutes_taken < 120
  expect minute_of_fault(degrees + 5, on, 20) is none
}

expect minute_of_fault(20, 7, 20) is none

test "a relay that spoils a sample in each cycle doesn't hide a dead probe" {
  var bench = Bench.new()
  glitch = each(open_circuit, 5_000, 400, 0, -400)
  for second in 0..3_600 {
    bench.elements_on = second % 20 < 15
    _ = bench.read(if second % 20 == 0 { glitch } else { 200 })
  }

  expect bench.probe.fault == some(:too_cool)
}

// In tenths of a degree an hour. A shorted probe warms with its terminals.
type Drift = Int where 0 <= it <= 120

test "no spike at the start puts off the report of a dead probe that warms a little" (
  drift: Drift,
) {
  set_time_limit(120s)
  for spike in -300..=300 by 40 {
    var bench = Bench.new()
    _ = bench.read(200 + spike)
    for second in 0..60 * 60 {
      bench.elements_on = second % 20 < 15
      _ = bench.read(200 + drift * second / 3_600)
    }

    expect bench.probe.fault == some(:too_cool)
  }
}

test "a relay that spoils samples doesn't hide a good climb" {
  var bench = Bench.new()
  for second in 0..6 * 3_600 {
    bench.elements_on = second % 20 < 15
    kiln = min(200 + second, 6_000)
    tenths = if second % 10 == 0 { 200 } else { kiln }

    // The spoiled samples are withheld once the kiln is known to be two margins hotter.
    is_withheld = tenths == 200 and kiln >= 730
    expect bench.read(tenths)
      == if is_withheld { :doubtful(:too_cool) } else { :temperature(tenths) }
  }
}

test "the slowest kiln is trusted at part power, and may then cool as fast as the limits allow" {
  set_time_limit(120s)
  var bench = Bench.new(), degrees = 20.0
  (on, minutes) = (each(8, 10, 15, 20), each(30, 100, 400))
  for second in 0..(minutes + 30) * 60 {
    is_firing = second < minutes * 60
    bench.elements_on = is_firing and second % 20 < on
    power = if bench.elements_on { 80.0 } else { 0.0 }
    loss = if is_firing { 0.08 * degrees } else { 2_000.0 * (degrees - 20.0) / 1_050.0 }
    degrees += (power - loss) / 3_600.0
    expect bench.read((degrees * 10.0).to_int_clamped(0, 14_000)) is :temperature(_)
  }
}

test "a long pause in the samples isn't taken for that much heating" {
  var bench = Bench.settled_at(200, false)
  bench.time_ms += 45 * 60_000
  bench.elements_on = true
  for _ in 0..100 { expect bench.read(200) == :temperature(200) }
}

test "a dead probe is reported after a delayed start, at any rate of sampling" {
  set_time_limit(120s)
  var bench = Bench { ..Bench.new(), period_ms: each(u32(100), 1_000, 10_000) }
  while bench.read(200) == :temperature(200) {
    bench.elements_on = bench.time_ms >= 7_200_000 and bench.time_ms % 40_000 < 30_000
    expect bench.time_ms < 7_200_000 + 3_600_000
  }

  expect bench.probe.fault == some(:too_cool) and bench.time_ms > 7_200_000
}

test "a spike in the first sample, and in every 20 seconds after it, doesn't end a good climb" {
  var bench = Bench { ..Bench.new(), elements_on: true }
  spike = each(13_000, 8_000, 1_000)
  for second in 0..4 * 3_600 {
    tenths = if second % 20 == 0 { spike } else { 200 + second / 2 }
    expect bench.read(tenths) is not :fault(_)
  }
}

test "a spike in the first sample, and in every 20 seconds after it, doesn't hide a stuck reading" {
  var bench = Bench { ..Bench.new(), elements_on: true }
  spike = each(14_000, 11_900, 10_000)
  for second in 0..23 * 60 {
    _ = bench.read(if second % 20 == 0 { spike } else { 12_000 })
  }

  expect bench.probe.fault == some(:stalled)
}

test "a relay that has always spoiled a sample in each cycle doesn't hide a short at full heat" {
  var bench = Bench.new()
  for second in 0..20_000 {
    bench.elements_on = second % 20 < 15
    tenths = if second % 20 == 0 { 200 } else { 200 + second / 2 }
    expect bench.read(tenths) is not :fault(_)
  }

  for _ in 0..19 { expect bench.read(200) == :doubtful(:too_cool) }
  expect bench.read(200) == :fault(:too_cool)
}

// The reading has to be given back exactly, unless the probe has stalled and `may_stall` is set.
fn expect_read(edit bench: Bench, tenths: Int, may_stall: Bool) {
  reading = bench.read(tenths)
  expect reading == :temperature(tenths) or (may_stall and reading == :fault(:stalled))
}

test "a stuck reading is reported while the elements cycle, if full heat is wanted" {
  (degrees, on) = each((900, 15), (900, 19), (20, 0))
  var bench = Bench { ..Bench.new(), wants_full_heat: true }
  for second in 0..25 * 60 {
    bench.elements_on = second % 20 < on
    expect_read(edit bench, degrees * 10, may_stall: second >= 20 * minute)
  }

  expect bench.probe.fault == some(:stalled)
}

test "a stuck reading passes for a hold while the elements cycle, if full heat is never wanted" {
  (degrees, on) = each((900, 15), (900, 19), (20, 0))
  expect minute_of_fault(degrees, on, 20) is none
}

test "frequent rests for hot spikes don't hide a stuck reading, if full heat is wanted" {
  (stuck, spike, spacing) = each((9_000, 11_000, 30), (10_400, 10_620, 300))
  first = each(0, spacing - 1)
  var bench = Bench { ..Bench.new(), elements_on: true, wants_full_heat: true }
  for second in 0..25 * 60 {
    is_spike = second % spacing == first
    expect_read(edit bench, if is_spike { spike } else { stuck }, may_stall: second >= 20 * minute)
    bench.elements_on = not is_spike
  }

  expect bench.probe.fault == some(:stalled)
}

test "after a hold, the wait begins when full heat is wanted" {
  var bench = Bench.new()
  for second in -7_200..25 * 60 {
    (bench.elements_on, bench.wants_full_heat) = (second.floor_mod(20) < 15, second >= 0)
    expect_read(edit bench, 9_000, may_stall: second >= 19 * minute)
  }

  expect bench.probe.fault == some(:stalled)
}

test "a hold that wants full heat for all but one rest in 10 minutes isn't a stall" {
  var bench = Bench.new()
  for second in 0..12 * 3_600 {
    (bench.elements_on, bench.wants_full_heat) = (second % 20 < 15, second % 600 != 599)
    expect bench.read(12_000) == :temperature(12_000)
  }
}

test "a noisy climb of 6 degrees an hour at a power limit isn't a stall" {
  var bench = Bench { ..Bench.new(), wants_full_heat: true }, rng = random.new(u64(each(1..=10)))
  for second in 0..6 * 3_600 {
    bench.elements_on = second % 20 < 15
    tenths = 11_500 + second / 60 + rng.between(-10, 10)
    expect bench.read(tenths) == :temperature(tenths)
  }
}

// A reading with noise of up to a degree, and a hot spike in every `spacing` samples. All but the
// spacing are in tenths of a degree.
data Stuck { tenths: Int, noise: Int, spike: Int, spacing: Int }
  where 2_000 <= tenths <= 12_000
    and 0 <= noise <= 10
    and 0 <= spike <= 3_000
    and 10 <= spacing <= 600

// Returns the second in which it's reported. The elements go through `cycle` again and again.
fn Stuck.second_of_stall(self, cycle: [Bool], wants_full_heat: Bool) -> Int? {
  var bench = Bench { ..Bench.new(), wants_full_heat }, rng = random.new(1)
  for second in 0..3_600 {
    bench.elements_on = cycle[second % cycle.size]
    spike = if second % @spacing == @spacing - 1 { @spike } else { 0 }
    reading = bench.read(@tenths + rng.between(-@noise, @noise) + spike)
    if reading == :fault(:stalled) { return second }
  }

  none
}

test "however the elements cycle, a stuck reading is reported when it would be at full power" (
  stuck: Stuck,
  cycle: List<Bool>,
) {
  at_full_power = stuck.second_of_stall([true], wants_full_heat: false)
  expect at_full_power is not none
  expect stuck.second_of_stall(cycle + [false], wants_full_heat: true) == at_full_power
}

// The elements are on for `percent` of each cycle, and add `power` degrees an hour while they are.
data PowerCycle { seconds: Int, percent: Int, power: Int }
  where 2 <= seconds <= 600 and 50 <= percent <= 100 and 0 <= power <= 900

// README.md has this table.
test "a climb at a power limit isn't a stall if it's fast enough for its cycle" (
  cycle: PowerCycle,
  seed: u64,
) {
  set_time_limit(120s)
  on = (cycle.seconds * cycle.percent).ceil_div(100)
  (power, share) = (F64(cycle.power), F64(on) / F64(cycle.seconds))
  swing = power * (1.0 - share) * F64(on) / 3_600.0
  rate = if cycle.seconds <= 60 { 5.0 } else if swing <= 8.0 { 6.0 } else { 30.0 }

  var bench = Bench { ..Bench.new(), wants_full_heat: true }, rng = random.new(seed)
  var degrees = 1_150.0
  for second in 0..3 * 3_600 {
    bench.elements_on = second % cycle.seconds < on
    degrees += (rate + power * ((if bench.elements_on { 1.0 } else { 0.0 }) - share)) / 3_600.0
    tenths = whole(degrees * 10.0) + rng.between(-10, 10)
    expect bench.read(tenths) == :temperature(tenths)
  }
}

fn Bench.with_offset(offset: Int) -> Bench {
  var bench = Bench.new()
  expect bench.probe.set_offset(offset)
  bench
}

test "an offset is added to every temperature" {
  offset = each(120, -120, 0)
  var bench = Bench.with_offset(offset)
  for _ in 0..=3_600 { expect bench.read(5_000) == :temperature(5_000 + offset) }
}

test "an offset that's out of range is refused, and the last one stays" {
  var bench = Bench.new()
  for offset in [500, -500, 120] { expect bench.probe.set_offset(offset) }
  for offset in [501, -501, Int.max_value(), Int.min_value()] {
    expect not bench.probe.set_offset(offset)
    expect bench.read(5_000) == :temperature(5_120)
  }
}

test "a new offset applies from the next sample, and replaces the one before" {
  var bench = Bench.new()
  for _ in 0..600 { expect bench.read(5_000) == :temperature(5_000) }
  for offset in [30, 50, 0] {
    expect bench.probe.set_offset(offset)
    for _ in 0..600 { expect bench.read(5_000) == :temperature(5_000 + offset) }
  }
}

test "an offset may take a temperature past an end of the curve, but doesn't move the ends" {
  (offset, tenths, reading) = each(
    (500, 13_900, Reading.temperature(14_400)),
    (-500, -400, Reading.temperature(-900)),
    (-500, 14_100, Reading.doubtful(:above_curve)),
    (500, -600, Reading.doubtful(:below_curve)),
  )

  var bench = Bench.with_offset(offset)
  expect bench.read(tenths) == reading
}

test "an offset doesn't correct the terminals" {
  var raised = Bench.with_offset(500), lowered = Bench.with_offset(-500)
  (raised.terminals, lowered.terminals) = (-60.0, -40.0)
  expect raised.read(5_000) == :doubtful(:bad_terminals)
  expect lowered.read(5_000) == :temperature(4_500)
}

test "a lower offset isn't taken for a fall" {
  var bench = Bench { ..Bench.new(), elements_on: each(false, true) }
  for offset in [500, -500] {
    expect bench.probe.set_offset(offset)
    for _ in 0..600 { expect bench.read(11_000) == :temperature(11_000 + offset) }
  }
}

test "a lower offset doesn't stall a slow climb" {
  var bench = Bench { ..Bench.new(), elements_on: true }
  for second in 0..3 * 3_600 {
    if second == 3_600 { expect bench.probe.set_offset(-200) }
    expect bench.read(12_000 + second / 60) is :temperature(_)
  }
}

test "a higher offset doesn't hide a fall" {
  var bench = Bench.settled_at(11_000, true)
  expect bench.probe.set_offset(400)
  for _ in 0..19 { expect bench.read(10_600) == :temperature(11_000) }
  expect bench.read(10_600) == :fault(:too_cool)
}

test "a rising offset doesn't pass for a climb, or clear a fault" {
  var bench = Bench { ..Bench.new(), elements_on: true }
  for second in 0..1_500 {
    offset = second / 3
    expect bench.probe.set_offset(offset)
    expect bench.read(12_000)
      == if second < 90 + 1_200 { :temperature(12_000 + offset) } else { :fault(:stalled) }
  }
}

test "an offset doesn't make a shorted probe pass for a hold at part power" {
  var bench = Bench.with_offset(500)
  for second in 0..110 * 60 {
    bench.elements_on = second % 20 < 8
    _ = bench.read(200)
  }

  expect bench.probe.fault == some(:too_cool)
}
