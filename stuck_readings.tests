// Readings that have stopped climbing, and how soon they're `stalled`.
import math { tau }
import random
import ./bench { Bench, hour, minute }

// ---- At full power ----

test "a reading that's stuck at full power is reported after 20 minutes" {
  var bench = Bench { ..Bench.new(), elements_on: true }

  // The smoothing takes 90 seconds to begin.
  for _ in 0..90 + 1_200 { expect bench.read(12_000) == :temperature(12_000) }
  expect bench.read(12_000) == :fault(:stalled)
}

test "heavy noise on a stuck reading doesn't pass for a climb" {
  var bench = Bench { ..Bench.new(), period_ms: 5_000, elements_on: true }
  var rng = random.new(each(u64(1), 2, 3))
  while bench.read(12_000 + rng.between(-50, 50)) != :fault(:stalled) {
    expect bench.time_ms < 3 * 3_600_000
  }
}

test "hot spikes that make the firmware rest don't hide a stuck reading" {
  var bench = Bench.new()
  for second in 0..23 * 60 {
    bench.elements_on = second % 300 != 201
    _ = bench.read(if second % 300 == 200 { 13_000 } else { 12_000 })
  }

  expect bench.probe.fault == some(:stalled)
}

// That's how it shows when the relay closes again just after a sample.
test "hot spikes don't hide a stuck reading, though each one's rest shows in two samples" {
  var bench = Bench.new()
  for second in 0..23 * 60 {
    bench.elements_on = second % 300 is not 201 | 202
    _ = bench.read(if second % 300 == 200 { 13_000 } else { 12_000 })
  }

  expect bench.probe.fault == some(:stalled)
}

test "a spike in the first sample, and in every 20 seconds after it, doesn't hide a stuck reading" {
  var bench = Bench { ..Bench.new(), elements_on: true }
  spike = each(14_000, 11_900, 10_000)
  for second in 0..23 * 60 {
    _ = bench.read(if second % 20 == 0 { spike } else { 12_000 })
  }

  expect bench.probe.fault == some(:stalled)
}

test "25 seconds of hot readings in every 10 minutes don't hide a stuck reading" {
  var bench = Bench.flat_out()
  while not bench.stalls_at(if bench.second() % 600 >= 575 { 1_112.0 } else { 1_100.0 }) {
    expect bench.second() <= hour
  }
}

test "a swing of 3 degrees either way doesn't hide a stuck reading" {
  var bench = Bench.flat_out()
  phase = each(0..10) * minute
  while not bench.stalls_at(1_100.0 + 3.0 * (tau * F64(bench.second() + phase) / 600.0).sin()) {
    expect bench.second() <= hour
  }
}

// A swing of `tenths` either way, every `seconds`.
data Swing { tenths: Int, seconds: Int, phase: Int }
  where 0 <= tenths <= 100 and 20 <= seconds <= 1_200 and 0 <= phase <= 1_200

test "no swing up and down passes for a climb back" (swing: Swing) {
  var bench = Bench.flat_out()
  loop {
    angle = tau * F64(bench.second() + swing.phase) / F64(swing.seconds)
    if bench.stalls_at(1_100.0 + F64(swing.tenths) / 10.0 * angle.sin()) { return }
    expect bench.second() <= hour
  }
}

// ---- While full heat is wanted ----

// The reading has to be given back exactly, unless the probe has stalled and `may_stall` is set.
fn expect_read(edit bench: Bench, tenths: Int, may_stall: Bool) {
  reading = bench.read(tenths)
  expect reading == :temperature(tenths) or (may_stall and reading == :fault(:stalled))
}

test "a stuck reading is reported while the elements cycle, if full heat is wanted" {
  (degrees, on) = each((900, 15), (900, 19), (20, 0))
  var bench = Bench { ..Bench.new(), wants_full_heat: true }
  for second in 0..25 * 60 {
    bench.elements_on = second % 20 < on
    expect_read(edit bench, degrees * 10, may_stall: second >= 20 * minute)
  }

  expect bench.probe.fault == some(:stalled)
}

test "frequent rests for hot spikes don't hide a stuck reading, if full heat is wanted" {
  (stuck, spike, spacing) = each((9_000, 11_000, 30), (10_400, 10_620, 300))
  first = each(0, spacing - 1)
  var bench = Bench { ..Bench.new(), elements_on: true, wants_full_heat: true }
  for second in 0..25 * 60 {
    is_spike = second % spacing == first
    expect_read(edit bench, if is_spike { spike } else { stuck }, may_stall: second >= 20 * minute)
    bench.elements_on = not is_spike
  }

  expect bench.probe.fault == some(:stalled)
}

test "after a hold, the wait begins when full heat is wanted" {
  var bench = Bench.new()
  for second in -7_200..25 * 60 {
    (bench.elements_on, bench.wants_full_heat) = (second.floor_mod(20) < 15, second >= 0)
    expect_read(edit bench, 9_000, may_stall: second >= 19 * minute)
  }

  expect bench.probe.fault == some(:stalled)
}

// A reading with noise of up to a degree, and a hot spike in every `spacing` samples. All but the
// spacing are in tenths of a degree.
data Stuck { tenths: Int, noise: Int, spike: Int, spacing: Int }
  where 2_000 <= tenths <= 12_000
    and 0 <= noise <= 10
    and 0 <= spike <= 3_000
    and 10 <= spacing <= 600

// Returns the second in which it's reported. The elements go through `cycle` again and again.
fn Stuck.second_of_stall(self, cycle: [Bool], wants_full_heat: Bool) -> Int? {
  var bench = Bench { ..Bench.new(), wants_full_heat }, rng = random.new(1)
  for second in 0..3_600 {
    bench.elements_on = cycle[second % cycle.size]
    spike = if second % @spacing == @spacing - 1 { @spike } else { 0 }
    reading = bench.read(@tenths + rng.between(-@noise, @noise) + spike)
    if reading == :fault(:stalled) { return second }
  }

  none
}

test "however the elements cycle, a stuck reading is reported when it would be at full power" (
  stuck: Stuck,
  cycle: List<Bool>,
) {
  at_full_power = stuck.second_of_stall([true], wants_full_heat: false)
  expect at_full_power is not none
  expect stuck.second_of_stall(cycle + [false], wants_full_heat: true) == at_full_power
}

// ---- After a slow climb ----

// How long a reading that's stuck from now on takes to be reported, with all the heat on.
fn Bench.seconds_to_stall(edit self, degrees: F64) -> Int {
  (@elements_on, @wants_full_heat) = (true, true)
  start = @second()
  while not @stalls_at(degrees) { expect @second() < start + 5 * hour }
  @second() - start
}

test "a slow start leaves no long wait after a ramp that the kiln keeps up with" {
  var bench = Bench.flat_out()
  bench.climb(70.0, 100.0, rate: 5.0, on: 1)
  bench.wants_full_heat = false
  bench.climb(100.0, 900.0, rate: 100.0, on: 15)
  expect bench.seconds_to_stall(900.0) <= 25 * minute
}

type Degrees = Int where 23 <= it <= 60
type QuickRate = Int where 200 <= it <= 2_000
type Cycle = Int where 6 <= it <= 600

// A climb of `degrees` at `rate` degrees an hour. The firmware rests for the last 5 seconds of
// every `cycle`, and either says that it wants full heat or doesn't.
data Ramp { degrees: Degrees, rate: QuickRate, cycle: Cycle, wants_full_heat: Bool }

test "however they're gained, quick degrees leave a stuck reading no long wait" (ramp: Ramp) {
  set_time_limit(120s)
  var bench = Bench.flat_out()
  bench.climb(1_100.0, 1_120.0, rate: 5.0, on: 20)
  bench.wants_full_heat = ramp.wants_full_heat
  for second in 0..ramp.degrees * 3_600 / ramp.rate {
    bench.elements_on = second % ramp.cycle < ramp.cycle - 5
    expect not bench.stalls_at(1_120.0 + F64(ramp.rate * second) / 3_600.0)
  }

  // The average takes up to 10 minutes to catch up.
  expect bench.seconds_to_stall(1_120.0 + F64(ramp.degrees)) <= 32 * minute
}
