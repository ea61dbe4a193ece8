// Steady readings at part power, and which of them are `too_cool`.
import random
import ./bench { Bench, open_circuit }

// Reads a steady temperature for 12 hours, with the elements on for the first `on` of every `cycle`
// samples. Returns the minute in which it's called too cool, if it is. Every sample until then has
// to give its temperature.
fn minute_of_fault(degrees: Int, on: Int, cycle: Int, noise: Int = 0) -> Int? {
  var bench = Bench.new(), rng = random.new(1)
  for second in 0..12 * 3_600 {
    bench.elements_on = second % cycle < on
    tenths = degrees * 10 + rng.between(-noise, noise)
    reading = bench.read(tenths)
    if reading == :fault(:too_cool) { return second / 60 }
    expect reading == :temperature(tenths)
  }

  none
}

// ---- Readings that are reported ----

test "a probe that gives no voltage is reported at part power" {
  (on, cycle, minutes) = each((15, 20, 60), (45, 60, 60), (10, 20, 120))
  expect minute_of_fault(20, on, cycle) is some(minutes_taken) and minutes_taken < minutes
}

test "a steady 300 degrees at 95% power is reported" {
  expect minute_of_fault(300, 19, 20, noise: each(0, 10)) is some(minutes_taken)
    and minutes_taken < 90
}

// DETAILS.md has this table.
test "the power decides how soon a steady reading is reported, and up to what heat" {
  set_time_limit(120s)
  (on, minutes, degrees) =
    each((8, 110, 40), (9, 95, 90), (10, 85, 140), (15, 56, 390), (19, 30, 590))
  expect minute_of_fault(20, on, 20) is some(soonest) and soonest < minutes
  expect minute_of_fault(degrees, on, 20) is some(minutes_taken) and minutes_taken < 120
  expect minute_of_fault(degrees + 5, on, 20) is none
}

test "a relay that spoils a sample in each cycle doesn't hide a dead probe" {
  var bench = Bench.new()
  glitch = each(open_circuit, 5_000, 400, 0, -400)
  for second in 0..3_600 {
    bench.elements_on = second % 20 < 15
    _ = bench.read(if second % 20 == 0 { glitch } else { 200 })
  }

  expect bench.probe.fault == some(:too_cool)
}

// In tenths of a degree an hour. A shorted probe warms with its terminals.
type Drift = Int where 0 <= it <= 120

test "no spike at the start puts off the report of a dead probe that warms a little" (
  drift: Drift,
) {
  set_time_limit(120s)
  for spike in -300..=300 by 40 {
    var bench = Bench.new()
    _ = bench.read(200 + spike)
    for second in 0..60 * 60 {
      bench.elements_on = second % 20 < 15
      _ = bench.read(200 + drift * second / 3_600)
    }

    expect bench.probe.fault == some(:too_cool)
  }
}

test "a dead probe is reported after a delayed start, at any rate of sampling" {
  set_time_limit(120s)
  var bench = Bench { ..Bench.new(), period_ms: each(u32(100), 1_000, 10_000) }
  while bench.read(200) == :temperature(200) {
    bench.elements_on = bench.time_ms >= 7_200_000 and bench.time_ms % 40_000 < 30_000
    expect bench.time_ms < 7_200_000 + 3_600_000
  }

  expect bench.probe.fault == some(:too_cool) and bench.time_ms > 7_200_000
}

// ---- Readings that are trusted ----

expect minute_of_fault(20, 7, 20) is none

test "drying with the lid open, and hot holds at part power, are trusted" {
  set_time_limit(120s)
  (degrees, on) = each((95, 5), (600, 12), (900, 18), (1_200, 19))
  expect minute_of_fault(degrees, on, 20, noise: each(0, 20)) is none
}

test "a stuck reading passes for a hold while the elements cycle, if full heat is never wanted" {
  (degrees, on) = each((900, 15), (900, 19), (20, 0))
  expect minute_of_fault(degrees, on, 20) is none
}

test "the slowest kiln is trusted at part power, and may then cool as fast as the limits allow" {
  set_time_limit(120s)
  var bench = Bench.new(), degrees = 20.0
  (on, minutes) = (each(8, 10, 15, 20), each(30, 100, 400))
  for second in 0..(minutes + 30) * 60 {
    is_firing = second < minutes * 60
    bench.elements_on = is_firing and second % 20 < on
    power = if bench.elements_on { 80.0 } else { 0.0 }
    loss = if is_firing { 0.08 * degrees } else { 2_000.0 * (degrees - 20.0) / 1_050.0 }
    degrees += (power - loss) / 3_600.0
    expect bench.read((degrees * 10.0).to_int_clamped(0, 14_000)) is :temperature(_)
  }
}

test "a long pause in the samples isn't taken for that much heating" {
  var bench = Bench.settled_at(200, false)
  bench.time_ms += 45 * 60_000
  bench.elements_on = true
  for _ in 0..100 { expect bench.read(200) == :temperature(200) }
}
