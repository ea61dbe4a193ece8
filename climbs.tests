// Holds, slow climbs and dips, and where each stops being taken for a good firing.
import random
import ./bench { Bench, hour, minute, open_circuit }
import ./curves { whole }
import ./limits { Limits, default_limits }

// ---- Holds ----

test "a hold that needs nearly full power isn't a stall" {
  var bench = Bench.new()
  for second in 0..86_400 {
    bench.elements_on = second % 1_000 != 0
    expect bench.read(12_000) == :temperature(12_000)
  }
}

// In tenths of a degree, up to half of the default margin.
type Noise = Int where 1 <= it <= 125

test "a hold isn't a stall though only its noise ever reaches the setpoint" (
  noise: Noise,
  seed: u64,
) {
  var bench = Bench { ..Bench.new(), elements_on: true }, rng = random.new(seed)
  for second in 0..7_200 {
    tenths = 12_000 + rng.between(-noise, noise)
    expect bench.read(tenths) == :temperature(tenths)

    // The first five minutes are the end of a slow climb.
    bench.elements_on = second < 300 or tenths < 12_000 + noise * 9 / 10
  }
}

test "a hold isn't a stall though the relay spoils a sample each time that it closes" {
  var bench = Bench.new()
  (seconds_on, cycle) = each((1, 10), (9, 10), (119, 120))
  for second in 0..7_200 {
    bench.elements_on = second % cycle < seconds_on
    tenths = if second % cycle == 0 { open_circuit } else { 12_000 }
    expect bench.read(tenths) is not :fault(_)
  }
}

test "a hold that wants full heat for all but one rest in 10 minutes isn't a stall" {
  var bench = Bench.new()
  for second in 0..12 * 3_600 {
    (bench.elements_on, bench.wants_full_heat) = (second % 20 < 15, second % 600 != 599)
    expect bench.read(12_000) == :temperature(12_000)
  }
}

// ---- Climbs ----

test "one long pause at full power doesn't use up the wait for a stall" {
  var bench = Bench { ..Bench.new(), elements_on: true }
  for _ in 0..100 { expect bench.read(12_000) == :temperature(12_000) }
  bench.time_ms += 30 * 60_000
  for _ in 0..600 { expect bench.read(12_020) == :temperature(12_020) }
}

test "a noisy climb of 6 degrees an hour isn't a stall, at any rate of sampling" {
  set_time_limit(120s)
  period_ms = each(u32(100), 1_000, 10_000)
  var bench = Bench { ..Bench.new(), period_ms, elements_on: true }
  var rng = random.new(each(u64(1), 2, 3))
  while bench.time_ms < 5 * 3_600_000 {
    tenths = 12_500 + Int(bench.time_ms) / 60_000 + rng.between(-20, 20)
    expect bench.read(tenths) == :temperature(tenths)
  }
}

test "a noisy climb of 6 degrees an hour at a power limit isn't a stall" {
  var bench = Bench { ..Bench.new(), wants_full_heat: true }, rng = random.new(u64(each(1..=10)))
  for second in 0..6 * 3_600 {
    bench.elements_on = second % 20 < 15
    tenths = 11_500 + second / 60 + rng.between(-10, 10)
    expect bench.read(tenths) == :temperature(tenths)
  }
}

// The elements are on for `percent` of each cycle, and add `power` degrees an hour while they are.
data PowerCycle { seconds: Int, percent: Int, power: Int }
  where 2 <= seconds <= 600 and 50 <= percent <= 100 and 0 <= power <= 900

// DETAILS.md has this table.
test "a climb at a power limit isn't a stall if it's fast enough for its cycle" (
  cycle: PowerCycle,
  seed: u64,
) {
  set_time_limit(120s)
  on = (cycle.seconds * cycle.percent).ceil_div(100)
  (power, share) = (F64(cycle.power), F64(on) / F64(cycle.seconds))
  swing = power * (1.0 - share) * F64(on) / 3_600.0
  rate = if cycle.seconds <= 60 { 5.0 } else if swing <= 8.0 { 6.0 } else { 30.0 }

  var bench = Bench { ..Bench.new(), wants_full_heat: true }, rng = random.new(seed)
  var degrees = 1_150.0
  for second in 0..3 * 3_600 {
    bench.elements_on = second % cycle.seconds < on
    degrees += (rate + power * ((if bench.elements_on { 1.0 } else { 0.0 }) - share)) / 3_600.0
    tenths = whole(degrees * 10.0) + rng.between(-10, 10)
    expect bench.read(tenths) == :temperature(tenths)
  }
}

test "a spike in the first sample, and in every 20 seconds after it, doesn't end a good climb" {
  var bench = Bench { ..Bench.new(), elements_on: true }
  spike = each(13_000, 8_000, 1_000)
  for second in 0..4 * 3_600 {
    tenths = if second % 20 == 0 { spike } else { 200 + second / 2 }
    expect bench.read(tenths) is not :fault(_)
  }
}

// ---- Brief disturbances ----

test "25 seconds of readings that are too hot don't stall a good climb" {
  var bench = Bench.flat_out()
  excess = each(12.0, 24.0)
  while bench.second() <= 3 * hour {
    is_disturbed = hour <= bench.second() < hour + 25
    expect not bench.stalls_at(
      1_150.0 + 30.0 * bench.hours() + if is_disturbed { excess } else { 0.0 }
    )
  }
}

// Readings that are `degrees` too hot or too cool, for `seconds` from `start`.
data Burst { degrees: Int, seconds: Int, start: Int }
  where -24 <= degrees <= 24 and 1 <= seconds <= 60 and 0 <= start <= 3_600

// In degrees an hour.
type AnyRate = Int where 6 <= it <= 100

test "no disturbance within the margin stalls a good climb" (rate: AnyRate, burst: Burst) {
  set_time_limit(120s)
  var bench = Bench.flat_out()
  while bench.second() < burst.start + min(30 * hour / rate + hour, 3 * hour) {
    is_disturbed = burst.start <= bench.second() < burst.start + burst.seconds
    error = if is_disturbed { F64(burst.degrees) } else { 0.0 }
    expect not bench.stalls_at(1_100.0 + F64(rate) * bench.hours() + error)
  }
}

// ---- Dips ----

// Climbs to 1,250 degrees for an hour, and then loses 5 in 10 minutes.
fn Bench.after_a_fall() -> Bench {
  var bench = Bench.flat_out()
  bench.climb(1_220.0, 1_250.0, rate: 30.0, on: 20)
  bench.climb(1_250.0, 1_245.0, rate: -30.0, on: 20)
  bench
}

test "a reading that climbs back from a dip isn't stalled" {
  var bench = Bench.after_a_fall()
  bench.climb(1_245.0, 1_285.0, rate: 20.0, on: 20)
}

test "a reading that stays down or keeps falling is stalled within 30 minutes of its peak" {
  var bench = Bench.after_a_fall()
  rate = each(0.0, -30.0)
  while not bench.stalls_at(1_245.0 + rate * F64(bench.second() - 70 * minute) / 3_600.0) {
    expect bench.second() <= 90 * minute
  }
}

test "a reading that stops or falls again on its way back is stalled" {
  var bench = Bench.after_a_fall()
  bench.climb(1_245.0, 1_249.0, rate: 20.0, on: 20)
  (rate, minutes) = each((0.0, 25), (-30.0, 10))
  start = bench.second()
  while not bench.stalls_at(1_249.0 + rate * F64(bench.second() - start) / 3_600.0) {
    expect bench.second() <= start + minutes * minute
  }
}

type DipRate = Int where 10 <= it <= 200
type Depth = Int where 1 <= it <= 24
type Minutes = Int where 1 <= it <= 15

// A climb at `before` degrees an hour loses `degrees` in `minutes`, and then goes on at `after`.
data Dip { before: DipRate, degrees: Depth, minutes: Minutes, after: DipRate }

// DETAILS.md says which dips are allowed.
test "no dip is a stall if the reading is well on its way back when the wait runs out" (dip: Dip) {
  set_time_limit(120s)
  var bench = Bench.flat_out()
  (before, after) = (F64(dip.before), F64(dip.after))
  bottom = 1_150.0 - F64(dip.degrees)
  bench.climb(1_150.0 - before, 1_150.0, before, on: 20)

  // The wait may have begun a degree before the dip, and two degrees have to be regained in it.
  minutes = min(F64(dip.minutes), 18.0 - 60.0 / before - 120.0 / after)
  bench.climb(1_150.0, bottom, rate: -60.0 * F64(dip.degrees) / minutes, on: 20)
  bench.climb(bottom, 1_160.0, after, on: 20)
}

// DETAILS.md gives these limits.
test "a dip gets no second wait if it's deeper than the margin, or the kiln was very fast" {
  (rate, bottom, is_stalled) =
    each((220.0, 1_126.0, false), (220.0, 1_120.0, true), (320.0, 1_140.0, true))
  var bench = Bench.flat_out()
  bench.climb(1_150.0 - rate, 1_150.0, rate, on: 15)
  bench.climb(1_150.0, bottom, rate: (bottom - 1_150.0) * 6.0, on: 15)
  for second in 0..hour {
    if bench.stalls_at(bottom + F64(second) / 180.0) { break }
  }

  expect (bench.probe.fault is not none) == is_stalled
}

// Climbs from 1,220 degrees for an hour, loses 10 in 25 minutes, and then climbs again.
fn long_dip(hours: F64) -> F64 {
  bottom_at = 1.0 + 25.0 / 60.0
  if hours < 1.0 { return 1_220.0 + 30.0 * hours }
  if hours < bottom_at {
    1_250.0 - 24.0 * (hours - 1.0)
  } else {
    1_240.0 + 20.0 * (hours - bottom_at)
  }
}

test "a longer wait allows a longer dip" {
  var bench = Bench.flat_out()
  while not bench.stalls_at(long_dip(bench.hours())) { expect bench.second() <= hour + 25 * minute }
  expect bench.second() >= hour + 20 * minute

  var patient = Bench.flat_out(limits: Limits { ..default_limits(), stall_minutes: 40 })
  while patient.second() <= 3 * hour { expect not patient.stalls_at(long_dip(patient.hours())) }
}
