// Readings and voltages that climb, dip or stand still, and which of them are `stalled`.
// Temperatures here are in degrees, and there's a sample a second.
import math { tau }
import random
import ./bench { Bench, hour, minute, straight }
import ./curves { invented, measured, piece, whole }
import ./limits { Limits, default_limits }
import ./piecewise { Piece }

test "a dead voltage is stalled in 20 to 25 minutes, though the terminals warm" {
  (nanovolts, room, elements_on) = each((40_000_000, 25.0, true), (0, 20.0, false))
  rate = each(0.0, 4.0, 10.0)
  var bench = Bench { ..Bench.flat_out(), terminals: room, elements_on }
  while not bench.stalls_on(nanovolts) {
    expect bench.second() <= 25 * minute
    bench.terminals = room + rate * bench.hours()
  }

  expect bench.second() >= 20 * minute
}

// A `bent` curve is twice as steep at peak heat as it is in the room, as a platinum probe's is.
type Shape = straight | invented | bent

fn Shape.pieces(self) -> List<Piece> {
  match self {
    :straight => straight()
    :invented => invented()
    :bent => [piece(-500, 14_000, [0, 12_000_000, 10_000_000])]
  }
}

type Warming = Int where -15 <= it <= 60
type Few = Int where 0 <= it <= 5
type Period = Int where 1 <= it <= 120

// Terminals that gain `rate` degrees an hour, and swing `swing` either way every `minutes`.
data Drift { rate: Warming, swing: Few, minutes: Period }

fn Drift.terminals(self, hours: F64) -> F64 {
  25.0 + F64(@rate) * hours + F64(@swing) * (tau * hours * 60.0 / F64(@minutes)).sin()
}

type Heat = Int where 20 <= it <= 1_100
type BriskRate = Int where 100 <= it <= 400
type Run = Int where 0 <= it <= 1_800
type Noise = Int where 0 <= it <= 10

// A kiln that climbs from `from` at `rate` degrees an hour for `seconds`. The voltage then drops by
// `drop` degrees' worth and stays there, apart from noise of up to `noise` tenths.
data Freeze { from: Heat, rate: BriskRate, seconds: Run, drop: Few, noise: Noise }

test "however the terminals drift, a voltage that stands still is stalled" (
  freeze: Freeze,
  drift: Drift,
  shape: Shape,
  seed: u64,
) {
  // Any cooler reading would be too cool for full power.
  var bench = Bench { ..Bench.flat_out(shape.pieces()), elements_on: freeze.from >= 1_000 }
  var rng = random.new(seed)

  // It's nearly always under 30, but an average that's still settling can start the wait again.
  minutes = if freeze.noise == 0 { 40 } else { 50 }
  loop {
    hours = F64(min(bench.second(), freeze.seconds)) / 3_600.0
    drop = if bench.second() < freeze.seconds { 0 } else { freeze.drop }
    noise = F64(rng.between(-freeze.noise, freeze.noise)) / 10.0
    tip = F64(freeze.from - drop) + F64(freeze.rate) * hours + noise
    bench.terminals = drift.terminals(bench.hours())
    if bench.stalls_on(measured(bench.pieces, tip, drift.terminals(hours))) { return }
    expect bench.second() < freeze.seconds + minutes * minute
  }
}

test "neither bursts of interference nor rests for spikes hide a voltage that stands still" {
  (degrees, seconds, spacing) = each((12, 25, 10 * minute), (-12, 25, 10 * minute), (200, 1, 70))
  var bench = Bench { ..Bench.flat_out(), wants_full_heat: false }
  loop {
    is_burst = bench.second() % spacing >= spacing - seconds
    bench.terminals = 25.0 + 10.0 * bench.hours()
    if bench.stalls_on(44_000_000 + if is_burst { degrees * 40_000 } else { 0 }) { return }
    bench.elements_on = not (is_burst and degrees == 200)
    expect bench.second() <= 25 * minute
  }
}

test "a climb of 10 degrees an hour isn't stalled by terminals that warm, cool or jump" {
  (rate, jump) = each((4.0, 0.0), (-4.0, 0.0), (0.0, 15.0))
  var bench = Bench.flat_out()
  while bench.second() <= 3 * hour {
    jumped = jump * F64((bench.second() - hour).clamp(0, 10 * minute)) / 600.0
    bench.terminals = 25.0 + rate * bench.hours() + jumped
    expect not bench.stalls_at(1_150.0 + 10.0 * bench.hours())
  }
}

// README.md has this limit.
test "a warm board only stalls a climb that's within 2 degrees an hour of its own" {
  rate = each(4.0, 10.0, 30.0)
  (gap, is_stalled) = each((-20.0, false), (-2.0, false), (-1.0, true), (1.0, true), (2.0, false))
  var bench = Bench.flat_out()
  while bench.second() < 2 * hour and not bench.stalls_at(1_150.0 + rate * bench.hours()) {
    bench.terminals = 20.0 + (rate - gap) * bench.hours()
  }

  expect (bench.second() < 2 * hour) == is_stalled
}

test "a longer wait lets the kiln's rate be nearer its terminals'" {
  (stall_minutes, stalled_at) = each((20, some(1_290)), (60, none))
  var bench = Bench.flat_out(limits: Limits { ..default_limits(), stall_minutes })
  while bench.second() <= 3 * hour and not bench.stalls_at(1_150.0 + 10.0 * bench.hours()) {
    bench.warm_terminals(rate: 9)
  }

  expect bench.second_of_stall() == stalled_at
}

test "a pause starts a still voltage's wait again" {
  (spacing, stalled_at) = each((900, none), (1_800, some(1_290)))
  var bench = Bench.flat_out()
  while bench.second() <= 6 * hour and not bench.stalls_on(44_000_000) {
    is_heating = bench.second() % spacing != 0
    (bench.elements_on, bench.wants_full_heat) = (is_heating, is_heating)
    bench.warm_terminals(rate: 4)
  }

  expect bench.second_of_stall() == stalled_at
}

// In degrees an hour.
type Rate = Int where 10 <= it <= 60

// The board gains or loses `degrees` in the 10 minutes from `start`, and does so again each hour.
data Steps { degrees: Int, start: Int } where -15 <= degrees <= 15 and 0 <= start <= 3_000

test "no steps in the terminals' temperature stall a good climb" (
  rate: Rate,
  steps: Steps,
  shape: Shape,
) {
  var bench = Bench.flat_out(shape.pieces())
  while bench.second() < 3 * hour {
    part = F64((bench.second() % hour - steps.start).clamp(0, 10 * minute)) / 600.0
    bench.terminals = 25.0 + F64(steps.degrees) * (F64(bench.second() / hour) + part)
    expect not bench.stalls_at(1_150.0 + F64(rate) * bench.hours())
  }
}

// Climbs at `rate` degrees an hour, with the elements on in `on` samples of every 20.
fn Bench.climb(edit self, from: F64, to: F64, rate: F64, on: Int) {
  for second in 0..whole((to - from) / rate * 3_600.0) {
    @elements_on = @second() % 20 < on
    expect not @stalls_at(from + rate * F64(second) / 3_600.0)
  }
}

// How long a reading that's stuck from now on takes to be reported, with all the heat on.
fn Bench.seconds_to_stall(edit self, degrees: F64) -> Int {
  (@elements_on, @wants_full_heat) = (true, true)
  start = @second()
  while not @stalls_at(degrees) { expect @second() < start + 5 * hour }
  @second() - start
}

test "a slow start leaves no long wait after a ramp that the kiln keeps up with" {
  var bench = Bench.flat_out()
  bench.climb(70.0, 100.0, rate: 5.0, on: 1)
  bench.wants_full_heat = false
  bench.climb(100.0, 900.0, rate: 100.0, on: 15)
  expect bench.seconds_to_stall(900.0) <= 25 * minute
}

type Degrees = Int where 23 <= it <= 60
type QuickRate = Int where 200 <= it <= 2_000
type Cycle = Int where 6 <= it <= 600

// A climb of `degrees` at `rate` degrees an hour. The firmware rests for the last 5 seconds of
// every `cycle`, and either says that it wants full heat or doesn't.
data Ramp { degrees: Degrees, rate: QuickRate, cycle: Cycle, wants_full_heat: Bool }

test "however they're gained, quick degrees leave a stuck reading no long wait" (ramp: Ramp) {
  set_time_limit(120s)
  var bench = Bench.flat_out()
  bench.climb(1_100.0, 1_120.0, rate: 5.0, on: 20)
  bench.wants_full_heat = ramp.wants_full_heat
  for second in 0..ramp.degrees * 3_600 / ramp.rate {
    bench.elements_on = second % ramp.cycle < ramp.cycle - 5
    expect not bench.stalls_at(1_120.0 + F64(ramp.rate * second) / 3_600.0)
  }

  // The average takes up to 10 minutes to catch up.
  expect bench.seconds_to_stall(1_120.0 + F64(ramp.degrees)) <= 32 * minute
}

// Climbs to 1,250 degrees for an hour, and then loses 5 in 10 minutes.
fn Bench.after_a_fall() -> Bench {
  var bench = Bench.flat_out()
  bench.climb(1_220.0, 1_250.0, rate: 30.0, on: 20)
  bench.climb(1_250.0, 1_245.0, rate: -30.0, on: 20)
  bench
}

test "a reading that climbs back from a dip isn't stalled" {
  var bench = Bench.after_a_fall()
  bench.climb(1_245.0, 1_285.0, rate: 20.0, on: 20)
}

test "a reading that stays down or keeps falling is stalled within 30 minutes of its peak" {
  var bench = Bench.after_a_fall()
  rate = each(0.0, -30.0)
  while not bench.stalls_at(1_245.0 + rate * F64(bench.second() - 70 * minute) / 3_600.0) {
    expect bench.second() <= 90 * minute
  }
}

// Climbs from 1,220 degrees for an hour, loses 10 in 25 minutes, and then climbs again.
fn long_dip(hours: F64) -> F64 {
  bottom_at = 1.0 + 25.0 / 60.0
  if hours < 1.0 { return 1_220.0 + 30.0 * hours }
  if hours < bottom_at {
    1_250.0 - 24.0 * (hours - 1.0)
  } else {
    1_240.0 + 20.0 * (hours - bottom_at)
  }
}

test "a longer wait allows a longer dip" {
  var bench = Bench.flat_out()
  while not bench.stalls_at(long_dip(bench.hours())) { expect bench.second() <= hour + 25 * minute }
  expect bench.second() >= hour + 20 * minute

  var patient = Bench.flat_out(limits: Limits { ..default_limits(), stall_minutes: 40 })
  while patient.second() <= 3 * hour { expect not patient.stalls_at(long_dip(patient.hours())) }
}

type DipRate = Int where 10 <= it <= 200
type Depth = Int where 1 <= it <= 24
type Minutes = Int where 1 <= it <= 15

// A climb at `before` degrees an hour loses `degrees` in `minutes`, and then goes on at `after`.
data Dip { before: DipRate, degrees: Depth, minutes: Minutes, after: DipRate }

// README.md says which dips are allowed.
test "no dip is a stall if the reading is well on its way back when the wait runs out" (dip: Dip) {
  set_time_limit(120s)
  var bench = Bench.flat_out()
  (before, after) = (F64(dip.before), F64(dip.after))
  bottom = 1_150.0 - F64(dip.degrees)
  bench.climb(1_150.0 - before, 1_150.0, before, on: 20)

  // The wait may have begun a degree before the dip, and two degrees have to be regained in it.
  minutes = min(F64(dip.minutes), 18.0 - 60.0 / before - 120.0 / after)
  bench.climb(1_150.0, bottom, rate: -60.0 * F64(dip.degrees) / minutes, on: 20)
  bench.climb(bottom, 1_160.0, after, on: 20)
}

test "25 seconds of readings that are too hot don't stall a good climb" {
  var bench = Bench.flat_out()
  excess = each(12.0, 24.0)
  while bench.second() <= 3 * hour {
    is_disturbed = hour <= bench.second() < hour + 25
    expect not bench.stalls_at(
      1_150.0 + 30.0 * bench.hours() + if is_disturbed { excess } else { 0.0 }
    )
  }
}

test "25 seconds of hot readings in every 10 minutes don't hide a stuck reading" {
  var bench = Bench.flat_out()
  while not bench.stalls_at(if bench.second() % 600 >= 575 { 1_112.0 } else { 1_100.0 }) {
    expect bench.second() <= hour
  }
}

test "a swing of 3 degrees either way doesn't hide a stuck reading" {
  var bench = Bench.flat_out()
  phase = each(0..10) * minute
  while not bench.stalls_at(1_100.0 + 3.0 * (tau * F64(bench.second() + phase) / 600.0).sin()) {
    expect bench.second() <= hour
  }
}

// Readings that are `degrees` too hot or too cool, for `seconds` from `start`.
data Burst { degrees: Int, seconds: Int, start: Int }
  where -24 <= degrees <= 24 and 1 <= seconds <= 60 and 0 <= start <= 3_600

// In degrees an hour.
type AnyRate = Int where 6 <= it <= 100

test "no disturbance within the margin stalls a good climb" (rate: AnyRate, burst: Burst) {
  set_time_limit(120s)
  var bench = Bench.flat_out()
  while bench.second() < burst.start + min(30 * hour / rate + hour, 3 * hour) {
    is_disturbed = burst.start <= bench.second() < burst.start + burst.seconds
    error = if is_disturbed { F64(burst.degrees) } else { 0.0 }
    expect not bench.stalls_at(1_100.0 + F64(rate) * bench.hours() + error)
  }
}

test "a reading that stops or falls again on its way back is stalled" {
  var bench = Bench.after_a_fall()
  bench.climb(1_245.0, 1_249.0, rate: 20.0, on: 20)
  (rate, minutes) = each((0.0, 25), (-30.0, 10))
  start = bench.second()
  while not bench.stalls_at(1_249.0 + rate * F64(bench.second() - start) / 3_600.0) {
    expect bench.second() <= start + minutes * minute
  }
}

// README.md gives these limits.
test "a dip gets no second wait if it's deeper than the margin, or the kiln was very fast" {
  (rate, bottom, is_stalled) =
    each((220.0, 1_126.0, false), (220.0, 1_120.0, true), (320.0, 1_140.0, true))
  var bench = Bench.flat_out()
  bench.climb(1_150.0 - rate, 1_150.0, rate, on: 15)
  bench.climb(1_150.0, bottom, rate: (bottom - 1_150.0) * 6.0, on: 15)
  for second in 0..hour {
    if bench.stalls_at(bottom + F64(second) / 180.0) { break }
  }

  expect (bench.probe.fault is not none) == is_stalled
}

// A swing of `tenths` either way, every `seconds`.
data Swing { tenths: Int, seconds: Int, phase: Int }
  where 0 <= tenths <= 100 and 20 <= seconds <= 1_200 and 0 <= phase <= 1_200

test "no swing up and down passes for a climb back" (swing: Swing) {
  var bench = Bench.flat_out()
  loop {
    angle = tau * F64(bench.second() + swing.phase) / F64(swing.seconds)
    if bench.stalls_at(1_100.0 + F64(swing.tenths) / 10.0 * angle.sin()) { return }
    expect bench.second() <= hour
  }
}
