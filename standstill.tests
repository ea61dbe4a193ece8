// Voltages that stand still while the terminals drift, and good ones that only seem to.
import math { tau }
import random
import ./bench { Bench, hour, minute, straight }
import ./curves { invented, measured, piece }
import ./limits { Limits, default_limits }
import ./piecewise { Piece }

// A `bent` curve is twice as steep at peak heat as it is in the room, as a platinum probe's is.
type Shape = straight | invented | bent

fn Shape.pieces(self) -> List<Piece> {
  match self {
    :straight => straight()
    :invented => invented()
    :bent => [piece(-500, 14_000, [0, 12_000_000, 10_000_000])]
  }
}

// ---- Voltages that are stalled ----

test "a dead voltage is stalled in 20 to 25 minutes, though the terminals warm" {
  (nanovolts, room, elements_on) = each((40_000_000, 25.0, true), (0, 20.0, false))
  rate = each(0.0, 4.0, 10.0)
  var bench = Bench { ..Bench.flat_out(), terminals: room, elements_on }
  while not bench.stalls_on(nanovolts) {
    expect bench.second() <= 25 * minute
    bench.terminals = room + rate * bench.hours()
  }

  expect bench.second() >= 20 * minute
}

type Warming = Int where -15 <= it <= 60
type Few = Int where 0 <= it <= 5
type Period = Int where 1 <= it <= 120

// Terminals that gain `rate` degrees an hour, and swing `swing` either way every `minutes`.
data Drift { rate: Warming, swing: Few, minutes: Period }

fn Drift.terminals(self, hours: F64) -> F64 {
  25.0 + F64(@rate) * hours + F64(@swing) * (tau * hours * 60.0 / F64(@minutes)).sin()
}

type Heat = Int where 20 <= it <= 1_100
type BriskRate = Int where 100 <= it <= 400
type Run = Int where 0 <= it <= 1_800
type Noise = Int where 0 <= it <= 10

// A kiln that climbs from `from` at `rate` degrees an hour for `seconds`. The voltage then drops by
// `drop` degrees' worth and stays there, apart from noise of up to `noise` tenths.
data Freeze { from: Heat, rate: BriskRate, seconds: Run, drop: Few, noise: Noise }

test "however the terminals drift, a voltage that stands still is stalled" (
  freeze: Freeze,
  drift: Drift,
  shape: Shape,
  seed: u64,
) {
  // Any cooler reading would be too cool for full power.
  var bench = Bench { ..Bench.flat_out(shape.pieces()), elements_on: freeze.from >= 1_000 }
  var rng = random.new(seed)

  // It's nearly always under 30, but an average that's still settling can start the wait again.
  minutes = if freeze.noise == 0 { 40 } else { 50 }
  loop {
    hours = F64(min(bench.second(), freeze.seconds)) / 3_600.0
    drop = if bench.second() < freeze.seconds { 0 } else { freeze.drop }
    noise = F64(rng.between(-freeze.noise, freeze.noise)) / 10.0
    tip = F64(freeze.from - drop) + F64(freeze.rate) * hours + noise
    bench.terminals = drift.terminals(bench.hours())
    if bench.stalls_on(measured(bench.pieces, tip, drift.terminals(hours))) { return }
    expect bench.second() < freeze.seconds + minutes * minute
  }
}

test "neither bursts of interference nor rests for spikes hide a voltage that stands still" {
  (degrees, seconds, spacing) = each((12, 25, 10 * minute), (-12, 25, 10 * minute), (200, 1, 70))
  var bench = Bench { ..Bench.flat_out(), wants_full_heat: false }
  loop {
    is_burst = bench.second() % spacing >= spacing - seconds
    bench.terminals = 25.0 + 10.0 * bench.hours()
    if bench.stalls_on(44_000_000 + if is_burst { degrees * 40_000 } else { 0 }) { return }
    bench.elements_on = not (is_burst and degrees == 200)
    expect bench.second() <= 25 * minute
  }
}

test "a pause starts a still voltage's wait again" {
  (spacing, stalled_at) = each((900, none), (1_800, some(1_290)))
  var bench = Bench.flat_out()
  while bench.second() <= 6 * hour and not bench.stalls_on(44_000_000) {
    is_heating = bench.second() % spacing != 0
    (bench.elements_on, bench.wants_full_heat) = (is_heating, is_heating)
    bench.warm_terminals(rate: 4)
  }

  expect bench.second_of_stall() == stalled_at
}

// ---- Good climbs on a board that warms or cools ----

test "a climb of 10 degrees an hour isn't stalled by terminals that warm, cool or jump" {
  (rate, jump) = each((4.0, 0.0), (-4.0, 0.0), (0.0, 15.0))
  var bench = Bench.flat_out()
  while bench.second() <= 3 * hour {
    jumped = jump * F64((bench.second() - hour).clamp(0, 10 * minute)) / 600.0
    bench.terminals = 25.0 + rate * bench.hours() + jumped
    expect not bench.stalls_at(1_150.0 + 10.0 * bench.hours())
  }
}

// DETAILS.md has this limit.
test "a warm board only stalls a climb that's within 2 degrees an hour of its own" {
  rate = each(4.0, 10.0, 30.0)
  (gap, is_stalled) = each((-20.0, false), (-2.0, false), (-1.0, true), (1.0, true), (2.0, false))
  var bench = Bench.flat_out()
  while bench.second() < 2 * hour and not bench.stalls_at(1_150.0 + rate * bench.hours()) {
    bench.terminals = 20.0 + (rate - gap) * bench.hours()
  }

  expect (bench.second() < 2 * hour) == is_stalled
}

test "a longer wait lets the kiln's rate be nearer its terminals'" {
  (stall_minutes, stalled_at) = each((20, some(1_290)), (60, none))
  var bench = Bench.flat_out(limits: Limits { ..default_limits(), stall_minutes })
  while bench.second() <= 3 * hour and not bench.stalls_at(1_150.0 + 10.0 * bench.hours()) {
    bench.warm_terminals(rate: 9)
  }

  expect bench.second_of_stall() == stalled_at
}

// In degrees an hour.
type Rate = Int where 10 <= it <= 60

// The board gains or loses `degrees` in the 10 minutes from `start`, and does so again each hour.
data Steps { degrees: Int, start: Int } where -15 <= degrees <= 15 and 0 <= start <= 3_000

test "no steps in the terminals' temperature stall a good climb" (
  rate: Rate,
  steps: Steps,
  shape: Shape,
) {
  var bench = Bench.flat_out(shape.pieces())
  while bench.second() < 3 * hour {
    part = F64((bench.second() % hour - steps.start).clamp(0, 10 * minute)) / 600.0
    bench.terminals = 25.0 + F64(steps.degrees) * (F64(bench.second() / hour) + part)
    expect not bench.stalls_at(1_150.0 + F64(rate) * bench.hours())
  }
}
