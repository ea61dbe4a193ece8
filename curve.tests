import ./curves { Rippled, invented, line, measured, piece, whole }

fn error_at(curve: Curve, pieces: [Piece], tip: F64, terminals: Int) -> F64 {
  reading = curve.temperature(measured(pieces, tip, F64(terminals) / 10.0), terminals)
  (F64(reading) / 10.0 - tip).abs()
}

test "the cold junction is added as a voltage" {
  // The curve bends, so adding 25 degrees to the temperature would give the wrong answer.
  curve = Curve.new([piece(0, 20_000, [0, 40_000_000, 40_000_000])])
  expect curve.temperature(0, 250) == 250
  expect curve.temperature(30_000_000 - 506_250, 250) == 10_000
}

test "the whole curve is read to the nearest tenth, and its seams to within a degree" {
  pieces = invented()
  curve = Curve.new(pieces)
  terminals = each(-200, 0, 250, 700)
  for hundredths in -5_000..=140_000 by 29 {
    tip = F64(hundredths) / 100.0
    is_near_seam = tip.abs() < 1.0 or (tip - 600.0).abs() < 1.0
    expect error_at(curve, pieces, tip, terminals) <= if is_near_seam { 1.0 } else { 0.051 }
  }
}

test "the widest steps that are accepted are read to within a degree" {
  pieces = [line(0, 1_000), line(1_000, 2_000, each(-31_955, 0, 36_000))]
  curve = Curve.new(pieces)
  for hundredths in 9_800..=10_200 {
    expect error_at(curve, pieces, F64(hundredths) / 100.0, 200) < 1.0
  }
}

test "a voltage in the gap between two pieces is read as their seam" {
  curve = Curve.new([line(0, 1_000), line(1_000, 2_000, 30_000)])
  expect curve.temperature(4_020_000, 0) == 1_000
}

test "a curve that can't be read to within a degree is refused" {
  expect Curve.new([piece(0, 1_000, [5])]) fails :not_rising(8)
  expect Curve.new([piece(0, 1_000, [0, -80_000_000])]) fails :not_rising(8)
  expect Curve.new([piece(0, 14_000, [0, 80_000_000, -80_000_000])]) fails :not_rising(_)
  expect Curve.new([line(0, 1_000), line(1_000, 2_000, -31_956)]) fails :not_rising(1_000)
  expect Curve.new([line(0, 1_000), line(1_000, 2_000, 36_001)]) fails :steps_up(1_000)
}

test "a small step down onto a much flatter piece is refused" {
  // The first piece's voltage at 99.99 degrees is the second's at 101.3.
  pieces = [line(0, 1_000), piece(1_000, 2_000, [3_493_000, 10_000_000])]
  expect measured(pieces, 99.99, 0.0) == measured(pieces, 101.32, 0.0)
  expect Curve.new(pieces) fails :not_rising(1_008)
}

test "a step up is refused at any seam" {
  seam = each(1..16)
  pieces = List.filled_by(16, i => line(i * 100, i * 100 + 100, if i < seam { 0 } else { 36_001 }))
  expect Curve.new(pieces) fails :steps_up(at) and at == seam * 100
}

test "the curve's ends are read, and nothing beyond them" {
  curve = Curve.new([line(-20_000, 20_000)])
  expect curve.temperature(80_000_000, 0) == 20_000
  expect curve.temperature(-80_000_000, 0) == -20_000
  expect curve.temperature(each(80_000_050, Int.max_value()), 0) fails :above_curve
  expect curve.temperature(each(-80_000_050, Int.min_value()), 0) fails :below_curve
  expect curve.temperature(0, each(Int.min_value(), -20_001, 20_001)) fails :bad_terminals
}

// Tries tips between the tenths, `step` hundredths of a degree apart.
fn expect_nearest_tenth(rippled: Rippled, terminals: Int, step: Int) {
  curve = Curve.new(rippled.pieces())
  cold_junction = rippled.voltage(F64(terminals) / 10.0)
  for index in 0..190_000 / step {
    tip = F64(index * step - 49_999) / 100.0
    reading = curve.temperature(whole(rippled.voltage(tip) - cold_junction), terminals)
    expect (F64(reading) / 10.0 - tip).abs() <= 0.06
  }
}

test "a curve of degree 10 whose terms nearly cancel is read to the nearest tenth" {
  rippled = Rippled { slope: each(5_000, 60_000), percent: each(-80, 80) }
  expect rippled.pieces()[0].coefficients[10].abs() > 1_000_000_000_000_000
  expect_nearest_tenth(rippled, 250, step: 13)
}

type Terminals = Int where -500 <= it <= 1_000

test "any rippled curve is read to the nearest tenth, with its terminals anywhere" (
  rippled: Rippled,
  terminals: Terminals,
) {
  expect_nearest_tenth(rippled, terminals, step: 997)
}

test "a first piece may be narrower than a degree, even at the end of the range" {
  curve = Curve.new([line(-20_000, -19_995), line(-19_995, 100)])
  expect curve.temperature(-79_980_000, 0) == -19_995
}

// Two straight pieces, with slopes in microvolts a degree, and a step in microvolts at 100 degrees.
data Kink { below: Int, above: Int, step: Int }
  where 1 <= below <= 80 and 1 <= above <= 80 and -60 <= step <= 60

test "any seam is either refused or read to within a degree, between the tenths too" (kink: Kink) {
  offset = (kink.below - kink.above) * 100_000 + kink.step * 1_000
  pieces = [
    piece(0, 1_000, [0, kink.below * 2_000_000]),
    piece(1_000, 2_000, [offset, kink.above * 2_000_000]),
  ]

  curve = Curve.new(pieces) catch _ {
    // Only a step of over half a degree may be refused.
    expect 2 * kink.step.abs() > min(kink.below, kink.above)
    return
  }

  for hundredths in 9_800..=10_200 {
    expect error_at(curve, pieces, F64(hundredths) / 100.0, 200) < 1.0
  }
}
