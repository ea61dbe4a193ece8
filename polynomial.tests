fn with_term(power: Int, coefficient: Coefficient) -> Polynomial {
  var coefficients: [Coefficient; term_count] = [0; term_count]
  coefficients[power] = coefficient
  Polynomial { coefficients }
}

test "the variable is the temperature over 2,000 degrees" {
  expect with_term(0, 7).evaluate(12_345) == 7
  expect with_term(1, 80_000_000).evaluate(10_000) == 40_000_000
  expect with_term(3, 8_000).evaluate(-10_000) == -1_000
  expect with_term(10, 1_024_000).evaluate(10_000) == 1_000
}

test "the largest coefficients don't overflow" {
  sign = each(-1, 1)
  polynomial = Polynomial { coefficients: [sign * max_coefficient; term_count] }
  expect polynomial.evaluate(full_scale) == sign * 11 * max_coefficient
  expect polynomial.evaluate(-full_scale) == sign * max_coefficient
}

test "a polynomial agrees with a sum of powers" (
  coefficients: [i32; term_count],
  temperature: Tenths,
) {
  var polynomial = with_term(0, 0), exact = 0.0
  for power, coefficient in coefficients {
    polynomial.coefficients[power] = coefficient
    exact += F64(coefficient) * (F64(temperature) / 20_000.0).powi(power)
  }

  expect (F64(polynomial.evaluate(temperature)) - exact).abs() <= 11.0
}
