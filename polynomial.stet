// Evaluates one polynomial of a probe's curve in fixed-point arithmetic.
must not panic

// The standard curves for kiln probes go up to the tenth power.
export const term_count = 11

// The polynomial's variable is the temperature over 2,000 degrees, which is this many tenths. It
// never exceeds 1, so a rounding error can't grow from one term to the next.
export const full_scale = 20_000

// The sum of all the terms has to fit in 64 bits.
export const max_coefficient = 100_000_000_000_000_000

// How many nanovolts `evaluate` can be from the exact value.
pub const rounding = term_count

pub type Tenths = Int where -full_scale <= it <= full_scale
pub type Coefficient = Int where -max_coefficient <= it <= max_coefficient
pub type Nanovolts = Int where -term_count * max_coefficient <= it <= term_count * max_coefficient

// The coefficients are in nanovolts, and begin with the constant.
pub data Polynomial { coefficients: [Coefficient; term_count] }

pub fn Polynomial.evaluate(self, temperature: Tenths) -> Nanovolts {
  claim is_within_rounding(result, @exact(temperature))

  var sum = 0
  for done in 0..term_count {
    invariant -done * max_coefficient <= sum <= done * max_coefficient
    invariant is_within(sum, @highest_terms(temperature, done), done, scale(done))

    coefficient = @coefficients[term_count - 1 - done]
    product = times_fraction(sum, temperature)
    proof one_more_term(sum, @highest_terms(temperature, done), done, temperature, product)
    sum = coefficient + product
  }

  sum
}

// Returns value * temperature / full_scale, though that product may not fit in 64 bits.
fn times_fraction(value: Nanovolts, temperature: Tenths) -> Int {
  claim -full_scale <= result * full_scale - value * temperature <= full_scale
  claim result.abs() <= value.abs()

  value / full_scale * temperature + value % full_scale * temperature / full_scale
}

// The polynomial's value with no rounding at all. It's a whole number because it's counted in
// tiny units, of which `exact_nanovolt()` make a nanovolt.
pub spec fn Polynomial.exact(self, temperature: Int) -> Int {
  @highest_terms(temperature, term_count)
}

// That's the sum of powers that the firmware means, and not just what Horner's rule makes of it.
pub proof fn exact_is_a_sum_of_powers(polynomial: Polynomial, temperature: Int) {
  claim exact_nanovolt() == 20_000.power(11)
  claim polynomial.exact(temperature) == polynomial.terms_from(temperature, 0)
}

spec fn Polynomial.terms_from(self, temperature: Int, lowest: Int) -> Int {
  decreases term_count - lowest

  if not 0 <= lowest < term_count { return 0 }
  @coefficients[lowest] * temperature.power(lowest) * 20_000.power(11 - lowest)
    + @terms_from(temperature, lowest + 1)
}

pub spec fn exact_nanovolt() -> Int {
  claim result > 0

  scale(term_count)
}

pub spec fn is_within_rounding(nanovolts: Int, exact: Int) -> Bool {
  is_within(nanovolts, exact, rounding, exact_nanovolt())
}

// Horner's rule on the highest `count` terms, multiplied by scale(count) to clear the fractions.
spec fn Polynomial.highest_terms(self, temperature: Int, count: Int) -> Int {
  if count <= 0 or count > term_count { return 0 }
  @coefficients[term_count - count] * scale(count)
    + @highest_terms(temperature, count - 1) * temperature
}

spec fn scale(count: Int) -> Int {
  claim result > 0

  if count <= 0 { 1 } else { full_scale * scale(count - 1) }
}

spec fn is_within(value: Int, exact: Int, error: Int, unit: Int) -> Bool {
  (value - error) * unit <= exact <= (value + error) * unit
}

// Each term adds at most a nanovolt to the error.
proof fn one_more_term(sum: Int, exact: Int, done: Int, temperature: Tenths, product: Int) {
  require done >= 0, is_within(sum, exact, done, scale(done))
  require -full_scale <= product * full_scale - sum * temperature <= full_scale
  claim is_within(product, exact * temperature, done + 1, scale(done + 1))

  unit = scale(done)
  error = exact - sum * unit
  product_is_bounded(error, done * unit, temperature)
}

proof fn product_is_bounded(value: Int, bound: Int, temperature: Tenths) {
  require -bound <= value <= bound
  claim -bound * full_scale <= value * temperature <= bound * full_scale
}
