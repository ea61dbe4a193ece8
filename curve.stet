// Turns a voltage into a temperature, by inverting the probe's curve.
must not panic

import ./piecewise { BadCurve, Piece, Piecewise }
import ./polynomial { Nanovolts, Tenths, exact_nanovolt, is_within_rounding, rounding }

// Fitted pieces never meet exactly, so the curve needn't rise at every step. It only has to rise
// between any two temperatures that are this many tenths apart, or more.
const rising_span = 8

// How far the sum of two computed voltages can be from the exact sum, in nanovolts.
const slack = 2 * rounding

// A probe's curve, which has been checked and can be inverted.
pub type Curve { pieces: Piecewise }
  claim rises_up_to(@pieces, @pieces.hottest)

// Why a voltage has no temperature.
pub type OffCurve = above_curve | below_curve | bad_terminals

// Checks a curve's pieces, which run from coldest to hottest, and copies them. It tries the curve
// at every tenth of a degree, so call it once, at startup.
export fn Curve.new(pieces: [Piece]) -> Curve fails BadCurve {
  claim if succeeds { result.pieces.has_pieces(pieces) }

  // A good curve is accepted.
  claim if Piecewise.new(pieces) returns exact {
    if rises_clearly(exact)
        and every index in 1..pieces.size { is_smooth_at(exact, pieces[index].from) } {
      succeeds
    }
  }

  checked = Piecewise.new(pieces)
  check_rises(checked)
  for piece in pieces[1..] {
    if Tenths.of(piece.from) is some(seam) and steps_up(checked, seam) { fail :steps_up(seam) }
  }

  Curve { pieces: checked }
}

fn check_rises(pieces: Piecewise) fails BadCurve {
  claim if succeeds { rises_up_to(pieces, pieces.hottest) }
  claim if rises_clearly(pieces) { succeeds }

  var highest = pieces.low_and_high(pieces.coldest).1
  spec var highest_at = pieces.coldest
  for warmer in pieces.coldest + rising_span..pieces.hottest + 1 {
    invariant rises_up_to(pieces, warmer - 1)
    invariant pieces.coldest <= highest_at <= warmer - rising_span
    invariant (highest - rounding) * exact_nanovolt() <= pieces.exact_high(highest_at)
    invariant every cooler in pieces.coldest..warmer - rising_span {
      pieces.exact_high(cooler) <= (highest + rounding) * exact_nanovolt()
    }

    (_, cooler_high) = pieces.low_and_high(warmer - rising_span)
    (warmer_low, _) = pieces.low_and_high(warmer)
    spec highest_at = if cooler_high > highest { warmer - rising_span } else { highest_at }
    highest = max(highest, cooler_high)
    if warmer_low <= highest + 2 * slack { fail :not_rising(warmer) }
    prove (highest + rounding + slack) * exact_nanovolt() < pieces.exact_low(warmer)
  }
}

spec fn rises_up_to(pieces: Piecewise, limit: Int) -> Bool {
  every warmer in pieces.coldest..limit + 1 {
    every cooler in pieces.coldest..warmer - rising_span + 1 {
      pieces.exact_high(cooler) + slack * exact_nanovolt() < pieces.exact_low(warmer)
    }
  }
}

// Whether the exact curve gains over 66 nanovolts between any two temperatures that are 0.8 degrees
// or more apart, whichever piece is taken at a seam. A platinum probe gains some 4,000.
spec fn rises_clearly(pieces: Piecewise) -> Bool {
  every warmer in pieces.coldest..pieces.hottest + 1 {
    every cooler in pieces.coldest..warmer - 7 {
      pieces.exact_high(cooler) + 66 * exact_nanovolt() < pieces.exact_low(warmer)
    }
  }
}

// Whether the exact curve gains at least 44 nanovolts less in the tenth that ends at the seam than
// it did in the degree before.
spec fn is_smooth_at(pieces: Piecewise, seam: Int) -> Bool {
  just_before = pieces.exact(seam - 1)
  pieces.exact(seam) - just_before + 44 * exact_nanovolt() <= just_before - pieces.exact(seam - 11)
}

fn steps_up(pieces: Piecewise, seam: Tenths) -> Bool {
  claim if is_smooth_at(pieces, seam) { not result }

  // A first piece may be narrower than a degree, and its polynomial then goes on below it.
  degree_before = Tenths.of(seam - 11) else return false
  just_before = pieces.voltage(seam - 1)
  pieces.voltage(seam) - just_before > just_before - pieces.voltage(degree_before)
}

// Returns the temperature at the probe's tip, in tenths of a degree Celsius. `terminals` is the
// temperature of the cold junction, in the same unit.
export fn Curve.temperature(self, nanovolts: Int, terminals: Int) -> Tenths fails OffCurve {
  claim if succeeds { @is_within_a_degree(result, nanovolts, terminals) }
  claim if @is_on_curve(nanovolts, terminals, 0) { succeeds }
  claim if succeeds { @is_on_curve(nanovolts, terminals, 2 * slack) }

  if not @pieces.coldest <= terminals <= @pieces.hottest { fail :bad_terminals }

  // A thermocouple gives the curve's voltage at its tip, less that at the terminals.
  cold_junction = @pieces.voltage(terminals)
  if nanovolts < @pieces.voltage(@pieces.coldest) - cold_junction - slack { fail :below_curve }
  if nanovolts > @pieces.voltage(@pieces.hottest) - cold_junction + slack { fail :above_curve }
  @invert(nanovolts + cold_junction)
}

// Bisection treats the curve as a whole, so it never has to guess which piece a voltage is in.
fn Curve.invert(self, voltage: Int) -> Tenths {
  require -2_000_000_000_000_000_000 <= voltage <= 2_000_000_000_000_000_000
  claim @pieces.coldest <= result <= @pieces.hottest
  claim every other in @pieces.coldest..@pieces.hottest + 1 {
    (other <= result + rising_span
        or @pieces.exact_low(other) > (voltage + rounding) * exact_nanovolt())
      and (other >= result - rising_span
        or @pieces.exact_high(other) < (voltage - rounding) * exact_nanovolt())
  }

  var low = @pieces.coldest, high = @pieces.hottest
  while high - low > 1 {
    // The voltage stays between the two ends' voltages, even if the curve dips between them.
    invariant (low == @pieces.coldest
        or @pieces.exact(low) <= (voltage + rounding) * exact_nanovolt())
      and (high == @pieces.hottest
        or @pieces.exact(high) >= (voltage - rounding) * exact_nanovolt())

    middle = low + (high - low) / 2
    if @pieces.voltage(middle) <= voltage { low = middle } else { high = middle }
  }

  if voltage - @pieces.voltage(low) <= @pieces.voltage(high) - voltage { low } else { high }
}

// The voltage that an ideal probe gives, in the units of `Polynomial.exact`.
spec fn Curve.ideal(self, tip: Int, terminals: Int) -> Int {
  @pieces.exact(tip) - @pieces.exact(terminals)
}

// Whether every temperature a degree or more above the reading would give a higher voltage, and
// every one a degree or more below it a lower voltage. At a seam, that goes for both pieces.
pub spec fn Curve.is_within_a_degree(self, reading: Int, nanovolts: Int, terminals: Int) -> Bool {
  measured = nanovolts * exact_nanovolt() + @pieces.exact(terminals)
  @pieces.coldest <= reading <= @pieces.hottest
    and every tip in @pieces.coldest..@pieces.hottest + 1 {
      (tip < reading + 10 or @pieces.exact_low(tip) > measured)
        and (tip > reading - 10 or @pieces.exact_high(tip) < measured)
    }
}

// Whether the voltage is between those at the curve's two ends, give or take some nanovolts.
pub spec fn Curve.is_on_curve(self, nanovolts: Int, terminals: Int, give_or_take: Int) -> Bool {
  @pieces.coldest <= terminals <= @pieces.hottest
    and @ideal(@pieces.coldest, terminals) <= (nanovolts + give_or_take) * exact_nanovolt()
    and (nanovolts - give_or_take) * exact_nanovolt() <= @ideal(@pieces.hottest, terminals)
}
