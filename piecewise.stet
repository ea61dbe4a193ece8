// Checks the pieces that the firmware supplies, and finds the voltage at a temperature.
must not panic

import ./polynomial { Coefficient, Nanovolts, Polynomial, Tenths, is_within_rounding, term_count }

// The pieces are stored in an array, so that the library needs no heap.
export const max_pieces = 16

// One piece of a probe's curve. Where two pieces meet, the later one applies.
pub data Piece {
  // The piece's ends, in tenths of a degree Celsius, no further than 2,000 degrees from zero.
  from: Int,
  to: Int,
  // The voltage in nanovolts is the sum of coefficients[k] * (degrees / 2000)^k.
  coefficients: [Int; term_count],
}

pub type BadCurve =
  | no_pieces
  | too_many_pieces
  // The piece at this index has an end out of range, or doesn't end above where it begins.
  | bad_range(Int)
  // The piece at this index doesn't begin where the one before it ends.
  | not_joined(Int)
  // The piece at this index has a coefficient larger than `max_coefficient`.
  | huge_coefficient(Int)
  // At this temperature, the voltage isn't clearly above all those 0.8 degrees or more below it.
  // The curve is flat, falls or steps down, so a voltage couldn't be read to within a degree.
  | not_rising(Int)
  // At this temperature, the curve steps up by more than it rose in the degree before. That
  // usually means a mistyped coefficient.
  | steps_up(Int)

data Span { from: Tenths, polynomial: Polynomial }

pub type Piecewise {
  spans: [Span; max_pieces],
  count: Int,
  pub readonly coldest: Tenths,
  pub readonly hottest: Tenths,
} where 1 <= count <= max_pieces and coldest < hottest

pub fn Piecewise.new(pieces: [Piece]) -> Piecewise fails BadCurve {
  claim succeeds == are_well_formed(pieces)
  claim if succeeds { result.has_pieces(pieces) }

  if pieces.is_empty() { fail :no_pieces }
  if pieces.size > max_pieces { fail :too_many_pieces }

  unused = Span { from: 0, polynomial: Polynomial { coefficients: [0; term_count] } }
  var spans = [unused; max_pieces], hottest: Tenths = 0
  for index, piece in pieces {
    invariant index == 0 or spans[0].from < hottest and hottest == pieces[index - 1].to

    from = Tenths.of(piece.from) else fail :bad_range(index)
    to = Tenths.of(piece.to) else fail :bad_range(index)
    if to <= from { fail :bad_range(index) }
    if index > 0 and from != hottest { fail :not_joined(index) }
    polynomial = polynomial_of(piece) else fail :huge_coefficient(index)
    spans[index] = Span { from, polynomial }
    hottest = to
  }

  Piecewise { spans, count: pieces.size, coldest: spans[0].from, hottest }
}

fn polynomial_of(piece: Piece) -> Polynomial? {
  claim (result is not none) == has_small_coefficients(piece)
  claim if result is some(polynomial) {
    every power in 0..term_count { polynomial.coefficients[power] == piece.coefficients[power] }
  }

  var coefficients: [Coefficient; term_count] = [0; term_count]
  for power, given in piece.coefficients { coefficients[power] = try Coefficient.of(given) }
  Polynomial { coefficients }
}

pub fn Piecewise.voltage(self, temperature: Tenths) -> Nanovolts {
  claim is_within_rounding(result, @exact(temperature))

  @spans[@span_at(temperature)].polynomial.evaluate(temperature)
}

// The lower and the higher of the voltages that the pieces on its two sides give a temperature.
pub fn Piecewise.low_and_high(self, temperature: Tenths) -> (Nanovolts, Nanovolts) {
  claim is_within_rounding(result.0, @exact_low(temperature))
  claim is_within_rounding(result.1, @exact_high(temperature))

  from_below = @spans[@span_at(temperature - 1)].polynomial.evaluate(temperature)
  from_above = @voltage(temperature)
  (min(from_below, from_above), max(from_below, from_above))
}

// The voltage with no rounding at all, in the units of `Polynomial.exact`.
pub spec fn Piecewise.exact(self, temperature: Int) -> Int {
  @spans[@last_begun(temperature, @count - 1)].polynomial.exact(temperature)
}

// The same, as the curve comes up to the temperature. At a seam, that's the earlier piece's end.
spec fn Piecewise.exact_from_below(self, temperature: Int) -> Int {
  @spans[@last_begun(temperature - 1, @count - 1)].polynomial.exact(temperature)
}

// The lower and the higher of those two, which only differ at a seam.
pub spec fn Piecewise.exact_low(self, temperature: Int) -> Int {
  opaque

  claim result <= @exact(temperature)

  min(@exact(temperature), @exact_from_below(temperature))
}

pub spec fn Piecewise.exact_high(self, temperature: Int) -> Int {
  opaque

  claim result >= @exact(temperature)

  max(@exact(temperature), @exact_from_below(temperature))
}

fn Piecewise.span_at(self, temperature: Int) -> Int {
  claim 0 <= result < @count and result == @last_begun(temperature, @count - 1)

  var index = @count - 1
  while index > 0 and temperature < @spans[index].from { index -= 1 }

  index
}

// The last span, up to `index`, that begins at or below the temperature.
spec fn Piecewise.last_begun(self, temperature: Int, index: Int) -> Int {
  claim 0 <= result < max_pieces

  if not 0 < index < max_pieces { return 0 }
  if @spans[index].from <= temperature { index } else { @last_begun(temperature, index - 1) }
}

// Whether there are 1 to 16 pieces, which are in range and join end to end.
pub spec fn are_well_formed(pieces: [Piece]) -> Bool {
  1 <= pieces.size <= 16 and every index in 0..pieces.size { is_well_formed(pieces, index) }
}

spec fn is_well_formed(pieces: [Piece], index: Int) -> Bool {
  0 <= index < pieces.size
    and -20_000 <= pieces[index].from < pieces[index].to <= 20_000
    and (index == 0 or pieces[index].from == pieces[index - 1].to)
    and has_small_coefficients(pieces[index])
}

spec fn has_small_coefficients(piece: Piece) -> Bool {
  every power in 0..term_count { piece.coefficients[power].abs() <= 100_000_000_000_000_000 }
}

// Whether this holds just the pieces that the firmware gave.
pub spec fn Piecewise.has_pieces(self, pieces: [Piece]) -> Bool {
  @count == pieces.size
    and @coldest == pieces[0].from
    and @hottest == pieces[@count - 1].to
    and every index in 0..@count { is_copy(@spans[index], pieces[index]) }
}

spec fn is_copy(span: Span, piece: Piece) -> Bool {
  span.from == piece.from and every power in 0..term_count {
    span.polynomial.coefficients[power] == piece.coefficients[power]
  }
}
