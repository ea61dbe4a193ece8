// Invented curves for the tests.
import ./piecewise { Piece }
import ./polynomial { term_count }

pub fn piece(from: Int, to: Int, leading: [Int]) -> Piece {
  var coefficients = [0; term_count]
  for power, coefficient in leading { coefficients[power] = coefficient }
  Piece { from, to, coefficients }
}

// A straight piece that rises by 40 microvolts a degree.
pub fn line(from: Int, to: Int, offset: Int = 0) -> Piece { piece(from, to, [offset, 80_000_000]) }

// A curve from -50 to 1,400 degrees, which rises by 33 to 46 microvolts a degree. As with fitted
// pieces, the seams are imperfect: it steps up by 5 microvolts at 0, and down by 12 at 600.
pub fn invented() -> List<Piece> {
  [
    piece(-500, 0, [-5_000, 78_000_000, 90_000_000]),
    piece(0, 6_000, [0, 78_000_000, 40_000_000, -60_000_000]),
    piece(6_000, 14_000, [-1_043_400, 91_800_000, -12_000_000, 0, -6_000_000]),
  ]
}

// The curve's voltage in nanovolts, as a plain sum of powers.
pub fn plain_voltage(pieces: [Piece], degrees: F64) -> F64 {
  chosen = pieces.last_where(each_piece => F64(each_piece.from) / 10.0 <= degrees) else pieces[0]
  var sum = 0.0
  for power, coefficient in chosen.coefficients {
    sum += F64(coefficient) * (degrees / 2_000.0).powi(power)
  }

  sum
}

// What a probe on that curve measures, to the nearest nanovolt.
pub fn measured(pieces: [Piece], tip: F64, terminals: F64) -> Int {
  voltage = plain_voltage(pieces, tip) - plain_voltage(pieces, terminals)
  voltage.round().to_int() else panic("a test's voltages are finite")
}
