// Invented curves for the tests.
import ./piecewise { Piece }
import ./polynomial { term_count }

pub fn piece(from: Int, to: Int, leading: [Int]) -> Piece {
  var coefficients = [0; term_count]
  for power, coefficient in leading { coefficients[power] = coefficient }
  Piece { from, to, coefficients }
}

// A straight piece that rises by 40 microvolts a degree.
pub fn line(from: Int, to: Int, offset: Int = 0) -> Piece { piece(from, to, [offset, 80_000_000]) }
