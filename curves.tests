// Invented curves for the tests.
import ./piecewise { Piece }
import ./polynomial { term_count }

pub fn piece(from: Int, to: Int, leading: [Int]) -> Piece {
  var coefficients = [0; term_count]
  for power, coefficient in leading { coefficients[power] = coefficient }
  Piece { from, to, coefficients }
}

// A straight piece that rises by 40 microvolts a degree.
pub fn line(from: Int, to: Int, offset: Int = 0) -> Piece { piece(from, to, [offset, 80_000_000]) }

// A curve from -50 to 1,400 degrees, which rises by 33 to 46 microvolts a degree. As with fitted
// pieces, the seams are imperfect: it steps up by 5 microvolts at 0, and down by 12 at 600.
pub fn invented() -> List<Piece> {
  [
    piece(-500, 0, [-5_000, 78_000_000, 90_000_000]),
    piece(0, 6_000, [0, 78_000_000, 40_000_000, -60_000_000]),
    piece(6_000, 14_000, [-1_043_400, 91_800_000, -12_000_000, 0, -6_000_000]),
  ]
}

// The curve's voltage in nanovolts, as a plain sum of powers.
pub fn plain_voltage(pieces: [Piece], degrees: F64) -> F64 {
  chosen = pieces.last_where(each_piece => F64(each_piece.from) / 10.0 <= degrees) else pieces[0]
  var sum = 0.0
  for power, coefficient in chosen.coefficients {
    sum += F64(coefficient) * (degrees / 2_000.0).powi(power)
  }

  sum
}

// What a probe on that curve measures, to the nearest nanovolt.
pub fn measured(pieces: [Piece], tip: F64, terminals: F64) -> Int {
  whole(plain_voltage(pieces, tip) - plain_voltage(pieces, terminals))
}

// A line that rises by `slope` nanovolts a degree, with a ripple in each piece that takes up to
// `percent` of that slope. The ripple is a Chebyshev polynomial of degree 10, so as in published
// tables, the terms are huge and nearly cancel.
pub data Rippled { slope: Int, percent: Int }
  where 5_000 <= slope <= 60_000 and -80 <= percent <= 80

const rippled_seams: List<Int> = [-500, 0, 600, 1_400]

// The ripple's height in a piece that's twice this wide. At its ends, its slope is 100 times that.
fn Rippled.height(self, half: F64) -> F64 { F64(@slope * @percent) / 100.0 * half / 100.0 }

// This doesn't use the pieces' coefficients.
pub fn Rippled.voltage(self, degrees: F64) -> F64 {
  index = rippled_seams[1..3].count(seam => F64(seam) <= degrees)
  (from, to) = (F64(rippled_seams[index]), F64(rippled_seams[index + 1]))
  across = (2.0 * degrees - from - to) / (to - from)
  F64(@slope) * degrees + @height((to - from) / 2.0) * ((10.0 * across.acos()).cos() - 1.0)
}

pub fn Rippled.pieces(self) -> List<Piece> {
  List.filled_by(3, index => {
    (from, to) = (rippled_seams[index], rippled_seams[index + 1])
    half = F64(to - from) / 2.0
    var terms = chebyshev(2_000.0 / half, -F64(from + to) / 2.0 / half)
    terms[0] -= 1.0
    var coefficients = terms.map(term => whole(term * @height(half)))
    coefficients[1] += @slope * 2_000
    piece(from * 10, to * 10, coefficients)
  })
}

// The coefficients in x of the tenth Chebyshev polynomial of `scale * x + shift`.
fn chebyshev(scale: F64, shift: F64) -> [F64; term_count] {
  var before = [0.0; term_count], last = [0.0; term_count]
  (before[0], last[0], last[1]) = (1.0, shift, scale)
  for _ in 2..term_count {
    var next = [0.0; term_count]
    for power in 0..term_count {
      raised = if power == 0 { 0.0 } else { scale * last[power - 1] }
      next[power] = 2.0 * (raised + shift * last[power]) - before[power]
    }

    (before, last) = (last, next)
  }

  last
}

pub fn whole(number: F64) -> Int {
  number.round().to_int() else panic("a test's voltages are finite")
}
