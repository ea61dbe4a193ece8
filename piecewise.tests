import ./curves { line, piece }

test "the later piece applies where two meet" {
  curve = Piecewise.new([line(-500, 0), line(0, 5_000, 1), line(5_000, 9_000, 2)])
  expect curve.coldest == -500 and curve.hottest == 9_000
  expect curve.voltage(-1) == -4_000
  expect curve.voltage(0) == 1
  expect curve.voltage(4_999) == 19_996_001
  expect curve.voltage(5_000) == 20_000_002
  expect curve.voltage(9_000) == 36_000_002
}

test "there can be 1 to 16 pieces" {
  pieces = List.filled_by(17, i => line(i * 100, i * 100 + 100))
  expect Piecewise.new(pieces[..0]) fails :no_pieces
  expect Piecewise.new(pieces[..1]).hottest == 100
  expect Piecewise.new(pieces[..16]).hottest == 1_600
  expect Piecewise.new(pieces) fails :too_many_pieces
}

test "a bad piece is named" {
  expect Piecewise.new([line(-20_001, 0)]) fails :bad_range(0)
  expect Piecewise.new([line(0, 10), line(10, 20_001)]) fails :bad_range(1)
  expect Piecewise.new([line(0, 10), line(10, each(9, 10))]) fails :bad_range(1)
  expect Piecewise.new([line(0, 10), line(each(9, 11), 20)]) fails :not_joined(1)

  huge = each(Int.min_value(), polynomial.max_coefficient + 1)
  expect Piecewise.new([line(0, 10), piece(10, 20, [0, huge])]) fails :huge_coefficient(1)
}
