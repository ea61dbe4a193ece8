import ./limits { default_limits }

// The change in degrees an hour, over one second.
fn rate_at(degrees: Int, is_heated: Bool) -> Int {
  start = degrees * 10 * fine_per_tenth
  change = coolest_after(start, default_limits().checked(), 1_000, is_heated) - start
  change.mul_div(3_600, 10 * fine_per_tenth, :half_even) else panic("the rate is small")
}

test rate_at {
  0, true      => 80
  500, true    => 40
  1_000, true  => 0
  1_300, true  => 0
  1_000, false => -2_000
  475, false   => -1_000
  -50, false   => 0
  -100, false  => 0
}

test "the floor is raised to the lowest reading of each 20 seconds" {
  limits = default_limits().checked()
  var floor = Floor.new()
  for second in 1..=20 {
    floor.add(limits, if second == 7 { 5_000 } else { 9_000 }, 1_000)
  }

  expect floor.level == 5_000 * fine_per_tenth
  for _ in 0..20 { floor.add(limits, 4_900, 1_000) }
  expect floor.level == 5_000 * fine_per_tenth

  expect floor.verdict(limits, each(20_000, 4_750)) == :plausible
  expect floor.verdict(limits, each(4_749, 4_500)) == :suspect
  expect floor.verdict(limits, 4_499) == :impossible
}

test "a cool spike in every 20 seconds doesn't hold the floor down" {
  limits = default_limits().checked()
  var floor = Floor.new()
  for second in 0..45 {
    floor.add(limits, if second % 20 == 0 { 200 } else { 9_000 }, 1_000)
  }

  expect floor.level == 9_000 * fine_per_tenth
}

test "readings from before a pause don't raise the floor, though a spike follows it" {
  limits = default_limits().checked()
  var floor = Floor.new()
  for _ in 0..19 { floor.add(limits, 9_000, 1_000) }
  floor.pass_time(limits, 36_000_000, is_heated: false)
  floor.add(limits, 9_000, 36_000_000)
  expect floor.verdict(limits, 0) == :plausible
}
