import ./limits { default_limits }

fn defaults() -> CheckedLimits { default_limits().checked() }

test "only the first degree is counted from the lowest point" {
  var stall = Stall.new()
  for degrees in [1_200, 1_195, 1_196] {
    stall.pass_time(60_000, :heating)
    stall.add(defaults(), degrees * degree)
  }

  expect stall.waited_ms() == 0
  for degrees in [1_190, 1_196] {
    stall.pass_time(60_000, :heating)
    stall.add(defaults(), degrees * degree)
  }

  expect stall.waited_ms() == 120_000
}
