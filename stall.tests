import ./limits { default_limits }

fn defaults() -> CheckedLimits { default_limits().checked() }

test "only the first degree is counted from the lowest point" {
  var stall = Stall.new()
  for degrees in [1_200, 1_195, 1_196] {
    stall.pass_time(60_000, true, wants_full_heat: false)
    stall.add(defaults(), degrees * degree, degrees * degree)
  }

  expect stall.waited_ms() == 0
  for degrees in [1_190, 1_196] {
    stall.pass_time(60_000, true, wants_full_heat: false)
    stall.add(defaults(), degrees * degree, degrees * degree)
  }

  expect stall.waited_ms() == 120_000
}

test "a rest starts the wait again, unless a glitch caused it" {
  var stall = Stall.new()
  level = 1_200 * degree
  stall.add(defaults(), level, level)
  stall.pass_time(60_000, true, wants_full_heat: false)

  // That sample was withheld, and this one is a spike.
  stall.pass_time(1_000, false, wants_full_heat: false)
  stall.add(defaults(), level + 31 * degree, level)
  stall.pass_time(1_000, false, wants_full_heat: false)
  expect stall.waited_ms() == 60_000

  // That rest may show in one more sample, and no others.
  stall.add(defaults(), level, level)
  stall.pass_time(0, each(false, true), wants_full_heat: false)
  expect stall.waited_ms() == 60_000

  stall.add(defaults(), level, level)
  stall.pass_time(1_000, false, wants_full_heat: false)
  expect stall.waited_ms() == 0
}

test "a glitch that the firmware heats through excuses no rest" {
  var stall = Stall.new()
  level = 1_200 * degree
  stall.add(defaults(), level + 31 * degree, level)
  stall.pass_time(60_000, true, wants_full_heat: false)
  stall.add(defaults(), level, level)
  stall.pass_time(1_000, false, wants_full_heat: false)
  expect stall.waited_ms() == 0
}

test "a glitch's rest is still excused in its second sample, if its first wanted full heat" {
  var stall = Stall.new()
  level = 1_200 * degree
  stall.add(defaults(), level + 31 * degree, level)
  stall.pass_time(60_000, false, wants_full_heat: true)
  stall.add(defaults(), level, level)
  stall.pass_time(1_000, false, wants_full_heat: false)
  expect stall.waited_ms() == 60_000
}
