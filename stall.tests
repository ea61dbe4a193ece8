import ./limits { default_limits }

fn defaults() -> CheckedLimits { default_limits().checked() }

type Bench { stall: Stall = Stall.new(), degrees: Int = 1_200 }

// Spends this many minutes on each of the next degrees.
fn Bench.climb(edit self, minutes_each: [Int]) {
  @stall.add(defaults(), @degrees * degree, @degrees * degree)
  for minutes in minutes_each {
    for _ in 0..minutes { @stall.pass_time(60_000, true, wants_full_heat: false) }
    @degrees += 1
    @stall.add(defaults(), @degrees * degree, @degrees * degree)
  }
}

// How many minutes a reading that's stuck from now on takes to be reported.
fn Bench.patience(edit self) -> Int {
  var minutes = 0
  while not @stall.is_overdue(defaults()) {
    @stall.add(defaults(), @degrees * degree, @degrees * degree)
    @stall.pass_time(60_000, true, wants_full_heat: false)
    minutes += 1
  }

  minutes
}

fn patience_after(minutes_each: [Int]) -> Int {
  var bench = Bench {}
  bench.climb(minutes_each)
  bench.patience()
}

test patience_after {
  []                  => 20
  [1, 1, 1]           => 20
  [9, 9]              => 20
  [1, 1, 9]           => 20
  [1, 5, 9]           => 20
  [1, 9, 9, 1]        => 20
  [1, 15, 15]         => 20
  [1, 15, 15, 1]      => 29
  List.filled(99, 1)  => 20
  List.filled(99, 5)  => 60
  List.filled(99, 15) => 120
}

type Minutes = Int where 0 <= it <= 20

// Noise can make any few degrees slow or quick, so no few may decide the wait.
test "a wait is no longer than the whole climb before the last degree" (earlier: List<Minutes>) {
  minutes_each = earlier.map(minutes => Int(minutes))
  expect patience_after(minutes_each + [20]) <= max(minutes_each.sum(), 20)
}

test "any three degrees leave a slow kiln most of its wait" (last: [Minutes; 3]) {
  expect patience_after(List.filled(30, 10) + last.map(minutes => Int(minutes))) >= 90
}

test "a kiln that speeds up has lost all of its patience 22 degrees later" {
  expect patience_after(List.filled(99, 20) + List.filled(22, 0)) == 20
}

test "a slow pace is remembered through a hold, and forgotten as the kiln cools" {
  (fall, minutes) = each((0, 60), (15, 60), (16, 20))
  var bench = Bench {}
  bench.climb(List.filled(99, 5))
  bench.stall.pass_time(1_000, false, wants_full_heat: false)
  bench.degrees -= fall
  expect bench.patience() == minutes
}

test "only the first degree is counted from the lowest point" {
  var stall = Stall.new()
  for degrees in [1_200, 1_195, 1_196] {
    stall.pass_time(60_000, true, wants_full_heat: false)
    stall.add(defaults(), degrees * degree, degrees * degree)
  }

  expect stall.waited_ms() == 0
  for degrees in [1_190, 1_196] {
    stall.pass_time(60_000, true, wants_full_heat: false)
    stall.add(defaults(), degrees * degree, degrees * degree)
  }

  expect stall.waited_ms() == 120_000
}

test "a rest starts the wait again, unless a glitch caused it" {
  var stall = Stall.new()
  level = 1_200 * degree
  stall.add(defaults(), level, level)
  stall.pass_time(60_000, true, wants_full_heat: false)

  // That sample was withheld, and this one is a spike.
  stall.pass_time(1_000, false, wants_full_heat: false)
  stall.add(defaults(), level + 31 * degree, level)
  stall.pass_time(1_000, false, wants_full_heat: false)
  expect stall.waited_ms() == 60_000

  // That rest may show in one more sample, and no others.
  stall.add(defaults(), level, level)
  stall.pass_time(0, each(false, true), wants_full_heat: false)
  expect stall.waited_ms() == 60_000

  stall.add(defaults(), level, level)
  stall.pass_time(1_000, false, wants_full_heat: false)
  expect stall.waited_ms() == 0
}

test "a glitch that the firmware heats through excuses no rest" {
  var stall = Stall.new()
  level = 1_200 * degree
  stall.add(defaults(), level + 31 * degree, level)
  stall.pass_time(60_000, true, wants_full_heat: false)
  stall.add(defaults(), level, level)
  stall.pass_time(1_000, false, wants_full_heat: false)
  expect stall.waited_ms() == 0
}

test "a glitch's rest is still excused in its second sample, if its first wanted full heat" {
  var stall = Stall.new()
  level = 1_200 * degree
  stall.add(defaults(), level + 31 * degree, level)
  stall.pass_time(60_000, false, wants_full_heat: true)
  stall.add(defaults(), level, level)
  stall.pass_time(1_000, false, wants_full_heat: false)
  expect stall.waited_ms() == 60_000
}
