import ./limits { CheckedLimits, default_limits }
import ./stall { Stall }

fn defaults() -> CheckedLimits { default_limits().checked() }

// A stall that's given whole degrees, with no noise or smoothing.
type Climber { stall: Stall = Stall.new(), degrees: Int = 1_200 }

// Spends this many minutes on each of the next degrees.
fn Climber.climb(edit self, minutes_each: [Int]) {
  @stall.add(defaults(), @degrees * degree)
  for minutes in minutes_each {
    for _ in 0..minutes { @stall.pass_time(60_000, :heating) }
    @degrees += 1
    @stall.add(defaults(), @degrees * degree)
  }
}

// How many minutes a reading that's stuck from now on takes to be reported.
fn Climber.patience(edit self) -> Int {
  var minutes = 0
  while not @stall.is_overdue(defaults()) {
    @stall.add(defaults(), @degrees * degree)
    @stall.pass_time(60_000, :heating)
    minutes += 1
  }

  minutes
}

fn patience_after(minutes_each: [Int]) -> Int {
  var climber = Climber {}
  climber.climb(minutes_each)
  climber.patience()
}

test patience_after {
  []                  => 20
  [1, 1, 1]           => 20
  [9, 9]              => 20
  [1, 1, 9]           => 20
  [1, 5, 9]           => 20
  [1, 9, 9, 1]        => 20
  [1, 15, 15]         => 20
  [1, 15, 15, 1]      => 29
  List.filled(99, 1)  => 20
  List.filled(99, 5)  => 60
  List.filled(99, 15) => 120
}

type Minutes = Int where 0 <= it <= 20

// Noise can make any few degrees slow or quick, so no few may decide the wait.
test "a wait is no longer than the whole climb before the last degree" (earlier: List<Minutes>) {
  minutes_each = earlier.map(minutes => Int(minutes))
  expect patience_after(minutes_each + [20]) <= max(minutes_each.sum(), 20)
}

test "any three degrees leave a slow kiln most of its wait" (last: [Minutes; 3]) {
  expect patience_after(List.filled(30, 10) + last.map(minutes => Int(minutes))) >= 90
}

test "a kiln that speeds up has lost all of its patience 22 degrees later" {
  expect patience_after(List.filled(99, 20) + List.filled(22, 0)) == 20
}

test "a slow pace is remembered through a hold, and forgotten as the kiln cools" {
  (fall, minutes) = each((0, 60), (15, 60), (16, 20))
  var climber = Climber {}
  climber.climb(List.filled(99, 5))
  climber.stall.pass_time(1_000, :rest)
  climber.degrees -= fall
  expect climber.patience() == minutes
}
