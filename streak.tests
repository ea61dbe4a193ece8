// Repeats the readings, one a second, against a line at 0. Returns the second in which a streak
// ends, and its lowest reading.
fn first_streak(cycle: [Fine]) -> (Int, Int)? {
  var streak = Streak {}
  for second in 0..3_600 {
    if streak.add(cycle[second % cycle.size], 0, 1_000) is some(lowest) {
      return (second + 1, lowest)
    }
  }

  none
}

test first_streak {
  [9]          => some((20, 9))
  [9, 1, 5]    => some((20, 1))
  [9, 7, 9, 0] => some((71, 7))
  [9, 9, 0]    => none
  [0]          => none
}

test "a streak that dies out is forgotten" {
  var streak = Streak {}
  for reading in [1, 1, 0] { expect streak.add(reading, 0, 1_000) is none }
  for _ in 0..19 { expect streak.add(9, 0, 1_000) is none }
  expect streak.add(9, 0, 1_000) == some(9)
}
