// How many more samples that are short, and a millisecond apart, it takes to be low.
fn ms_left(shortfall: Shortfall) -> Int {
  var later = copy shortfall, ms = 0
  while not later.is_low() {
    later.add(true, 1)
    ms += 1
  }

  ms
}

test "other samples take off half of their time, up to 2 seconds, with no rounding" {
  (elapsed_ms, taken_ms) = each((u32(1), 1), (u32(1_001), 1_001), (u32(60_000), 4_000))
  var shortfall = Shortfall.new()
  for _ in 0..299 { shortfall.add(true, 1_000) }
  for _ in 0..2 { shortfall.add(false, elapsed_ms) }
  expect ms_left(shortfall) == 1_000 + taken_ms
}

test "agreeing for a long time earns no credit" {
  var shortfall = Shortfall.new()
  shortfall.add(true, 1_000)
  for _ in 0..3_600 { shortfall.add(false, 1_000) }
  expect ms_left(shortfall) == 300_000
}

test "a probe is low in the end if it's short in more than a third of the samples" {
  short_in_30 = each(10, 11)
  var shortfall = Shortfall.new()
  for second in 0..36_000 { shortfall.add(second % 30 < short_in_30, 1_000) }
  expect shortfall.is_low() == (short_in_30 > 10)
}
