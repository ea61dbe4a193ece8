import random

test "the average stays within half a degree through noise and spikes" {
  var smoother = Smoother.new(), rng = random.new(each(u64(1), 2, 3))
  for second in 0..7_200 {
    noise = if rng.chance(0.05) { rng.between(-5_000, 5_000) } else { rng.between(-20, 20) }
    level = smoother.add(10_000 + noise, 1_000)
    if second > 600 { expect is_near(level, 10_000, 5) }
  }
}

test "the average is never more than its reach and two windows behind a fast kiln" {
  var smoother = Smoother.new()
  direction = each(-1, 1)
  for second in 1..1_000 {
    reading = 10_000 + direction * 3 * second
    level = smoother.add(reading, 1_000)
    expect if second < 90 { level is none } else { is_near(level, reading, 170) }
  }
}

type Spacing = Int where 5 <= it <= 40

test "regular spikes don't mislead the average, though the first sample is one" (
  steady: Tenths,
  spike: Tenths,
  spacing: Spacing,
) {
  var smoother = Smoother.new()
  for second in 0..900 {
    level = smoother.add(if second % spacing == 0 { spike } else { steady }, 1_000)
    if second >= 90 {
      expect is_near(level, steady, if second < 600 { 50 } else { 15 })
    }
  }
}

test "a spike in every 20 seconds doesn't hold the average back behind a fast kiln" {
  var smoother = Smoother.new()
  direction = each(-1, 1)
  for second in 1..1_000 {
    reading = 10_000 + direction * 3 * second
    level = smoother.add(if second % 20 == 0 { 10_000 } else { reading }, 1_000)
    if second >= 90 { expect is_near(level, reading, 170) }
  }
}

test "a burst of 19 seconds moves the average by about a degree, whenever it comes" {
  var smoother = Smoother.new()
  for _ in 0..each(100..120) { _ = smoother.add(10_000, 1_000) }
  burst = each(0, 20_000)
  for _ in 0..19 { expect is_near(smoother.add(burst, 1_000), 10_000, 11) }
}

fn is_near(level: Fine?, tenths: Int, tolerance: Int) -> Bool {
  level is some(fine) and (fine - tenths * fine_per_tenth).abs() <= tolerance * fine_per_tenth
}
