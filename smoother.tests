import random

test "it stays within half a degree through noise and spikes" {
  var smoother = Smoother.new(), rng = random.new(each(u64(1), 2, 3))
  for second in 0..7_200 {
    noise = if rng.chance(0.05) { rng.between(-5_000, 5_000) } else { rng.between(-20, 20) }
    level = smoother.add(10_000 + noise, 1_000)
    if second > 600 {
      expect (level - 10_000 * fine_per_tenth).abs() <= 5 * fine_per_tenth
    }
  }
}

test "it's never more than two windows behind a fast kiln" {
  var smoother = Smoother.new()
  direction = each(-1, 1)
  for second in 0..1_000 {
    reading = 10_000 + direction * 3 * second
    expect (smoother.add(reading, 1_000) - reading * fine_per_tenth).abs() <= 120 * fine_per_tenth
  }
}
