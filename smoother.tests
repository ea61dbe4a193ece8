import random

test "it stays within half a degree through noise and spikes" {
  var smoother = Smoother.new(), rng = random.new(each(u64(1), 2, 3))
  for second in 0..7_200 {
    noise = if rng.chance(0.05) { rng.between(-5_000, 5_000) } else { rng.between(-20, 20) }
    level = smoother.add(10_000 + noise, 1_000)
    if second > 600 { expect is_near(level, 10_000, 5) }
  }
}

test "it's never more than its reach and two windows behind a fast kiln" {
  var smoother = Smoother.new()
  direction = each(-1, 1)
  for second in 1..1_000 {
    reading = 10_000 + direction * 3 * second
    level = smoother.add(reading, 1_000)
    expect if second < 90 { level is none } else { is_near(level, reading, 170) }
  }
}

fn is_near(level: Fine?, tenths: Int, tolerance: Int) -> Bool {
  level is some(fine) and (fine - tenths * fine_per_tenth).abs() <= tolerance * fine_per_tenth
}
