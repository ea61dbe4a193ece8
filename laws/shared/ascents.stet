// A steady climb, whether of a reading or a voltage, and how closely an average follows it.
part of proved

// In degrees an hour. A faster kiln gains at least this much too.
pub type Rate = Int where 1 <= it <= 190

// A climb that starts at `from`, and is read to within `noise`.
pub data Ascent { from: Fine, rate: Rate, noise: Fine }

// At a degree an hour, a fine unit takes this long.
const ms_per_fine = 36

// If the readings stay above a line that climbs at this rate, the smoother stays within 90 seconds
// and a rounding error of it. The line is in fine units times `ms_per_fine`.
proof fn smoother_keeps_up(was: Int, level: Int, reading: Int, line: Int, rate: Rate, gap_ms: Gap) {
  require gap_ms >= 100, follows(was, level, reading, gap_ms)
  require ms_per_fine * (was + 900) >= line - rate * 90_000
  require ms_per_fine * reading >= line + rate * gap_ms
  claim ms_per_fine * (level + 900) >= line + rate * gap_ms - rate * 90_000

  // If it's behind, the pull of the reading makes up the line's gain and the rounding.
  if ms_per_fine * (was + 900) < line + rate * gap_ms - rate * 90_000 {
    pull = min(reading - was, 50 * fine_per_tenth)
    prove ms_per_fine * pull * gap_ms >= (rate * 90_000 + ms_per_fine * 900) * gap_ms
  }
}
