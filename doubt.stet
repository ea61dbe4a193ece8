// Weighs bad samples against good ones, so that a glitch isn't taken for a fault.
must not panic

// An unbroken run of bad samples has to last this long.
pub const needed_ms = 20_000

// No sample counts for longer than this, so a fault takes at least five, however far apart.
pub const longest_sample_ms = 4_000

// Good samples only undo half as much as bad ones add, so a loose contact is reported too if it
// spoils more than a third of them. The doubt is counted in half milliseconds.
pub type Doubt { pub readonly amount: Int = 0 } where 0 <= amount <= 2 * needed_ms

pub fn Doubt.new() -> Doubt { Doubt {} }

pub fn Doubt.add_bad(edit self, elapsed_ms: u32) {
  @amount = min(@amount + 2 * weight(elapsed_ms), 2 * needed_ms)
}

pub fn Doubt.add_good(edit self, elapsed_ms: u32) { @amount = max(@amount - weight(elapsed_ms), 0) }

pub fn Doubt.is_enough(self) -> Bool { @amount == 2 * needed_ms }

// How long a sample counts for.
pub fn weight(elapsed_ms: u32) -> Int { min(Int(elapsed_ms), longest_sample_ms) }
