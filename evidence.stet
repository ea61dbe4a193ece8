// Weighs the samples that show something against those that don't, so that a glitch isn't taken for
// a fault, a low probe or a reading that has moved.
must not panic

// No sample counts for longer than this, so a fault takes at least five, however far apart.
const longest_sample_ms = 4_000

// How long a sample counts for.
pub fn weight(elapsed_ms: u32) -> Int { min(Int(elapsed_ms), longest_sample_ms) }

// It's enough after an unbroken run of `enough_ms`. A sample against only undoes half as much as
// one in favor adds, so what shows in more than a third of the samples is enough in the end, as a
// loose contact is. That's why the amount is in half milliseconds.
pub type Evidence<enough_ms> { pub readonly amount: Int = 0 } where 0 <= amount <= 2 * enough_ms

pub fn Evidence.new() -> Evidence<enough_ms> { Evidence {} }

pub fn Evidence.add(edit self, elapsed_ms: u32) {
  @amount = min(@amount + 2 * weight(elapsed_ms), 2 * enough_ms)
}

pub fn Evidence.fade(edit self, elapsed_ms: u32) { @amount = max(@amount - weight(elapsed_ms), 0) }

pub fn Evidence.weigh(edit self, is_in_favor: Bool, elapsed_ms: u32) {
  if is_in_favor { @add(elapsed_ms) } else { @fade(elapsed_ms) }
}

pub fn Evidence.is_enough(self) -> Bool { @amount == 2 * enough_ms }

// It takes this long to believe a change in the readings, whether that's a fault or not.
pub const needed_ms = 20_000

// The evidence against a probe.
pub type Doubt = Evidence<needed_ms>
