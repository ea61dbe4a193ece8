// Notices when the voltage stands still, though the elements stay on or full heat is wanted. The
// reading can't show that, since it includes the terminals' temperature and climbs as they warm.
must not panic

import ./curve { Curve }
import ./evidence { Evidence }
import ./polynomial { Tenths }
import ./rests { Phase }
import ./smoother { Smoother }
import ./units { Fine, fine_per_tenth, minute_ms }
import ./wait { Wait, waited_after }

// A fall counts as much as a rise, since a good probe's voltage falls while its terminals outrun
// the kiln. It's only half a degree, so that one which turns around needn't move over a degree.
const still_within = 5 * fine_per_tenth

// A burst of interference keeps the average away for less time than this.
const moved_after_ms = 2 * minute_ms

// The wait for the voltage's average to leave `from`.
pub data Watch {
  from: Fine,
  // This is fixed as the wait begins, or the terminals' own degrees would earn it more patience.
  allowed_ms: Wait,
  waited_ms: Wait = 0,
  is_away: Bool = false,
  // The evidence that it has left.
  moved: Evidence<moved_after_ms> = Evidence.new(),
} where not moved.is_enough()

// A time of heating in which the voltage hasn't moved. Each voltage is read as if the terminals
// were still at `terminals`, which puts it in degrees on any curve.
pub type Spell {
  pub readonly terminals: Int,
  pub readonly smoother: Smoother = Smoother.new(),
  pub readonly watch: Watch? = none,
}
  // The watch begins once there's an average.
  claim @watch is none or @smoother.seen_ms == 90_000

pub fn Spell.new(terminals: Int) -> Spell { Spell { terminals } }

// The spell once a sample's time has passed, or none if a rest ends it.
pub fn Spell.after(self, elapsed_ms: u32, phase: Phase) -> Spell? {
  // The watch only begins after 90 seconds, so it's the average that knows the spell's age.
  if phase.ends_a_wait(@smoother.seen_ms) { return none }
  if phase != :heating { return self }

  watch = @watch else return self
  waited_ms = waited_after(watch.waited_ms, elapsed_ms)
  Spell { ..self, watch: Watch { ..watch, waited_ms } }
}

// Takes what the voltage reads at `terminals`. Returns none once it has moved.
pub fn Spell.with_reading(self, tenths: Tenths, elapsed_ms: u32, allowed_ms: Wait) -> Spell? {
  var smoother = @smoother
  level = smoother.add(tenths, elapsed_ms) else return Spell { ..self, smoother }
  watch = @watch else Watch { from: level, allowed_ms }
  is_away = (level - watch.from).abs() >= still_within
  var moved = watch.moved
  moved.weigh(is_away, elapsed_ms)
  if moved.is_enough() { return none }
  Spell { ..self, smoother, watch: Watch { ..watch, is_away, moved } }
}

pub fn Spell.is_overdue(self) -> Bool {
  @watch is some(watch) and not watch.is_away and watch.waited_ms >= watch.allowed_ms
}

pub type Standstill { pub readonly spell: Spell? = none }

pub fn Standstill.new() -> Standstill { Standstill {} }

// Call this for every sample, and then `add` if it's plausible and heating.
pub fn Standstill.pass_time(edit self, elapsed_ms: u32, phase: Phase) {
  @spell = @spell?.after(elapsed_ms, phase)
}

// Takes a sample's voltage and terminals, and `tenths`, which is what the curve made of them.
// `allowed_ms` is how long a wait that begins now may last.
pub fn Standstill.add(
  edit self,
  curve: Curve,
  nanovolts: Int,
  terminals: Int,
  tenths: Tenths,
  elapsed_ms: u32,
  allowed_ms: Wait,
) {
  spell = @spell else Spell.new(terminals)
  without_drift = if terminals == spell.terminals {
    tenths
  } else {
    // The first voltage was on the curve with those terminals, so one that isn't has moved.
    curve.temperature(nanovolts, spell.terminals) catch _ {
      @spell = none
      return
    }
  }

  @spell = spell.with_reading(without_drift, elapsed_ms, allowed_ms)
}

pub fn Standstill.is_overdue(self) -> Bool { @spell is some(spell) and spell.is_overdue() }
