// A simulated kiln, with its probe and the firmware that fires it. Temperatures here are in
// degrees, and time goes a second at a time.
import random
import ./curve { Curve }
import ./curves { invented, measured }
import ./kilnprobe { Probe, Reading, Reason, Sample }
import ./limits { Limits, default_limits }
import ./piecewise { Piece }

// `power` is the climb from cold in degrees an hour, `top` is where the climb would end, and `lag`
// is how many seconds the elements take to be felt. A tired kiln nears its peak at 4 degrees an
// hour.
pub table Model | power: F64 | top: F64 | lag: F64 {
  studio        | 350.0      | 1_360.0  | 60.0
  tired         | 200.0      | 1_293.0  | 90.0
  small         | 900.0      | 1_400.0  | 30.0
  heavy         | 110.0      | 1_340.0  | 180.0
}

pub type Control = thermostat | proportional

// The firmware lets the elements be on for the first `on` seconds of every `cycle`.
pub data PowerLimit { on: Int, cycle: Int = 20 }

pub type Mishap =
  | no_mishap
  // The input gives this many nanovolts from now on.
  | reads(Int)
  // The tip moves, with a time constant of `seconds`, to where it gets a `share` of the kiln's
  // heat.
  | slips(Slip)
  // The reading stays where it was, though it's still noisy.
  | sticks

pub data Slip { share: F64, seconds: F64 }

pub fn slip(share: F64, seconds: F64) -> Mishap { :slips(Slip { share, seconds }) }

pub const left_out = slip(0.0, 1.0)
pub const shorted = Mishap.reads(0)

// Where a probe's tip is a second later.
pub fn Mishap.next_tip(self, tip: F64, kiln: F64) -> F64 {
  match self {
    :slips(slip) => tip + (room + slip.share * (kiln - room) - tip) / slip.seconds
    :sticks => tip
    :no_mishap | :reads(_) => tip + (kiln - tip) / 15.0
  }
}

// The setpoint moves at `rate` degrees an hour, and the hold begins once the reading has arrived.
pub data Segment { target: F64, rate: F64, hold_minutes: Int }

const glaze_schedule: List<Segment> = [
  Segment { target: 95.0, rate: 60.0, hold_minutes: 240 },
  Segment { target: 600.0, rate: 150.0, hold_minutes: 0 },
  Segment { target: 1_150.0, rate: 9_999.0, hold_minutes: 30 },
  Segment { target: 1_280.0, rate: 60.0, hold_minutes: 240 },
  Segment { target: 1_000.0, rate: 9_999.0, hold_minutes: 60 },
  Segment { target: 750.0, rate: 80.0, hold_minutes: 0 },
  Segment { target: 100.0, rate: 9_999.0, hold_minutes: 0 },
]

// A climb that's as fast as it can be, a hold of four hours, and a controlled cooling.
pub fn hold_and_cool(peak: F64) -> List<Segment> {
  [
    Segment { target: peak, rate: 9_999.0, hold_minutes: 240 },
    Segment { target: 0.75 * peak, rate: 80.0, hold_minutes: 0 },
  ]
}

pub const room = 20.0

pub data Firing {
  model: Model,
  control: Control,
  probe: Probe,
  rng: random.Rng,
  pieces: List<Piece> = invented(),
  schedule: List<Segment> = glaze_schedule,
  power_limit: PowerLimit = PowerLimit { on: 20 },
  // If so, the first sample after the elements come on has to say that they've been off.
  switches_between_samples: Bool = false,
  // If so, every sample has to say that they've been off.
  switches_faster_than_samples: Bool = false,
  // How many degrees an hour the terminals gain. If it's none, they get 2% of the kiln's heat.
  board_warming: F64? = none,
  // The share of their usual power that the elements give, and of its usual heat that the kiln
  // loses.
  mains: F64 = 1.0,
  losses: F64 = 1.0,
  mishap: Mishap = :no_mishap,
  // The noise's standard deviation, and the share of samples that are wildly wrong.
  noise: F64 = 1.0,
  glitches: F64 = 0.002,
  // About how long the noise takes to change, as it does behind a filter or in a draft.
  noise_seconds: F64 = 1.0,
  // What the input gives in the very first sample, and every `spike_seconds` after it.
  regular_spike: Int? = none,
  spike_seconds: Int = 20,
  // Whether the firmware cuts the power for a doubtful sample, or goes by its last temperature.
  rests_in_doubt: Bool = false,
  // Whether the firmware sets `wants_full_heat`. If so, it goes by the cooler of its last two
  // temperatures, as README.md advises.
  says_what_it_wants: Bool = false,
  seconds: Int = 0,
  kiln: F64 = room,
  peak: F64 = room,
  tip: F64 = room,
  deviations: F64 = 0.0,
  felt_power: F64 = 0.0,
  elements_on: Bool = false,
  were_elements_on: Bool = false,
  wants_full_heat: Bool = false,
  last_temperature: F64 = room,
  reading: F64 = room,
  setpoint: F64 = room,
  integral: F64 = 0.0,
  segment: Size = 0,
  held_seconds: Int = 0,
}

pub fn Firing.new(
  model: Model,
  control: Control,
  limits: Limits = default_limits(),
  seed: u64 = 1,
) -> Firing {
  probe = Probe.new(Curve.new(invented()), limits)
  Firing { model, control, probe, rng: random.new(seed) }
}

pub fn Firing.is_over(self) -> Bool { @segment == @schedule.size }

// Runs for a second, and returns the fault if one is reported.
pub fn Firing.step(edit self) -> Reason? {
  @heat()
  @tip = @mishap.next_tip(@tip, @kiln)
  @deviations = @next_deviations(@deviations)
  sample = @sample(@tip, @deviations, @mishap)
  @act_on(@probe.read(sample))
}

// These all expect no fault on the way.
pub fn Firing.run_until(edit self, is_done: fn(Firing) -> Bool) {
  while not is_done(self) { expect @step() is none }
}

pub fn Firing.run_for(edit self, minutes: Int) {
  end = @seconds + minutes * 60
  @run_until(now => now.seconds == end)
}

pub fn Firing.fire_to(edit self, degrees: F64) { @run_until(now => now.kiln >= degrees) }

pub fn Firing.heat_tip_to(edit self, degrees: F64) { @run_until(now => now.tip >= degrees) }

pub fn Firing.finish(edit self) { @run_until(now => now.is_over()) }

// Does what the firmware would with a reading, and returns its reason if it's a fault.
pub fn Firing.act_on(edit self, reading: Reading) -> Reason? {
  @were_elements_on = @elements_on
  match reading {
    :fault(reason) => return reason
    :temperature(tenths) => {
      temperature = F64(tenths) / 10.0
      @reading = if @says_what_it_wants { min(temperature, @last_temperature) } else { temperature }
      @last_temperature = temperature
      @elements_on = @wants_heat()
    }
    :doubtful(_) => @elements_on = not @rests_in_doubt and @wants_heat()
  }

  @wants_full_heat = @says_what_it_wants and @is_flat_out()
  if @seconds % @power_limit.cycle >= @power_limit.on { @elements_on = false }
  @follow_schedule()
  none
}

pub fn Firing.heat(edit self) {
  @seconds += 1
  @felt_power += ((if @elements_on { @mains } else { 0.0 }) - @felt_power) / @model.lag

  // Some of the heat is conducted away, and some is radiated.
  warmth = (@kiln - room) / (@model.top - room)
  lost = @losses * (0.7 * warmth + 0.3 * warmth.powi(4))
  @kiln += @model.power * (@felt_power - lost) / 3_600.0
  @peak = max(@peak, @kiln)
}

// A probe's noise a second later, in standard deviations.
pub fn Firing.next_deviations(edit self, deviations: F64) -> F64 {
  kept = 1.0 - 1.0 / @noise_seconds
  kept * deviations + (1.0 - kept * kept).sqrt() * @rng.normal()
}

pub fn Firing.terminals(self) -> F64 {
  room + (@board_warming.map(rate => rate * F64(@seconds) / 3_600.0) else @kiln / 50.0)
}

pub fn Firing.sample(edit self, tip: F64, deviations: F64, mishap: Mishap) -> Sample {
  terminals = @terminals()
  var nanovolts = measured(@pieces, tip + @noise * deviations, terminals)
  if mishap is :reads(fixed) { nanovolts = fixed }
  if @rng.chance(@glitches) { nanovolts += @rng.between(-30_000_000, 30_000_000) }
  if @regular_spike is some(spike) and @seconds % @spike_seconds == 1 { nanovolts = spike }

  // The clock wraps around an hour into the firing.
  Sample {
    time_ms: u32.wrap((@seconds - 3_600) * 1_000),
    nanovolts,
    terminals: (terminals * 10.0).round().to_int_clamped(0, 14_000),
    elements_on: @elements_on
      and (@were_elements_on or not @switches_between_samples)
      and not @switches_faster_than_samples,
    wants_full_heat: @wants_full_heat,
  }
}

fn Firing.wants_heat(edit self) -> Bool {
  error = @setpoint - @reading
  match @control {
    :thermostat => error > if @elements_on { -1.0 } else { 1.0 }
    :proportional => {
      @integral = (@integral + error.clamp(-20.0, 20.0) / 10_000.0).clamp(0.0, 1.0)
      F64(@seconds % 20) / 20.0 < @integral + error / 15.0
    }
  }
}

// Whether the firmware is short of its setpoint, and its control wouldn't rest the elements.
fn Firing.is_flat_out(self) -> Bool {
  error = @setpoint - @reading
  match @control {
    :thermostat => error > 1.0
    :proportional => error > 0.0 and @integral + error / 15.0 >= 1.0
  }
}

fn Firing.follow_schedule(edit self) {
  segment = @schedule[@segment]
  most = segment.rate / 3_600.0
  @setpoint += (segment.target - @setpoint).clamp(-most, most)

  // A spike that lands on the target doesn't count, or a firing could skip its climb and its hold.
  has_arrived = (@reading - segment.target).abs() < 1.0 and (@reading - @tip).abs() < 10.0
  if @held_seconds > 0 or has_arrived { @held_seconds += 1 }
  if @held_seconds > segment.hold_minutes * 60 { (@segment, @held_seconds) = (@segment + 1, 0) }
}
