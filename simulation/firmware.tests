// Simulated firmware, which follows a schedule by the readings that the library gives it.
import /kilnprobe { Reading, Reason }
import ./kiln { room }

pub type Control = thermostat | proportional

// The firmware lets the elements be on for the first `on` seconds of every `cycle`.
pub data PowerLimit { on: Int, cycle: Int = 20 }

// The setpoint moves at `rate` degrees an hour, and the hold begins once the reading has arrived.
pub data Segment { target: F64, rate: F64, hold_minutes: Int }

const glaze_schedule: List<Segment> = [
  Segment { target: 95.0, rate: 60.0, hold_minutes: 240 },
  Segment { target: 600.0, rate: 150.0, hold_minutes: 0 },
  Segment { target: 1_150.0, rate: 9_999.0, hold_minutes: 30 },
  Segment { target: 1_280.0, rate: 60.0, hold_minutes: 240 },
  Segment { target: 1_000.0, rate: 9_999.0, hold_minutes: 60 },
  Segment { target: 750.0, rate: 80.0, hold_minutes: 0 },
  Segment { target: 100.0, rate: 9_999.0, hold_minutes: 0 },
]

// A climb that's as fast as it can be, a hold of four hours, and a controlled cooling.
pub fn hold_and_cool(peak: F64) -> List<Segment> {
  [
    Segment { target: peak, rate: 9_999.0, hold_minutes: 240 },
    Segment { target: 0.75 * peak, rate: 80.0, hold_minutes: 0 },
  ]
}

// A climb that's as fast as it can be, and a hold.
pub fn straight_to(target: F64, hold_minutes: Int) -> List<Segment> {
  [Segment { target, rate: 9_999.0, hold_minutes }]
}

pub data Firmware {
  control: Control,
  schedule: List<Segment> = glaze_schedule,
  power_limit: PowerLimit = PowerLimit { on: 20 },
  // If so, the first sample after the elements come on has to say that they've been off.
  switches_between_samples: Bool = false,
  // If so, every sample has to say that they've been off.
  switches_faster_than_samples: Bool = false,
  // Whether it cuts the power for a doubtful sample, or goes by its last temperature.
  rests_in_doubt: Bool = false,
  // Whether it sets `wants_full_heat`. If so, it goes by the cooler of its last two temperatures,
  // as README.md advises.
  says_what_it_wants: Bool = false,

  // The rest is where it has got to.
  seconds: Int = 0,
  elements_on: Bool = false,
  were_elements_on: Bool = false,
  wants_full_heat: Bool = false,
  last_temperature: F64 = room,
  reading: F64 = room,
  setpoint: F64 = room,
  integral: F64 = 0.0,
  segment: Size = 0,
  held_seconds: Int = 0,
}

pub fn Firmware.is_over(self) -> Bool { @segment == @schedule.size }

// Returns the next sample's time. The clock wraps around an hour into the firing.
pub fn Firmware.tick(edit self) -> u32 {
  @seconds += 1
  u32.wrap((@seconds - 3_600) * 1_000)
}

// What a sample says of the elements.
pub fn Firmware.says_elements_on(self) -> Bool {
  @elements_on
    and (@were_elements_on or not @switches_between_samples)
    and not @switches_faster_than_samples
}

// Acts on a reading, and returns its reason if it's a fault. The schedule takes any reading that's
// far from `tip` for a spike.
pub fn Firmware.act_on(edit self, reading: Reading, tip: F64) -> Reason? {
  @were_elements_on = @elements_on
  match reading {
    :fault(reason) => return reason
    :temperature(tenths) => {
      temperature = F64(tenths) / 10.0
      @reading = if @says_what_it_wants { min(temperature, @last_temperature) } else { temperature }
      @last_temperature = temperature
      @elements_on = @wants_heat()
    }
    :doubtful(_) => @elements_on = not @rests_in_doubt and @wants_heat()
  }

  @wants_full_heat = @says_what_it_wants and @is_flat_out()
  if @seconds % @power_limit.cycle >= @power_limit.on { @elements_on = false }
  @follow_schedule(tip)
  none
}

fn Firmware.wants_heat(edit self) -> Bool {
  error = @setpoint - @reading
  match @control {
    :thermostat => error > if @elements_on { -1.0 } else { 1.0 }
    :proportional => {
      @integral = (@integral + error.clamp(-20.0, 20.0) / 10_000.0).clamp(0.0, 1.0)
      F64(@seconds % 20) / 20.0 < @integral + error / 15.0
    }
  }
}

// Whether the firmware is short of its setpoint, and its control wouldn't rest the elements.
fn Firmware.is_flat_out(self) -> Bool {
  error = @setpoint - @reading
  match @control {
    :thermostat => error > 1.0
    :proportional => error > 0.0 and @integral + error / 15.0 >= 1.0
  }
}

fn Firmware.follow_schedule(edit self, tip: F64) {
  segment = @schedule[@segment]
  most = segment.rate / 3_600.0
  @setpoint += (segment.target - @setpoint).clamp(-most, most)

  // A spike that lands on the target doesn't count, or a firing could skip its climb and its hold.
  has_arrived = (@reading - segment.target).abs() < 1.0 and (@reading - tip).abs() < 10.0
  if @held_seconds > 0 or has_arrived { @held_seconds += 1 }
  if @held_seconds > segment.hold_minutes * 60 { (@segment, @held_seconds) = (@segment + 1, 0) }
}
