// The kilns and firmware that tests draw at random.
import ./firing { Firing }
import ./firmware { Control, Firmware, PowerLimit }
import ./kiln { Model }
import ./pair_firing { PairFiring }
import ./thermocouple { Noise }

pub type Percent = Int where 50 <= it <= 100
pub type Cycle = Int where 10 <= it <= 600

// Any kiln, under any firmware that allows it half power or more.
pub data Setup {
  model: Model,
  control: Control,
  percent: Percent,
  cycle: Cycle,
  switches_between_samples: Bool,
  rests_in_doubt: Bool,
  seed: u64,
}

fn Setup.firmware(self) -> Firmware {
  Firmware {
    control: @control,
    power_limit: PowerLimit { on: (@cycle * @percent).ceil_div(100), cycle: @cycle },
    switches_between_samples: @switches_between_samples,
    rests_in_doubt: @rests_in_doubt,
  }
}

pub fn Setup.firing(self) -> Firing { Firing.new(@model, @firmware(), Noise.seeded(@seed)) }

pub fn Setup.pair_firing(self) -> PairFiring {
  PairFiring.new(@model, @firmware(), Noise.seeded(@seed))
}

pub type Heat = Int where 5 <= it <= 100

// A share of the heat that every kiln can reach at this power.
pub fn Setup.peak(self, heat: Heat) -> F64 { F64(400 + 8 * @percent) * F64(heat) / 100.0 }
