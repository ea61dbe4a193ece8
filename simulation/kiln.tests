// A simulated kiln. Temperatures in this folder are in degrees, and time goes a second at a time.

pub const room = 20.0

// `power` is the climb from cold in degrees an hour, `top` is where the climb would end, and `lag`
// is how many seconds the elements take to be felt. A tired kiln nears its peak at 4 degrees an
// hour.
pub table Model | power: F64 | top: F64 | lag: F64 {
  studio        | 350.0      | 1_360.0  | 60.0
  tired         | 200.0      | 1_293.0  | 90.0
  small         | 900.0      | 1_400.0  | 30.0
  heavy         | 110.0      | 1_340.0  | 180.0
}

pub data Kiln {
  model: Model,
  // The share of their usual power that the elements give, and of its usual heat that the kiln
  // loses.
  mains: F64 = 1.0,
  losses: F64 = 1.0,
  // How many degrees an hour the terminals gain. If it's none, they get 2% of the kiln's heat.
  board_warming: F64? = none,
  seconds: Int = 0,
  degrees: F64 = room,
  peak: F64 = room,
  felt_power: F64 = 0.0,
}

pub fn Kiln.step(edit self, elements_on: Bool) {
  @seconds += 1
  @felt_power += ((if elements_on { @mains } else { 0.0 }) - @felt_power) / @model.lag

  // Some of the heat is conducted away, and some is radiated.
  warmth = (@degrees - room) / (@model.top - room)
  lost = @losses * (0.7 * warmth + 0.3 * warmth.powi(4))
  @degrees += @model.power * (@felt_power - lost) / 3_600.0
  @peak = max(@peak, @degrees)
}

pub fn Kiln.terminals(self) -> F64 {
  room + (@board_warming.map(rate => rate * F64(@seconds) / 3_600.0) else @degrees / 50.0)
}
