// A simulated probe on the invented curve, with its noise and what can go wrong with it.
import random
import /curves { invented, measured }
import /pair { Measurement }
import /piecewise { Piece }
import ./kiln { Kiln, room }

pub const pieces: List<Piece> = invented()

pub type Mishap =
  | no_mishap
  // The input gives this many nanovolts from now on.
  | reads(Int)
  // The tip moves, with a time constant of `seconds`, to where it gets a `share` of the kiln's
  // heat.
  | slips(Slip)
  // The reading stays where it was, though it's still noisy.
  | sticks

pub data Slip { share: F64, seconds: F64 }

pub fn slip(share: F64, seconds: F64) -> Mishap { :slips(Slip { share, seconds }) }

pub const left_out = slip(0.0, 1.0)
pub const shorted = Mishap.reads(0)
pub const broken = Mishap.reads(200_000_000)

// Each probe of a pair draws its own noise and glitches from the one generator.
pub data Noise {
  rng: random.Rng = random.new(1),
  // The standard deviation, and the share of samples that are wildly wrong.
  degrees: F64 = 1.0,
  glitches: F64 = 0.002,
  // About how long the noise takes to change, as it does behind a filter or in a draft.
  seconds: F64 = 1.0,
  // What the input gives in the very first sample, and every `spike_seconds` after it.
  regular_spike: Int? = none,
  spike_seconds: Int = 20,
}

pub fn Noise.seeded(seed: u64) -> Noise { Noise { rng: random.new(seed) } }

pub const no_noise = Noise { degrees: 0.0, glitches: 0.0 }

pub data Thermocouple {
  mishap: Mishap = :no_mishap,
  tip: F64 = room,
  // How many degrees too hot it reads.
  drift: F64 = 0.0,
  // Its noise just now, in standard deviations.
  deviations: F64 = 0.0,
}

pub fn Thermocouple.step(edit self, kiln: Kiln, edit noise: Noise) {
  @tip = match @mishap {
    :slips(how) => @tip + (room + how.share * (kiln.degrees - room) - @tip) / how.seconds
    :sticks => @tip
    :no_mishap | :reads(_) => @tip + (kiln.degrees - @tip) / 15.0
  }

  kept = 1.0 - 1.0 / noise.seconds
  @deviations = kept * @deviations + (1.0 - kept * kept).sqrt() * noise.rng.normal()
}

pub fn Thermocouple.measure(self, kiln: Kiln, edit noise: Noise) -> Measurement {
  terminals = kiln.terminals()
  var nanovolts = measured(pieces, @tip + @drift + noise.degrees * @deviations, terminals)
  if @mishap is :reads(fixed) { nanovolts = fixed }
  if noise.rng.chance(noise.glitches) { nanovolts += noise.rng.between(-30_000_000, 30_000_000) }
  if noise.regular_spike is some(spike) and kiln.seconds % noise.spike_seconds == 1 {
    nanovolts = spike
  }

  Measurement { nanovolts, terminals: (terminals * 10.0).round().to_int_clamped(0, 14_000) }
}

// Its temperature with this offset, and no noise.
pub fn Thermocouple.corrected(self, offset: Int) -> F64 { @tip + @drift + F64(offset) / 10.0 }

// Its voltage stays as it is now.
pub fn Thermocouple.frozen(self, kiln: Kiln) -> Mishap {
  :reads(measured(pieces, @tip, kiln.terminals()))
}
