// A simulated kiln that's fired by a pair of probes.
import /curve { Curve }
import /kilnprobe { Reason }
import /limits { default_limits }
import /pair { Pair, PairSample, ProbeStatus }
import ./firmware { Firmware }
import ./kiln { Kiln, Model }
import ./thermocouple { Noise, Thermocouple, pieces }

pub data PairFiring {
  kiln: Kiln,
  firmware: Firmware,
  noise: Noise,
  thermocouples: [Thermocouple; 2] = [Thermocouple {}; 2],
  pair: Pair,
  // What the pair last said of each probe.
  statuses: [ProbeStatus; 2] = [ProbeStatus { reading: :temperature(200), low: false }; 2],
}

pub fn PairFiring.new(model: Model, firmware: Firmware, noise: Noise = Noise {}) -> PairFiring {
  curve = Curve.new(pieces)
  pair = Pair.new(curve, curve, default_limits(), most_apart: 300)
  PairFiring { kiln: Kiln { model }, firmware, noise, pair }
}

// Runs for a second, and returns the pair's fault if it has one.
pub fn PairFiring.step(edit self) -> Reason? {
  @kiln.step(@firmware.elements_on)
  for edit thermocouple in @thermocouples { thermocouple.step(@kiln, edit @noise) }
  first = @thermocouples[0].measure(@kiln, edit @noise)
  second = @thermocouples[1].measure(@kiln, edit @noise)
  time_ms = @firmware.tick()
  answer = @pair.read(PairSample {
    time_ms,
    first,
    second,
    elements_on: @firmware.says_elements_on(),
    wants_full_heat: @firmware.wants_full_heat,
  })

  @statuses = [answer.first, answer.second]
  hotter_tip = max(
    @thermocouples[0].corrected(@pair.first.offset),
    @thermocouples[1].corrected(@pair.second.offset),
  )

  @firmware.act_on(answer.reading, hotter_tip)
}

pub fn PairFiring.needs_attention(self, probe: Int) -> Bool {
  @statuses[probe].low or @statuses[probe].reading is :fault(_)
}

pub fn PairFiring.trusts_both(self) -> Bool { not @needs_attention(0) and not @needs_attention(1) }

// These three expect no fault on the way.
pub fn PairFiring.run_until(edit self, is_done: fn(PairFiring) -> Bool) {
  while not is_done(self) { expect @step() is none }
}

pub fn PairFiring.fire_to(edit self, degrees: F64) {
  @run_until(now => now.kiln.degrees >= degrees)
}

pub fn PairFiring.finish(edit self) { @run_until(now => now.firmware.is_over()) }

// Returns the fault that has to come before the kiln is this hot.
pub fn PairFiring.fault_under(edit self, degrees: F64) -> Reason {
  loop {
    expect @kiln.degrees < degrees and not @firmware.is_over()
    if @step() is some(reason) { return reason }
  }
}
