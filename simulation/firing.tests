// A simulated kiln that's fired by one probe.
import /curve { Curve }
import /kilnprobe { Probe, Reason, Sample }
import /limits { Limits, default_limits }
import ./firmware { Firmware }
import ./kiln { Kiln, Model }
import ./thermocouple { Noise, Thermocouple, pieces }

pub data Firing {
  kiln: Kiln,
  firmware: Firmware,
  noise: Noise,
  thermocouple: Thermocouple = Thermocouple {},
  probe: Probe,
}

pub fn Firing.new(
  model: Model,
  firmware: Firmware,
  noise: Noise = Noise {},
  limits: Limits = default_limits(),
) -> Firing {
  Firing { kiln: Kiln { model }, firmware, noise, probe: Probe.new(Curve.new(pieces), limits) }
}

// Skips the early part of a firing. Call this before the first step.
pub fn Firing.start_at(edit self, degrees: F64, setpoint: F64) {
  (@kiln.degrees, @thermocouple.tip, @firmware.setpoint) = (degrees, degrees, setpoint)
}

// Runs for a second, and returns the fault if one is reported.
pub fn Firing.step(edit self) -> Reason? {
  @kiln.step(@firmware.elements_on)
  @thermocouple.step(@kiln, edit @noise)
  measurement = @thermocouple.measure(@kiln, edit @noise)
  time_ms = @firmware.tick()
  reading = @probe.read(Sample {
    time_ms,
    nanovolts: measurement.nanovolts,
    terminals: measurement.terminals,
    elements_on: @firmware.says_elements_on(),
    wants_full_heat: @firmware.wants_full_heat,
  })

  @firmware.act_on(reading, @thermocouple.tip)
}

// These all expect no fault on the way.
pub fn Firing.run_until(edit self, is_done: fn(Firing) -> Bool) {
  while not is_done(self) { expect @step() is none }
}

pub fn Firing.run_for(edit self, minutes: Int) {
  end = @kiln.seconds + minutes * 60
  @run_until(now => now.kiln.seconds == end)
}

pub fn Firing.fire_to(edit self, degrees: F64) { @run_until(now => now.kiln.degrees >= degrees) }

pub fn Firing.heat_tip_to(edit self, degrees: F64) {
  @run_until(now => now.thermocouple.tip >= degrees)
}

pub fn Firing.finish(edit self) { @run_until(now => now.firmware.is_over()) }
