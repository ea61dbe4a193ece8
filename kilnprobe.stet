// Turns a kiln's thermocouple voltages into temperatures, and notices when the probe can no longer
// be trusted. It's for firmware in C, and uses no heap or floating point.
must not panic
must terminate

import ./curve { Curve, OffCurve }
import ./evidence { Doubt }
import ./floor { Floor }
import ./limits { BadLimit, CheckedLimits, Limits }
import ./pair  // This puts its exports in the C library.
import ./polynomial { Tenths }
import ./rests { Phase, Rests }
import ./smoother { Smoother }
import ./stall { Stall }
import ./standstill { Standstill }
import ./stretch { Stretches }
import ./units { fine_per_tenth }

// One measurement.
pub data Sample {
  // From a clock that only runs forward. It may start anywhere, and wrap around.
  time_ms: u32,
  nanovolts: Int,
  // The temperature at the board's terminals, in tenths of a degree Celsius.
  terminals: Int,
  // Whether the elements are on. Pass false if they've been off at all since the sample before.
  elements_on: Bool,
  // Whether, ever since the sample before, the firmware has been short of its setpoint and asking
  // for all the heat that it's allowed. The elements needn't have been on. If unsure, pass false.
  wants_full_heat: Bool = false,
}

pub type Reason =
  // The voltage is too high for the curve, as it is when a pulled-up input loses its probe.
  | above_curve
  // The voltage is too low for the curve, as it is when a probe is broken or wired backward.
  | below_curve
  // The terminals' temperature is off the curve, so the board's own sensor has failed.
  | bad_terminals
  // The reading is cooler than the kiln can be. It fell too fast, fell while the elements were on,
  // or climbed too slowly for the power. The probe has slipped out, shorted, broken or stuck, or
  // the elements are dead.
  | too_cool
  // The elements have stayed on, or full heat has been wanted, and the reading has stopped
  // climbing or the voltage has stood still. The probe is stuck, or the kiln can get no hotter.
  | stalled
  // A sample is older than the one before it, so no rate can be judged.
  | clock_went_back
  // Over 100 samples in a row have had the same time, so no evidence can build up.
  | clock_stopped
  // One probe of a pair has been reported, and the other is known to read low.
  | probes_disagree

pub type Reading =
  // In tenths of a degree Celsius, with the probe's offset added.
  | temperature(Int)
  // This sample is no good, but it may only be a glitch. Carry on, and try the next.
  | doubtful(Reason)
  // The probe can't be trusted. Turn the elements off.
  | fault(Reason)

// Firmware may sample faster than its clock ticks, but more than this means that it has stopped.
const most_samples_at_a_time = 100

pub type SamplesAtATime = Int where 0 <= it <= most_samples_at_a_time

// What's added to a probe's temperatures, in tenths of a degree.
pub type Offset = Int where -500 <= it <= 500

// Watches one probe through one firing.
pub type Probe {
  pub readonly curve: Curve,
  pub readonly limits: CheckedLimits,
  pub readonly offset: Offset = 0,
  pub readonly last_ms: u32? = none,
  pub readonly samples_at_last_ms: SamplesAtATime = 0,
  pub readonly were_elements_on: Bool = false,
  pub readonly floor: Floor = Floor.new(),
  pub readonly smoother: Smoother = Smoother.new(),
  pub readonly rests: Rests = Rests.new(),
  pub readonly stall: Stall = Stall.new(),
  pub readonly standstill: Standstill = Standstill.new(),
  pub readonly stretches: Stretches = Stretches.new(),
  pub readonly doubt: Doubt = Doubt.new(),
  pub readonly fault: Reason? = none,
}

// Begins to watch a probe, with a copy of its curve. Making a new one is the only way to clear a
// fault.
export fn Probe.new(curve: Curve, limits: Limits) -> Probe fails BadLimit {
  claim succeeds == limits.are_in_range()
  claim if succeeds { identical(result.curve, curve) and result.fault is none }
  claim if succeeds { result.limits.are(limits) and result.offset == 0 }

  Probe { curve, limits: limits.checked() }
}

// Corrects a probe that reads a little off. From the next sample, `offset` is added to each of its
// temperatures in place of the offset before, so a probe that reads too hot needs a negative one.
// It's in tenths of a degree. Returns false, and changes nothing, unless it's from -500 to 500.
export fn Probe.set_offset(edit self, offset: Int) -> Bool {
  claim result == (-500 <= offset <= 500)
  claim identical(self, if result { (old self).with_offset(offset) } else { old self })

  @offset = Offset.of(offset) else return false
  true
}

pub spec fn Probe.with_offset(self, offset: Offset) -> Probe { Probe { ..self, offset } }

// Call this with every sample, about once a second.
export fn Probe.read(edit self, sample: Sample) -> Reading {
  claim if result is :temperature(tenths) {
    @curve.is_within_a_degree(tenths - @offset, sample.nanovolts, sample.terminals)
  }

  claim identical(@curve, old @curve) and @limits == old @limits and @offset == old @offset

  // A fault is remembered, and is then the answer to every sample.
  claim @fault == if result is :fault(reason) { some(reason) } else { none }
  claim if old @fault is some(reason) { result == :fault(reason) }

  // The clock is blamed just when it steps back, or forward by half its range or more.
  claim if old @fault is none {
    (result == :fault(:clock_went_back))
      == (old @last_ms is some(last) and (Int(sample.time_ms) - last).floor_mod(1 << 32) >= 1 << 31)
  }

  // One probe has nothing to disagree with.
  claim if old @fault is none {
    result is not (:fault(:probes_disagree) | :doubtful(:probes_disagree))
  }

  if @fault is some(reason) { return :fault(reason) }

  reading = @judge(sample)
  if reading is :fault(reason) { @fault = reason }
  reading
}

fn Probe.judge(edit self, sample: Sample) -> Reading {
  elapsed_ms = @advance_clock(sample.time_ms) catch reason { return :fault(reason) }
  phase = @rests.next_phase(sample.elements_on, sample.wants_full_heat)
  @pass_time(elapsed_ms, sample.elements_on, phase)

  tenths = @curve.temperature(sample.nanovolts, sample.terminals) catch problem {
    return @distrust(reason_for(problem), elapsed_ms)
  }

  match @floor.verdict(@limits, tenths) {
    :plausible => {
      @trust(sample, tenths, elapsed_ms, phase)
      if @stall.is_overdue(@limits) or @standstill.is_overdue() { return :fault(:stalled) }
    }

    // This counts against the probe, but is still passed on. Firmware that cut the power for it
    // would let the floor sink, and a probe that was slipping slowly would never be reported.
    :suspect => {
      @doubt.add(elapsed_ms)
      if @doubt.is_enough() { return :fault(:too_cool) }
    }

    :impossible => return @distrust(:too_cool, elapsed_ms)
  }

  // These weigh their own evidence and withhold nothing, so they can't put off any fault above.
  @stretches.add(@limits, tenths, elapsed_ms)
  if @stretches.is_overdue() { return :fault(:too_cool) }

  // The evidence above leaves the offset out. Otherwise a new one could pass for a fall or a climb,
  // and a positive one could make a shorted probe look like a warm hold.
  :temperature(tenths + @offset)
}

// Returns the time since the sample before.
fn Probe.advance_clock(edit self, time_ms: u32) -> u32 fails Reason {
  elapsed_ms = time_since(@last_ms, time_ms) else fail :clock_went_back
  in_a_row = if elapsed_ms == 0 { @samples_at_last_ms + 1 } else { 1 }
  @samples_at_last_ms = SamplesAtATime.of(in_a_row) else fail :clock_stopped
  @last_ms = time_ms
  elapsed_ms
}

// Ages each detector, whatever the sample's voltage turns out to be. Their order doesn't matter.
fn Probe.pass_time(edit self, elapsed_ms: u32, elements_on: Bool, phase: Phase) {
  @floor.pass_time(@limits, elapsed_ms, is_heated: @were_elements_on and elements_on)
  @stall.pass_time(elapsed_ms, phase)
  @standstill.pass_time(elapsed_ms, phase)
  @stretches.pass_time(@limits, elapsed_ms, elements_on)
  @were_elements_on = elements_on
}

// Learns from a plausible sample, which read `tenths`.
fn Probe.trust(edit self, sample: Sample, tenths: Tenths, elapsed_ms: u32, phase: Phase) {
  @doubt.fade(elapsed_ms)
  @floor.add(@limits, tenths, elapsed_ms)
  if @smoother.add(tenths, elapsed_ms) is some(smoothed) {
    @rests.add(@limits, tenths * fine_per_tenth, smoothed)
    @stall.add(@limits, smoothed)
  }

  // This has to follow the stall, whose patience this sample may have changed.
  if phase == :heating {
    allowed_ms = @stall.allowed_ms(@limits)
    @standstill.add(@curve, sample.nanovolts, sample.terminals, tenths, elapsed_ms, allowed_ms)
  }
}

fn Probe.distrust(edit self, reason: Reason, elapsed_ms: u32) -> Reading {
  @doubt.add(elapsed_ms)
  if @doubt.is_enough() { :fault(reason) } else { :doubtful(reason) }
}

// The clock wraps, so a step of half its range or more is taken to be a step back, and gives none.
pub fn time_since(last_ms: u32?, now_ms: u32) -> u32? {
  elapsed_ms = now_ms -% (last_ms else now_ms)
  if elapsed_ms < 1 << 31 { elapsed_ms } else { none }
}

table reason_for(problem: OffCurve) -> Reason {
  :above_curve   => :above_curve
  :below_curve   => :below_curve
  :bad_terminals => :bad_terminals
}
