// One probe on a bench, where a test chooses what it reads. There's no kiln or firmware here.
import ./curve { Curve }
import ./curves { line, measured, whole }
import ./kilnprobe { Probe, Reading, Sample }
import ./limits { Limits, default_limits }
import ./piecewise { Piece }

// In seconds.
pub const minute = 60
pub const hour = 60 * minute

// In tenths of a degree. This is far above the end of any curve.
pub const open_circuit = 99_999

// 40 microvolts a degree, from -50 to 1,400 degrees.
pub fn straight() -> List<Piece> { [line(-500, 14_000)] }

// The probe, and what its next sample will say.
pub data Bench {
  pieces: List<Piece>,
  probe: Probe,
  time_ms: u32 = 0,
  period_ms: u32 = 1_000,
  // In degrees. The probe is told this to the nearest tenth.
  terminals: F64 = 20.0,
  elements_on: Bool = false,
  wants_full_heat: Bool = false,
}

pub fn Bench.new(pieces: List<Piece> = straight(), limits: Limits = default_limits()) -> Bench {
  Bench { pieces, probe: Probe.new(Curve.new(pieces), limits) }
}

// The elements are on, and full heat is wanted.
pub fn Bench.flat_out(
  pieces: List<Piece> = straight(),
  limits: Limits = default_limits(),
) -> Bench {
  Bench { ..Bench.new(pieces, limits), elements_on: true, wants_full_heat: true }
}

// A probe that has read the same for long enough to believe it.
pub fn Bench.settled_at(tenths: Int, elements_on: Bool) -> Bench {
  var bench = Bench { ..Bench.new(), elements_on }
  for _ in 0..41 { expect bench.read(tenths) == :temperature(tenths) }
  bench
}

// These two give the time of the next sample.
pub fn Bench.second(self) -> Int { Int(@time_ms) / 1_000 }

pub fn Bench.hours(self) -> F64 { F64(@second()) / 3_600.0 }

// Has the terminals warm from 20 degrees by `rate` an hour, in whole tenths that are rounded down.
pub fn Bench.warm_terminals(edit self, rate: Int) {
  @terminals = F64(200 + 10 * rate * @second() / hour) / 10.0
}

pub fn Bench.read_voltage(edit self, nanovolts: Int) -> Reading {
  sample = Sample {
    time_ms: @time_ms,
    nanovolts,
    terminals: whole(@terminals * 10.0),
    elements_on: @elements_on,
    wants_full_heat: @wants_full_heat,
  }

  @time_ms = @time_ms +% @period_ms
  @probe.read(sample)
}

// Takes a sample with the probe's tip at this temperature, in the unit of the answer.
pub fn Bench.read(edit self, tenths: Int) -> Reading {
  @read_voltage(measured(@pieces, F64(tenths) / 10.0, @terminals))
}

// Takes a sample, which has to give a temperature unless the probe has stalled. If it has, the
// clock stays at that sample, so that a test can ask when it was.
pub fn Bench.stalls_on(edit self, nanovolts: Int) -> Bool {
  time_ms = @time_ms
  reading = @read_voltage(nanovolts)
  if reading == :fault(:stalled) {
    @time_ms = time_ms
    return true
  }

  expect reading is :temperature(_)
  false
}

pub fn Bench.stalls_at(edit self, degrees: F64) -> Bool {
  @stalls_on(measured(@pieces, degrees, @terminals))
}

// When `stalls_on` or `stalls_at` found the probe stalled, if it did.
pub fn Bench.second_of_stall(self) -> Int? {
  if @probe.fault == some(:stalled) { @second() } else { none }
}

// Climbs at `rate` degrees an hour without stalling, with the elements on in `on` of 20 samples.
pub fn Bench.climb(edit self, from: F64, to: F64, rate: F64, on: Int) {
  for second in 0..whole((to - from) / rate * 3_600.0) {
    @elements_on = @second() % 20 < on
    expect not @stalls_at(from + rate * F64(second) / 3_600.0)
  }
}
