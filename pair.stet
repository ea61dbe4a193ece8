// Watches two probes that are side by side, so that a firing can outlast either of them.
must not panic
must terminate

import ./curve { Curve }
import ./kilnprobe { Probe, Reading, Reason, Sample, time_since }
import ./limits { BadLimit, Limit, Limits }
import ./shortfall { Shortfall }

// What's measured for one probe of a pair.
pub data Measurement {
  nanovolts: Int,
  // The temperature at this probe's terminals, in tenths of a degree Celsius.
  terminals: Int,
}

// One measurement of each probe. The other fields are as in a Sample.
pub data PairSample {
  time_ms: u32,
  first: Measurement,
  second: Measurement,
  elements_on: Bool,
  wants_full_heat: Bool = false,
}

// How one probe of a pair is doing.
pub data ProbeStatus {
  // What it would get alone. This is for the display, and not for the elements.
  reading: Reading,
  // Whether it has been more than `most_apart` cooler than the other for five minutes, less half
  // of the time between. That's only a warning, but the pair won't go by this probe alone.
  low: Bool,
}

spec fn ProbeStatus.is_good(self) -> Bool { @reading is :temperature(_) and not @low }

pub data PairAnswer {
  // The pair's reading, which is the one to go by.
  reading: Reading,
  first: ProbeStatus,
  second: ProbeStatus,
}

// Watches two probes through one firing.
pub type Pair {
  pub readonly first: Probe,
  pub readonly second: Probe,
  pub readonly most_apart: Limit,
  pub readonly first_shortfall: Shortfall = Shortfall.new(),
  pub readonly second_shortfall: Shortfall = Shortfall.new(),
  pub readonly fault: Reason? = none,
}
  // The pair is a fault just when one probe is reported, and the other is reported or low.
  claim (@fault is not none)
    == ((@first.fault is not none and (@second.fault is not none or @second_shortfall.is_low()))
      or (@second.fault is not none and @first_shortfall.is_low()))

// Begins to watch two probes, with a copy of each one's curve. `most_apart` is how far two good
// probes may differ after their offsets, in tenths of a degree from 1 to 20,000. Making a new pair
// is the only way to clear a fault or `low`.
export fn Pair.new(first: Curve, second: Curve, limits: Limits, most_apart: Int) -> Pair
    fails BadLimit {
  claim succeeds == (limits.are_in_range() and 1 <= most_apart <= 20_000)
  claim if succeeds { result.most_apart == most_apart and result.fault is none }

  Pair {
    first: Probe.new(first, limits),
    second: Probe.new(second, limits),
    most_apart: Limit.of(most_apart) else fail :most_apart,
  }
}

// Sets the first probe's offset, as `Probe.set_offset` does. The pair compares the corrected
// temperatures. Returns false, and changes nothing, unless it's from -500 to 500.
export fn Pair.set_first_offset(edit self, offset: Int) -> Bool {
  claim result == (-500 <= offset <= 500)
  claim identical(self, Pair { ..old self, first: @first })
  claim identical(@first, if result { (old @first).with_offset(offset) } else { old @first })

  @first.set_offset(offset)
}

// Does the same for the second probe.
export fn Pair.set_second_offset(edit self, offset: Int) -> Bool {
  claim result == (-500 <= offset <= 500)
  claim identical(self, Pair { ..old self, second: @second })
  claim identical(@second, if result { (old @second).with_offset(offset) } else { old @second })

  @second.set_offset(offset)
}

// Call this with every sample, about once a second.
export fn Pair.read(edit self, sample: PairSample) -> PairAnswer {
  // A temperature is within a degree of one probe's curve, plus that probe's offset.
  claim if result.reading is :temperature(tenths) {
    is_accurate(tenths, @first, sample.first) or is_accurate(tenths, @second, sample.second)
  }

  // Whatever one probe says, the pair's temperature is never cooler than the other's own, and it's
  // never that of a low probe alone.
  claim if result.reading is :temperature(tenths) {
    (result.first.reading is not :temperature(one) or tenths >= one)
      and (result.second.reading is not :temperature(other) or tenths >= other)
      and (result.first.is_good()
        or result.second.is_good()
        or (result.first.reading is :temperature(_) and result.second.reading is :temperature(_)))
  }

  // One good probe is enough.
  claim if result.first.is_good() or result.second.is_good() { result.reading is :temperature(_) }

  // A fault is remembered, and is then the answer to every sample. A low probe stays low.
  claim @fault == if result.reading is :fault(reason) { some(reason) } else { none }
  claim if old @fault is some(reason) { result.reading == :fault(reason) }
  claim result.first.low == @first_shortfall.is_low()
    and result.second.low == @second_shortfall.is_low()
  claim if (old @first_shortfall).is_low() { result.first.low }
  claim if (old @second_shortfall).is_low() { result.second.low }

  was_first_reported = @first.fault is not none
  since_last = time_since(@first.last_ms, sample.time_ms)
  first_reading = @first.read(sample.with_only(sample.first))
  second_reading = @second.read(sample.with_only(sample.second))
  if first_reading is :temperature(one)
      and second_reading is :temperature(other)
      and since_last is some(elapsed_ms) {
    @first_shortfall.add(other - one > @most_apart, elapsed_ms)
    @second_shortfall.add(one - other > @most_apart, elapsed_ms)
  }

  first = ProbeStatus { reading: first_reading, low: @first_shortfall.is_low() }
  second = ProbeStatus { reading: second_reading, low: @second_shortfall.is_low() }
  if @fault is some(reason) { return PairAnswer { reading: :fault(reason), first, second } }

  reading = choose(first, second, was_first_reported)
  if reading is :fault(reason) { @fault = reason }
  PairAnswer { reading, first, second }
}

spec fn is_accurate(tenths: Int, probe: Probe, measured: Measurement) -> Bool {
  probe.curve.is_within_a_degree(tenths - probe.offset, measured.nanovolts, measured.terminals)
}

fn PairSample.with_only(self, measurement: Measurement) -> Sample {
  Sample {
    time_ms: @time_ms,
    nanovolts: measurement.nanovolts,
    terminals: measurement.terminals,
    elements_on: @elements_on,
    wants_full_heat: @wants_full_heat,
  }
}

// The reading of a pair that has had no fault. `was_first_reported` is as of the sample before.
fn choose(first: ProbeStatus, second: ProbeStatus, was_first_reported: Bool) -> Reading {
  match (first.reading, second.reading) {
    (:fault(_), :fault(_)) => if was_first_reported { second.reading } else { first.reading }
    (:fault(_), _) if second.low => :fault(:probes_disagree)
    (_, :fault(_)) if first.low => :fault(:probes_disagree)

    // A bad probe nearly always reads cool, and it's a cool reading that overfires the pots.
    (:temperature(one), :temperature(other)) => :temperature(max(one, other))
    (:temperature(_), _) if not first.low => first.reading
    (_, :temperature(_)) if not second.low => second.reading

    // At least one of them is doubtful by now.
    (:doubtful(_), _) => first.reading
    else => second.reading
  }
}
