// A pair answers as DETAILS.md says. These laws are for any samples, however far apart, and any
// offsets.
part of proved

// A sample, and the offsets that the firmware tries to set just before it. One that's out of range
// changes nothing, so it also stands for setting none.
pub data Turn { first_offset: Int, second_offset: Int, sample: PairSample }

fn feed_pair(edit pair: Pair, turn: Turn) -> PairAnswer {
  _ = pair.set_first_offset(turn.first_offset)
  _ = pair.set_second_offset(turn.second_offset)
  pair.read(turn.sample)
}

// The same turn, for two probes that aren't in a pair.
fn feed_apart(edit first: Probe, edit second: Probe, turn: Turn) -> (Reading, Reading) {
  _ = first.set_offset(turn.first_offset)
  _ = second.set_offset(turn.second_offset)
  sample = turn.sample
  (first.read(alone(sample, sample.first)), second.read(alone(sample, sample.second)))
}

// The sample that one of the probes would get alone. Like the rest of this file, it's written from
// DETAILS.md, and mustn't be shared with the pair that it checks.
fn alone(sample: PairSample, own: Measurement) -> Sample {
  Sample {
    time_ms: sample.time_ms,
    nanovolts: own.nanovolts,
    terminals: own.terminals,
    elements_on: sample.elements_on,
    wants_full_heat: sample.wants_full_heat,
  }
}

// Each probe's own reading is just what it would get alone, even after the pair's fault.
pub fn own_readings_are_as_alone(
  first_curve: Curve,
  second_curve: Curve,
  limits: Limits,
  most_apart: Limit,
  turns: [Turn],
) -> Bool {
  claim result == limits.are_in_range()

  var pair = Pair.new(first_curve, second_curve, limits, most_apart) catch _ { return false }
  var first = Probe.new(first_curve, limits) catch _ { return false }
  var second = Probe.new(second_curve, limits) catch _ { return false }
  for turn in turns {
    invariant identical(pair.first, first) and identical(pair.second, second)

    answer = feed_pair(edit pair, turn)
    (one, other) = feed_apart(edit first, edit second, turn)
    if answer.first.reading != one or answer.second.reading != other { return false }
  }

  true
}

// What the samples so far have shown of one probe. Its count is in half milliseconds.
data History { count: Int = 0, low: Bool = false, reported_at: Int? = none }

fn History.after(
  self,
  at: Int,
  gap_ms: u32,
  own: Reading,
  other: Reading,
  most_apart: Limit,
) -> History {
  if own is :fault(_) { return History { ..self, reported_at: @reported_at else at } }

  :temperature(mine) = own else return self
  :temperature(theirs) = other else return self
  ms = min(Int(gap_ms), 4_000)
  count = if mine < theirs - most_apart { @count + 2 * ms } else { max(@count - ms, 0) }
  History { ..self, count, low: @low or count >= 2 * 5 * 60_000 }
}

// The six rules for the pair's reading, in their order.
fn by_the_rules(
  last: Reading?,
  first: Reading,
  second: Reading,
  of_first: History,
  of_second: History,
) -> Reading? {
  if last is some(:fault(_)) { return last }
  if of_first.reported_at is some(first_at) and of_second.reported_at is some(second_at) {
    return if second_at > first_at { second } else { first }
  }

  if (first is :fault(_) and of_second.low) or (second is :fault(_) and of_first.low) {
    return :fault(:probes_disagree)
  }

  if first is :temperature(one) and second is :temperature(other) {
    return if one >= other { first } else { second }
  }

  if first is :temperature(_) and not of_first.low { return first }
  if second is :temperature(_) and not of_second.low { return second }
  if first is :doubtful(_) { first } else if second is :doubtful(_) { second } else { none }
}

// Whether the pair has kept up with a probe's history, before the sample `at`.
spec fn History.fits(self, probe: Probe, amount: Int, at: Int) -> Bool {
  amount == (if @low { 600_000 } else { @count })
    and (@low or @count < 600_000)
    and 0 <= @count <= 8_000 * at
    and (@reported_at is none) == (probe.fault is none)
    and (@reported_at else -1) < at
}

// Given the probes' own readings, each is low just when its count says so, and the pair's reading
// is that of the first rule that applies. One always does.
pub fn pair_keeps_to_its_rules(
  first_curve: Curve,
  second_curve: Curve,
  limits: Limits,
  most_apart: Limit,
  turns: [Turn],
) -> Bool {
  claim result == limits.are_in_range()

  var pair = Pair.new(first_curve, second_curve, limits, most_apart) catch _ { return false }
  var first = History {}, second = History {}
  var last: Reading? = none
  for at, turn in turns {
    invariant pair.most_apart == most_apart
    invariant first.fits(pair.first, pair.first_shortfall.evidence.amount, at)
    invariant second.fits(pair.second, pair.second_shortfall.evidence.amount, at)
    invariant pair.fault == if last is some(:fault(reason)) { some(reason) } else { none }
    invariant is_up_to(pair.first, turns, at)

    answer = feed_pair(edit pair, turn)
    (one, other) = (answer.first.reading, answer.second.reading)
    gap_ms = turn.sample.time_ms -% turns[max(at - 1, 0)].sample.time_ms
    first = first.after(at, gap_ms, one, other, most_apart)
    second = second.after(at, gap_ms, other, one, most_apart)
    last = by_the_rules(last, one, other, first, second)
    if answer.first.low != first.low or answer.second.low != second.low { return false }
    if last != some(answer.reading) { return false }
  }

  true
}

// For as long as the probes' temperatures are within `most_apart` of each other, neither is low,
// and the pair is only a fault if each of them would be one alone.
pub fn close_probes_are_trusted(
  first_curve: Curve,
  second_curve: Curve,
  limits: Limits,
  most_apart: Limit,
  turns: [Turn],
) -> Bool {
  claim result == limits.are_in_range()

  var pair = Pair.new(first_curve, second_curve, limits, most_apart) catch _ { return false }
  var first = Probe.new(first_curve, limits) catch _ { return false }
  var second = Probe.new(second_curve, limits) catch _ { return false }
  for turn in turns {
    invariant identical(pair.first, first) and identical(pair.second, second)
    invariant pair.most_apart == most_apart
    invariant pair.first_shortfall.evidence.amount == 0
      and pair.second_shortfall.evidence.amount == 0

    (one, other) = feed_apart(edit first, edit second, turn)
    if one is :temperature(a) and other is :temperature(b) and (a - b).abs() > most_apart {
      return true
    }

    answer = feed_pair(edit pair, turn)
    if answer.first.low or answer.second.low { return false }
    if answer.reading is :fault(_) and not (one is :fault(_) and other is :fault(_)) {
      return false
    }
  }

  true
}

// Whatever came before, and whatever they read, 101 samples with the same time end in a fault.
pub fn stopped_clock_stops_a_pair(edit pair: Pair, samples: [PairSample], time_ms: u32) {
  proved require every sample in samples { sample.time_ms == time_ms }
  claim if samples.size >= 101 { pair.fault is not none }

  for at, sample in samples {
    invariant has_counted(pair.first, at, time_ms) and has_counted(pair.second, at, time_ms)

    _ = pair.read(sample)
  }
}

spec fn has_counted(probe: Probe, samples: Int, time_ms: u32) -> Bool {
  samples == 0
    or probe.fault is not none
    or (probe.last_ms == some(time_ms) and samples <= probe.samples_at_last_ms)
}

// Firmware heats on by its last temperature while the pair is doubtful. That never lasts for 20
// seconds, or for 80 if both probes are low, and can take turns to be doubtful. As ever, a sample
// counts for at most 4 seconds.
pub fn doubt_soon_ends(
  first_curve: Curve,
  second_curve: Curve,
  limits: Limits,
  most_apart: Limit,
  turns: [Turn],
) -> Bool {
  claim result == limits.are_in_range()

  var pair = Pair.new(first_curve, second_curve, limits, most_apart) catch _ { return false }
  var doubtful_ms = 0
  for at, turn in turns {
    invariant 0 <= doubtful_ms <= doubt_of(pair.first) + doubt_of(pair.second)
    invariant pair.first_shortfall.is_low() or 2 * doubtful_ms <= doubt_of(pair.first)
    invariant pair.second_shortfall.is_low() or 2 * doubtful_ms <= doubt_of(pair.second)
    invariant is_up_to(pair.first, turns, at) and is_up_to(pair.second, turns, at)

    answer = feed_pair(edit pair, turn)
    gap_ms = turn.sample.time_ms -% turns[max(at - 1, 0)].sample.time_ms
    doubtful_ms = if answer.reading is :doubtful(_) {
      doubtful_ms + min(Int(gap_ms), 4_000)
    } else {
      0
    }

    longest_ms = if answer.first.low and answer.second.low { 80_000 } else { 20_000 }
    if doubtful_ms >= longest_ms { return false }
  }

  true
}

// The evidence against a probe, in half milliseconds.
spec fn doubt_of(probe: Probe) -> Int {
  if probe.fault is none { probe.doubt.amount } else { 40_000 }
}

// Whether a probe has been reported, or has the time of the sample before `at`.
spec fn is_up_to(probe: Probe, turns: [Turn], at: Int) -> Bool {
  probe.fault is not none
    or probe.last_ms == if 0 < at <= turns.size { some(turns[at - 1].sample.time_ms) } else { none }
}
