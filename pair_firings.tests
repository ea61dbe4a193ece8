// Whole firings of the simulated kilns, by firmware that goes by a pair of probes.
import ./curve { Curve }
import ./kiln { Control, Firing, Mishap, Model, PowerLimit, Segment, hold_and_cool, room }
import ./kiln { left_out, shorted, slip }
import ./setups { Heat, Setup }
import ./kilnprobe { Reason }
import ./limits { default_limits }
import ./pair { Measurement, Pair, PairSample, ProbeStatus }

// One of the two probes, with its own noise and glitches, and what the pair last said of it.
data Side {
  mishap: Mishap = :no_mishap,
  tip: F64 = room,
  // How many degrees too hot it reads.
  drift: F64 = 0.0,
  deviations: F64 = 0.0,
  status: ProbeStatus = ProbeStatus { reading: :temperature(200), low: false },
}

fn Side.needs_attention(self) -> Bool { @status.low or @status.reading is :fault(_) }

// Its temperature with this offset, and no noise.
fn Side.corrected(self, offset: Int) -> F64 { @tip + @drift + F64(offset) / 10.0 }

// `firing` is the kiln and its firmware. Its own probe isn't used.
data PairFiring { firing: Firing, pair: Pair, sides: [Side; 2] = [Side {}; 2] }

fn PairFiring.new(firing: Firing) -> PairFiring {
  curve = Curve.new(firing.pieces)
  PairFiring { firing, pair: Pair.new(curve, curve, default_limits(), most_apart: 300) }
}

// Runs for a second, and returns the pair's fault if it has one.
fn PairFiring.step(edit self) -> Reason? {
  @firing.heat()
  for edit side in @sides {
    side.tip = side.mishap.next_tip(side.tip, @firing.kiln)
    side.deviations = @firing.next_deviations(side.deviations)
  }

  first = @firing.sample(@sides[0].tip + @sides[0].drift, @sides[0].deviations, @sides[0].mishap)
  second = @firing.sample(@sides[1].tip + @sides[1].drift, @sides[1].deviations, @sides[1].mishap)
  answer = @pair.read(PairSample {
    time_ms: first.time_ms,
    first: Measurement { nanovolts: first.nanovolts, terminals: first.terminals },
    second: Measurement { nanovolts: second.nanovolts, terminals: second.terminals },
    elements_on: first.elements_on,
    wants_full_heat: first.wants_full_heat,
  })

  (@sides[0].status, @sides[1].status) = (answer.first, answer.second)

  // The schedule takes any reading that's far from this for a spike.
  @firing.tip =
    max(@sides[0].corrected(@pair.first.offset), @sides[1].corrected(@pair.second.offset))
  @firing.act_on(answer.reading)
}

fn PairFiring.fire_to(edit self, degrees: F64) {
  while @firing.kiln < degrees { expect @step() is none }
}

fn PairFiring.finish(edit self) {
  while not @firing.is_over() { expect @step() is none }
}

// Returns the fault that has to come before the kiln is this hot.
fn PairFiring.fault_under(edit self, degrees: F64) -> Reason {
  loop {
    expect @firing.kiln < degrees and not @firing.is_over()
    if @step() is some(reason) { return reason }
  }
}

// The studio kiln, on its way to 1,222 degrees and a hold of 15 minutes.
fn cone_six(control: Control, says_what_it_wants: Bool) -> PairFiring {
  schedule = [Segment { target: 1_222.0, rate: 9_999.0, hold_minutes: 15 }]
  PairFiring.new(Firing { ..Firing.new(:studio, control), schedule, says_what_it_wants })
}

const partly_out = slip(0.9, 15.0)
const broken = Mishap.reads(200_000_000)

test "a probe that's partly out from the start is soon low, and the pots aren't overfired" {
  set_time_limit(120s)
  var run = cone_six(each(Control.all), each(false, true))
  bad = each(0, 1)
  run.sides[bad].mishap = partly_out
  while not run.sides[bad].status.low { expect run.step() is none and run.firing.kiln < 400.0 }
  run.finish()
  expect (run.firing.peak - 1_222.0).abs() < 10.0 and not run.sides[1 - bad].needs_attention()
}

test "a firing finishes though a probe breaks, shorts, slips out or sticks at 900 degrees" {
  set_time_limit(120s)
  var before = cone_six(each(Control.all), each(false, true))
  before.fire_to(900.0)
  for mishap in [broken, shorted, slip(0.05, 30.0), slip(0.8, 3_600.0), Mishap.sticks] {
    for bad in [0, 1] {
      var run = copy before
      run.sides[bad].mishap = mishap
      run.finish()
      expect (run.firing.peak - 1_222.0).abs() < 10.0
      expect run.sides[bad].needs_attention() and not run.sides[1 - bad].needs_attention()
    }
  }
}

// The probe ends up with any share of the heat, with a time constant of up to two hours.
data AnySlip { percent: Int, seconds: Int } where 0 <= percent <= 100 and 1 <= seconds <= 7_200

type Loss = breaks | shorts | sticks | slips(AnySlip)

fn Loss.mishap(self) -> Mishap {
  match self {
    :breaks => broken
    :shorts => shorted
    :sticks => :sticks
    :slips(how) => slip(F64(how.percent) / 100.0, F64(how.seconds))
  }
}

test "losing one probe on the climb costs no kiln its firing, under any power limit" (
  setup: Setup,
  loss: Loss,
  lost_at: Heat,
  says_what_it_wants: Bool,
) {
  set_time_limit(120s)
  target = setup.peak(100)
  schedule = [Segment { target, rate: 9_999.0, hold_minutes: 30 }]
  var run = PairFiring.new(Firing { ..setup.firing(), schedule, says_what_it_wants })
  run.fire_to(0.95 * setup.peak(lost_at))
  run.sides[0].mishap = loss.mishap()
  run.finish()

  // A cone is worth 15 degrees or more.
  expect (run.firing.peak - target).abs() < 15.0 and not run.sides[1].needs_attention()
}

// Both probes are good, but one reads 1.5% less of the kiln's heat.
fn expect_good_probes_are_trusted(firing: Firing, cooler: Int) {
  var run = PairFiring.new(firing)
  run.sides[cooler].mishap = slip(0.985, 15.0)
  run.finish()
  expect not run.sides.any(side => side.needs_attention())
}

test "two good probes that differ a little are trusted through a climb, a hold and a cooling" {
  set_time_limit(120s)
  firing = Firing {
    ..Firing.new(each(Model.all), each(Control.all)),
    schedule: hold_and_cool(1_000.0),
    power_limit: PowerLimit { on: each(20, 15) },
    says_what_it_wants: each(false, true),
  }

  expect_good_probes_are_trusted(firing, cooler: each(0, 1))
}

test "two good probes are trusted under any power limit, whatever heat they're held at" (
  setup: Setup,
  heat: Heat,
  says_what_it_wants: Bool,
) {
  set_time_limit(120s)
  schedule = hold_and_cool(setup.peak(heat))
  expect_good_probes_are_trusted(Firing { ..setup.firing(), schedule, says_what_it_wants }, 1)
}

test "two good probes are trusted in the slow climb near peak heat" {
  set_time_limit(120s)
  plain = Firing.new(:tired, each(Control.all))
  firing = Firing { ..plain, noise_seconds: each(1.0, 60.0), says_what_it_wants: each(false, true) }
  expect_good_probes_are_trusted(firing, cooler: 1)
}

test "the firing is stopped if the good probe breaks once the other is low" {
  var run = cone_six(each(Control.all), true)
  bad = each(0, 1)
  run.sides[bad].mishap = partly_out
  run.fire_to(900.0)
  run.sides[1 - bad].mishap = broken
  expect run.fault_under(905.0) == :probes_disagree
}

test "a firing is stopped in time if both probes are lost, together or one after the other" {
  set_time_limit(120s)
  var before = cone_six(each(Control.all), true)
  before.fire_to(900.0)
  mishaps = [broken, shorted, slip(0.05, 600.0), Mishap.sticks]
  for first in mishaps {
    for second in mishaps {
      for degrees in [900.0, 1_000.0] {
        var run = copy before
        run.sides[0].mishap = first
        run.fire_to(degrees)
        run.sides[1].mishap = second
        _ = run.fault_under(degrees + 100.0)
      }
    }
  }
}

test "no power limit from half to full lets two dead probes overfire the pots" (setup: Setup) {
  set_time_limit(120s)
  var run = PairFiring.new(setup.firing())
  (run.sides[0].mishap, run.sides[1].mishap) = (left_out, shorted)
  _ = run.fault_under(650.0)
}

test "two stuck readings are stalled under a power limit, if the firmware says what it wants" {
  var run = cone_six(each(Control.all), true)
  run.firing.power_limit = PowerLimit { on: each(15, 19) }
  run.fire_to(900.0)
  for edit side in run.sides { side.mishap = :sticks }
  expect run.fault_under(1_000.0) == :stalled
}

test "a probe that reads 20 degrees too hot underfires the pots, unless it has an offset" {
  var run = cone_six(each(Control.all), each(false, true))
  run.sides[1].drift = 20.0
  var uncorrected = copy run
  uncorrected.finish()
  expect uncorrected.firing.peak < 1_212.0

  expect run.pair.set_second_offset(-200)
  run.finish()
  expect (run.firing.peak - 1_222.0).abs() < 10.0
    and not run.sides.any(side => side.needs_attention())
}

test "the largest offsets can be set late in the climb, and the firing finishes at the right heat" {
  var run = cone_six(each(Control.all), each(false, true))
  (drift, offset) = each((50.0, -500), (-50.0, 500))
  for edit side in run.sides { side.drift = drift }
  run.fire_to(1_150.0)
  expect run.pair.set_first_offset(offset)
  expect run.pair.set_second_offset(offset)
  run.finish()
  expect (run.firing.peak - 1_222.0).abs() < 10.0
    and not run.sides.any(side => side.needs_attention())
}

// README.md gives the limits that these last tests show.
test "a probe that reads too hot is believed, and has the good one marked low" {
  var run = cone_six(:thermostat, true)
  run.sides[0].mishap = slip(1.1, 15.0)
  run.finish()
  expect run.firing.peak < 1_130.0
    and run.sides[1].status.low
    and not run.sides[0].needs_attention()
}

test "a probe that's partly out is missed if the good one breaks before it's low" {
  var run = cone_six(:thermostat, true)
  run.sides[0].mishap = partly_out
  run.fire_to(200.0)
  run.sides[1].mishap = broken
  run.fire_to(1_300.0)
  expect not run.sides[0].needs_attention() and run.sides[1].needs_attention()
}

test "if both readings stick, each one's spikes hide the other from firmware that rests for them" {
  says_what_it_wants = each(false, true)
  var run = cone_six(:thermostat, says_what_it_wants)
  run.fire_to(900.0)
  (run.firing.noise, run.firing.glitches) = (0.0, 0.0)
  for edit side in run.sides { side.mishap = :sticks }

  // They take turns to spike, so each does so once in four minutes.
  var fault: Reason? = none
  while fault is none and run.firing.kiln < 1_250.0 {
    spiking = (run.firing.seconds / 120) % 2
    spike = if run.firing.seconds % 120 == 0 { 400.0 } else { 0.0 }
    run.sides[spiking].tip += spike
    fault = run.step()
    run.sides[spiking].tip -= spike
  }

  expect fault == if says_what_it_wants { some(Reason.stalled) } else { none }
}

test "a reading that sticks in a hold holds up the cooling" {
  plain = Firing { ..Firing.new(:studio, :thermostat), schedule: hold_and_cool(1_000.0) }
  var run = PairFiring.new(Firing { ..plain, says_what_it_wants: true })
  while run.firing.segment == 0 { expect run.step() is none }
  run.sides[0].mishap = :sticks
  for _ in 0..6 * 3_600 { expect run.step() is none }
  expect run.firing.kiln < 600.0 and not run.firing.is_over() and run.sides[1].status.low
}
