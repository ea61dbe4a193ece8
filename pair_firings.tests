// Whole firings of the simulated kilns, by firmware that goes by a pair of probes.
import ./kilnprobe { Reason }
import ./simulation/firmware { Control, Firmware, PowerLimit, hold_and_cool, straight_to }
import ./simulation/kiln { Model }
import ./simulation/pair_firing { PairFiring }
import ./simulation/setups { Heat, Setup }
import ./simulation/thermocouple { Mishap, Noise, broken, left_out, no_noise, shorted, slip }

// The studio kiln, on its way to 1,222 degrees and a hold of 15 minutes.
fn cone_six(control: Control, says_what_it_wants: Bool) -> PairFiring {
  schedule = straight_to(1_222.0, hold_minutes: 15)
  PairFiring.new(:studio, Firmware { control, schedule, says_what_it_wants })
}

const partly_out = slip(0.9, 15.0)

// ---- Two good probes ----

// Both probes are good, but one reads 1.5% less of the kiln's heat.
fn expect_good_probes_are_trusted(edit run: PairFiring, cooler: Int) {
  run.thermocouples[cooler].mishap = slip(0.985, 15.0)
  run.finish()
  expect run.trusts_both()
}

test "two good probes that differ a little are trusted through a climb, a hold and a cooling" {
  set_time_limit(120s)
  firmware = Firmware {
    control: each(Control.all),
    schedule: hold_and_cool(1_000.0),
    power_limit: PowerLimit { on: each(20, 15) },
    says_what_it_wants: each(false, true),
  }

  var run = PairFiring.new(each(Model.all), firmware)
  expect_good_probes_are_trusted(edit run, cooler: each(0, 1))
}

test "two good probes are trusted under any power limit, whatever heat they're held at" (
  setup: Setup,
  heat: Heat,
  says_what_it_wants: Bool,
) {
  set_time_limit(120s)
  var run = setup.pair_firing()
  run.firmware.schedule = hold_and_cool(setup.peak(heat))
  run.firmware.says_what_it_wants = says_what_it_wants
  expect_good_probes_are_trusted(edit run, cooler: 1)
}

test "two good probes are trusted in the slow climb near peak heat" {
  set_time_limit(120s)
  firmware = Firmware { control: each(Control.all), says_what_it_wants: each(false, true) }
  var run = PairFiring.new(:tired, firmware, Noise { seconds: each(1.0, 60.0) })
  expect_good_probes_are_trusted(edit run, cooler: 1)
}

// ---- One is lost ----

test "a probe that's partly out from the start is soon low, and the pots aren't overfired" {
  set_time_limit(120s)
  var run = cone_six(each(Control.all), each(false, true))
  bad = each(0, 1)
  run.thermocouples[bad].mishap = partly_out
  while not run.statuses[bad].low { expect run.step() is none and run.kiln.degrees < 400.0 }
  run.finish()
  expect (run.kiln.peak - 1_222.0).abs() < 10.0 and not run.needs_attention(1 - bad)
}

test "a firing finishes though a probe breaks, shorts, slips out or sticks at 900 degrees" {
  set_time_limit(120s)
  var before = cone_six(each(Control.all), each(false, true))
  before.fire_to(900.0)
  for mishap in [broken, shorted, slip(0.05, 30.0), slip(0.8, 3_600.0), Mishap.sticks] {
    for bad in [0, 1] {
      var run = copy before
      run.thermocouples[bad].mishap = mishap
      run.finish()
      expect (run.kiln.peak - 1_222.0).abs() < 10.0
      expect run.needs_attention(bad) and not run.needs_attention(1 - bad)
    }
  }
}

// The probe ends up with any share of the heat, with a time constant of up to two hours.
data AnySlip { percent: Int, seconds: Int } where 0 <= percent <= 100 and 1 <= seconds <= 7_200

type Loss = breaks | shorts | sticks | slips(AnySlip)

fn Loss.mishap(self) -> Mishap {
  match self {
    :breaks => broken
    :shorts => shorted
    :sticks => :sticks
    :slips(how) => slip(F64(how.percent) / 100.0, F64(how.seconds))
  }
}

test "losing one probe on the climb costs no kiln its firing, under any power limit" (
  setup: Setup,
  loss: Loss,
  lost_at: Heat,
  says_what_it_wants: Bool,
) {
  set_time_limit(120s)
  target = setup.peak(100)
  var run = setup.pair_firing()
  run.firmware.schedule = straight_to(target, hold_minutes: 30)
  run.firmware.says_what_it_wants = says_what_it_wants
  run.fire_to(0.95 * setup.peak(lost_at))
  run.thermocouples[0].mishap = loss.mishap()
  run.finish()

  // A cone is worth 15 degrees or more.
  expect (run.kiln.peak - target).abs() < 15.0 and not run.needs_attention(1)
}

// ---- Both are lost ----

test "the firing is stopped if the good probe breaks once the other is low" {
  var run = cone_six(each(Control.all), true)
  bad = each(0, 1)
  run.thermocouples[bad].mishap = partly_out
  run.fire_to(900.0)
  run.thermocouples[1 - bad].mishap = broken
  expect run.fault_under(905.0) == :probes_disagree
}

test "a firing is stopped in time if both probes are lost, together or one after the other" {
  set_time_limit(120s)
  var before = cone_six(each(Control.all), true)
  before.fire_to(900.0)
  mishaps = [broken, shorted, slip(0.05, 600.0), Mishap.sticks]
  for first in mishaps {
    for second in mishaps {
      for degrees in [900.0, 1_000.0] {
        var run = copy before
        run.thermocouples[0].mishap = first
        run.fire_to(degrees)
        run.thermocouples[1].mishap = second
        _ = run.fault_under(degrees + 100.0)
      }
    }
  }
}

test "no power limit from half to full lets two dead probes overfire the pots" (setup: Setup) {
  set_time_limit(120s)
  var run = setup.pair_firing()
  (run.thermocouples[0].mishap, run.thermocouples[1].mishap) = (left_out, shorted)
  _ = run.fault_under(650.0)
}

test "two stuck readings are stalled under a power limit, if the firmware says what it wants" {
  var run = cone_six(each(Control.all), true)
  run.firmware.power_limit = PowerLimit { on: each(15, 19) }
  run.fire_to(900.0)
  for edit thermocouple in run.thermocouples { thermocouple.mishap = :sticks }
  expect run.fault_under(1_000.0) == :stalled
}

// ---- Offsets ----

test "a probe that reads 20 degrees too hot underfires the pots, unless it has an offset" {
  var run = cone_six(each(Control.all), each(false, true))
  run.thermocouples[1].drift = 20.0
  var uncorrected = copy run
  uncorrected.finish()
  expect uncorrected.kiln.peak < 1_212.0

  expect run.pair.set_second_offset(-200)
  run.finish()
  expect (run.kiln.peak - 1_222.0).abs() < 10.0 and run.trusts_both()
}

test "the largest offsets can be set late in the climb, and the firing finishes at the right heat" {
  var run = cone_six(each(Control.all), each(false, true))
  (drift, offset) = each((50.0, -500), (-50.0, 500))
  for edit thermocouple in run.thermocouples { thermocouple.drift = drift }
  run.fire_to(1_150.0)
  expect run.pair.set_first_offset(offset)
  expect run.pair.set_second_offset(offset)
  run.finish()
  expect (run.kiln.peak - 1_222.0).abs() < 10.0 and run.trusts_both()
}

// ---- What a pair can miss, which README.md names ----

test "a probe that reads too hot is believed, and has the good one marked low" {
  var run = cone_six(:thermostat, true)
  run.thermocouples[0].mishap = slip(1.1, 15.0)
  run.finish()
  expect run.kiln.peak < 1_130.0 and run.statuses[1].low and not run.needs_attention(0)
}

test "a probe that's partly out is missed if the good one breaks before it's low" {
  var run = cone_six(:thermostat, true)
  run.thermocouples[0].mishap = partly_out
  run.fire_to(200.0)
  run.thermocouples[1].mishap = broken
  run.fire_to(1_300.0)
  expect not run.needs_attention(0) and run.needs_attention(1)
}

test "if both readings stick, each one's spikes hide the other from firmware that rests for them" {
  says_what_it_wants = each(false, true)
  var run = cone_six(:thermostat, says_what_it_wants)
  run.fire_to(900.0)
  run.noise = no_noise
  for edit thermocouple in run.thermocouples { thermocouple.mishap = :sticks }

  // They take turns to spike, so each does so once in four minutes.
  var fault: Reason? = none
  while fault is none and run.kiln.degrees < 1_250.0 {
    spiking = (run.kiln.seconds / 120) % 2
    spike = if run.kiln.seconds % 120 == 0 { 400.0 } else { 0.0 }
    run.thermocouples[spiking].tip += spike
    fault = run.step()
    run.thermocouples[spiking].tip -= spike
  }

  expect fault == if says_what_it_wants { some(Reason.stalled) } else { none }
}

test "a reading that sticks in a hold holds up the cooling" {
  schedule = hold_and_cool(1_000.0)
  firmware = Firmware { control: :thermostat, schedule, says_what_it_wants: true }
  var run = PairFiring.new(:studio, firmware)
  run.run_until(now => now.firmware.segment > 0)
  run.thermocouples[0].mishap = :sticks
  end = run.kiln.seconds + 6 * 3_600
  run.run_until(now => now.kiln.seconds == end)
  expect run.kiln.degrees < 600.0 and not run.firmware.is_over() and run.statuses[1].low
}
