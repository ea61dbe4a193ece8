// Whole firings of the simulated kilns, with and without mishaps.
import ./kilnprobe { Reason }
import ./limits { Limits, default_limits }
import ./simulation/firing { Firing }
import ./simulation/firmware { Control, Firmware, PowerLimit, Segment, hold_and_cool, straight_to }
import ./simulation/kiln { Model }
import ./simulation/setups { Heat, Percent, Setup }
import ./simulation/thermocouple { Mishap, Noise, broken, left_out, no_noise, shorted, slip }

fn fire_to_the_end(edit firing: Firing) {
  firing.finish()
  expect 1_277.0 < firing.kiln.peak < 1_295.0
}

// `excess` is how far the kiln was then above both its setpoint and where it was at the mishap.
data Report { reason: Reason, seconds: Int, kiln: F64, excess: F64 }

fn report_of(before: Firing, mishap: Mishap, rests_in_doubt: Bool = false) -> Report? {
  var firing = copy before
  (firing.thermocouple.mishap, firing.firmware.rests_in_doubt) = (mishap, rests_in_doubt)
  while not firing.firmware.is_over() and firing.kiln.seconds - before.kiln.seconds < 12 * 3_600 {
    if firing.step() is some(reason) {
      excess = firing.kiln.degrees - max(firing.firmware.setpoint, before.kiln.degrees)
      seconds = firing.kiln.seconds - before.kiln.seconds
      return Report { reason, seconds, kiln: firing.kiln.degrees, excess }
    }
  }

  none
}

// No clay or glaze matures below 650 degrees, and above that a cone is worth 15 degrees or more.
fn expect_pots_are_safe(report: Report) { expect report.kiln < 650.0 or report.excess < 15.0 }

// A good firing as it stands every 50 minutes, until it's left to cool.
fn moments(model: Model, control: Control, limits: Limits = default_limits()) -> List<Firing> {
  var firing = Firing.new(model, Firmware { control }, limits: limits), found = List<Firing>()
  while firing.firmware.segment < 6 {
    found.push(firing)
    next = firing.kiln.seconds + 3_001
    firing.run_until(now => now.kiln.seconds == next or now.firmware.segment == 6)
  }

  found
}

// A bisque firing to 1,060 degrees, with the elements on for at most `on` seconds in 20.
fn bisque(model: Model, control: Control, on: Int, limits: Limits = default_limits()) -> Firing {
  firmware = Firmware { control, schedule: hold_and_cool(1_060.0), power_limit: PowerLimit { on } }
  Firing.new(model, firmware, limits: limits)
}

// The studio kiln, on its way to `target` as fast as it can go, under firmware like the example's.
fn flat_out(target: F64, noise: Noise = no_noise) -> Firing {
  schedule = straight_to(target, hold_minutes: 15)
  Firing.new(:studio, Firmware { control: :thermostat, schedule, says_what_it_wants: true }, noise)
}

// ---- Good firings ----

test "a good firing is never stopped" {
  set_time_limit(120s)
  firmware = Firmware { control: each(Control.all), says_what_it_wants: each(false, true) }
  var firing = Firing.new(each(Model.all), firmware)
  fire_to_the_end(edit firing)
}

test "a good firing is never stopped with no noise, or with twice as much" {
  set_time_limit(120s)
  firmware = Firmware { control: each(Control.all), rests_in_doubt: each(false, true) }
  noise = Noise { ..Noise.seeded(2), degrees: each(0.0, 2.0) }
  var firing = Firing.new(each(Model.all), firmware, noise)
  firing.finish()
}

test "a hold at nearly full power isn't stopped by 4 degrees of noise" {
  set_time_limit(120s)
  firmware = Firmware { control: :thermostat, says_what_it_wants: each(false, true) }
  noise = Noise { ..Noise.seeded(each(u64(1), 2, 3)), degrees: 4.0, glitches: 0.0 }
  var firing = Firing.new(:tired, firmware, noise)
  firing.finish()
}

test "the slow climb near peak heat isn't stopped by a degree of noise that wanders" {
  set_time_limit(120s)
  firmware = Firmware { control: :thermostat, says_what_it_wants: each(false, true) }
  noise = Noise { ..Noise.seeded(each(u64(1), 2, 3)), seconds: 60.0 }
  var firing = Firing.new(:tired, firmware, noise)
  fire_to_the_end(edit firing)
}

// Noise of up to a degree, which takes up to five minutes to change.
data Wander { tenths: Int, seconds: Int } where 0 <= tenths <= 10 and 1 <= seconds <= 300

test "no wandering noise of up to a degree ends any kiln's last climb or its hold" (
  setup: Setup,
  wander: Wander,
) {
  set_time_limit(120s)
  var firing = Setup { ..setup, percent: 100 }.firing()
  firing.firmware.schedule = [Segment { target: 1_280.0, rate: 60.0, hold_minutes: 60 }]
  (firing.noise.degrees, firing.noise.seconds) = (F64(wander.tenths) / 10.0, F64(wander.seconds))
  firing.start_at(1_150.0, setpoint: 1_150.0)
  firing.finish()
}

test "a good firing to 1,000 degrees finishes at 75% power" {
  set_time_limit(120s)
  firmware = Firmware {
    control: each(Control.all),
    schedule: hold_and_cool(1_000.0),
    power_limit: PowerLimit { on: 15 },
    says_what_it_wants: each(false, true),
  }

  var firing = Firing.new(each(Model.all), firmware)
  firing.finish()
}

test "no power limit ends a good firing, whatever heat it's held at" (setup: Setup, heat: Heat) {
  set_time_limit(120s)
  var firing = setup.firing()
  firing.firmware.schedule = hold_and_cool(setup.peak(heat))
  firing.finish()
}

test "saying when full heat is wanted ends no good firing, under any power limit" (
  setup: Setup,
  heat: Heat,
) {
  set_time_limit(120s)
  var firing = setup.firing()
  firing.firmware.schedule = hold_and_cool(setup.peak(heat))
  firing.firmware.says_what_it_wants = true
  firing.finish()
}

// In microvolts, from below the curve to above it.
type Spike = Int where -5_000 <= it <= 65_000

test "regular spikes neither end a good firing nor hide a short" (setup: Setup, spike: Spike) {
  set_time_limit(120s)
  var firing = setup.firing()
  firing.firmware.schedule = hold_and_cool(700.0)
  firing.noise.regular_spike = spike * 1_000
  firing.run_until(now => now.firmware.held_seconds >= 3_600)
  expect report_of(firing, shorted) is some(report) and report.seconds < 30
  firing.finish()
}

test "a board that warms by a few degrees an hour doesn't end the slow climb near peak heat" {
  set_time_limit(120s)
  firmware = Firmware { control: :thermostat, says_what_it_wants: true }
  var firing = Firing.new(each(Model.all), firmware)
  firing.kiln.board_warming = each(1.0, 2.0, 3.0)
  fire_to_the_end(edit firing)
}

test "15 minutes of sagging mains or an opened vent don't end a firing near peak heat" {
  var firing = flat_out(1_280.0)
  from = each(1_250.0, 1_270.0)
  firing.fire_to(from)
  (firing.kiln.mains, firing.kiln.losses) = each((0.81, 1.0), (1.0, 1.25))
  firing.run_for(minutes: 15)
  (firing.kiln.mains, firing.kiln.losses) = (1.0, 1.0)
  fire_to_the_end(edit firing)
}

type NearPeak = Int where 1_150 <= it <= 1_275

// The mains sag by up to 10%, or a vent adds up to a quarter to the losses.
data Setback { is_vent: Bool, percent: Percent, seconds: Int } where 1 <= seconds <= 900

test "no brief sag or opened vent ends a firing near peak heat, with a degree of noise" (
  from: NearPeak,
  setback: Setback,
  seed: u64,
) {
  set_time_limit(120s)
  var firing = flat_out(1_280.0, Noise { ..Noise.seeded(seed), glitches: 0.0 })
  firing.start_at(1_100.0, setpoint: 1_280.0)
  firing.fire_to(F64(from))
  share = F64(setback.percent) / 100.0
  if setback.is_vent {
    firing.kiln.losses += 0.25 * share
  } else {
    firing.kiln.mains -= 0.19 * share
  }

  end = firing.kiln.seconds + setback.seconds
  firing.run_until(now => now.kiln.seconds == end or now.firmware.is_over())
  (firing.kiln.mains, firing.kiln.losses) = (1.0, 1.0)
  firing.finish()
}

// ---- Probes that break, short or slip ----

test "an open circuit is reported at any point of a firing" {
  set_time_limit(120s)
  for moment in moments(:studio, each(Control.all)) {
    report = report_of(moment, broken) else panic("it wasn't reported")
    expect report.reason == :above_curve and report.seconds <= 21 and report.excess < 3.0
  }
}

test "a probe that shorts or falls out is reported before the pots overfire" {
  set_time_limit(120s)
  for moment in moments(each(Model.all), each(Control.all)) {
    for mishap in [shorted, slip(0.05, 30.0), slip(0.05, 600.0)] {
      for rests_in_doubt in [false, true] {
        report = report_of(moment, mishap, rests_in_doubt) else panic("it wasn't reported")

        // A probe that's still near room temperature has no fall to show, and may stall first.
        expect report.reason == :too_cool
          or (report.reason == :stalled and moment.kiln.degrees < 50.0)
        expect_pots_are_safe(report)
        if moment.kiln.degrees > 600.0 { expect report.seconds < 180 }
      }
    }
  }
}

test "a probe that creeps out of a hot kiln, or slips into its wall, is reported in time" {
  set_time_limit(120s)
  for moment in moments(each(Model.all), each(Control.all)) {
    if moment.kiln.degrees < 900.0 or moment.firmware.segment > 3 { continue }
    for mishap in [slip(0.05, 3_600.0), slip(0.5, 300.0), slip(0.9, 120.0)] {
      expect_pots_are_safe(report_of(moment, mishap, true) else panic("it wasn't reported"))
    }
  }
}

test "limits that fit the kiln catch a probe that's half out before the kiln is hot" {
  set_time_limit(120s)
  limits = Limits {
    ..default_limits(),
    slowest_climb: 280,
    slow_from: 12_500,
    fastest_cooling: 400,
  }

  control = each(Control.all)
  var firing = Firing.new(:studio, Firmware { control }, limits: limits)
  fire_to_the_end(edit firing)

  for moment in moments(:studio, control, limits) {
    expect_pots_are_safe(report_of(moment, slip(0.5, 300.0)) else panic("it wasn't reported"))
  }
}

// A probe that ends up with at most half of the heat, with a time constant of up to five minutes.
data QuickSlip { percent: Int, seconds: Int } where 0 <= percent <= 50 and 1 <= seconds <= 300

type Minutes = Int where 0 <= it <= 300

test "no power limit hides a quick slip, on the climb, in a hold or while cooling" (
  setup: Setup,
  quick: QuickSlip,
  minutes: Minutes,
) {
  set_time_limit(120s)
  var firing = setup.firing()
  firing.firmware.schedule = hold_and_cool(700.0)
  firing.fire_to(650.0)
  firing.run_for(minutes: minutes)

  // Wherever the schedule has got to, it has to go on for long enough to show the slip.
  firing.firmware.schedule.push(Segment { target: 500.0, rate: 80.0, hold_minutes: 60 })
  mishap = slip(F64(quick.percent) / 100.0, F64(quick.seconds))
  report = report_of(firing, mishap, setup.rests_in_doubt) else panic("it wasn't reported")
  expect report.seconds < 180 and report.kiln < firing.kiln.degrees + 15.0

  // The fault has the last bad sample's reason, and that may be a glitch that's off the curve.
  expect report.reason is :too_cool | :below_curve | :above_curve
}

test "under a power limit, a slow fall from the kiln or a quick slip into its wall is reported" {
  set_time_limit(120s)
  var firing = bisque(each(Model.all), each(Control.all), on: each(15, 19))
  firing.heat_tip_to(900.0)
  for mishap in [slip(0.05, 3_600.0), slip(0.5, 600.0), slip(0.8, 120.0), slip(0.9, 120.0)] {
    report = report_of(firing, mishap) else panic("it wasn't reported")
    expect report.reason == :too_cool and report.kiln < 950.0
  }
}

test "a slow, partial slip that stops the reading's climb is reported, if full heat is wanted" {
  set_time_limit(120s)
  var firing = bisque(each(Model.all), each(Control.all), on: each(15, 19))
  firing.firmware.says_what_it_wants = true
  firing.heat_tip_to(900.0)
  for mishap in [slip(0.8, 600.0), slip(0.5, 3_600.0), slip(0.9, 3_600.0)] {
    expect report_of(firing, mishap) is some(report) and report.kiln < 1_060.0
  }
}

test "a kiln's own rate of cooling catches a slow, partial slip under a power limit" {
  set_time_limit(120s)

  // None of these kilns cools as fast as it climbs from cold.
  model = each(Model.all)
  limits = Limits { ..default_limits(), fastest_cooling: model.power.to_int_clamped(1, 20_000) }
  var firing = bisque(model, each(Control.all), on: each(15, 19), limits)
  firing.heat_tip_to(900.0)
  report = report_of(firing, slip(0.8, 600.0)) else panic("it wasn't reported")
  expect report.reason == :too_cool and report.kiln < 950.0

  // Without the slip, the same limits let the firing finish.
  firing.finish()
}

// README.md gives this miss. It can't be mended while every kiln that keeps to the
// limits is trusted, since one of those could give just the same readings.
test "the default limits can't tell a slow, partial slip from a healthy kiln at 75% power" {
  set_time_limit(120s)
  var firing = Firing { ..bisque(:studio, :thermostat, on: 15), noise: no_noise }

  // The coolest kiln that keeps to the default limits, and is within half a margin of the readings.
  var healthy = 7.5, were_on = false
  while firing.kiln.degrees < 1_150.0 {
    if firing.thermocouple.tip >= 900.0 { firing.thermocouple.mishap = slip(0.8, 720.0) }
    is_heated = were_on and firing.firmware.elements_on
    were_on = firing.firmware.elements_on
    expect firing.step() is none

    climb = 80.0 * max(1.0 - healthy / 1_000.0, 0.0)
    rate = if is_heated { climb } else { -2_000.0 * (healthy + 50.0) / 1_050.0 }
    healthy = max(healthy + rate / 3_600.0, firing.firmware.reading - 12.5)
    expect healthy <= firing.firmware.reading + 12.5
  }

  expect firing.firmware.reading < 1_060.0
}

// ---- Probes that are dead from the start ----

test "a probe that's dead from the start is reported though the power is limited" {
  power_limit = PowerLimit { on: each(10, 15, 18) }
  firing = Firing.new(:studio, Firmware { control: each(Control.all), power_limit })
  report = report_of(firing, each(left_out, shorted)) else panic("it wasn't reported")
  expect report.kiln < 650.0
}

fn expect_dead_probe_is_reported(setup: Setup) {
  for mishap in [left_out, shorted] {
    expect report_of(setup.firing(), mishap) is some(report) and report.kiln < 650.0
  }
}

test "no power limit from half to full lets a dead probe overfire the pots" (setup: Setup) {
  set_time_limit(120s)
  expect_dead_probe_is_reported(setup)
}

test "a spike doesn't restart the wait when the floor has crept above a shorted probe" {
  expect_dead_probe_is_reported(Setup {
    model: :small,
    control: :thermostat,
    percent: 87,
    cycle: 22,
    switches_between_samples: true,
    rests_in_doubt: false,
    seed: 8,
  })
}

test "a cool spike as the elements come on doesn't hide a dead probe whose terminals warm" {
  expect_dead_probe_is_reported(Setup {
    model: :small,
    control: :thermostat,
    percent: 62,
    cycle: 138,
    switches_between_samples: false,
    rests_in_doubt: false,
    seed: 25_602,
  })
}

test "a short is reported though the terminals warm and the elements are never seen to be on" {
  var firing = flat_out(1_060.0)
  firing.firmware.power_limit = PowerLimit { on: 19 }
  firing.firmware.switches_faster_than_samples = true
  firing.kiln.board_warming = 4.0
  report = report_of(firing, shorted) else panic("it wasn't reported")
  expect report.reason == :stalled and report.kiln < 200.0
}

// ---- Readings and voltages that stick ----

test "a reading that sticks on the way to peak heat is reported in time" {
  set_time_limit(120s)

  // The small kiln gains too much in 20 minutes, and needs a shorter wait.
  model = each(Model.all)
  limits = Limits { ..default_limits(), stall_minutes: if model == :small { 5 } else { 20 } }
  for moment in moments(model, each(Control.all), limits) {
    if moment.kiln.degrees < 900.0
        or moment.firmware.segment > 3
        or moment.firmware.held_seconds > 0 {
      continue
    }

    report = report_of(moment, :sticks, true) else panic("it wasn't reported")
    expect report.reason == :stalled
    expect_pots_are_safe(report)
  }
}

test "a reading that sticks at 300 degrees on the climb is reported at 95% power" {
  set_time_limit(120s)
  firmware = Firmware { control: each(Control.all), power_limit: PowerLimit { on: 19 } }
  var firing = Firing.new(each(Model.all), firmware)
  firing.heat_tip_to(300.0)
  report = report_of(firing, :sticks) else panic("it wasn't reported")
  expect report.seconds < 90 * 60

  // The small kiln gains too much in that time, unless its limits say how fast it is.
  if firing.kiln.model != :small { expect_pots_are_safe(report) }
}

test "limits that fit a small kiln catch a stuck reading sooner, and let a good firing finish" {
  set_time_limit(120s)
  limits = Limits { ..default_limits(), slowest_climb: 700, slow_from: 12_500 }
  firmware = Firmware { control: each(Control.all), power_limit: PowerLimit { on: 19 } }
  var firing = Firing.new(:small, firmware, limits: limits)
  firing.heat_tip_to(300.0)
  expect_pots_are_safe(report_of(firing, :sticks) else panic("it wasn't reported"))
  fire_to_the_end(edit firing)
}

test "a reading that sticks under a power limit is reported, if the firmware says what it wants" {
  var firing = bisque(:studio, each(Control.all), on: each(15, 19))
  firing.firmware.says_what_it_wants = true
  firing.heat_tip_to(900.0)
  report = report_of(firing, :sticks) else panic("it wasn't reported")
  expect report.reason == :stalled and report.kiln < 1_000.0
}

test "if full heat is wanted, no power limit hides a reading that sticks on the climb" (
  setup: Setup,
  heat: Heat,
) {
  set_time_limit(120s)
  var firing = setup.firing()
  firing.firmware.schedule = hold_and_cool(setup.peak(heat))
  firing.firmware.says_what_it_wants = true
  firing.heat_tip_to(0.8 * setup.peak(heat))
  firing.firmware.schedule = hold_and_cool(firing.thermocouple.tip + 20.0)

  // It may gain one more degree, and so have two waits.
  expect report_of(firing, :sticks, setup.rests_in_doubt) is some(report)
    and report.seconds < 50 * 60
}

type Spacing = Int where 70 <= it <= 1_200

test "occasional glitches don't hide a stuck reading from firmware that rests for them" (
  setup: Setup,
  spike: Spike,
  spike_seconds: Spacing,
) {
  set_time_limit(120s)
  var firing = Setup { ..setup, percent: 100 }.firing()
  firing.firmware.schedule = hold_and_cool(1_200.0)
  firing.noise = Noise { ..no_noise, regular_spike: spike * 1_000, spike_seconds }
  firing.start_at(1_000.0, setpoint: 1_200.0)

  // The first wait may start again, if a glitch comes in its first minute. And a first sample
  // that's 23 degrees cool leaves the smoothing a degree behind, so it can gain that and wait once
  // more.
  minutes = if 39_020 <= spike <= 39_050 { 45 } else { 25 }
  report = report_of(firing, :sticks, setup.rests_in_doubt) else panic("it wasn't reported")
  expect report.reason == :stalled and report.seconds < minutes * 60
}

test "a degree of noise that wanders doesn't hide a stuck reading for hours" {
  set_time_limit(120s)
  firmware = Firmware { control: :thermostat, schedule: hold_and_cool(1_120.0) }
  noise = Noise { ..Noise.seeded(u64(each(1..=100))), seconds: 60.0 }
  var firing = Firing.new(:studio, firmware, noise)
  firing.start_at(1_050.0, setpoint: 1_120.0)
  firing.heat_tip_to(1_100.0)

  // The noise itself gains a few degrees, and each of those starts the wait again.
  report = report_of(firing, :sticks) else panic("it wasn't reported")
  expect report.reason == :stalled and report.seconds < 60 * 60
}

test "a voltage that freezes at 900 degrees is reported in time, though the terminals warm" {
  var firing = flat_out(1_060.0)
  firing.kiln.board_warming = 3.0
  firing.fire_to(900.0)
  report =
    report_of(firing, firing.thermocouple.frozen(firing.kiln)) else panic("it wasn't reported")
  expect report.reason == :stalled and report.kiln < 1_000.0
}

// In degrees an hour.
type Warming = Int where 0 <= it <= 10

test "no warm board or power limit hides a voltage that freezes on the climb" (
  setup: Setup,
  heat: Heat,
  warming: Warming,
  switches_faster_than_samples: Bool,
) {
  set_time_limit(120s)
  var firing = setup.firing()
  firing.firmware.schedule = hold_and_cool(setup.peak(heat))
  firing.firmware.says_what_it_wants = true
  firing.firmware.switches_faster_than_samples = switches_faster_than_samples
  firing.kiln.board_warming = F64(warming)
  firing.heat_tip_to(0.8 * setup.peak(heat))
  firing.firmware.schedule = hold_and_cool(firing.thermocouple.tip + 20.0)
  expect report_of(firing, firing.thermocouple.frozen(firing.kiln), setup.rests_in_doubt)
      is some(report)
    and report.seconds < 50 * 60
}
