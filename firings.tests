// Whole firings of the simulated kilns, with and without mishaps.
import ./kiln { Control, Firing, Mishap, Model }
import ./kilnprobe { Reason }

fn fire_to_the_end(edit firing: Firing) {
  var peak = 0.0
  while not firing.is_over() {
    expect firing.step() is none
    peak = max(peak, firing.kiln)
  }

  expect 1_277.0 < peak < 1_295.0
}

test "a good firing is never stopped" {
  set_time_limit(120s)
  var firing = Firing.new(each(Model.all), each(Control.all))
  fire_to_the_end(edit firing)
}

// `excess` is how far the kiln was then above both its setpoint and where it was at the mishap.
data Report { reason: Reason, seconds: Int, excess: F64 }

fn report_of(before: Firing, mishap: Mishap, rests_in_doubt: Bool = false) -> Report? {
  var firing = Firing { ..before, mishap, rests_in_doubt }
  while not firing.is_over() and firing.seconds - before.seconds < 12 * 3_600 {
    if firing.step() is some(reason) {
      excess = firing.kiln - max(firing.setpoint, before.kiln)
      return Report { reason, seconds: firing.seconds - before.seconds, excess }
    }
  }

  none
}

// A good firing as it stands every 50 minutes, until it's left to cool.
fn moments(model: Model, control: Control) -> List<Firing> {
  var firing = Firing.new(model, control), found = List<Firing>()
  while firing.segment < 6 {
    if firing.seconds % 3_001 == 0 { found.push(firing) }
    expect firing.step() is none
  }

  found
}

test "an open circuit is reported at any point of a firing" {
  set_time_limit(120s)
  for moment in moments(:studio, each(Control.all)) {
    report = report_of(moment, :reads(200_000_000)) else panic("it wasn't reported")
    expect report.reason == :above_curve and report.seconds <= 21 and report.excess < 3.0
  }
}
