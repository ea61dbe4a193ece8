// Readings and voltages that climb or stand still, and which of them are `stalled`. Temperatures
// here are in degrees, and there's a sample a second.
import ./curve { Curve }
import ./curves { line, whole }
import ./kilnprobe { Probe, Sample }
import ./limits { default_limits }
import ./piecewise { Piece }

const minute = 60
const hour = 60 * minute

fn straight() -> List<Piece> { [line(-500, 14_000)] }

type Bench {
  pieces: List<Piece>,
  probe: Probe,
  second: Int = 0,
  terminals: F64 = 20.0,
  elements_on: Bool = true,
  wants_full_heat: Bool = true,
}

fn Bench.new(pieces: List<Piece> = straight()) -> Bench {
  Bench { pieces, probe: Probe.new(Curve.new(pieces), default_limits()) }
}

fn Bench.hours(self) -> F64 { F64(@second) / 3_600.0 }

// Takes the next sample. It has to give a temperature, unless the probe has stalled.
fn Bench.stalls_on(edit self, nanovolts: Int) -> Bool {
  reading = @probe.read(Sample {
    time_ms: u32(@second * 1_000),
    nanovolts,
    terminals: whole(@terminals * 10.0),
    elements_on: @elements_on,
    wants_full_heat: @wants_full_heat,
  })

  if reading == :fault(:stalled) { return true }
  expect reading is :temperature(_)
  @second += 1
  false
}

test "a dead voltage is stalled in 20 to 25 minutes, though the terminals warm" {
  (nanovolts, room, elements_on) = each((40_000_000, 25.0, true), (0, 20.0, false))
  rate = each(0.0, 4.0, 10.0)
  var bench = Bench { ..Bench.new(), terminals: room, elements_on }
  while not bench.stalls_on(nanovolts) {
    expect bench.second <= 25 * minute
    bench.terminals = room + rate * bench.hours()
  }

  expect bench.second >= 20 * minute
}
