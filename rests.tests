import ./limits { default_limits }
import ./stall { Stall }

// The average stays here throughout.
const level = 1_200 * degree

// The rests, and a wait for them to end.
type Timer { rests: Rests = Rests.new(), stall: Stall = Stall.new() }

fn Timer.pass_time(edit self, elapsed_ms: u32, elements_on: Bool, wants_full_heat: Bool) {
  @stall.pass_time(elapsed_ms, @rests.next_phase(elements_on, wants_full_heat))
}

fn Timer.add(edit self, reading: Fine) {
  limits = default_limits().checked()
  @rests.add(limits, reading, level)
  @stall.add(limits, level)
}

test "a rest starts the wait again, unless a glitch caused it" {
  var timer = Timer {}
  timer.add(level)
  timer.pass_time(60_000, true, wants_full_heat: false)

  // That sample was withheld, and this one is a spike.
  timer.pass_time(1_000, false, wants_full_heat: false)
  timer.add(level + 31 * degree)
  timer.pass_time(1_000, false, wants_full_heat: false)
  expect timer.stall.waited_ms() == 60_000

  // That rest may show in one more sample, and no others.
  timer.add(level)
  timer.pass_time(0, each(false, true), wants_full_heat: false)
  expect timer.stall.waited_ms() == 60_000

  timer.add(level)
  timer.pass_time(1_000, false, wants_full_heat: false)
  expect timer.stall.waited_ms() == 0
}

test "a glitch that the firmware heats through excuses no rest" {
  var timer = Timer {}
  timer.add(level + 31 * degree)
  timer.pass_time(60_000, true, wants_full_heat: false)
  timer.add(level)
  timer.pass_time(1_000, false, wants_full_heat: false)
  expect timer.stall.waited_ms() == 0
}

test "a glitch's rest is still excused in its second sample, if its first wanted full heat" {
  var timer = Timer {}
  timer.add(level + 31 * degree)
  timer.pass_time(60_000, false, wants_full_heat: true)
  timer.add(level)
  timer.pass_time(1_000, false, wants_full_heat: false)
  expect timer.stall.waited_ms() == 60_000
}
