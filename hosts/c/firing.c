// A small controller that fires a kiln to 1,240 degrees, and holds it there for an hour. To make it
// your own, give it your probe's curve, and put your board's functions in place of the simulated
// ones. simulated/one_probe.h lists those, and the arguments that make things go wrong.
#include "kilnprobe.h"
#include "simulated/one_probe.h"
#include <stdio.h>
#include <stdlib.h>

// An invented probe. Its voltage in nanovolts is the sum of coefficients[k] * (degrees / 2000)^k.
static const kilnprobe_Piece pieces[] = {
  {.from = -500, .to = 6000, .coefficients = {{0, 78000000, 40000000, -60000000}}},
  {.from = 6000, .to = 14000, .coefficients = {{-1031400, 91800000, -12000000, 0, -6000000}}},
};

static const char *describe(kilnprobe_Reason reason) {
  switch (reason) {
  case kilnprobe_Reason_above_curve: return "the voltage is too high";
  case kilnprobe_Reason_below_curve: return "the voltage is too low";
  case kilnprobe_Reason_bad_terminals: return "the terminals' sensor has failed";
  case kilnprobe_Reason_too_cool: return "the probe reads cooler than the kiln can be";
  case kilnprobe_Reason_stalled: return "the reading has stopped climbing";
  case kilnprobe_Reason_clock_went_back: return "the clock went back";
  case kilnprobe_Reason_clock_stopped: return "the clock has stopped";
  case kilnprobe_Reason_probes_disagree: return "the only probe that's left reads low";
  }
  abort();
}

// Returns 0 if the firing finished, and 1 if it had to be stopped.
static int fire(kilnprobe_Probe *probe) {
  const int64_t peak = 12400;
  const uint32_t seconds_on_in_20 = power_limit();
  int64_t tenths = 200, tenths_before = 200;
  bool elements_on = false, wants_full_heat = false;

  for (uint32_t second = 0, near_peak = 0, held = 0; held < 3600; second++) {
    set_elements(elements_on);
    wait_a_second();

    kilnprobe_Sample sample = {
      .time_ms = second * 1000,
      .nanovolts = measure_nanovolts(),
      .terminals = measure_terminals(),
      .elements_on = elements_on,
      .wants_full_heat = wants_full_heat,
    };
    kilnprobe_Reading reading = kilnprobe_Probe_read(probe, &sample);
    if (reading.kind == kilnprobe_Reading_fault) {
      set_elements(false);
      show_stopped(describe(reading.fault));
      return 1;
    }

    // A doubtful sample has no temperature, so go by the last one.
    if (reading.kind == kilnprobe_Reading_temperature) {
      tenths_before = tenths;
      tenths = reading.temperature;
    }

    int64_t ramp = 200 + second / 2;  // 180 degrees an hour
    int64_t setpoint = ramp < peak ? ramp : peak;

    // It takes two temperatures to reach the setpoint, so a lone spike doesn't. The elements go by
    // the same test. If they rested on noise while full heat was wanted, a hold could be a stall.
    wants_full_heat = tenths < setpoint || tenths_before < setpoint;
    elements_on = wants_full_heat && second % 20 < seconds_on_in_20;

    // A temperature can be a spike, so the hold takes two at the peak, after a minute near it.
    near_peak = tenths >= peak - 100 ? near_peak + 1 : 0;
    if (held > 0 || (tenths >= peak && tenths_before >= peak && near_peak >= 60)) held++;
    if (second % 3600 == 0) printf("%2u h  %6.1f C\n", (unsigned)(second / 3600), tenths / 10.0);
  }

  set_elements(false);
  show_finished();
  return 0;
}

int main(int argc, char **argv) {
  if (!start_board(argc, argv)) return 2;

  kilnprobe_PieceSlice all_pieces = {pieces, sizeof pieces / sizeof *pieces};
  kilnprobe_CurveOrBadCurve curve = kilnprobe_Curve_new(all_pieces);
  if (curve.kind != kilnprobe_CurveOrBadCurve_ok) {
    fprintf(stderr, "The curve was refused, for reason %d.\n", curve.failed.kind);
    return 2;
  }

  kilnprobe_Limits limits = kilnprobe_default_limits();
  kilnprobe_ProbeOrBadLimit probe = kilnprobe_Probe_new(&curve.ok, &limits);
  if (probe.kind != kilnprobe_ProbeOrBadLimit_ok) {
    fprintf(stderr, "Limit %d is out of range.\n", probe.failed);
    return 2;
  }

  return fire(&probe.ok);
}
