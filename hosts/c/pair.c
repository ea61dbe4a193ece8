// A small controller with two probes, which fires a kiln to 1,222 degrees, holds it there for 15
// minutes, and says which probe needs attention. To make it your own, give it your probes' curves,
// and put your board's functions in place of the simulated ones. simulated/two_probes.h lists
// those, and the arguments that make things go wrong.
#include "kilnprobe.h"
#include "simulated/two_probes.h"
#include <stdio.h>
#include <stdlib.h>

// Two invented probes of different kinds. See firing.c for what the coefficients mean.
static const kilnprobe_Piece pieces[2] = {
  {.from = -500, .to = 14000, .coefficients = {{0, 80000000, 8000000, -12000000}}},
  {.from = -500, .to = 17000, .coefficients = {{0, 52000000, 30000000, -16000000}}},
};

static const char *describe(kilnprobe_Reason reason) {
  switch (reason) {
  case kilnprobe_Reason_above_curve: return "the voltage is too high";
  case kilnprobe_Reason_below_curve: return "the voltage is too low";
  case kilnprobe_Reason_bad_terminals: return "the terminals' sensor has failed";
  case kilnprobe_Reason_too_cool: return "the probe reads cooler than the kiln can be";
  case kilnprobe_Reason_stalled: return "the reading has stopped climbing";
  case kilnprobe_Reason_clock_went_back: return "the clock went back";
  case kilnprobe_Reason_clock_stopped: return "the clock has stopped";
  case kilnprobe_Reason_probes_disagree: return "the only probe that's left reads low";
  }
  abort();
}

// Says so when a probe is first found to be low, and when it's reported.
static void warn(const char *name, kilnprobe_ProbeStatus before, kilnprobe_ProbeStatus now) {
  if (now.low && !before.low) {
    // Two probes can't show which is right, so it may be the other that reads too hot.
    printf("The %s probe needs attention: it reads lower than the other.\n", name);
  }
  if (now.reading.kind == kilnprobe_Reading_fault && before.reading.kind != now.reading.kind) {
    printf("The %s probe needs attention: %s.\n", name, describe(now.reading.fault));
  }
}

// Returns 0 if the firing finished, and 1 if it had to be stopped.
static int fire(kilnprobe_Pair *pair) {
  const int64_t peak = 12220;
  int64_t tenths = 200, tenths_before = 200;
  bool elements_on = false, wants_full_heat = false;
  kilnprobe_PairAnswer last = {0};

  for (uint32_t second = 0, near_peak = 0, held = 0; held < 15 * 60; second++) {
    set_elements(elements_on);
    wait_a_second();

    kilnprobe_PairSample sample = {
      .time_ms = second * 1000,
      .elements_on = elements_on,
      .wants_full_heat = wants_full_heat,
    };
    sample.first = measure(0);
    sample.second = measure(1);
    kilnprobe_PairAnswer answer = kilnprobe_Pair_read(pair, &sample);

    // Each probe's own status is only for the display. Everything else goes by the pair's reading.
    warn("first", last.first, answer.first);
    warn("second", last.second, answer.second);
    last = answer;
    if (answer.reading.kind == kilnprobe_Reading_fault) {
      set_elements(false);
      show_stopped(describe(answer.reading.fault));
      return 1;
    }

    // A doubtful sample has no temperature, so go by the last one.
    if (answer.reading.kind == kilnprobe_Reading_temperature) {
      tenths_before = tenths;
      tenths = answer.reading.temperature;
    }

    int64_t ramp = 200 + second / 2;  // 180 degrees an hour
    int64_t setpoint = ramp < peak ? ramp : peak;

    // It takes two temperatures to reach the setpoint, so a lone spike in either probe doesn't.
    wants_full_heat = tenths < setpoint || tenths_before < setpoint;
    elements_on = wants_full_heat;

    // A temperature can be a spike, so the hold takes two at the peak, after a minute near it.
    near_peak = tenths >= peak - 100 ? near_peak + 1 : 0;
    if (held > 0 || (tenths >= peak && tenths_before >= peak && near_peak >= 60)) held++;
    if (second % 3600 == 0) printf("%2u h  %6.1f C\n", (unsigned)(second / 3600), tenths / 10.0);
  }

  set_elements(false);
  show_finished();
  return 0;
}

int main(int argc, char **argv) {
  if (!start_board(argc, argv)) return 2;

  kilnprobe_CurveOrBadCurve curves[2];
  for (int probe = 0; probe < 2; probe++) {
    curves[probe] = kilnprobe_Curve_new((kilnprobe_PieceSlice){&pieces[probe], 1});
    if (curves[probe].kind != kilnprobe_CurveOrBadCurve_ok) {
      fprintf(stderr, "Curve %d was refused, for reason %d.\n", probe, curves[probe].failed.kind);
      return 2;
    }
  }

  const int64_t most_apart = 300;  // 30 degrees. DETAILS.md says how to choose it.
  kilnprobe_Limits limits = kilnprobe_default_limits();
  kilnprobe_PairOrBadLimit pair =
    kilnprobe_Pair_new(&curves[0].ok, &curves[1].ok, &limits, most_apart);
  if (pair.kind != kilnprobe_PairOrBadLimit_ok) {
    fprintf(stderr, "Limit %d is out of range.\n", pair.failed);
    return 2;
  }

  return fire(&pair.ok);
}
