// A small controller that fires a simulated kiln to 1,240 degrees, and holds it there for an hour.
// Run it with no argument for a good firing, or with "break" or "slip" to lose the probe at 1,100.
// With "spikes", the firing is good, but one sample in 200 could be anything.
// With "stick", the power is limited to 95%, and the reading sticks at 900, apart from hot spikes.
#include "kilnprobe.h"
#include <stdio.h>
#include <stdlib.h>
#include <string.h>

// An invented probe. Its voltage in nanovolts is the sum of coefficients[k] * (degrees / 2000)^k.
static const kilnprobe_Piece pieces[] = {
  {.from = -500, .to = 6000, .coefficients = {{0, 78000000, 40000000, -60000000}}},
  {.from = 6000, .to = 14000, .coefficients = {{-1031400, 91800000, -12000000, 0, -6000000}}},
};

// ---- The simulated hardware ----

enum mishap { NO_MISHAP, BREAKS, SLIPS, SPIKES, STICKS };

static const double room = 20, terminals = 25;
static double kiln = 20, tip = 20;
static int seconds = 0, seconds_at_heat = 0;
static enum mishap mishap = NO_MISHAP;

static double voltage_at(double degrees) {
  const int64_t *coefficients = pieces[degrees >= 600].coefficients.data;
  double sum = 0;
  for (int k = kilnprobe_term_count - 1; k >= 0; k--) sum = sum * degrees / 2000 + coefficients[k];
  return sum;
}

static void run_for_a_second(bool elements_on) {
  kiln += 350.0 / 3600 * (elements_on - (kiln - room) / 1300);
  if (mishap != STICKS) tip += mishap == SLIPS ? (room - tip) / 300 : (kiln - tip) / 15;
  seconds++;
  if (kiln >= 1235) seconds_at_heat++;
}

static int64_t measure_nanovolts(void) {
  if (mishap == BREAKS) return 200000000;  // The input is pulled up.
  if (mishap == SPIKES && rand() % 200 == 0) return rand() % 60000 * 1000;
  if (mishap == STICKS && seconds % 30 == 0) return (int64_t)voltage_at(1300);
  return (int64_t)(voltage_at(tip) - voltage_at(terminals)) + rand() % 40001 - 20000;
}

// ---- The firmware ----

static const char *describe(kilnprobe_Reason reason) {
  switch (reason) {
  case kilnprobe_Reason_above_curve: return "the voltage is too high";
  case kilnprobe_Reason_below_curve: return "the voltage is too low";
  case kilnprobe_Reason_bad_terminals: return "the terminals' sensor has failed";
  case kilnprobe_Reason_too_cool: return "the probe reads cooler than the kiln can be";
  case kilnprobe_Reason_stalled: return "the reading has stopped climbing";
  case kilnprobe_Reason_clock_went_back: return "the clock went back";
  case kilnprobe_Reason_clock_stopped: return "the clock has stopped";
  case kilnprobe_Reason_probes_disagree: return "the only probe that's left reads low";
  }
  abort();
}

// Returns 0 if the firing finished, and 1 if it had to be stopped.
static int fire(kilnprobe_Probe *probe, enum mishap planned) {
  const int64_t peak = 12400;
  const uint32_t seconds_on_in_20 = planned == STICKS ? 19 : 20;  // The power limit
  int64_t tenths = 200, tenths_before = 200;
  bool elements_on = false, wants_full_heat = false;

  for (uint32_t second = 0, near_peak = 0, held = 0; held < 3600; second++) {
    run_for_a_second(elements_on);
    if (kiln >= (planned == STICKS ? 900 : 1100) || planned == SPIKES) mishap = planned;

    kilnprobe_Sample sample = {
      .time_ms = second * 1000,
      .nanovolts = measure_nanovolts(),
      .terminals = (int64_t)(terminals * 10),
      .elements_on = elements_on,
      .wants_full_heat = wants_full_heat,
    };
    kilnprobe_Reading reading = kilnprobe_Probe_read(probe, &sample);
    if (reading.kind == kilnprobe_Reading_fault) {
      // Real firmware opens its relays here.
      printf("Stopped with the kiln at %.0f C: %s.\n", kiln, describe(reading.fault));
      return 1;
    }

    // A doubtful sample has no temperature, so go by the last one.
    if (reading.kind == kilnprobe_Reading_temperature) {
      tenths_before = tenths;
      tenths = reading.temperature;
    }

    int64_t ramp = 200 + second / 2;  // 180 degrees an hour
    int64_t setpoint = ramp < peak ? ramp : peak;

    // It takes two temperatures to reach the setpoint, so a lone spike doesn't. The elements go by
    // the same test. If they rested on noise while full heat was wanted, a hold could be a stall.
    wants_full_heat = tenths < setpoint || tenths_before < setpoint;
    elements_on = wants_full_heat && second % 20 < seconds_on_in_20;

    // A temperature can be a spike, so the hold takes two at the peak, after a minute near it.
    near_peak = tenths >= peak - 100 ? near_peak + 1 : 0;
    if (held > 0 || (tenths >= peak && tenths_before >= peak && near_peak >= 60)) held++;
    if (second % 3600 == 0) printf("%2u h  %6.1f C\n", (unsigned)(second / 3600), tenths / 10.0);
  }

  printf("Finished with the kiln at %.0f C, after %d minutes at heat.\n", kiln,
         seconds_at_heat / 60);
  return 0;
}

int main(int argc, char **argv) {
  enum mishap planned = NO_MISHAP;
  if (argc == 2 && strcmp(argv[1], "break") == 0) planned = BREAKS;
  if (argc == 2 && strcmp(argv[1], "slip") == 0) planned = SLIPS;
  if (argc == 2 && strcmp(argv[1], "spikes") == 0) planned = SPIKES;
  if (argc == 2 && strcmp(argv[1], "stick") == 0) planned = STICKS;
  if (argc > 1 && planned == NO_MISHAP) {
    fputs("usage: firing [break | slip | spikes | stick]\n", stderr);
    return 2;
  }

  kilnprobe_PieceSlice all_pieces = {pieces, sizeof pieces / sizeof *pieces};
  kilnprobe_CurveOrBadCurve curve = kilnprobe_Curve_new(all_pieces);
  if (curve.kind != kilnprobe_CurveOrBadCurve_ok) {
    fprintf(stderr, "The curve was refused, for reason %d.\n", curve.failed.kind);
    return 2;
  }

  kilnprobe_Limits limits = kilnprobe_default_limits();
  kilnprobe_ProbeOrBadLimit probe = kilnprobe_Probe_new(&curve.ok, &limits);
  if (probe.kind != kilnprobe_ProbeOrBadLimit_ok) {
    fprintf(stderr, "Limit %d is out of range.\n", probe.failed);
    return 2;
  }

  return fire(&probe.ok, planned);
}
