// Runs one of the example controllers, which is named by -DEXAMPLE, and -DPAIR if it has two probes.
//   spiked seed N     runs it with "spikes" and that random seed.
//   spiked short N    gives it one reading of 1,300 degrees, once the kiln is N short of its peak.
// It then prints how hot the kiln was when the hold began.
#include "kilnprobe.h"
#include <math.h>

static void meddle(int64_t *nanovolts);

#ifdef PAIR
static kilnprobe_PairAnswer spiked_read(kilnprobe_Pair *pair, kilnprobe_PairSample *sample) {
  meddle(&sample->first.nanovolts);
  return kilnprobe_Pair_read(pair, sample);
}
#define kilnprobe_Pair_read spiked_read
#define VOLTAGE_AT(degrees) voltage_at(0, degrees)
enum { PEAK = 1222, HOLD_SECONDS = 15 * 60 };
#else
static kilnprobe_Reading spiked_read(kilnprobe_Probe *probe, kilnprobe_Sample *sample) {
  meddle(&sample->nanovolts);
  return kilnprobe_Probe_read(probe, sample);
}
#define kilnprobe_Probe_read spiked_read
#define VOLTAGE_AT(degrees) voltage_at(degrees)
enum { PEAK = 1240, HOLD_SECONDS = 60 * 60 };
#endif

#define main example_main
#include EXAMPLE
#undef main

static double spike_at = INFINITY;
static double recent_kiln[HOLD_SECONDS];
static int sample_count = 0;

static void meddle(int64_t *nanovolts) {
  recent_kiln[sample_count++ % HOLD_SECONDS] = kiln;
  if (kiln < spike_at) return;
  *nanovolts = (int64_t)(VOLTAGE_AT(1300) - VOLTAGE_AT(terminals));
  spike_at = INFINITY;
}

int main(int argc, char **argv) {
  if (argc != 3) return 2;
  bool is_seeded = strcmp(argv[1], "seed") == 0;
  if (is_seeded) srand(atoi(argv[2]));
  else spike_at = PEAK - atoi(argv[2]);

  int status = example_main(is_seeded ? 2 : 1, (char *[]){argv[0], "spikes", NULL});
  double began_at = recent_kiln[sample_count % HOLD_SECONDS];
  printf("The hold began %s the peak.\n", began_at > PEAK - 1 ? "at" : "short of");
  return status;
}
