// The simulated kiln and board that firing.c runs on. None of this belongs in real firmware.
// Run it with no argument for a good firing, or with "break" or "slip" to lose the probe at 1,100.
// With "spikes", the firing is good, but one sample in 200 could be anything.
// With "stick", the power is limited to 95%, and the reading sticks at 900, apart from hot spikes.
#include <stdbool.h>
#include <stdint.h>
#include <stdio.h>
#include <stdlib.h>
#include <string.h>

// ---- What the firmware asks of its board ----

static bool start_board(int argc, char **argv);
static uint32_t power_limit(void);  // How many seconds in 20 the elements may be on.
static void set_elements(bool on);
static void wait_a_second(void);
static int64_t measure_nanovolts(void);
static int64_t measure_terminals(void);  // In tenths of a degree.
static void show_stopped(const char *why);
static void show_finished(void);

// ---- The simulation ----

enum mishap { NO_MISHAP, BREAKS, SLIPS, SPIKES, STICKS };

static const double room = 20, terminals = 25;
static double kiln = 20, tip = 20;
static int seconds = 0, seconds_at_heat = 0;
static bool relay_is_closed = false;
static enum mishap planned = NO_MISHAP, mishap = NO_MISHAP;

// The probe that firing.c's curve describes.
static double voltage_at(double degrees) {
  static const double coefficients[2][5] = {
    {0, 78000000, 40000000, -60000000},
    {-1031400, 91800000, -12000000, 0, -6000000},
  };
  double sum = 0;
  for (int k = 4; k >= 0; k--) sum = sum * degrees / 2000 + coefficients[degrees >= 600][k];
  return sum;
}

static bool start_board(int argc, char **argv) {
  if (argc == 2 && strcmp(argv[1], "break") == 0) planned = BREAKS;
  if (argc == 2 && strcmp(argv[1], "slip") == 0) planned = SLIPS;
  if (argc == 2 && strcmp(argv[1], "spikes") == 0) planned = SPIKES;
  if (argc == 2 && strcmp(argv[1], "stick") == 0) planned = STICKS;
  if (argc > 1 && planned == NO_MISHAP) {
    fputs("usage: firing [break | slip | spikes | stick]\n", stderr);
    return false;
  }
  return true;
}

static uint32_t power_limit(void) { return planned == STICKS ? 19 : 20; }

static void set_elements(bool on) { relay_is_closed = on; }

static void wait_a_second(void) {
  kiln += 350.0 / 3600 * (relay_is_closed - (kiln - room) / 1300);
  if (mishap != STICKS) tip += mishap == SLIPS ? (room - tip) / 300 : (kiln - tip) / 15;
  seconds++;
  if (kiln >= 1235) seconds_at_heat++;
  if (kiln >= (planned == STICKS ? 900 : 1100) || planned == SPIKES) mishap = planned;
}

static int64_t measure_nanovolts(void) {
  if (mishap == BREAKS) return 200000000;  // The input is pulled up.
  if (mishap == SPIKES && rand() % 200 == 0) return rand() % 60000 * 1000;
  if (mishap == STICKS && seconds % 30 == 0) return (int64_t)voltage_at(1300);
  return (int64_t)(voltage_at(tip) - voltage_at(terminals)) + rand() % 40001 - 20000;
}

static int64_t measure_terminals(void) { return (int64_t)(terminals * 10); }

static void show_stopped(const char *why) {
  printf("Stopped with the kiln at %.0f C: %s.\n", kiln, why);
}

static void show_finished(void) {
  printf("Finished with the kiln at %.0f C, after %d minutes at heat.\n", kiln,
         seconds_at_heat / 60);
}
