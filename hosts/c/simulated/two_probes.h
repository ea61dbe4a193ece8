// The simulated kiln and board that pair.c runs on. None of this belongs in real firmware.
// Run it with no argument for a good firing. With "break", the first probe breaks at 900. With
// "partial", the second is only partly in the kiln from the start. Either firing finishes, but with
// "both" it has to be stopped.
#include "kilnprobe.h"
#include <stdio.h>
#include <stdlib.h>
#include <string.h>

// ---- What the firmware asks of its board ----

static bool start_board(int argc, char **argv);
static void set_elements(bool on);
static void wait_a_second(void);
static kilnprobe_Measurement measure(int probe);  // The probe is 0 or 1.
static void show_stopped(const char *why);
static void show_finished(void);

// ---- The simulation ----

static const double room = 20, terminals = 25;
static double kiln = 20, hottest = 20, tips[2] = {20, 20};
static bool relay_is_closed = false, first_breaks = false, second_is_partly_out = false;

// The probes that pair.c's curves describe.
static double voltage_at(int probe, double degrees) {
  static const double coefficients[2][4] = {
    {0, 80000000, 8000000, -12000000},
    {0, 52000000, 30000000, -16000000},
  };
  double sum = 0;
  for (int k = 3; k >= 0; k--) sum = sum * degrees / 2000 + coefficients[probe][k];
  return sum;
}

static bool start_board(int argc, char **argv) {
  const char *planned = argc == 2 ? argv[1] : "";
  first_breaks = strcmp(planned, "break") == 0 || strcmp(planned, "both") == 0;
  second_is_partly_out = strcmp(planned, "partial") == 0 || strcmp(planned, "both") == 0;
  if (argc > 1 && !first_breaks && !second_is_partly_out) {
    fputs("usage: pair [break | partial | both]\n", stderr);
    return false;
  }
  return true;
}

static void set_elements(bool on) { relay_is_closed = on; }

static void wait_a_second(void) {
  kiln += 350.0 / 3600 * (relay_is_closed - (kiln - room) / 1300);
  if (kiln > hottest) hottest = kiln;
  tips[0] += (kiln - tips[0]) / 15;
  tips[1] += (room + (second_is_partly_out ? 0.9 : 1) * (kiln - room) - tips[1]) / 15;
}

static kilnprobe_Measurement measure(int probe) {
  double signal = voltage_at(probe, tips[probe]) - voltage_at(probe, terminals);
  int64_t nanovolts = (int64_t)signal + rand() % 40001 - 20000;
  if (probe == 0 && first_breaks && hottest >= 900) nanovolts = 200000000;  // It's pulled up.
  return (kilnprobe_Measurement){.nanovolts = nanovolts, .terminals = (int64_t)(terminals * 10)};
}

static void show_stopped(const char *why) {
  printf("Stopped with the kiln at %.0f C: %s.\n", kiln, why);
}

static void show_finished(void) { printf("Finished, after the kiln peaked at %.0f C.\n", hottest); }
