// Calls the built library with the largest curve that it takes, and with garbage.
#undef NDEBUG
#include "kilnprobe.h"
#include <assert.h>
#include <math.h>
#include <stdio.h>

_Static_assert(sizeof(kilnprobe_Probe) < 2560, "README.md says that a probe takes under 2.5 KB");
_Static_assert(sizeof(kilnprobe_Pair) < 5120, "README.md says that a pair takes under 5 KB");
_Static_assert(kilnprobe_Reason_above_curve == 0 && kilnprobe_Reason_below_curve == 1 &&
                 kilnprobe_Reason_bad_terminals == 2 && kilnprobe_Reason_too_cool == 3 &&
                 kilnprobe_Reason_stalled == 4 && kilnprobe_Reason_clock_went_back == 5 &&
                 kilnprobe_Reason_clock_stopped == 6 && kilnprobe_Reason_probes_disagree == 7,
               "The reasons keep their numbers");

static kilnprobe_Piece pieces[kilnprobe_max_pieces];

// The curve as a plain sum of powers.
static long double exact(long double degrees) {
  int index = kilnprobe_max_pieces - 1;
  while (index > 0 && degrees * 10 < pieces[index].from) index--;

  long double sum = 0, power = 1;
  for (int k = 0; k < kilnprobe_term_count; k++, power *= degrees / 2000) {
    sum += pieces[index].coefficients.data[k] * power;
  }
  return sum;
}

// It has every piece and every term, over the whole range. It's as faint as a platinum probe, and
// its seams step up and down by about a third of a degree.
static kilnprobe_Curve largest_curve(void) {
  for (int i = 0; i < kilnprobe_max_pieces; i++) {
    pieces[i] = (kilnprobe_Piece){
      .from = -20000 + 2500 * i,
      .to = -17500 + 2500 * i,
      .coefficients = {{i % 2 * 3000, 20000000, 900000, -800000, 700000, 600000, -500000, 400000,
                        300000, -200000, -100000}},
    };
  }

  kilnprobe_CurveOrBadCurve made =
    kilnprobe_Curve_new((kilnprobe_PieceSlice){pieces, kilnprobe_max_pieces});
  assert(made.kind == kilnprobe_CurveOrBadCurve_ok);
  return made.ok;
}

static void test_every_hundredth_of_a_degree(const kilnprobe_Curve *curve) {
  long double worst = 0;
  for (int hundredths = -200000; hundredths <= 200000; hundredths++) {
    long double tip = hundredths / 100.0L;
    int64_t terminals = (hundredths + 200000) % 900 - 200;
    int64_t nanovolts = llroundl(exact(tip) - exact(terminals / 10.0L));
    kilnprobe_IntOrOffCurve reading = kilnprobe_Curve_temperature(curve, nanovolts, terminals);
    assert(reading.kind == kilnprobe_IntOrOffCurve_ok);
    worst = fmaxl(worst, fabsl(reading.ok / 10.0L - tip));
  }

  printf("The worst error is %.2Lf degrees.\n", worst);
  assert(worst < 1);
}

static void test_refusals(const kilnprobe_Curve *curve) {
  kilnprobe_CurveOrBadCurve empty = kilnprobe_Curve_new((kilnprobe_PieceSlice){NULL, 0});
  assert(empty.kind == kilnprobe_CurveOrBadCurve_failed);
  assert(empty.failed.kind == kilnprobe_BadCurve_no_pieces);

  kilnprobe_Limits forgotten = {0};
  kilnprobe_ProbeOrBadLimit probe = kilnprobe_Probe_new(curve, &forgotten);
  assert(probe.kind == kilnprobe_ProbeOrBadLimit_failed);
  assert(probe.failed == kilnprobe_BadLimit_slowest_climb);

  kilnprobe_Limits limits = kilnprobe_default_limits();
  kilnprobe_PairOrBadLimit pair = kilnprobe_Pair_new(curve, curve, &limits, 0);
  assert(pair.kind == kilnprobe_PairOrBadLimit_failed);
  assert(pair.failed == kilnprobe_BadLimit_most_apart);
}

// A number of any magnitude, and either sign.
static int64_t garbage(void) {
  static uint64_t state = 1;
  state = state * 6364136223846793005u + 1442695040888963407u;
  return (int64_t)(state << 6) >> (state >> 58);
}

static void test_garbage_ends_in_a_lasting_fault(const kilnprobe_Curve *curve) {
  kilnprobe_Limits limits = kilnprobe_default_limits();
  for (int run = 0; run < 1000; run++) {
    kilnprobe_ProbeOrBadLimit probe = kilnprobe_Probe_new(curve, &limits);
    assert(probe.kind == kilnprobe_ProbeOrBadLimit_ok);

    bool has_failed = false;
    for (uint32_t second = 0; second < 200; second++) {
      kilnprobe_Sample sample = {.time_ms = run % 2 ? second * 1000 : (uint32_t)garbage()};
      sample.nanovolts = garbage();
      sample.terminals = garbage();
      sample.elements_on = garbage() < 0;
      bool is_fault = kilnprobe_Probe_read(&probe.ok, &sample).kind == kilnprobe_Reading_fault;
      assert(is_fault || !has_failed);
      has_failed = is_fault;
    }
    assert(has_failed);
  }
}

static bool is_same(kilnprobe_Reading one, kilnprobe_Reading other) {
  if (one.kind != other.kind) return false;
  if (one.kind == kilnprobe_Reading_temperature) return one.temperature == other.temperature;
  if (one.kind == kilnprobe_Reading_doubtful) return one.doubtful == other.doubtful;
  return one.fault == other.fault;
}

// Each probe reads well for a while, and then gives garbage.
static void test_a_pair_reads_as_two_probes_do(const kilnprobe_Curve *curve) {
  kilnprobe_Limits limits = kilnprobe_default_limits();
  for (uint32_t run = 0; run < 400; run++) {
    kilnprobe_PairOrBadLimit pair = kilnprobe_Pair_new(curve, curve, &limits, 300);
    assert(pair.kind == kilnprobe_PairOrBadLimit_ok);
    kilnprobe_Probe alone[2] = {kilnprobe_Probe_new(curve, &limits).ok,
                                kilnprobe_Probe_new(curve, &limits).ok};

    const uint32_t good_seconds[2] = {run % 20 * 25, run / 20 * 25};
    kilnprobe_PairAnswer answer;
    for (uint32_t second = 0; second < 700; second++) {
      kilnprobe_Measurement measured[2];
      kilnprobe_Reading own[2];
      bool elements_on = garbage() < 0, wants_full_heat = garbage() < 0;
      for (int i = 0; i < 2; i++) {
        measured[i].nanovolts = second < good_seconds[i] ? 5000000 + 500000 * i : garbage();
        measured[i].terminals = second < good_seconds[i] ? 200 + 10 * i : garbage();
        own[i] = kilnprobe_Probe_read(&alone[i], &(kilnprobe_Sample){
          .time_ms = second * 1000, .nanovolts = measured[i].nanovolts,
          .terminals = measured[i].terminals, .elements_on = elements_on,
          .wants_full_heat = wants_full_heat});
      }

      answer = kilnprobe_Pair_read(&pair.ok, &(kilnprobe_PairSample){
        .time_ms = second * 1000, .first = measured[0], .second = measured[1],
        .elements_on = elements_on, .wants_full_heat = wants_full_heat});
      assert(is_same(answer.first.reading, own[0]) && is_same(answer.second.reading, own[1]));
      if (second < good_seconds[1]) assert(answer.reading.kind == kilnprobe_Reading_temperature);
    }
    assert(answer.reading.kind == kilnprobe_Reading_fault);
  }
}

static void test_offsets(const kilnprobe_Curve *curve) {
  kilnprobe_Limits limits = kilnprobe_default_limits();
  kilnprobe_Probe probe = kilnprobe_Probe_new(curve, &limits).ok;
  kilnprobe_Pair pair = kilnprobe_Pair_new(curve, curve, &limits, 300).ok;
  assert(kilnprobe_Probe_set_offset(&probe, 500));
  assert(kilnprobe_Pair_set_first_offset(&pair, 500));
  assert(kilnprobe_Pair_set_second_offset(&pair, -500));

  const int64_t refused[] = {501, -501, INT64_C(1) << 32, INT64_MAX, INT64_MIN};
  for (size_t i = 0; i < sizeof refused / sizeof *refused; i++) {
    assert(!kilnprobe_Probe_set_offset(&probe, refused[i]));
    assert(!kilnprobe_Pair_set_first_offset(&pair, refused[i]));
    assert(!kilnprobe_Pair_set_second_offset(&pair, refused[i]));
  }

  // The offsets take the temperatures past both ends of the widest curve.
  kilnprobe_Measurement top = {llroundl(exact(2000) - exact(20)), 200};
  kilnprobe_Measurement bottom = {llroundl(exact(-2000) - exact(20)), 200};
  kilnprobe_Reading above = {.kind = kilnprobe_Reading_temperature, .temperature = 20500};
  kilnprobe_Reading below = {.kind = kilnprobe_Reading_temperature, .temperature = -20500};
  kilnprobe_Sample sample = {.nanovolts = top.nanovolts, .terminals = top.terminals};
  assert(is_same(kilnprobe_Probe_read(&probe, &sample), above));

  kilnprobe_PairAnswer answer =
    kilnprobe_Pair_read(&pair, &(kilnprobe_PairSample){.first = top, .second = bottom});
  assert(is_same(answer.first.reading, above) && is_same(answer.second.reading, below));
  assert(is_same(answer.reading, above));
}

int main(void) {
  kilnprobe_Curve curve = largest_curve();
  test_every_hundredth_of_a_degree(&curve);
  test_refusals(&curve);
  test_garbage_ends_in_a_lasting_fault(&curve);
  test_a_pair_reads_as_two_probes_do(&curve);
  test_offsets(&curve);
}
