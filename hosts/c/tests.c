// Tests what only a C caller can: the table's memory, threads, and the largest traces.
#include <math.h>
#include <pthread.h>
#include <stdio.h>
#include <stdlib.h>
#include <string.h>
#include <time.h>
#include "otdr.h"

#define EXPECT(test) ((test) ? (void)0 : (printf("FAILED at line %d: %s\n", __LINE__, #test), exit(1)))

// With this index, a sample is 0.1 m for each ns of its interval.
static const double group_index = 1.49896229;

typedef struct {
  size_t size, pulse;       // These count samples, as the next three do.
  size_t splice_every, end;
  size_t cord;              // If there is one, it ends at a splice.
  double sample_m, splice_db, noise_db;
  double recovery_m;        // If it's given, the end reflects, and the receiver recovers with this time constant.
} Plan;

static double normal(uint64_t *state) {
  double sum = -6;
  for (int i = 0; i < 12; i++) {
    *state = *state * 6364136223846793005u + 1442695040888963407u;
    sum += (double)(*state >> 11) / 0x1p53;
  }
  return sum;
}

// Returns the trace of a fiber that loses 0.2 dB per km. If `alternates`, every other splice is a gain.
static otdr_Trace simulate(Plan plan, bool alternates, uint64_t seed) {
  double *levels = malloc(plan.size * sizeof *levels), noise = pow(10, plan.noise_db / 5);
  EXPECT(levels);
  for (size_t i = 0; i < plan.size; i++) {
    size_t at = plan.recovery_m && i > plan.end ? plan.end : i;  // A recovery has no splices.
    size_t passed = at / plan.splice_every;
    double into = passed ? fmin((double)(at % plan.splice_every) / plan.pulse, 1) : 1;
    double splices = !alternates ? passed + into - 1 : passed % 2 ? into : 1 - into;
    double left = i < plan.end ? 1 : fmax(1 - (double)(i - plan.end) / plan.pulse, 0);
    if (plan.recovery_m && i >= plan.end) {
      left += i - plan.end < plan.pulse ? 1e8 / plan.pulse : exp(-plan.sample_m * (i - plan.end) / plan.recovery_m);
    }

    double db = -0.2e-3 * plan.sample_m * i - plan.splice_db * splices;
    levels[i] = 5 * log10(fabs(left * pow(10, db / 5) + noise * normal(&seed)));
  }

  double interval_ns = 10 * plan.sample_m;
  return (otdr_Trace){{levels, plan.size}, interval_ns, interval_ns * plan.pulse, group_index, 0};
}

static void discard(otdr_Trace trace) { free((void *)trace.levels_db.data); }

static otdr_SummaryOrProblem locate(otdr_Trace trace, otdr_Trace baseline, otdr_Row *rows, size_t size) {
  otdr_Settings settings = otdr_default_settings();
  return otdr_locate(&trace, (otdr_TraceOrNone){true, baseline}, &settings, (otdr_MutableRowSlice){rows, size});
}

static const Plan sound = {.size = 6000, .pulse = 10, .splice_every = 1000, .end = 5500, .sample_m = 5, .splice_db = 0.2, .noise_db = -25};
static otdr_Trace baseline, cut;  // The cut is at 17.5 km, after three splices.

static void test_table(void) {
  otdr_Row rows[5], before[5];
  memset(rows, 0, sizeof rows);
  rows[4].added_loss_mdb = 77;
  memcpy(before, rows, sizeof rows);

  otdr_SummaryOrProblem result = locate(cut, baseline, rows, 3);
  EXPECT(result.kind == otdr_SummaryOrProblem_failed && result.failed.kind == otdr_Problem_table_too_small);
  EXPECT(result.failed.table_too_small == 4 && memcmp(rows, before, sizeof rows) == 0);
  EXPECT(locate(cut, baseline, NULL, 0).failed.table_too_small == 4);

  // The second call gets the rows that the first one filled.
  for (int pass = 0; pass < 2; pass++) {
    result = locate(cut, baseline, rows, 5);
    EXPECT(result.kind == otdr_SummaryOrProblem_ok && result.ok.verdict == otdr_Verdict_broken);
    EXPECT(result.ok.row_count == 4 && llabs(rows[3].event.distance_mm - 17500000) < 10000);
    EXPECT(rows[2].baseline.is_some && rows[2].baseline.value.index == 2 && rows[2].change == otdr_Change_same);
    EXPECT(memcmp(&rows[4], &before[4], sizeof rows[4]) == 0);
  }
}

static void test_stopped_calls(void) {
  otdr_Settings settings = otdr_default_settings();
  otdr_Row rows[8];
  otdr_MutableRowSlice table = {rows, 8};
  otdr_TraceOrNone none = {0};
  otdr_SummaryOrProblem result;

  otdr_Heap heap = {0};
  memset(rows, 0xff, sizeof rows);
  EXPECT(otdr_try_locate(&heap, &cut, none, &settings, table, &result) != otdr_RETURNED);
  otdr_free_heap(&heap);

  otdr_Heap tiny = {.limit = 1000};
  memset(rows, 0, sizeof rows);
  EXPECT(otdr_try_locate(&tiny, &cut, none, &settings, table, &result) != otdr_RETURNED);
  otdr_free_heap(&tiny);
}

static void *call_often(void *trace) {
  for (int i = 0; i < 50; i++) {
    otdr_Row rows[8] = {0};
    otdr_SummaryOrProblem result = locate(*(otdr_Trace *)trace, baseline, rows, 8);
    EXPECT(result.kind == otdr_SummaryOrProblem_ok);
    EXPECT(result.ok.verdict == (trace == &cut ? otdr_Verdict_broken : otdr_Verdict_same_end));
    EXPECT(result.ok.row_count == (trace == &cut ? 4 : 6));
  }
  return NULL;
}

static void test_threads(void) {
  pthread_t threads[4];
  for (int i = 0; i < 4; i++) EXPECT(pthread_create(&threads[i], NULL, call_often, i % 2 ? &cut : &baseline) == 0);
  for (int i = 0; i < 4; i++) pthread_join(threads[i], NULL);
}

static void test_large(const char *name, Plan plan, bool alternates) {
  otdr_Trace now = simulate(plan, alternates, 3), before = simulate(plan, alternates, 4);
  now.cord_mm = before.cord_mm = llround(plan.cord * plan.sample_m * 1000);
  size_t size = plan.end / plan.splice_every + 1 - (plan.cord ? plan.cord / plan.splice_every - 1 : 0);
  otdr_Row *rows = calloc(size, sizeof *rows);
  EXPECT(rows);

  clock_t start = clock();
  otdr_SummaryOrProblem result = locate(now, before, rows, size);
  printf("%s: %zu samples and %zu events in %.2f s\n", name, plan.size, size, (double)(clock() - start) / CLOCKS_PER_SEC);

  EXPECT(result.kind == otdr_SummaryOrProblem_ok && result.ok.verdict == otdr_Verdict_same_end);
  EXPECT((size_t)result.ok.row_count == size);
  EXPECT(result.ok.cable.trend == otdr_Trend_same);
  EXPECT(result.ok.compared_to_mm > (plan.end - plan.cord - plan.pulse - 1) * plan.sample_m * 1000);
  int64_t loss_mdb = 0;
  for (size_t i = 0; i < size; i++) {
    EXPECT(rows[i].change == otdr_Change_same && (size_t)rows[i].baseline.value.index == i);
    EXPECT(rows[i].section.trend != otdr_Trend_worse && rows[i].section.trend != otdr_Trend_better);
    EXPECT(rows[i].running_loss_mdb == loss_mdb + rows[i].event.section_loss_mdb);
    loss_mdb = rows[i].running_loss_mdb + rows[i].event.loss_mdb;
  }

  free(rows);
  discard(now);
  discard(before);
}

int main(void) {
  Plan shorter = sound;
  shorter.end = 3500;
  baseline = simulate(sound, false, 1);
  cut = simulate(shorter, false, 2);
  test_table();
  test_stopped_calls();
  test_threads();
  discard(baseline);
  discard(cut);

  // Instruments take at most a few hundred thousand samples.
  Plan plan = {.size = 1000000, .pulse = 20, .splice_every = 40000, .end = 900000, .sample_m = 0.1, .splice_db = 0.1, .noise_db = -35};
  test_large("A long trace", plan, false);
  plan.pulse = 5000;
  test_large("A long pulse", plan, false);

  // These splices pass for noise at first, so each trace is fitted twice.
  Plan run = {.size = 1000000, .pulse = 2000, .splice_every = 6000, .end = 899000, .sample_m = 0.1, .splice_db = 0.1, .noise_db = -45};
  test_large("A long run of close splices", run, false);

  plan.pulse = 4;
  plan.splice_every = 64;
  plan.end = 900000 - 2;
  plan.splice_db = 0.5;
  test_large("A crowded trace", plan, true);
  plan.cord = 640;
  test_large("A crowded trace through a cord", plan, true);

  // Over a third of this trace is the recovery, and each trace is read with it and without.
  Plan open = {.size = 1000000, .pulse = 20, .splice_every = 40000, .end = 300000 - 2, .sample_m = 0.01, .splice_db = 0.1, .noise_db = -27, .recovery_m = 350};
  test_large("A long recovery", open, false);
}
