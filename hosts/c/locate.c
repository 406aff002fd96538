// Prints the events of a trace, as an operations daemon would get them.
//
//     locate [--cord MM] [--baseline-cord MM] TRACE [BASELINE]
//
// A file begins with the sample interval in ns, the pulse width in ns and the group index. Its levels
// in dB follow, all separated by white space. The options give each trace's launch cord, in
// millimeters.
#include <errno.h>
#include <stdio.h>
#include <stdlib.h>
#include <string.h>
#include "otdr.h"

static const char *const kinds[] = {
  [otdr_Kind_splice] = "splice",
  [otdr_Kind_reflection] = "reflection",
  [otdr_Kind_group] = "group",
  [otdr_Kind_end] = "end",
  [otdr_Kind_out_of_range] = "out of range",
};

static const char *const changes[] = {
  [otdr_Change_not_compared] = "-",
  [otdr_Change_same] = "same",
  [otdr_Change_worse] = "worse",
  [otdr_Change_better] = "better",
  [otdr_Change_new] = "new",
  [otdr_Change_regrouped] = "regrouped",
};

static const char *const verdicts[] = {
  [otdr_Verdict_out_of_range] = "The trace is out of range",
  [otdr_Verdict_broken] = "The fiber is BROKEN",
  [otdr_Verdict_same_end] = "The fiber still ends",
  [otdr_Verdict_longer] = "The fiber is longer, and ends",
  [otdr_Verdict_uncompared_end] = "The fiber ends",
};

static const char *const flaws[] = {
  [otdr_Flaw_bad_sample_interval] = "the sample interval is impossible",
  [otdr_Flaw_bad_pulse_width] = "the pulse width is impossible",
  [otdr_Flaw_bad_group_index] = "the group index is impossible",
  [otdr_Flaw_too_short] = "the trace is too short for its pulse",
  [otdr_Flaw_bad_level] = "a level is impossible",
  [otdr_Flaw_not_a_fiber] = "the levels aren't those of a fiber",
  [otdr_Flaw_bad_cord] = "the cord's length is impossible",
};

static _Noreturn void quit(const char *subject, const char *reason) {
  fprintf(stderr, "%s: %s\n", subject, reason);
  exit(1);
}

static _Noreturn void quit_with_usage(void) {
  quit("usage", "locate [--cord MM] [--baseline-cord MM] TRACE [BASELINE]");
}

static int64_t parse_mm(const char *text) {
  char *end;
  errno = 0;
  long long mm = strtoll(text, &end, 10);
  if (end == text || *end || errno) quit(text, "isn't a whole number of millimeters");
  return mm;
}

static otdr_Trace load(const char *path, int64_t cord_mm) {
  FILE *file = fopen(path, "r");
  if (!file) quit(path, "can't be opened");

  otdr_Trace trace = {.cord_mm = cord_mm};
  if (fscanf(file, "%lf %lf %lf", &trace.sample_interval_ns, &trace.pulse_width_ns, &trace.group_index) != 3) {
    quit(path, "should begin with three numbers");
  }

  double *levels = NULL, level;
  size_t size = 0, room = 0;
  int scanned;
  while ((scanned = fscanf(file, "%lf", &level)) == 1) {
    if (size == room) levels = realloc(levels, (room = 2 * room + 1024) * sizeof *levels);
    if (!levels) quit(path, "doesn't fit in memory");
    levels[size++] = level;
  }
  if (scanned != EOF || ferror(file)) quit(path, "has a level that can't be read");

  fclose(file);
  trace.levels_db = (otdr_F64Slice){levels, size};
  return trace;
}

static void print_row(const otdr_Row *row) {
  const otdr_Event *event = &row->event;
  char loss[32] = "-", reflectance[32] = "-";

  // Where the trace stops, a loss is only as much as could be seen.
  bool is_last = event->kind == otdr_Kind_end || event->kind == otdr_Kind_out_of_range;
  if (!is_last || event->loss_mdb) snprintf(loss, sizeof loss, "%s%.2f", is_last ? ">" : "", event->loss_mdb / 1e3);
  if (event->reflectance_mdb.is_some) snprintf(reflectance, sizeof reflectance, "%.1f", event->reflectance_mdb.value / 1e3);

  printf("%8.3f  %-12s %7s %8s %6.3f  %s", event->distance_mm / 1e6, kinds[event->kind], loss, reflectance,
         event->section_mdb_per_km / 1e3, changes[row->change]);
  if (row->change == otdr_Change_worse || row->change == otdr_Change_better) printf(" (%+.2f dB)", row->added_loss_mdb / 1e3);
  putchar('\n');
}

// `subject` leads up to a distance.
static void print_wear(const char *subject, int64_t distance_mm, otdr_Wear wear) {
  if (wear.trend != otdr_Trend_worse && wear.trend != otdr_Trend_better) return;
  printf("%s %.3f km is %s", subject, distance_mm / 1e6, wear.trend == otdr_Trend_worse ? "worse" : "better");

  // A joint that has started or stopped reflecting has no amount.
  if (wear.added_mdb) printf(" (%+.2f dB)", wear.added_mdb / 1e3);
  puts(".");
}

int main(int count, char **arguments) {
  int64_t cord_mm = 0, baseline_cord_mm = 0;
  for (; count > 2; count -= 2, arguments += 2) {
    if (strcmp(arguments[1], "--cord") == 0) cord_mm = parse_mm(arguments[2]);
    else if (strcmp(arguments[1], "--baseline-cord") == 0) baseline_cord_mm = parse_mm(arguments[2]);
    else break;
  }

  if (count != 3 && (count != 2 || baseline_cord_mm)) quit_with_usage();
  otdr_Trace trace = load(arguments[1], cord_mm);
  otdr_TraceOrNone baseline = {.is_some = count == 3};
  if (baseline.is_some) baseline.value = load(arguments[2], baseline_cord_mm);
  otdr_Settings settings = otdr_default_settings();

  // If the first table is too small, the failure says how large the second has to be.
  otdr_MutableRowSlice table = {NULL, 64};
  otdr_SummaryOrProblem result;
  for (;;) {
    table.data = calloc(table.size, sizeof *table.data);
    if (!table.data) quit("locate", "out of memory");

    // With a heap, running out of memory ends just this call.
    otdr_Heap heap = {0};
    otdr_TryStatus status = otdr_try_locate(&heap, &trace, baseline, &settings, table, &result);
    otdr_free_heap(&heap);
    if (status != otdr_RETURNED) quit("locate", otdr_stopped());
    if (result.kind == otdr_SummaryOrProblem_ok) break;

    otdr_Problem problem = result.failed;
    if (problem.kind == otdr_Problem_bad_trace) quit(arguments[1], flaws[problem.bad_trace.kind]);
    if (problem.kind == otdr_Problem_bad_baseline) quit(arguments[2], flaws[problem.bad_baseline.kind]);
    if (problem.kind == otdr_Problem_bad_settings) quit("locate", "the settings are impossible");
    free(table.data);
    table.size = (size_t)problem.table_too_small;
  }

  otdr_Summary summary = result.ok;
  puts("      km  event        loss dB  refl dB  dB/km  since baseline");
  for (int64_t i = 0; i < summary.row_count; i++) print_row(&table.data[i]);
  printf("%s at %.3f km.\n", verdicts[summary.verdict], table.data[summary.row_count - 1].event.distance_mm / 1e6);
  if (summary.baseline_reach_mm.is_some) printf("The baseline reached %.3f km.\n", summary.baseline_reach_mm.value / 1e6);
  if (summary.missing_count) printf("Baseline events that weren't seen: %lld.\n", (long long)summary.missing_count);

  printf("The total loss is %.2f dB.\n", summary.total_loss_mdb / 1e3);
  print_wear("The cable up to", summary.compared_to_mm, summary.cable);
  for (int64_t i = 0; i < summary.row_count; i++) {
    const otdr_Row *row = &table.data[i];
    print_wear("The section that leads to", row->event.distance_mm, row->section);
    print_wear("The reflection at", row->event.distance_mm, row->reflection);
  }

  free(table.data);
  free((void *)trace.levels_db.data);
  free((void *)baseline.value.levels_db.data);
}
