// The C side of old_sort.stet. To use another copy of the old module, name it on these lines.
// files: legacy
// cc: -Ilegacy legacy/rank.c
#include <stdlib.h>
#include "rank.h"
#include "stet.h"

static StetOutcome old_sort_rank(IntSlice durations, Bytes results, StetOutcome ok(IntList result)) {
  size_t test_count = durations.size;
  if (test_count == 0 || results.size % test_count != 0) {
    return stet_fail("the results need a column for each test");
  }

  size_t *ranking = calloc(test_count, sizeof *ranking);
  size_t drive_count = results.size / test_count;
  if (!ranking || rank_tests(test_count, durations.data, drive_count, results.data, ranking) != 0) {
    free(ranking);
    return stet_fail("out of memory");
  }

  IntList result = {0};
  for (size_t at = 0; at < test_count; at++) stet_push(&result, (int64_t)ranking[at]);
  free(ranking);
  return ok(result);
}
