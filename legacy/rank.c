#include "rank.h"

#include <stdlib.h>

struct score {
  size_t test;
  size_t failures;
  int64_t duration;
};

/* The rates are compared by cross-multiplying, so that rounding can't make or break a tie. */
static int best_first(const void *left, const void *right) {
  const struct score *a = left, *b = right;
  __int128 a_rate = (__int128)a->failures * b->duration;
  __int128 b_rate = (__int128)b->failures * a->duration;
  if (a_rate != b_rate) return a_rate > b_rate ? -1 : 1;
  return (a->test > b->test) - (a->test < b->test);
}

int rank_tests(size_t test_count, const int64_t *durations, size_t drive_count,
               const uint8_t *results, size_t *ranking) {
  if (test_count == 0) return 0;
  struct score *scores = calloc(test_count, sizeof *scores);
  if (!scores) return -1;

  for (size_t test = 0; test < test_count; test++) {
    scores[test].test = test;
    scores[test].duration = durations[test];
  }

  for (size_t drive = 0; drive < drive_count; drive++) {
    for (size_t test = 0; test < test_count; test++) {
      if (results[drive * test_count + test]) scores[test].failures++;
    }
  }

  qsort(scores, test_count, sizeof *scores, best_first);
  for (size_t at = 0; at < test_count; at++) ranking[at] = scores[at].test;
  free(scores);
  return 0;
}
