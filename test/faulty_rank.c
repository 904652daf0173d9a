/* Takes the place of legacy/rank.c in faulty_module.sh. The first test's minutes choose the fault. */
#include "rank.h"

#include <signal.h>
#include <stdio.h>
#include <stdlib.h>

int rank_tests(size_t test_count, const int64_t *durations, size_t drive_count,
               const uint8_t *results, size_t *ranking) {
  for (size_t at = 0; at < test_count; at++) ranking[at] = at;

  switch (durations[0] / 1000) {
    case 1: return -1;
    case 2: abort();
    case 3: raise(SIGSEGV); break;
    case 4: exit(0);
    case 5: ranking[0] = ranking[1]; break;
    case 6: ranking[0] = SIZE_MAX; break;
    case 7: puts("chatter"); fflush(stdout); break;
  }

  return 0;
}
