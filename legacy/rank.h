/* A stand-in for the factory's old module, written from SPEC.md's description of it. */
#ifndef RANK_H
#define RANK_H

#include <stddef.h>
#include <stdint.h>

/* Sorts tests by failures caught per minute, highest first, as though failures were independent.
 * Tests that tie keep their order.
 *
 * `durations` has a positive time for each test, in any one unit. `results` has a row for each
 * drive and a column for each test, and is nonzero for a failure. The tests' positions are written
 * to `ranking`. Returns 0, or -1 if memory ran out. */
int rank_tests(size_t test_count, const int64_t *durations, size_t drive_count,
               const uint8_t *results, size_t *ranking);

#endif
