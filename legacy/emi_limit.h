/* The lab's older comparison of a scan with a limit line.
 *
 * This is kept so that past results can be reproduced, so don't correct it. It interpolates
 * everything linearly in frequency, takes the looser limit at a step, and carries on beyond a
 * correction table with the table's nearest value.
 *
 * Frequencies are in millihertz, and levels in thousandths of a dB.
 */
#ifndef EMI_LIMIT_H
#define EMI_LIMIT_H

#include <stdbool.h>
#include <stddef.h>
#include <stdint.h>

typedef struct {
  int64_t frequency, level;
} emi_point;

typedef struct {
  emi_point from, to; /* `from` has the lower frequency. */
} emi_segment;

typedef struct {
  const emi_point *rows; /* There's at least one, and their frequencies rise. */
  size_t count;
} emi_table;

typedef struct {
  emi_table antenna, cable;
  const emi_segment *segments;
  size_t segment_count;
} emi_setup;

typedef struct {
  bool has_limit;
  int64_t margin; /* The limit less the corrected reading, if there's a limit. */
} emi_result;

/* Writes a result for each reading. Returns true if the scan passes, which means that some reading
 * has a limit and none is over it. */
bool emi_compare(const emi_setup *setup, const emi_point *readings, size_t count,
                 emi_result *results);

#endif
