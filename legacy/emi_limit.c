#include "emi_limit.h"

#include <math.h>

static int64_t interpolate(emi_point from, emi_point to, int64_t frequency) {
  double fraction = (double)(frequency - from.frequency) / (double)(to.frequency - from.frequency);
  return from.level + llround((double)(to.level - from.level) * fraction);
}

static int64_t correction(emi_table table, int64_t frequency) {
  size_t low = 0, high = table.count - 1;
  if (frequency <= table.rows[low].frequency) return table.rows[low].level;
  if (frequency >= table.rows[high].frequency) return table.rows[high].level;

  while (high - low > 1) {
    size_t middle = low + (high - low) / 2;
    if (table.rows[middle].frequency <= frequency) {
      low = middle;
    } else {
      high = middle;
    }
  }
  return interpolate(table.rows[low], table.rows[high], frequency);
}

static bool find_limit(const emi_setup *setup, int64_t frequency, int64_t *limit) {
  bool found = false;
  for (size_t i = 0; i < setup->segment_count; i++) {
    emi_segment segment = setup->segments[i];
    if (frequency < segment.from.frequency || frequency > segment.to.frequency) continue;

    int64_t level = interpolate(segment.from, segment.to, frequency);
    if (!found || level > *limit) *limit = level;
    found = true;
  }
  return found;
}

bool emi_compare(const emi_setup *setup, const emi_point *readings, size_t count,
                 emi_result *results) {
  bool any_limit = false, any_over = false;
  for (size_t i = 0; i < count; i++) {
    int64_t frequency = readings[i].frequency, limit = 0;
    if (!find_limit(setup, frequency, &limit)) {
      results[i] = (emi_result){.has_limit = false};
      continue;
    }

    int64_t level = readings[i].level + correction(setup->antenna, frequency) +
                    correction(setup->cable, frequency);
    results[i] = (emi_result){.has_limit = true, .margin = limit - level};
    any_limit = true;
    if (level > limit) any_over = true;
  }
  return any_limit && !any_over;
}
