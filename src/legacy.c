// Answers the port in legacy.stet, by converting to and from the older module's own types.
// files: legacy
// cc: -Ilegacy legacy/emi_limit.c -lm
#include "emi_limit.h"
#include "stet.h"

// The last decimal places of Megahertz and Decibels are the units that the module counts in.
static emi_point to_point(Point point) {
  return (emi_point){.frequency = point.frequency.units, .level = point.level.units};
}

static emi_point *to_points(PointList list) {
  emi_point *points = stet_allocate(list.size * sizeof *points);
  for (size_t i = 0; i < list.size; i++) points[i] = to_point(list.data[i]);
  return points;
}

static emi_segment *to_segments(SegmentList list) {
  emi_segment *segments = stet_allocate(list.size * sizeof *segments);
  for (size_t i = 0; i < list.size; i++) {
    segments[i] = (emi_segment){to_point(list.data[i].from), to_point(list.data[i].to)};
  }
  return segments;
}

static OldResult legacy_compare(PointList readings, PointList antenna, PointList cable,
                                SegmentList limit) {
  emi_setup setup = {
      .antenna = {to_points(antenna), antenna.size},
      .cable = {to_points(cable), cable.size},
      .segments = to_segments(limit),
      .segment_count = limit.size,
  };
  emi_result *results = stet_allocate(readings.size * sizeof *results);
  bool passed = emi_compare(&setup, to_points(readings), readings.size, results);

  DecibelsOrNone *margins = stet_allocate(readings.size * sizeof *margins);
  for (size_t i = 0; i < readings.size; i++) {
    margins[i] = (DecibelsOrNone){.is_some = results[i].has_limit, .value = {results[i].margin}};
  }
  return (OldResult){.passed = passed, .margins = {margins, readings.size}};
}
