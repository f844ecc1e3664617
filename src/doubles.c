// The C side of doubles.stet.
// cc: -lm
#include <errno.h>
#include <float.h>
#include <math.h>
#include <stdlib.h>
#include "stet.h"

// Returns how many calls of nextafter it would take to get from zero to `value`, with its sign.
static int64_t rank_of(double value) {
  if (value == 0) return 0;
  double size = fabs(value);
  double step = size - nextafter(size, 0);

  // If doubles were evenly spaced, it would take size / step. But the step halves again and again
  // on the way down to zero, and each halving fits in another 2^52 of them.
  int64_t halvings = ilogb(step) - ilogb(DBL_TRUE_MIN);
  int64_t rank = (int64_t)(size / step) + (halvings << (DBL_MANT_DIG - 1));
  return value < 0 ? -rank : rank;
}

// Nothing calls setlocale, so the decimal point is always '.'.
static Double read_double(const char *start, char **end) {
  errno = 0;
  double value = strtod(start, end);
  if (isnan(value)) return (Double){.kind = Double_not_a_number};
  if (isfinite(value)) return (Double){.kind = Double_finite, .finite = {value, rank_of(value)}};
  if (errno == ERANGE) return (Double){.kind = Double_too_large};
  return (Double){.kind = value > 0 ? Double_plus_infinity : Double_minus_infinity};
}

static DoubleList doubles_read_spaced(Text text) {
  DoubleList doubles = {0};
  char *end;
  for (const char *start = text.data; start < text.data + text.size; start = end + 1) {
    Double next = read_double(start, &end);
    if (end == start || *end != ' ') abort();  // lines.stet and strtod disagree on what a number is.
    stet_push(&doubles, next);
  }
  return doubles;
}
