// The C side of libm.stet.
// cc: -lm
#include <math.h>
#include "stet.h"

#ifndef __GLIBC__
#error "This program takes log2, exp and erfc from the GNU C library."
#endif

static F64List apply(double function(double), F64Slice values) {
  F64List results = {stet_allocate(values.size * sizeof(double)), values.size};
  for (size_t i = 0; i < values.size; i++) results.data[i] = function(values.data[i]);
  return results;
}

static F64List libm_log2(F64Slice values) { return apply(log2, values); }
static F64List libm_exp(F64Slice values) { return apply(exp, values); }
static F64List libm_erfc(F64Slice values) { return apply(erfc, values); }
