// The GNU C library's log2, exp and erfc. libm.c answers the port.
//
// A call crosses into another process, so each one takes a whole list, and answers in its order.

pub port Libm {
  log2(values: [F64]) readonly -> List<F64>
    guarded claim result.size == values.size

  exp(values: [F64]) readonly -> List<F64>
    guarded claim result.size == values.size

  erfc(values: [F64]) readonly -> List<F64>
    guarded claim result.size == values.size
}
