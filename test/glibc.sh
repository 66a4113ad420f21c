#!/bin/sh
# The glue that ships with the built program takes all three functions from the GNU C library.
set -e
for function in log2 exp erfc; do
  nm -D --undefined-only "$PROGRAM.foreign"/src.libm.*/library.so | grep -q " $function@GLIBC"
done
