#!/bin/sh
# Checks full-size brains in an optimized build, since only that has the vector instructions. The
# second build has the code that a processor without AVX-512 runs.
set -e
stet build checks/full_size.stet -o tmp/full_size
tmp/full_size
stet build checks/full_size.stet --no-avx512 -o tmp/full_size
tmp/full_size
