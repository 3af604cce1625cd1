#!/bin/sh
# Checks unusual brains with real vector instructions: with AVX-512 and without, and on one core.
set -e
stet build checks/limits.stet -o tmp/limits
tmp/limits
stet build checks/limits.stet --no-avx512 -o tmp/limits
STET_CORES=1 tmp/limits
