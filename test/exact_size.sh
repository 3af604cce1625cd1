#!/bin/sh
# Checks that a brain with ids has the same size as ever, on one core and on several.
set -e
stet build checks/exact_size.stet -o tmp/exact_size
STET_CORES=1 tmp/exact_size
STET_CORES=4 tmp/exact_size
