#!/bin/sh
# Checks the peak memory of several builds. With no argument, the program lists its brains.
set -e
stet build checks/memory.stet -o tmp/memory
brains=$(tmp/memory)
for brain in $brains; do STET_CORES=4 tmp/memory "$brain"; done
