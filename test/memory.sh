#!/bin/sh
# Checks the peak memory of several builds. With no argument, the program lists its brains.
set -e
stet build checks/memory.stet -o tmp/memory
brains=$(tmp/memory)
echo "$brains" | while read -r arguments; do STET_CORES=4 tmp/memory $arguments; done
