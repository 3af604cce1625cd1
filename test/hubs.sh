#!/bin/sh
# Checks the sizes of many brains with regional hubs, under ids, in an optimized build.
set -e
stet build checks/hubs.stet -o tmp/hubs
tmp/hubs
