#!/bin/sh
# Checks full-size brains whose neurons have their own ids, in an optimized build.
set -e
stet build checks/ids.stet -o tmp/ids
tmp/ids
