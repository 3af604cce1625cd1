#!/bin/sh
# Checks lookups by last digits in full-size brains, in an optimized build.
set -e
stet build checks/endings.stet -o tmp/endings
tmp/endings
