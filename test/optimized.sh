#!/bin/sh
# Runs the modules' own tests again with real vector instructions, which a plain run only emulates.
# They reach plans and tops that the builder seldom chooses.
exec stet test --optimized
