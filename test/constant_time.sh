#!/bin/sh
# Runs the check for constant time on an optimized build, which is what a user would get.
set -eu

stet build bench/constant_time.stet -o tmp/constant_time
tmp/constant_time
