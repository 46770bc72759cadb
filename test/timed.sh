#!/bin/sh
# Runs the benchmarks that have limits. Those are for optimized code, which a .stet script is not.
set -e
mkdir -p tmp/timed

for name in backdrop behind_windows; do
  stet build "bench/$name.stet" -o "tmp/timed/$name"
  "tmp/timed/$name"
done
