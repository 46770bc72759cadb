#!/bin/sh
# Runs the programs in test/timed. Their limits are for optimized code, and a .stet script isn't.
set -e
mkdir -p tmp/timed

for name in backdrop behind_windows; do
  stet build "test/timed/$name.stet" -o "tmp/timed/$name"
  "tmp/timed/$name"
done
