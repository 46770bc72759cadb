#!/bin/sh
# Checks that the benchmark's watch draws, copies and shows just what it always has.
set -e
mkdir -p tmp/digest

stet build bench/main.stet -o tmp/digest/bench
expected='1660880138 drawn, 4198323974 copied, picture 8190307083084123638'
printed=$(tmp/digest/bench watch)
if [ "$printed" != "$expected" ]; then
  echo "expected: $expected"
  echo "printed:  $printed"
  exit 1
fi
