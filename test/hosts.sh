#!/bin/sh
# Runs the tests of the C++ interface, the example, the tests of memory and the bench.
set -eu

for caller in tests plate large bench; do
  sh hosts/cpp/run.sh $caller
done
