#!/bin/sh
# Builds the library, and runs each C++ caller against it. It runs in the package's folder.
set -eu

stet build --lib c sparse.stet -o dist/c
cc -O2 -c dist/c/sparse_rt.c -o dist/sparse_rt.o

for caller in tests plate large bench; do
  c++ -std=c++20 -O2 -Wall -Wextra -Werror -Idist/c "hosts/cpp/$caller.cpp" \
    dist/sparse_rt.o dist/c/libsparse.a -pthread -o "dist/$caller"
  "dist/$caller"
done
