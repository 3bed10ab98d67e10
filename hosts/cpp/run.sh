#!/bin/sh
# `sh hosts/cpp/run.sh CALLER [ARGS]` builds the library and hosts/cpp/CALLER.cpp, and runs that. Run
# it in the package's folder. Each caller is built in dist/cpp/CALLER/, so several can run at once.
set -eu

caller=$1
shift
out=dist/cpp/$caller
stet build --lib c sparse.stet -o "$out"
cc -O2 -c "$out/sparse_rt.c" -o "$out/sparse_rt.o"
c++ -std=c++20 -O2 -Wall -Wextra -Werror -I"$out" "hosts/cpp/$caller.cpp" \
  "$out/sparse_rt.o" "$out/libsparse.a" -pthread -o "$out/$caller"
exec "$out/$caller" "$@"
