#!/bin/sh
# Builds the library, and runs hosts/cpp/gains.cpp against it. It runs in the package's folder,
# beside hosts.sh, so it has a build of its own.
set -eu

out=dist/gains
stet build --lib c sparse.stet -o $out
cc -O2 -c $out/sparse_rt.c -o $out/sparse_rt.o
c++ -std=c++20 -O2 -Wall -Wextra -Werror -I$out hosts/cpp/gains.cpp \
  $out/sparse_rt.o $out/libsparse.a -pthread -o $out/gains
$out/gains "$@"
