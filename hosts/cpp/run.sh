#!/bin/sh
# `sh hosts/cpp/run.sh CALLER [ARGS]` builds the library and a C++ caller, and runs that. CALLER is
# a name in this folder, or the path of a .cpp file. Run it in the package's folder. Each caller is
# built in a folder of its own, so several can run at once.
set -eu

case $1 in
  *.cpp) source=$1 ;;
  *) source=hosts/cpp/$1.cpp ;;
esac
shift
caller=$(basename "$source" .cpp)
out=dist/cpp/$caller
stet build --lib c sparse.stet -o "$out"
cc -O2 -c "$out/sparse_rt.c" -o "$out/sparse_rt.o"
c++ -std=c++20 -O2 -Wall -Wextra -Werror -I"$out" -Ihosts/cpp "$source" \
  "$out/sparse_rt.o" "$out/libsparse.a" -pthread -o "$out/$caller"
exec "$out/$caller" "$@"
