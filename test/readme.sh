#!/bin/sh
# Runs README.md's example, and checks that it prints what README.md shows.
set -eu

first_block() { sed -n "/^\`\`\`$1\$/,\$p" README.md | sed '1d; /^```/,$d'; }

mkdir -p dist
first_block cpp > dist/springs.cpp
sh hosts/cpp/run.sh dist/springs.cpp > dist/springs.txt
first_block text | diff - dist/springs.txt
