#!/bin/sh
# Tries models with ties.
exec sh hosts/cpp/run.sh tied "$@"
