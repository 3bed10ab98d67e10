#!/bin/sh
# Tries large inputs that no mesh would give.
exec sh hosts/cpp/run.sh odd "$@"
