#!/bin/sh
# Compares sizes of work on very unequal materials.
exec sh hosts/cpp/run.sh contrast "$@"
