#!/bin/sh
# Tries more work on networks and stretched cells.
exec sh hosts/cpp/run.sh gains "$@"
