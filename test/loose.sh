#!/bin/sh
# Tries models with missing supports.
exec sh hosts/cpp/run.sh loose "$@"
