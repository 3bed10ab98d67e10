#!/bin/sh
# Tries meshes with elements left out.
exec sh hosts/cpp/run.sh unused "$@"
