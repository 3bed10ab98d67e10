#!/bin/sh
# Compares sizes of work on meshes in many numberings.
exec sh hosts/cpp/run.sh more_work "$@"
