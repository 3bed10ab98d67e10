#!/bin/sh
# Tries penalties and stiff parts.
exec sh hosts/cpp/run.sh stiff "$@"
