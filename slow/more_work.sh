#!/bin/sh
# Solves and times the largest solids, which takes some ten minutes. Run it in the package's folder,
# on a quiet machine.
exec sh test/more_work.sh slow
