#!/bin/sh
# Runs the drill, which kills real leaders and checks what their standbys do.
set -eu
"$PROGRAM" drill --folder drill || { tail -n 40 drill/*/controllers.log; exit 1; }

# A folder that exists may be a real farm's.
if "$PROGRAM" drill --folder drill; then exit 1; fi
