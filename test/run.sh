#!/bin/sh
# Tests the output and exit codes of the built program, $PROGRAM. It runs in an empty folder.
set -e

: > empty.smpp
test "$("$PROGRAM" empty.smpp)" = 0
