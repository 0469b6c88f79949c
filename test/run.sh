#!/bin/sh
# Tests the output and exit codes of the built program, $PROGRAM. It runs in an empty folder.
set -e

echo '{"mtn": {"reply": "hex", "receipt": "decimal"}}' > carriers.json
: > empty.smpp
"$PROGRAM" -p carriers.json -c mtn empty.smpp
