#!/bin/sh
# Tests the output and exit codes of the built program, $PROGRAM. It runs in an empty folder.
set -e

cp "$(dirname "$0")"/../examples/* .

# Runs the program, saves what it prints in the files out and err, and checks its exit code.
expect_exit() {
  expected=$1
  shift
  code=0
  "$PROGRAM" "$@" > out 2> err || code=$?
  test "$code" = "$expected" || { echo "$*: exited with $code: $(cat err)"; exit 1; }
}

# This is README.md's report.
expect_exit 0 --profiles carriers.json --carrier mtn sent.smpp received.smpp
diff report.txt out

cat received.smpp | expect_exit 0 -p carriers.json -c mtn sent.smpp /dev/stdin
grep -q '^2 messages: 1 delivered' out

: > empty.smpp
expect_exit 0 -p carriers.json -c mtn empty.smpp
grep -q '^0 messages' out

head -c 100 sent.smpp > cut.smpp
expect_exit 1 -p carriers.json -c mtn cut.smpp
grep -q 'cut.smpp@52  the file ends inside this PDU' out

ln -s sent.smpp link.smpp
expect_exit 2 -p carriers.json -c mtn sent.smpp link.smpp
grep -q 'given twice' err

if [ -w /dev/full ]; then
  code=0
  "$PROGRAM" -p carriers.json -c mtn sent.smpp > /dev/full 2> err || code=$?
  test "$code" = 3
fi

billing="-p carriers.json --customers customers.json -c mtn sent.smpp received.smpp"
expect_exit 0 $billing
diff totals.csv out

expect_exit 0 $billing --save statements/january --statement acme
diff statement.csv out
diff statement.csv statements/january/acme.csv
test "$(ls -A statements/january | tr "\n" " ")" = "acme.csv idle.csv "

expect_exit 2 $billing --save refused --statement nobody
test ! -e refused

expect_exit 3 $billing --save sent.smpp

# A link mustn't put one customer's statement under another's name.
mkdir linked
echo old > linked/shared.csv
ln -s shared.csv linked/acme.csv
expect_exit 3 $billing --save linked
test "$(cat linked/shared.csv)" = old
