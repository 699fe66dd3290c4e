#!/bin/sh
# Runs the built program, $PROGRAM, on 300 commands that are acknowledged in order, by a deadline.
# A compile or a line takes under a second, so the time limits leave room for a slow machine.
set -eu

upload() {
  awk -v deadline="$1" 'BEGIN {
    print "procedure upload"
    for (i = 1; i <= 300; i++) print "include cmd as c" i
    for (i = 2; i <= 300; i++) print "c" i ".ack 0s.. after c" i - 1 ".ack"
    print "c300.ack .." deadline " after start"
    print "procedure cmd\nstep send\nexpect ack 1s..3s after send"
  }' > upload.proc
}

# At worst the first command takes 3s, and each of the others 2s more, which makes 601s.
upload 40m
timeout 10 "$PROGRAM" compile upload.proc > table
grep -q '^c1.send  *0s..1799s$' table
echo "0s c1.send" | timeout 20 "$PROGRAM" replay upload.proc > replayed
grep -q 'next deadline: c1.ack by 3s' replayed
test "$(grep -c 'at risk' replayed)" = 0

upload 600s
code=0
timeout 10 "$PROGRAM" compile upload.proc > doubt || code=$?
test "$code" = 1
test "$(grep -c 'ack may be 3s after' doubt)" = 300
