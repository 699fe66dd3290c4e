#!/bin/sh
# Runs the built program, $PROGRAM, on 200 steps of which 50 are expected. A compile or a line takes
# a small part of a second, so the time limits leave room for a slow machine.
set -eu

replay() {
  timeout 100 "$PROGRAM" replay "$1.proc" --log "$2" > replayed
  tail -n 1 replayed | grep -q '^Finished'
}

# 50 contacts in a row, with a deadline that reaches back through them all.
chain() {
  awk -v deadline="$1" 'BEGIN {
    print "procedure chain\nc50.send .." deadline " after start"
    for (i = 1; i <= 50; i++) print "include contact as c" i
    for (i = 2; i <= 50; i++) print "c" i ".sweep 1s..30s after c" i - 1 ".send"
    print "procedure contact\nstep sweep\nexpect lock 2s..45s after sweep\nstep record\nstep send"
    print "record -20s..5s after lock\nsend 1s..30s after lock"
  }' > chain.proc
}

awk 'BEGIN {
  for (i = 1; i <= 50; i++) {
    t = 46 * (i - 1)
    print t, "c" i ".sweep\n" t + 44, "c" i ".lock\n" t + 44, "c" i ".record\n" t + 45, "c" i ".send"
  }
}' > chain.log

chain 2349
timeout 5 "$PROGRAM" compile chain.proc > table
test "$(head -n 1 table)" = "chain: 200 steps, 249 gaps kept"
replay chain chain.log
test "$(grep -c 'at risk' replayed)" = 0

# With one second less, the pass is at risk until the first lock is a second early.
chain 2348
code=0
timeout 5 "$PROGRAM" compile chain.proc > doubt || code=$?
test "$code" = 1
test "$(grep -c 'lock may be 45s after' doubt)" = 50
replay chain chain.log
test "$(grep -c 'at risk' replayed)" = 2

# Each of 74 steps holds off for every expected step, and each of 75 more is due after them all.
awk 'BEGIN {
  print "procedure dense\nstep a"
  for (c = 50; c >= 1; c--) print "expect c" c, c ".." 9000 - c, "after a"
  for (i = 75; i >= 1; i--) {
    print "step y" i "\ny" i " .." 4000 + i, "after a"
    for (c = 50; c >= 1; c--) print "y" i " .." 100 + i + c, "after c" c
  }
  for (i = 74; i >= 1; i--) {
    print "step x" i
    if (i > 1) print "x" i " -1.. after x" i - 1
    for (c = 50; c >= 1; c--) print "x" i, -200 - int(i / 2) - 2 * c ".. after c" c
  }
}' > dense.proc

awk 'BEGIN {
  print "0 a"
  for (i = 1; i <= 75; i++) print "0 y" i
  for (c = 1; c <= 50; c++) print "8000 c" c
  for (i = 1; i <= 74; i++) print "8000 x" i
}' > dense.log

timeout 5 "$PROGRAM" compile dense.proc > table
replay dense dense.log
test "$(grep -c 'at risk' replayed)" = 0
