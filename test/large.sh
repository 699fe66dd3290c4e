#!/bin/sh
# Runs the built program, $PROGRAM, on 1,000 steps, which is far more than a pass has.
set -eu

# 500 inclusions in a row, each of two steps. Every gap that skips an inclusion is redundant.
awk 'BEGIN {
  print "procedure large"
  for (i = 1; i <= 500; i++) print "include burst as b" i
  print "b1.on 0s..5s after start"
  for (i = 2; i <= 500; i++) print "b" i ".on 1s..3s after b" i - 1 ".off"
  for (i = 3; i <= 500; i++) print "b" i ".on 4s..10s after b" i - 2 ".off"
  print "procedure burst\nstep on\nstep off\noff 2s..4s after on"
}' > large.proc

"$PROGRAM" compile large.proc > table
test "$(head -n 1 table)" = "large: 1,000 steps, 999 gaps kept"
tail -n 1 table | grep -q '^b500.off  *1499s..3502s  *2s..4s after b500.on'

awk 'BEGIN {
  for (i = 1; i <= 500; i++) print 5 * i - 5, "b" i ".on\n" 5 * i - 2, "b" i ".off"
}' > large.log

"$PROGRAM" replay large.proc < large.log > replayed
test "$(tail -n 1 replayed)" = "Finished at 2498s, with every constraint met."

# The same log by the station clock, through midnight.
awk '{
  t = (85200 + $1) % 86400
  printf "%02d:%02d:%02d %s\n", t / 3600, t / 60 % 60, t % 60, $2
}' large.log > clock.log

"$PROGRAM" replay large.proc --start 23:40:00 < clock.log > replayed
test "$(tail -n 1 replayed)" = "Finished at 00:21:38, with every constraint met."

# One second too few, which takes a cycle through the whole row to show.
printf 'procedure tight\ninclude large\nlarge.b500.off ..1498s after large.b1.on\n' > tight.proc
code=0
"$PROGRAM" compile tight.proc large.proc > conflict || code=$?
test "$code" = 1
test "$(tail -n 1 conflict)" = "Together they put large.b1.on at least 1s after itself."
