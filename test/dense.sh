#!/bin/sh
# Replays tables that need a gap between most pairs of steps. Each takes a few seconds.
set -eu

replay() {
  timeout 60 "$PROGRAM" replay "$1.proc" --log "$1.log" | tail -n 1 | grep -q '^Finished'
}

# Each step comes shortly before set, so whichever is first gives all the others a deadline.
awk 'BEGIN {
  print "procedure deadlines\nstep set"
  for (i = 1; i <= 800; i++) print "step s" i "\ns" i " 5s..60s before set"
}' > deadlines.proc

awk 'BEGIN { for (i = 1; i <= 800; i++) print "0 s" i; print "20 set" }' > deadlines.log
replay deadlines

# Every step of a group waits for every step of the one before, and the log lists the middle first.
awk 'BEGIN {
  print "procedure held\nb1 0s..5s after a1\nc1 0s..5s after b1"
  split("b a c", groups)
  for (g = 1; g <= 3; g++) for (i = 1; i <= 333; i++) {
    print "step " groups[g] i "\n" groups[g] i " 0s after " groups[g] 1
    print 3, groups[g] i > "held.log"
  }
}' > held.proc

replay held

# Gaps between random steps, around the times that the log has.
awk 'function draw(limit) { seed = seed * 16807 % 2147483647; return seed % limit }
BEGIN {
  seed = 1
  print "procedure tangled"
  for (i = 0; i < 800; i++) { print "step s" i; print i, "s" i > "tangled.log" }
  for (i = 0; i < 4000; i++) {
    a = draw(800); b = draw(800)
    print "s" a, (a - b - draw(60)) ".." (a - b + draw(60)), "after s" b
  }
}' > tangled.proc

replay tangled
