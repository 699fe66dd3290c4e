#!/bin/sh
# Replays tables that need a gap between most pairs of steps. Each takes a few seconds.
set -eu

replay() {
  timeout 60 "$PROGRAM" replay "$1.proc" --log "$1.log" > replayed
  tail -n 1 replayed | grep -q '^Finished'
}

# Each step comes shortly before set, so whichever is first gives all the others a deadline.
awk 'BEGIN {
  print "procedure deadlines\nstep set"
  for (i = 1; i <= 800; i++) print "step s" i "\ns" i " 5s..60s before set"
}' > deadlines.proc

awk 'BEGIN { for (i = 1; i <= 800; i++) print "0 s" i; print "20 set" }' > deadlines.log
replay deadlines
