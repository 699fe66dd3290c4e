#!/bin/sh
# Runs the built program, $PROGRAM, on procedures at the limits on size, and far past them.
set -eu

accepted() {
  timeout 60 "$PROGRAM" compile sized.proc > table
  test "$(head -n 1 table)" = "p0: $1 kept"
}

refused() {
  for command in compile replay; do
    code=0
    timeout 20 "$PROGRAM" $command sized.proc < /dev/null > output 2> errors || code=$?
    test "$code" = 2
    test ! -s output
    grep -q "\`p0\` is too large: more than $1\$" errors
  done
}

# nest LEVELS COPIES STEPS GAPS: each level includes copies of the next, and the last has the rest.
nest() {
  awk -v levels="$1" -v copies="$2" -v steps="$3" -v gaps="$4" 'BEGIN {
    for (i = 0; i < levels; i++) {
      print "procedure p" i
      for (c = 0; c < copies; c++) print "include p" i + 1 " as copy" c
    }
    print "procedure p" levels
    for (i = 0; i < steps; i++) print "step s" i
    for (i = 1; i < steps; i++) print "s" i " 0s..5s after s" i - 1
    for (i = 0; i < gaps; i++) print "start 0s after start"
  }' > sized.proc
}

nest 0 0 2001 0; refused "2,000 steps"
nest 0 0 200000 0; refused "2,000 steps"
nest 16 2 1 0; refused "2,000 steps"
nest 1 10001 0 0; refused "10,000 inclusions"
nest 10001 1 1 0; refused "10,000 inclusions"
nest 200 2 0 0; refused "10,000 inclusions"        # Too many to count in 64 bits.
nest 300000 1 0 0; refused "10,000 inclusions"     # Too deep for the stack.
nest 1 10001 0 200000; refused "10,000 inclusions" # Too many gaps to expand before refusing.

nest 0 0 2000 0; accepted "2,000 steps, 1,999 gaps"
nest 1 10000 0 0; accepted "0 steps, 0 gaps"
nest 10000 1 2 0; accepted "2 steps, 1 gap"
