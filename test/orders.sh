#!/bin/sh
# Runs the built program, $PROGRAM, on rows of 400 commands that are linked in several ways, with
# their lines in several orders. Every order has to give the same windows, and in time. A compile
# takes about a second if its cost is cubic, and up to a minute if it's the fourth power.
set -eu

# Takes the acknowledgement's range, and the gap from a command to the one before it.
lines() {
  awk -v range="$1" -v step="$2" -v gap="$3" -v anchor="$4" 'BEGIN {
    for (i = 1; i <= 400; i++) print "step send" i "\nexpect ack" i, range, "after send" i
    for (i = 2; i <= 400; i++) print step i, gap, "after", anchor i - 1
    print "ack400 ..400m after start"
  }'
}

in_order() {
  awk -v order="$1" '{
    print order == "forward" ? NR : order == "backward" ? -NR : NR * NR * 31 % 10007, $0
  }' | sort -n | cut -d ' ' -f 2-
}

for shape in '1..3 ack 0.. ack' '1..3 ack 0..9 ack' '1..45 ack -1.. ack' '1..5 ack 1.. send' \
  '1..45 send -5..1 ack'; do
  for order in forward backward scattered; do
    echo "$shape, $order"
    { echo "procedure p"; lines $shape | in_order $order; } > p.proc
    timeout 20 "$PROGRAM" compile p.proc > table
    awk '/^(send|ack)/ { print $1, $2 }' table | sort > $order
    test "$(grep -c . $order)" = 800
    cmp forward $order
  done
done
