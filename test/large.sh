#!/bin/sh
# Converts a panel of 200,000 holes, far more than a real board has, and checks every one.
set -eu

awk 'BEGIN {
  print "T1C320"; print "T2C400"
  for (row = 0; row < 400; row++) {
    print "T" (1 + row % 2)
    print "X1000Y" (1000 + row * 1000)
    for (column = 2; column <= 500; column++) print "X" column * 1000
  }
  print "M30"
}' > panel.drl

awk 'BEGIN {
  for (row = 0; row < 400; row++) {
    print "T0" (1 + row % 2)
    for (column = 1; column <= 500; column++) printf "X%.3fY%.3f\n", column * 2.54, (row + 1) * 2.54
  }
  print "M30"
}' > expected

"$PROGRAM" panel.drl --board 51x41in --mount 0,0in --mount 0,39.9in -o metric.drl > report
grep -q '^Convention: inch-2.4-omit-leading ' report
grep -q '^T02  *1.016  *100000$' report
grep -q '^total  *200000$' report
sed '1,/^G05$/d' metric.drl | cmp - expected

# The same panel with no sizes gives the same file, once they're given.
sed 1,2d panel.drl > sizeless.drl
"$PROGRAM" sizeless.drl --tool T2=1.016mm --tool T1=0.032in \
  --board 51x41in --mount 0,0in --mount 0,39.9in -o given.drl > report
cmp given.drl metric.drl
