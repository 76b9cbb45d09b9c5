#!/bin/sh
# Converts 25,000 each of holes, drilled slots and routed slots, and a route of 50,000 cuts.
set -eu

awk 'BEGIN {
  print "T1C320"
  for (row = 1; row <= 250; row++) {
    for (column = 1; column <= 100; column++) {
      x = column * 5000
      printf "X%dY%d\nX%dG85X%d\n", x, row * 1000, x + 1000, x + 2000
      printf "G00X%d\nM15\nG01X%d\nY%d\nM17\nG05\n", x + 3000, x + 4000, row * 1000 + 500
    }
  }
  print "G00X5000Y1000\nM15"
  for (cut = 1; cut <= 50000; cut++) print "G01X" (5000 + cut % 2 * 1000)
  print "M16\nG00X0Y0\nM30"
}' > panel.drl

awk 'BEGIN {
  print "M48\nFMAT,2\nMETRIC\nT01C0.8128\n%\nG90\nG05\nT01"
  for (row = 1; row <= 250; row++) {
    for (column = 1; column <= 100; column++) {
      x = column * 12.7; y = row * 2.54
      printf "X%.3fY%.3f\nX%.3fY%.3fG85X%.3fY%.3f\n", x, y, x + 2.54, y, x + 5.08, y
      printf "G00X%.3fY%.3f\nM15\n", x + 7.62, y
      printf "G01X%.3fY%.3f\nG01X%.3fY%.3f\nM16\nG05\n", x + 10.16, y, x + 10.16, y + 1.27
    }
  }
  print "G00X12.700Y2.540\nM15"
  for (cut = 1; cut <= 50000; cut++) printf "G01X%.3fY2.540\n", 12.7 + cut % 2 * 2.54
  print "M16\nG05\nM30"
}' > expected

"$PROGRAM" panel.drl --board 51x26in --mount 0,0in --mount 49.5,24.9in -o metric.drl > report
grep -q '^total  *25000  *50001$' report
cmp metric.drl expected

"$PROGRAM" metric.drl -o again.drl > report
cmp again.drl expected
