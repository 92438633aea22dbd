#!/bin/sh
# Runs the built program on a chain of 20,000 boards with all of its connectors planned, and on the
# largest connector that a plan can have.
set -eu
. "$(dirname "$0")/helpers.sh"

# Plans the chain's connectors in reverse, each with the lines in $1.
plan_chain() {
  awk -v lines="$1" 'BEGIN {
    for (link = 19999; link > 0; link--) printf "connector: j%d\n%s\n", link, lines
  }'
}

draw_chain n > stack
plan_chain 'pins: 2\n1 SDA 3V3\n2 GND 0V required' > plan
expect_report 0 "No problems found." --plan plan stack

plan_chain 'pins: 2\n2 SDA 3V3\n1 GND 0V required' > plan
expect_report 1 "39,998 problems found." --plan plan stack
[ "$(grep -c 'matches the plan backward' out)" = 39998 ]

plan_chain 'pins: 1000\n1-1000 GND 0V required' > plan
expect_report 1 "19,999 problems found." --plan plan stack

# 200 boards share 1000 pins, and the last board has no ground at the far end.
awk 'BEGIN {
  for (board = 1; board <= 200; board++) {
    printf "board: B%d\nconnector: H1\nview: top\nGND * o GND\n", board
    for (pair = 2; pair < 500; pair++) print "GND o o GND"
    print "GND o o", (board == 200 ? "NC" : "GND")
  }
}' > stack
printf 'connector: H1\npins: 1000\n1-1000 GND 0V required\n' > plan
expect_report 1 "1 problem found." --plan plan stack
grep -qx 'H1 pin 1000: off plan (GND 0V required): B200 (NC)' out
