#!/bin/sh
# Runs the built program on 20,000 boards that share a contact, each at a voltage of its own, so
# that comparing every pair would be too slow.
set -eu
. "$(dirname "$0")/helpers.sh"

awk 'BEGIN {
  for (board = 0; board < 20000; board++) {
    printf "board: B%d\nconnector: H1\nview: top\n", board
    printf "SDA io 3.%06dV * o GND\n", (board * 7919 + 5000) % 20000
    for (pair = 2; pair <= 10; pair++) print "GND o o GND"
  }
}' > stack
printf 'connector: H1\npins: 20\n1 SDA 3V\n2-20 GND 0V required\n' > plan

expect_report 0 "No problems found." --tolerance 0.019999V --plan plan stack

expect_report 1 "2 problems found." --tolerance 0.019998V --plan plan stack
[ "$(grep '^H1 pin 1: mismatched voltages: ' out | tr ',' '\n' | wc -l)" -eq 20000 ]
grep -qx 'H1 pin 1: off plan (SDA 3V): B[0-9]* (SDA io 3.019999V)' out
