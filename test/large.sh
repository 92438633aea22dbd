#!/bin/sh
# Runs the built program on stacks far larger than any satellite's, with one problem at the far end.
set -eu
. "$(dirname "$0")/helpers.sh"

# Draws $1 boards with $2 pairs of pins each. Every other board is sideways, from the underside.
draw() {
  awk -v boards="$1" -v pairs="$2" '
    function row(first, rest, last,   pair) {
      printf "%-5s", first
      for (pair = 2; pair < pairs; pair++) printf "%-5s", rest
      print last
    }
    BEGIN {
      for (board = 1; board <= boards; board++) {
        printf "board: B%d\nconnector: H1\n", board
        if (board % 2) {
          print "view: top\nGND * o GND"
          for (pair = 2; pair < pairs; pair++) print "GND o o GND"
          print (board == 1 ? "V supply 5V" : "NC"), "o o GND"
        } else {
          print "view: underside"
          row("GND", "GND", "V"); row("", "", "load"); row("", "", board == boards ? "9V" : "5V")
          row("*", "o", "o"); row("o", "o", "o"); row("GND", "GND", "GND")
        }
      }
    }'
}

check() {
  draw "$1" "$2" > stack
  expect_report 1 "1 problem found." stack
  grep -q "^H1 pin $((2 * $2 - 1)): mismatched voltages: B1 (V supply 5V), .*B$1 (V load 9V)$" out
}

check 2 200000
check 20000 26
