#!/bin/sh
# Tests the output and exit codes of the built program.
set -eu
. "$(dirname "$0")/helpers.sh"

printf 'board: A\nconnector: H1\nview: top\nV supply 5V * o GND\n' > a
printf 'board: B\nconnector: H1\nview: underside\nGND o * V load 5V\n' > b
expect_exit 0 "$PROGRAM" a b
expect_text out '1  V supply 5V  V load 5V'

sed 's/load 5V/supply 3V3/' b > c
expect_exit 1 "$PROGRAM" a c
expect_text out 'H1 pin 1: mismatched voltages: A (V supply 5V), B (V supply 3.3V)'

if [ -w /dev/full ]; then
  expect_exit 3 sh -c '"$PROGRAM" a b > /dev/full'
  expect_text err 'the output is incomplete'
fi

expect_exit 2 "$PROGRAM" --unknown a b
expect_text err unknown

expect_exit 2 "$PROGRAM" missing
expect_text err 'no such file or folder'

expect_exit 0 "$PROGRAM" --help
expect_text out usage
expect_text out '--plan FILE'
expect_text out '29-30,32 GND 0V required'
expect_text out '--tolerance VOLTS'
