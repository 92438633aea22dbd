#!/bin/sh
# Runs the built program on a chain of 20,000 boards, each joined to the next by a connector of its
# own, with the pictures in several orders.
set -eu
. "$(dirname "$0")/helpers.sh"

# Forward, backward, every other link first, and scattered.
for order in 'n' '0 - n' 'int(n / 2) % 2 * 40000 + n' 'n * 7919 % 40009'; do
  draw_chain "$order" > stack
  expect_report 0 "No problems found." stack

  draw_chain "$order" 10000 > stack
  expect_report 1 "1 problem found." stack
  sizes=$(grep '^The boards form separate stacks: ' out | cut -d : -f 2 | tr ';' '\n' \
    | awk '{ printf "%d boards on %d; ", gsub(/B/, ""), gsub(/J/, "") }')
  [ "$sizes" = "10000 boards on 9999; 10000 boards on 9999; " ]
done
