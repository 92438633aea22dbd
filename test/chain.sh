#!/bin/sh
# Runs the built program on a chain of 20,000 boards, each joined to the next by a connector of its
# own, with the pictures in several orders.
set -eu

# Draws the chain, sorted by the awk expression $1 of a picture's number n. Link $2 is left out.
draw() {
  awk -v cut="$2" 'BEGIN {
    for (n = 0; n < 2 * 19999; n++) {
      link = int(n / 2) + 1
      if (link != cut) print '"$1"', link + n % 2, link
    }
  }' | sort -n | awk '{ printf "board: B%d\nconnector: J%d\nview: top\nGND * o GND\n", $2, $3 }'
}

# It takes under a second. The limit is on processor time, so a busy machine doesn't trip it.
run() {
  code=0
  (ulimit -t 5; exec "$PROGRAM" stack) > out || code=$?
}

# Forward, backward, every other link first, and scattered.
for order in 'n' '0 - n' 'int(n / 2) % 2 * 40000 + n' 'n * 7919 % 40009'; do
  draw "$order" 0 > stack
  run
  [ "$code" = 0 ]
  [ "$(tail -n 1 out)" = "No problems found." ]

  draw "$order" 10000 > stack
  run
  [ "$code" = 1 ]
  [ "$(tail -n 1 out)" = "1 problem found." ]
  sizes=$(grep '^The boards form separate stacks: ' out | cut -d : -f 2 | tr ';' '\n' \
    | awk '{ printf "%d boards on %d; ", gsub(/B/, ""), gsub(/J/, "") }')
  [ "$sizes" = "10000 boards on 9999; 10000 boards on 9999; " ]
done
