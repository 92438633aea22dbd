# Helpers for the scripts in this folder, which each run the built program, $PROGRAM, in an empty
# folder. This file has no #! line, so that it isn't run as a test.

# Runs a command, saves what it prints in the files out and err, and expects the exit code $1.
# Each run takes under a second. The limit is on processor time, so a busy machine doesn't trip it.
expect_exit() {
  expected_code=$1
  shift
  code=0
  (ulimit -t 5; exec "$@") > out 2> err || code=$?
  if [ "$code" != "$expected_code" ]; then
    echo "$*: expected exit code $expected_code, but got $code: $(cat err)"
    exit 1
  fi
}

# Runs the program with the arguments after $2, and expects the exit code $1 and the last line $2.
expect_report() {
  report_code=$1
  expected_line=$2
  shift 2
  expect_exit "$report_code" "$PROGRAM" "$@"
  if [ "$(tail -n 1 out)" != "$expected_line" ]; then
    echo "$*: expected '$expected_line', but got: $(tail -n 1 out)"
    exit 1
  fi
}

expect_text() {
  grep -qF -- "$2" "$1" || { echo "expected '$2' in $1, but got: $(cat "$1")"; exit 1; }
}

# Draws a chain of 20,000 boards, each joined to the next by a connector of its own. The pictures
# are sorted by the awk expression $1 of a picture's number n. Link $2, if it's given, is left out.
draw_chain() {
  awk -v cut="${2:-0}" 'BEGIN {
    for (n = 0; n < 2 * 19999; n++) {
      link = int(n / 2) + 1
      if (link != cut) print '"$1"', link + n % 2, link
    }
  }' | sort -n \
    | awk '{ printf "board: B%d\nconnector: J%d\nview: top\nSDA io 3V3 * o GND\n", $2, $3 }'
}
