#!/bin/sh
# Tests the output and exit codes of the built program, $PROGRAM. It runs in an empty folder.
set -eu

# Runs a command, saves what it prints in the files out and err, and checks its exit code.
expect_exit() {
  expected_code=$1
  shift
  code=0
  "$@" > out 2> err || code=$?
  if [ "$code" != "$expected_code" ]; then
    echo "$*: expected exit code $expected_code, but got $code: $(cat err)"
    exit 1
  fi
}

expect_text() {
  grep -qF -- "$2" "$1" || { echo "expected '$2' in $1, but got: $(cat "$1")"; exit 1; }
}

cat > table.csv <<'END'
partition,subticks_per_second,first_coarse,first_fine,first_utc,last_coarse,last_fine,last_utc
1,256,100,0,2020-01-01T00:00:00Z,200,0,2020-01-01T00:01:40Z
END
printf 'coarse,fine\n150,64\n' > ticks.csv
expect_exit 0 "$PROGRAM" convert ticks.csv --table table.csv
expect_text out 150,64,2020-01-01T00:00:50.250000000Z

expect_exit 2 "$PROGRAM" convert missing --table table.csv
expect_text err 'no such file or folder'

expect_exit 3 "$PROGRAM" convert ticks.csv --table table.csv --out missing/out.csv

expect_exit 0 "$PROGRAM" --help
expect_text out usage
