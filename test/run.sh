#!/bin/sh
# Tests the output and exit codes of the built program, $PROGRAM. It runs in an empty folder.
set -eu

# Runs a command, saves what it prints in the files out and err, and checks its exit code.
expect_exit() {
  expected_code=$1
  shift
  code=0
  "$@" > out 2> err || code=$?
  if [ "$code" != "$expected_code" ]; then
    echo "$*: expected exit code $expected_code, but got $code: $(cat err)"
    exit 1
  fi
}

expect_text() {
  grep -qF -- "$2" "$1" || { echo "expected '$2' in $1, but got: $(cat "$1")"; exit 1; }
}

example=$(dirname "$0")/../example
expect_exit 1 "$PROGRAM" "$example/sheet.json" "$example/log.csv" --cycles cycles.csv
diff "$example/report.txt" out
expect_text cycles.csv 'Domlur,2027-01-04 07:06:11,53,cycle,wrong plan,peak,night,A:33 B:10'

# A log is spared even behind a link, and the other kinds of output are written.
cp "$example/log.csv" day1.csv
ln -s day1.csv link.csv
expect_exit 2 "$PROGRAM" "$example/sheet.json" --cycles link.csv "$example/log.csv"
expect_text err '--cycles would overwrite link.csv'
cmp "$example/log.csv" day1.csv

mkfifo pipe
timeout 60 cat pipe > piped.csv &
expect_exit 1 timeout 60 "$PROGRAM" "$example/sheet.json" "$example/log.csv" --cycles pipe
wait
diff cycles.csv piped.csv

expect_exit 1 "$PROGRAM" "$example/sheet.json" "$example/log.csv" --cycles /dev/stdout
cat "$example/report.txt" cycles.csv | diff - out
expect_exit 1 "$PROGRAM" "$example/sheet.json" "$example/log.csv" --cycles /dev/stderr
diff cycles.csv err
expect_exit 1 "$PROGRAM" "$example/sheet.json" "$example/log.csv" --cycles /dev/fd/3 3> third.csv
diff cycles.csv third.csv

expect_exit 2 "$PROGRAM" missing.json missing.csv
expect_text err 'no such file or folder'

expect_exit 0 "$PROGRAM" --help
expect_text out usage
