#!/bin/sh
# Tests the output and exit codes of the built program, $PROGRAM. It runs in an empty folder.
set -eu

# Runs a command, saves what it prints in the files out and err, and checks its exit code.
expect_exit() {
  expected_code=$1
  shift
  code=0
  "$@" > out 2> err || code=$?
  if [ "$code" != "$expected_code" ]; then
    echo "$*: expected exit code $expected_code, but got $code: $(cat err)"
    exit 1
  fi
}

expect_text() {
  grep -qF -- "$2" "$1" || { echo "expected '$2' in $1, but got: $(cat "$1")"; exit 1; }
}

printf '1\r\n00:00:01,000 --> 00:00:03,000\r\nCaf\351\r\n' > in.srt
printf '1\r\n00:00:02,500 --> 00:00:04,500\r\nCaf\351\r\n' > expected
echo '2.5 4.5' > speech
expect_exit 0 "$PROGRAM" in.srt speech
cmp expected out

echo '2.5 4.5' | expect_exit 0 "$PROGRAM" in.srt /dev/stdin
cmp expected out

expect_exit 0 "$PROGRAM" in.srt speech -o saved -e /dev/stdout
cmp expected saved
expect_text out 'Suspected edits: 0'

ln -s in.srt link
expect_exit 2 "$PROGRAM" in.srt speech -o link
expect_text err 'would overwrite'

ln speech twin
expect_exit 2 "$PROGRAM" in.srt speech -e twin
expect_text err 'would overwrite'

echo '1 at 2.2' | expect_exit 0 "$PROGRAM" in.srt speech --pins /dev/stdin
cmp expected out

echo '1 at 2.2' > pins
ln -s pins pins-link
expect_exit 2 "$PROGRAM" in.srt speech --pins pins -o pins-link
expect_text err 'would overwrite'

expect_exit 0 "$PROGRAM" --help
expect_text out usage
