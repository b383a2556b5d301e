#!/bin/sh
# Tests the output and exit codes of the built program, $PROGRAM. It runs in an empty folder.
set -eu

# Runs a command, saves what it prints in the files out and err, and checks its exit code.
expect_exit() {
  expected_code=$1
  shift
  code=0
  "$@" > out 2> err || code=$?
  if [ "$code" != "$expected_code" ]; then
    echo "$*: expected exit code $expected_code, but got $code: $(cat err)"
    exit 1
  fi
}

expect_text() {
  grep -qF -- "$2" "$1" || { echo "expected '$2' in $1, but got: $(cat "$1")"; exit 1; }
}

report='{"type":"report","time":"2027-01-07T08:00:00Z","lat":45,"lon":-93'
printf '%s}\n' "$report" "$report" > in
printf '%s,"case":1,"case_status":"%s"}\n' "$report" new "$report" repeat > expected
expect_exit 0 "$PROGRAM" in
diff expected out

expect_exit 2 "$PROGRAM" missing
expect_text err 'no such file or folder'

expect_exit 0 "$PROGRAM" --help
expect_text out usage

if [ -w /dev/full ]; then
  expect_exit 3 sh -c '"$PROGRAM" in > /dev/full'
  expect_exit 3 sh -c '"$PROGRAM" < in > /dev/full'
  expect_text err 'the output is incomplete'

  expect_exit 3 sh -c '"$PROGRAM" --work-list in > /dev/full'
  expect_text err 'the work list is incomplete'
  expect_exit 0 sh -c '"$PROGRAM" --work-list < /dev/null > /dev/full'

  # A live feed never ends, so the loss has to be reported without waiting for that.
  mkfifo feed
  exec 3<> feed
  head -n 1 in >&3
  expect_exit 3 timeout 10 sh -c 'exec "$PROGRAM" < feed > /dev/full'
  expect_text err 'the output is incomplete'
  exec 3>&-

  # A bad line doesn't hide the loss of the lines before it.
  echo '{}' >> in
  expect_exit 3 sh -c '"$PROGRAM" in > /dev/full'
  echo 'potholes: line 1: the output is incomplete' | diff - err
fi
