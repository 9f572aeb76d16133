#!/bin/sh
# Tests the output and exit codes of the built program, $PROGRAM. It runs in an empty folder.
set -eu

# Runs a command, saves what it prints in the files out and err, and checks its exit code.
expect_exit() {
  expected_code=$1
  shift
  code=0
  "$@" > out 2> err || code=$?
  if [ "$code" != "$expected_code" ]; then
    echo "$*: expected exit code $expected_code, but got $code: $(cat err)"
    exit 1
  fi
}

expect_text() {
  grep -qF -- "$2" "$1" || { echo "expected '$2' in $1, but got: $(cat "$1")"; exit 1; }
}

cat > farm.txt <<'END'
currency USD
cut HLSO = 65% per lb: headless, shell on
cut PUD = 54%: peeled
END

cat > offers <<'END'
HLSO 21/25 6x1.8kg 10% glaze USD 9/kg
PUD 41/50 USD 14/kg
END

expect_exit 1 "$PROGRAM" decode offers
expect_text out '21 to 25 pieces per pound'
expect_text out 'the count unit is unknown'

expect_exit 2 "$PROGRAM" decode missing
expect_text err 'no such file or folder'

expect_exit 2 "$PROGRAM" bogus
expect_text err 'unknown command'

# Lost output outweighs a flagged offer.
if [ -w /dev/full ]; then
  expect_exit 3 sh -c '"$PROGRAM" rank offers > /dev/full'
  expect_text err 'the output is incomplete'
fi

expect_exit 0 "$PROGRAM" --help
expect_text out usage
