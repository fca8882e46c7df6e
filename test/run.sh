#!/bin/sh
# Tests the output and exit codes of the built program, $PROGRAM. It runs in an empty folder.
set -eu

# Runs a command, saves what it prints in the files out and err, and checks its exit code.
expect_exit() {
  expected_code=$1
  shift
  code=0
  "$@" > out 2> err || code=$?
  if [ "$code" != "$expected_code" ]; then
    echo "$*: expected exit code $expected_code, but got $code: $(cat err)"
    exit 1
  fi
}

expect_text() {
  grep -qF -- "$2" "$1" || { echo "expected '$2' in $1, but got: $(cat "$1")"; exit 1; }
}

cat > book.json <<'BOOK'
{
  "receipts": [{"merchant": "shop", "network": "visa", "date": "2027-03-05", "amount": 100}],
  "refunds": [{"merchant": "shop", "network": "visa", "date": "2027-03-05", "amount": 0.01}]
}
BOOK
expect_exit 0 "$PROGRAM" --json book.json
expect_text out '"can_promise":99.99'

echo '{}' > bad.json
expect_exit 1 "$PROGRAM" bad.json
expect_text err receipts

expect_exit 2 "$PROGRAM" missing
expect_text err 'no such file or folder'

# Payment instructions that were cut short must never look complete.
expect_exit 3 sh -c '"$PROGRAM" book.json > /dev/full'
expect_text err 'the output is incomplete'
