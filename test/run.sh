#!/bin/sh
# Tests the output and exit codes of the built program, $PROGRAM. It runs in an empty folder.
set -eu

# Runs a command, saves what it prints in the files out and err, and checks its exit code.
expect_exit() {
  expected_code=$1
  shift
  code=0
  "$@" > out 2> err || code=$?
  if [ "$code" != "$expected_code" ]; then
    echo "$*: expected exit code $expected_code, but got $code: $(cat err)"
    exit 1
  fi
}

expect_text() {
  grep -qF -- "$2" "$1" || { echo "expected '$2' in $1, but got: $(cat "$1")"; exit 1; }
}

cat > book.json <<'BOOK'
{
  "receipts": [{"merchant": "shop", "network": "visa", "date": "2027-03-05", "amount": 100}],
  "refunds": [{"merchant": "shop", "network": "visa", "date": "2027-03-05", "amount": 0.01}]
}
BOOK
expect_exit 0 "$PROGRAM" --json book.json
expect_text out '"can_promise":99.99'

# The README's example shows the book that it names, and just what its command prints.
project=$(dirname "$0")/..
readme_block() { sed -n "/^\`\`\`$1\$/,/^\`\`\`\$/p" "$project/README.md" | grep -v '^```'; }
readme_block json | cmp - "$project/examples/bakery.json"
expect_exit 0 "$PROGRAM" "$project/examples/bakery.json"
readme_block text | cmp - out

# Moving on by hand.
loan=$project/examples/loan.json
expect_exit 0 "$PROGRAM" "$loan"
expect_text out '2027-03-05  visa     loan-7    Lender  100.00'
expect_text out '2027-03-19  visa     loan-7    Lender   50.00'
sed -e 's/"today": "2027-03-05"/"today": "2027-03-06"/' -e 's/"paid": 0.00/"paid": 100.00/' \
  "$loan" > next.json
expect_exit 0 "$PROGRAM" next.json
expect_text out 'loan-7    Lender  50.00    50.00       0.00      50.00        50.00'
expect_text out '2027-03-19  visa     loan-7    Lender   50.00'

# The README's daily round gives that same plan.
mv out by_hand
expect_exit 0 "$PROGRAM" --close 2027-03-06 "$loan"
expect_text out '"paid":100.00,"earned":50.00'
mv out closed.json
expect_exit 0 "$PROGRAM" closed.json
cmp out by_hand

expect_exit 0 "$PROGRAM" --close 2027-04-01 --drop-old closed.json
expect_text out '"contracts":[]'

expect_exit 2 "$PROGRAM" --failed loan-7 "$loan"
expect_text err '--failed needs --close'

echo '{}' > bad.json
expect_exit 1 "$PROGRAM" bad.json
expect_text err receipts

expect_exit 2 "$PROGRAM" missing
expect_text err 'no such file or folder'

# Payment instructions or a book that were cut short must never look complete.
expect_exit 3 sh -c '"$PROGRAM" book.json > /dev/full'
expect_text err 'the output is incomplete'
expect_exit 3 sh -c '"$PROGRAM" --close 2027-03-06 book.json > /dev/full'
