#!/bin/sh
# Adds the library to another project, as README.md says to, and runs the README's sample there. It
# runs in an empty folder.
set -eu

library=$(cd "$(dirname "$0")/.." && pwd)
stet new bank tool empty
cd bank
stet add "$library" bank/card_claims

cp "$library/examples/bakery.json" src/
sed -n '/^```stet$/,/^```$/p' "$library/README.md" | grep -v '^```' > src/main.stet
cat >> src/main.stet <<'MAIN'

const bakery: [u8] = embed "bakery.json"

fn main() { print_instructions(bakery) }
MAIN
stet run > out

diff - out <<'OUT'
2027-03-05: pay 350.00 to Lender
2027-03-12: pay 550.00 to Lender
2027-03-12: pay 250.00 to Mill
loan-7 lacks 0.00
flour-2 lacks 350.00
bakery can still promise 300.00
OUT
