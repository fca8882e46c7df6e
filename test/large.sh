#!/bin/sh
# Runs large books through the built program, $PROGRAM, and adds up what it prints.
set -eu

# Prints a book in which each merchant gets 100.00 on each of two networks for 336 days, has 30.00 a
# day refunded on one of them, and has promised $3 in each of $2 contracts. Any $4 is more of the
# book's fields, and any $5 is more of each contract's.
book() {
  awk -v merchants="$1" -v contracts="$2" -v promise="$3" -v fields="${4:-}" -v terms="${5:-}" '
    function entries(network, amount,    m, day) {
      for (m = 0; m < merchants; m++) for (day = 0; day < 336; day++) {
        printf "%s{\"merchant\":\"m%d\",\"network\":\"%s\",", comma, m, network
        printf "\"date\":\"2027-%02d-%02d\",\"amount\":%d}\n", 1 + day / 28, 1 + day % 28, amount
        comma = ","
      }
    }
    BEGIN {
      printf "{%s\"receipts\":[", fields; entries("visa", 100); entries("elo", 100)
      printf "],\"refunds\":["; comma = ""; entries("visa", 30)
      printf "],\"contracts\":["; comma = ""
      for (m = 0; m < merchants; m++) for (c = 0; c < contracts; c++) {
        printf "%s{\"id\":\"%d-%d\",\"merchant\":\"m%d\",\"payee\":\"lender\",", comma, m, c, m
        printf "\"registered\":\"2026-12-01\",\"promise\":%s,\"networks\":[\"visa\"],", promise
        printf "%s", terms
        printf "\"dates\":[{\"from\":\"2027-01-01\",\"through\":\"2027-12-31\"}]}\n"
        comma = ","
      }
      print "]}"
    }'
}

# Checks the totals of the payments, the shortfalls and what can still be promised in book.json.
expect_totals() {
  "$PROGRAM" book.json > out
  totals=$(awk '
    $4 == "lender" { paid += $5 }
    $2 == "lender" { short += $5 }
    /^Can still promise/ { free += $4 }
    END { printf "%.2f %.2f %.2f", paid, short, free }' out)
  [ "$totals" = "$1" ] || { echo "expected totals of $1, but got $totals"; exit 1; }
}

# Each merchant's Visa receipts come to 33,600 before refunds, and 23,520 after.
book 500 4 '{"percent":20}' > book.json
expect_totals "11760000.00 1680000.00 16800000.00"

book 1 20000 '{"fixed":2}' > book.json
expect_totals "23520.00 16480.00 33600.00"

# Halfway through, if each contract has had its 20% so far, half of everything remains.
lists="\"merchants\":[$(seq -s, -f '"m%g"' 0 499)],\"networks\":[\"elo\",\"visa\"],"
book 500 4 '{"percent":20}' "\"today\":\"2027-07-01\",$lists" '"paid":3360,' > book.json
expect_totals "5880000.00 840000.00 8400000.00"

# Closing the first half of the year leaves that same half to plan. The seniors have had their 20%,
# so each merchant's most junior contract has all of its shortfall for the year.
book 500 4 '{"percent":20}' > year.json
"$PROGRAM" --close 2027-07-01 year.json > book.json
expect_totals "5880000.00 1680000.00 8400000.00"

# Two million receipts, closed in two steps and in one.
book 3000 4 '{"percent":20}' > year.json
"$PROGRAM" --close 2027-01-02 year.json | "$PROGRAM" --close 2027-12-01 > steps.json
"$PROGRAM" --close 2027-12-01 year.json > book.json
cmp steps.json book.json
expect_totals "5880000.00 10080000.00 8400000.00"

# Once the year is over, only each merchant's most junior contract is owed anything, so it's the
# only one that stays, with that same shortfall.
"$PROGRAM" --close 2028-01-01 --drop-old year.json > book.json
expect_totals "0.00 10080000.00 0.00"
[ "$(grep -o '"id"' book.json | wc -l)" -eq 3000 ] || { echo "expected 3000 contracts"; exit 1; }

# If each merchant's most senior contract had failed as well, it would lack all of its 6,720.
"$PROGRAM" --close 2028-01-01 --drop-old $(seq -f '--failed %g-0' 0 2999) year.json > book.json
expect_totals "0.00 30240000.00 0.00"
