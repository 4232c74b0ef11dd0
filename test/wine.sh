#!/bin/sh
# Prices different bottles from $12.99 up, with "$1 off" and a multi-buy stacked on it.
set -eu

# Prices so many bottles under the multi-buy, and checks both totals.
expect() {
  seq "$1" | awk 'BEGIN { print "sku,name,price,groups" } { print $1 ",," $1 + 11.99 ",wine" }' > products
  printf 'id,products,offer,layer\nX1,wine,$1 off,\nX2,wine,%s,2\n' "$2" > offers
  timeout 20 "$PROGRAM" price products offers offers $(seq "$1") --on 2027-01-08 > out
  test "$(grep -c "Total  *.$3\$" out)" = 2 || { echo "$*: got $(cat out)"; exit 1; }
}

expect 12 'buy 6 save 10%' 188.90
expect 12 '4 for $40' 120.00
expect 12 '3 for 2' 143.92

# NOTES.md gives this as the most that can be priced.
expect 15 'buy 6 save 10%' 260.27
