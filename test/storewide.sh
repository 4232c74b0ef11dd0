#!/bin/sh
# Audits 6,000 products with 600 offers, under a members' offer that links units across the whole
# store. One product is left out of its rule, and the sound ones mustn't make that slow to find.
set -eu

audit() {
  awk -v storewide="$1" 'BEGIN {
    split("3 for $5,|bogo,|20% off,|10 for $10,|$0.50 off,4", terms, "|")
    print "sku,name,price,groups" > "products"
    header = "id,products,offer,limit,layer,loyalty\nCLUB,all," storewide ",member"
    print header > "labels"
    print header > "rules"
    for (group = 0; group < 600; group++) {
      for (n = 0; n < 10; n++) {
        cents = 199 + group % 97 + 30 * (n % 3)
        printf "P%d-%d,Product,%.2f,all;G%d\n", group, n, cents / 100, group > "products"
      }
      left_out = group == 300 ? " except P300-4" : ""
      printf "L%d,G%d,%s,,\n", group, group, terms[group % 5 + 1] > "labels"
      printf "R%d,G%d%s,%s,,\n", group, group, left_out, terms[group % 5 + 1] > "rules"
    }
  }'

  code=0
  timeout 20 "$PROGRAM" audit products labels rules --on 2027-01-08 > out || code=$?
  test "$code" = 1 || { echo "$1: exited with $code"; exit 1; }
  grep -q 'rule R300 leaves out P300-4$' out
  grep -q '^Found 1 overcharge and 0 undercharges' out
}

audit 'buy 6 save 10%,,2'
audit 'buy 4 save $1,,2'
audit '3 for $4,2,2'
audit 'bogo,,2'
audit '$5 off,1,2'
