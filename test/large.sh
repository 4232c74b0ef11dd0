#!/bin/sh
# Audits a whole supermarket: 40,000 price tags, 4,000 offers on ten products each, and a member
# discount that stacks on everything. Exactly the planted faults have to be found.
set -eu

awk 'BEGIN {
  split("3 for $5|buy one get one free|20% off|10 for $10|$0.50 off", on_shelf, "|")
  split("3/$5.00|2 for 1|save 20%|10/$10|save 50c", at_checkout, "|")
  print "sku,name,price,groups" > "products"
  header = "id,products,offer,limit,layer,loyalty\nCLUB,all,5% off,,2,member"
  print header > "labels"
  print header > "rules"
  for (group = 0; group < 4000; group++) {
    for (n = 0; n < 10; n++) {
      sku = "P" group "-" n
      cents = 199 + group % 97 + 30 * (n % 3)
      printf "%s,Product,%.2f,all;G%d\n", sku, cents / 100, group > "products"
      if (group % 100 == 7 && n == 9) cents -= 10
      printf "T%s,%s,$%.2f,,,\n", sku, sku, cents / 100 > "labels"
    }
    kind = group % 5 + 1
    limit = kind == 5 ? 4 : ""
    left_out = group % 99 == 0 ? " except P" group "-4" : ""
    printf "L%d,G%d,%s,%s,,\n", group, group, on_shelf[kind], limit > "labels"
    printf "R%d,G%d%s,%s,%s,,\n", group, group, left_out, at_checkout[kind], limit > "rules"
  }
}'

code=0
"$PROGRAM" audit products labels rules --on 2027-01-08 > out || code=$?
test "$code" = 1
test "$(grep -c 'but scans at' out)" = 40
test "$(grep -c 'leaves out P[0-9]*-4$' out)" = 41
grep -q '^Found 81 overcharges and 0 undercharges' out
