#!/bin/sh
# Audits one aisle of a supermarket with 40,000 products and 4,000 promotions. The aisle has 220 of
# those, and five are wrong. The rest have no labels, and mustn't be reported.
set -eu

awk 'BEGIN {
  split("3 for $5|bogo|20% off|10 for $10|$0.50 off", terms, "|")
  print "sku,name,price,groups" > "products"
  print "id,products,offer,layer,loyalty" > "labels"
  print "id,products,offer,layer,loyalty" > "rules"
  for (group = 0; group < 4000; group++) {
    is_surveyed = group >= 1000 && group < 1220
    for (n = 0; n < 10; n++) {
      cents = 199 + group % 97 + 30 * (n % 3)
      aisle = is_surveyed ? "dairy" : "other"
      printf "P%d-%d,Product,%.2f,all;%s;G%d\n", group, n, cents / 100, aisle, group > "products"
    }
    left_out = is_surveyed && group % 44 == 0 ? " except P" group "-4" : ""
    if (is_surveyed) printf "L%d,G%d,%s,,\n", group, group, terms[group % 5 + 1] > "labels"
    printf "R%d,G%d%s,%s,,\n", group, group, left_out, terms[group % 5 + 1] > "rules"
  }
}'

audit() {
  code=0
  timeout 30 "$PROGRAM" audit products labels rules --on 2027-01-08 --surveyed dairy > out || code=$?
  test "$code" = 1
  test "$(grep -c 'leaves out P[0-9]*-4$' out)" = 5
  grep -q "^Found 5 overcharges and $1 on" out
  grep -q '^Set aside 0 labels and 3,780 rules outside the survey.$' out
}

audit '0 undercharges'

# A storewide rule is kept. Its basket is from another aisle, and has to have its real total.
echo 'CLUB,all,5% off,2,member' >> rules
sed 's/^R0,G0,3 for $5/R0,G0,20% off/' rules > changed
mv changed rules
audit '1 undercharge'
grep -qF 'checkout  $1.51 = $1.99 - $0.40 (R0) - $0.08 (CLUB)' out

# The storewide discount has a label too, and the other aisles change on every day of a year. Those
# days can't change what the whole audit shows in the survey, so it stays quick.
echo 'CLUB,all,5% off,2,member' >> labels
awk -F, 'NR == 1 { print $0 ",ends"; next }
  { group = substr($1, 2) + 0 }
  $1 == "CLUB" || (group >= 1000 && group < 1220) { print $0 ","; next }
  { printf "%s,2027-%02d-%02d\n", $0, group % 12 + 1, int(group / 12) % 28 + 1 }' rules > dated
code=0
timeout 30 "$PROGRAM" audit products labels dated --on 2027-01-08 --through 2027-12-31 \
  --surveyed dairy > out || code=$?
test "$code" = 1
test "$(grep -c 'leaves out P[0-9]*-4$' out)" = 5
grep -q '^Found 5 overcharges and 0 undercharges' out
