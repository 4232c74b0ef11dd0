#!/bin/sh
# Audits a meal deal of 40 mains, 60 snacks and 80 drinks, each at its own price, and prices the
# hardest baskets of twelve.
set -eu

awk 'BEGIN {
  print "sku,name,price,groups"
  for (n = 0; n < 40; n++) printf "M%d,,%.2f,main;all\n", n, 2.50 + 0.07 * n
  for (n = 0; n < 60; n++) printf "S%d,,%.2f,snack;all\n", n, 0.60 + 0.02 * n
  for (n = 0; n < 80; n++) printf "D%d,,%.2f,drink;all\n", n, 0.70 + 0.03 * n
}' > products

# Writes a file with a sale on everything, and the given products, offer and limit on top of it.
write() { printf 'id,products,offer,limit,layer\nX,all,$0.10 off,,\n%s,%s,2\n' "$1" "$2" > "$1"; }

# Audits the rule against the label, and checks the exit code and one piece of the report.
expect() {
  write R "$1"
  code=0
  timeout 60 "$PROGRAM" audit products L R --on 2027-01-08 > out || code=$?
  if [ "$code" != "$2" ] || ! grep -qF -- "$3" out; then echo "$*: got $code and $(cat out)"; exit 1; fi
}

write L 'main + snack + drink,meal deal $5,'
expect 'drink + main + snack,3 for $5,' 0 'Found 0 overcharges and 0 undercharges'
expect 'main + snack + drink except D0,3 for $5,' 1 'rule R leaves out D0'
expect 'main + snack; D7 + drink except D7,3 for $5,' 1 'rule R has different parts from label L'
expect 'all,3 for $5,' 1 'label L has different parts from rule R'
expect 'main + snack + drink,3 for $5,32' 1 'rule R reaches its limit before label L'

# Prices twelve mains under the deal, and checks both totals.
price() {
  write L "$1"
  timeout 20 "$PROGRAM" price products L L $(seq -f 'M%g' 0 11) --on 2027-01-08 > out
  test "$(grep -c "Total  *.$2\$" out)" = 2 || { echo "$*: got $(cat out)"; exit 1; }
}

# After the sale they cost $2.40 to $3.17, or $33.42 in all, and the six dearest cost $17.97.
price 'all + all + all + all,meal deal $5,' 15.00
price '2 x all + 2 x all,buy 2 get 2 free,' 15.45
