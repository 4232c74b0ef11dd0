#!/bin/sh
# Audits small stores whose multi-buys stack, with the default limits. Their larger baskets combine
# in millions of ways, and the audit has to get past those in a second or two.
set -eu

# Audits the store, and checks that the report has each of the lines that are given.
expect() {
  code=0
  timeout 15 "$PROGRAM" audit products labels rules --on 2027-01-08 > out || code=$?
  test "$code" = 1
  for line in "$@"; do
    grep -qxF -- "$line" out || { echo "expected '$line' in: $(cat out)"; exit 1; }
  done
}

# Prints the offers, given the first one's limit and the second one's layer.
offers() {
  echo 'id,products,offer,limit,layer'
  echo "X0,A;B,buy 2 get 1 free,$1,"
  echo "X1,A;B,buy 1 get 1 50% off,,$2"
  echo 'X2,A;B,3/$4,2,3'
}

printf 'sku,name,price\nA,,3.33\nB,,1.05\n' > products
offers '' 3 > labels

offers '' 2 > rules
expect "Undercharge of \$0.56: the shelf doesn't give rules X0, X1, X2 in full when they're combined" \
  'Found 0 overcharges and 1 undercharge on 2027-01-08.' \
  'Only some baskets were tried for rules X0, X1, X2.'

# This limit only shows at twelve units, after mixed baskets that can't be priced.
offers '' 2 > labels
offers 3 2 > rules
expect 'Found 1 overcharge and 0 undercharges on 2027-01-08.'
grep -q 'rule X0 reaches its limit before label X0$' out
