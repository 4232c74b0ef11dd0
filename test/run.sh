#!/bin/sh
# Tests the output and exit codes of the built program, $PROGRAM. It runs in an empty folder.
set -eu

# Runs the program, and checks its exit code and one piece of what it prints.
expect() {
  expected_code=$1
  expected_text=$2
  shift 2
  code=0
  "$PROGRAM" "$@" > out 2>&1 || code=$?
  if [ "$code" != "$expected_code" ] || ! grep -qF -- "$expected_text" out; then
    echo "$*: expected $expected_code and '$expected_text', but got $code and: $(cat out)"
    exit 1
  fi
}

printf 'sku,name,price,groups\nPLAIN,Plain,1.99,yogurt\nPEACH,Peach,1.99,yogurt\n' > products
printf 'id,products,offer,starts\nL1,yogurt,3 for $5,2000-01-01\n' > labels
printf 'id,products,offer\nR1,PLAIN,3/$5\n' > rules

expect 0 '$5.00' price products labels rules PLAIN PLAIN PLAIN
expect 1 '$5.97' price products labels rules PLAIN PEACH PLAIN
expect 1 'rule R1 leaves out PEACH' audit products labels rules
expect 0 'Found 0 overcharges' audit products labels labels
expect 2 'no such file or folder' price products labels missing PLAIN
expect 0 usage --help
