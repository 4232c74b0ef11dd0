Overcharge of $2.00: rule R103 needs the member card
  label     L3 (line 4) "$2 off"
  rule      R103 (line 4) "sale $7.99", member card
  basket    1 x COFFEE (Ground coffee), on 2027-01-08 with no card
  shelf     $7.99 = $9.99 - $2.00 (L3)
  checkout  $9.99

Overcharge of $1.00: rule R107 doesn't run on 2027-01-11
  label     L8 (line 9) "Now $2.99", from 2027-01-04, through 2027-01-17
  rule      R107 (line 8) "save $1", from 2027-01-04, through 2027-01-10
  basket    1 x JUICE (Orange juice), on 2027-01-11 with no card
  shelf     $2.99 = $3.99 - $1.00 (L8)
  checkout  $3.99

Overcharge of $0.97: rule R101 leaves out YOG-PEACH
  label     L1 (line 2) "Three for five dollars", from 2027-01-04, through 2027-01-31
  rule      R101 (line 2) "3/$5.00", from 2027-01-04, through 2027-01-31
  basket    2 x YOG-PLAIN (Plain yogurt) + 1 x YOG-PEACH (Peach yogurt), on 2027-01-08 with no card
  shelf     $5.00 = $5.97 - $0.97 (L1)
  checkout  $5.97

Overcharge of $0.70: the checkout doesn't give labels L6, L7 in full when they're combined
  label     L6 (line 7) "2 for $7"
  label     L7 (line 8) "10% off", member card, layer 2
  rule      R105 (line 6) "buy 2 save $1"
  rule      R106 (line 7) "save 10%", member card, layer 2, not with rule R105
  basket    2 x GRANOLA (Granola), on 2027-01-08 with the member card
  shelf     $6.30 = $8.00 - $1.00 (L6) - $0.70 (L7)
  checkout  $7.00 = $8.00 - $1.00 (R105)

Overcharge of $0.60: rule R104 reaches its limit before label L5
  label     L5 (line 6) "Now 99c"
  rule      R104 (line 5) "save $0.60", limit 4
  basket    5 x SOUP (Tomato soup), on 2027-01-08 with no card
  shelf     $4.95 = $7.95 - $3.00 (L5)
  checkout  $5.55 = $7.95 - $2.40 (R104)

Overcharge of $0.30: BUTTER is marked $4.49 but scans at $4.79
  label     L4 (line 5) "$4.49"
  basket    1 x BUTTER (Salted butter), on 2027-01-08 with no card
  shelf     $4.49
  checkout  $4.79

Undercharge of $0.50: no label matches rule R108
  rule      R108 (line 9) "save $0.50"
  basket    1 x CHIPS (Potato chips), on 2027-01-08 with no card
  shelf     $3.29
  checkout  $2.79 = $3.29 - $0.50 (R108)

Found 6 overcharges and 1 undercharge from 2027-01-08 through 2027-01-31.
