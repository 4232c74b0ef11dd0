id,products,offer,starts,ends,loyalty,layer
L1,yogurt,Three for five dollars,2027-01-04,2027-01-31,,
L2,pasta,"Buy one, get one free",,,,
L3,COFFEE,$2 off,,,,
L4,BUTTER,$4.49,,,,
L5,SOUP,Now 99c,,,,
L6,GRANOLA,2 for $7,,,,
L7,GRANOLA,10% off,,,member,2
L8,JUICE,Now $2.99,2027-01-04,2027-01-17,,
