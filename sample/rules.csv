id,products,offer,starts,ends,loyalty,limit,layer,excludes
R101,YOG-PLAIN; YOG-BERRY,3/$5.00,2027-01-04,2027-01-31,,,,
R102,pasta,2/$2.50,,,,,,
R103,COFFEE,sale $7.99,,,member,,,
R104,SOUP,save $0.60,,,,4,,
R105,GRANOLA,buy 2 save $1,,,,,,
R106,GRANOLA,save 10%,,,member,,2,R105
R107,JUICE,save $1,2027-01-04,2027-01-10,,,,
R108,CHIPS,save $0.50,,,,,,
