id,products,offer
L1,yogurt,Three for five dollars
