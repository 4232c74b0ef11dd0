sku,name,price,groups
YOG-PLAIN,Plain yogurt,1.99,yogurt
YOG-BERRY,Berry yogurt,1.99,yogurt
YOG-PEACH,Peach yogurt,1.99,yogurt
PENNE,Penne,2.50,pasta
FUSILLI,Fusilli,2.50,pasta
COFFEE,Ground coffee,9.99,
BUTTER,Salted butter,4.79,
SOUP,Tomato soup,1.59,
GRANOLA,Granola,4.00,
JUICE,Orange juice,3.99,
CHIPS,Potato chips,3.29,
