sku,name,price,groups
YOG-PLAIN,Plain yogurt,1.99,yogurt
YOG-BERRY,Berry yogurt,1.99,yogurt
YOG-PEACH,Peach yogurt,1.99,yogurt
