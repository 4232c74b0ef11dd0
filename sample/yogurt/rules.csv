id,products,offer
R1,YOG-PLAIN; YOG-BERRY,3/$5.00
