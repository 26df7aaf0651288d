batch,product,density,temperature
L101,Shampoo Coco,1.027,24
L102,Creme de Açaí,0.964,27
L103,Shampoo Coco,1.028,30
L104,Creme de Açaí,0.963,23
L105,Shampoo Coco,1.035,26
L106,Creme de Açaí,0.963,28
L107,Shampoo Coco,1.031,25
