product,label,unit,ml_per_step
Shampoo Coco,200,ml,0.45
Creme de Açaí,120,g,0.27
