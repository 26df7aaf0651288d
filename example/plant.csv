margin_percent,dial_max,scale_step
2,999,0.1
