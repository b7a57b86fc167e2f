title Sheet bend
rope 0,240 140,240 260,270 360,310 440,280 465,200 440,120 360,90 260,130 140,160 40,160
second 640,215 520,215 410,205 330,175 275,110 205,75 145,120 130,200 145,290 215,340 290,300 345,220 395,130 430,50 455,-20
crossings under over under under over under over
