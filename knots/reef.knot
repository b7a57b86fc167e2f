title Reef knot
rope 0,240 140,240 260,270 360,310 440,280 465,200 440,120 360,90 260,130 140,160 40,160
second 620,240 460,240 340,270 240,310 160,280 135,200 160,120 240,90 340,130 460,160 570,160
crossings under over under under over under
