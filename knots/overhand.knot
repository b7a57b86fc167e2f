title Overhand knot
rope 0,250 130,250 250,225 340,150 335,55 250,15 170,60 160,160 195,265
rope 260,305 305,260 275,170 300,115 380,105 500,105
crossings over under over
