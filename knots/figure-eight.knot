title Figure-eight knot
rope 0,150 100,150 200,165 290,215 380,235 450,180 440,100 360,70 280,110 220,190
rope 160,235 95,205 85,120 150,70 230,70 290,40 340,45 370,120 420,150 560,150
crossings over under over under
