title Clove hitch
# The post is seen from above, so its two turns are drawn side by side.
post 300,170 radius 55
rope 0,275 130,275 260,265 355,235 390,160 350,90 280,45 195,70 150,160 180,275
rope 240,335 300,350 360,335 420,275 450,160 405,70 320,45 250,90 210,160 245,235
rope 340,265 470,275 600,275
crossings over under under over
