title Bowline
post 620,200 radius 70
# The small loop
rope 0,170 100,190 220,240 320,245 380,170 360,60 280,20 215,80 220,190 270,300
# Round the post
rope 380,345 520,335 650,320 735,250 730,140 640,80 500,75
# Up through the loop, behind the standing part, and back down through the loop
rope 370,90 220,95 110,100 55,160 65,235 125,245 160,170 220,150 380,150 470,160
crossings over under over under over over under
# The big loop doesn't close
keep 735,200
name 0,170 260,249 the tree
name 320,245 220,190 the rabbit hole
