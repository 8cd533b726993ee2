# Slices of a jelly roll are mirrored into a plate, and what's left is woven into a coaster.
color cream  #f3ead8
color indigo #26407a
color rust   #b5512f

slab base   cream  160 x 140 x 5
slab middle indigo 160 x 140 x 3
slab top    rust   160 x 140 x 2
stack base middle top as cane
roll cane

tile cane covering 200 x 160 thick 5 mirrored into plate cane
slice plate by height at 100%

tile cane 3 x 3 woven into coaster
