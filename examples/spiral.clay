# A jelly roll, twisted, split down the middle and opened like a book.
color cream  #f3ead8
color indigo #26407a
color rust   #b5512f

slab base   cream  150 x 70 x 4
slab middle indigo 150 x 70 x 3
slab top    rust   150 x 70 x 1.5
stack base middle top as cane
flatten cane to 5 keeping length
roll cane
slice cane

twist cane 540
slice cane swing 55

halve cane into left right by width
turn left -90
turn right 90
join left right as tile
slice tile by height at 100% 60%
