color cream  #f3ead8
color indigo #26407a
slab a cream  150 x 70 x 4
slab b indigo 150 x 70 x 1
stack a b as cane
roll cane
slice cane
stretch cane to 3000
