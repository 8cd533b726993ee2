# Two colors are rolled, twisted and folded until their layers are too fine to see.
color white #f4efe4
color black #2b2926

slab a white 160 x 60 x 10
slab b black 160 x 60 x 10
stack a b as dough
roll dough
twist dough 270
slice dough

turn dough 90 about height
flatten dough to 24 keeping length
roll dough
slice dough at 40%

turn dough 90 about height
flatten dough to 24 keeping length
roll dough
slice dough at 40%

turn dough 90 about height
flatten dough to 24 keeping length
roll dough
slice dough at 40%
