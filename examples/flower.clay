# Stripes are rolled into a petal, which is drawn out, cut in four and mirrored into a tile.
color white #f7f3ea
color teal  #17767a
color ochre #dfa132
color plum  #5a2444

slab a white 60 x 40 x 9
slab b teal  60 x 40 x 9
stack a b as stripes
cut stripes into a b c by width
stack a b c as stripes
turn stripes 90
flatten stripes to 6 keeping length
slab skin plum 180 x 40 x 1.5
slab lining ochre 180 x 40 x 2.5
stack skin stripes lining as petal
roll petal
slice petal

stretch petal to 160
cut petal into a b c d
turn b 180 about height
join a b as top
turn d 180 about height
join c d as bottom
turn bottom 180 about width
stack bottom top as flower
slice flower
