# Notes

## Open questions about the spec
- **What is a layer?** It's taken to be a run of one color, so two white sheets that touch are one layer. A roll's feathered ends and its very core taper to nothing however thick the slab was, so that taper doesn't count as thinning. Otherwise every roll would get the warning. Nor does the sliver where a knife, a seam or the surface grazes a curved layer, or the corner of a bold patch. But a skin that's evenly thin, over a patch eight times as wide as it's thick, counts however it was made.
- **Should a knife's feathered sliver bring the warning?** It doesn't, however wide it is. Stack two 10 mm slabs, twist them by half a degree and cut at a height of 10.1: the blue that's left is a shallow wedge, and gets no warning, though it would without the twist. Counting slivers would catch that, but any lengthwise cut of a roll could then spend the one warning.
- **Should a slice along a log knock it square first?** It doesn't, so it shows the round log's inside. `cut` and `halve` by width or height do knock it square, so their faces have another size and pattern than a slice at the same place. `square` it first to see those. Squaring for a slice too would leave no way to look along a round log.
- **May a used-up piece's name come back?** It may be given to a new piece, so that kneading can halve `dough` and stack the halves as `dough` again. The old piece stays used up.
- **Does a slice use up its piece?** No. A slice is a look inside the piece as it is. `cut` and `halve` are the real cuts.
- **Who gets the odd grams when several colors have them?** They go round the parts in turn, from the first, so that equal parts weigh the same to within a gram. Giving every color's odd gram to the first part would make it heavier than its size says, against rule 4.

## Rules that must always hold
1. Cutting and joining never gain or lose a gram of any color.
2. A piece that has been used up can't be used again, not even twice in one step.
3. Every pixel of a slice shows the lump whose clay my steps really carried there.
4. No step changes how much clay there is: the sizes, the weights and the pictures agree.
5. The warning names the first step at which a sampled layer is below the thickness that I chose, and there's no warning if none is.
6. A mistake in my recipe is reported with its line, and nothing is written.

## Other rules
- Slabs count as steps, and colors and slices don't. There's one warning at most. If layers tie for the thinnest, it may name any of them.
- Each piece is sampled at 4,096 fixed points for the warning, so a layer that's a smaller share of it than that may be missed. A flat layer exactly at the chosen thickness isn't below it. A curved one is measured along straight lines, which can be off by a few percent, or a tenth for a thread with corners.
- A slab's weight is rounded to the nearest gram, which may be 0. A cut shares each color by where 16,384 samples of each part find it, or by volume if none does. In finely kneaded clay that can be off by a percent or two. A color's odd grams go to the parts that rounding has cost the most so far, and in a tie to the earlier part.
- Every side of a piece stays between 0.001 mm and 100 m, a twist is at most 1,000 turns, and a slice leans at most 90 degrees.
- A log stays round when it's stretched, twisted, cut or joined to other logs by length, or turned so that it still lies along the length. Before any other step it's knocked square, and a cut's places and the width that flattening keeps are measured after that.
- A new piece can't take the name of one that's still on the bench. `as`, `into`, `by` and `at` can't be names.
- Pictures replace files of the same name, and nothing else in the folder is touched, so a longer recipe's old pictures stay.
- Sizes are reported to a tenth of a millimeter, or two digits below 1, so a slice at a reported size may be refused as just outside. `100%` is always inside.
- A slice that runs exactly along a seam shows the clay on its far side, as you look at it.
- Layers finer than a pixel are averaged as light, but a slice has no depth, so one that lies within a single layer shows just its color, however thin it is. Pigments aren't mixed, so real kneaded clay may come out darker.
