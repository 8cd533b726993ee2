# Notes

## Rules that must always hold
1. No step changes how much clay there is. What a cut, a trim, a tiling or a join makes holds every gram of each color that went into it, and just its volume. The sizes, the weights and the pictures agree.
2. A part of a cut gets its share. A piece of one color that's cut in two, or trimmed into a piece and its scrap, gives each part its share to the nearest gram. When a cane of slabs that has the same mix in every cross-section is cut or trimmed by length or tiled, each part is less than a gram from its share of each color, and gets exactly its share where that's a whole number. README.md lists the steps that keep a cane so.
3. A piece that has been used up can't be used again, not even twice in one step.
4. Every pixel of a slice shows the lump whose clay my steps really carried there.
5. Every slice of a tiled piece is in the sheet exactly once, and the sheet's pattern, right through, is what I'd get by cutting, turning and joining by hand. Clay is turned over, never reflected.
6. After a trim, the piece measures just SIZE along that axis, and what was at its middle is still there. Trimming a block by width never changes its length, nor trimming it by length its width.
7. The warning names the first step at which a sampled layer is below the thickness that I chose, and there's no warning if none is. That includes a skin that's evenly thin, whether or not the clay was twisted first.
8. A mistake in my recipe is reported with its line, and nothing is written.
9. A run never changes my recipe.

## Other rules

### Recipes
- A carriage return, a line feed, or the two together in that order each end one line, in any mixture.
- Slabs count as steps, and colors and slices don't.
- A new piece may take the name of one that's used up, but not of one that's still on the bench. `as`, `into`, `by` and `at` can't be names.
- Columns and rows are written without a decimal point. `woven` needs square slices even in a sheet of 1 x 1.

### Sizes and shapes
- Every side of a piece stays between 0.001 mm and 100 m, a twist is at most 1,000 turns, and a slice leans at most 90 degrees. A trim's two ends are never pieces by themselves, so only the joined scrap is held to those sizes.
- In tiling and trimming, sizes that differ by less than a billionth, or by a billionth of a millimeter below 1 mm, are the same size. So a piece that's exactly 1% over or under a trim's size is within 1%. Any more that tiling leaves is clay, so a rest that's shorter than 0.001 mm is a mistake whether it's named or not.
- Sizes are reported to a tenth of a millimeter, or two digits below 1, so a slice at a reported size may be refused as just outside. `100%` is always inside.
- A log stays round when it's stretched, twisted, cut or joined to other logs by length, or turned so that it still lies along the length. Where it's knocked square, a cut's places and the width that flattening keeps are measured after that.

### Weights
- A slab's weight is rounded to the nearest gram, which may be 0.
- A tiled sheet and its rest weigh what a `cut` at that place would give. A trim is weighed as a cut into two parts, the piece and then its scrap. So it can differ by a gram from cutting in three and joining the ends, or by more if it's estimated.
- A cut that's estimated shares each color by where the samples of each part find it, or by volume if none does. With bold layers, each part has to be within a gram plus 2% of its share. A part takes from 16,384 to about a million samples, so a cut is slower where a color is scarce.
- A color's odd grams go to the parts that rounding has cost the most so far, and in a tie to the earlier part, so equal parts of an exact cut weigh the same to within a gram. Those of an estimated cut can differ by more, which rounding each slab sometimes forces. A tie between unequal parts may go either way if the cut isn't at round percentages.
- A share counts as whole, and so is met exactly, if it misses a whole number by under a hundred-millionth of its color's weight and under 0.01 g, or less in a cut of 100 parts or more.

### The warning
- There's one warning at most. If layers tie for the thinnest, it may name any of them.
- Every piece that a step makes is sampled, at the same points on every run. That includes a tiling's rest and a trim's scrap, once its ends are joined.
- A layer is a run of one color, so two white sheets that touch are one layer.
- The taper of a roll's feathered ends and its very core doesn't count as thinning, however flat it's pressed. Nor does the sliver where a knife, a seam or the surface grazes a curved layer, however wide it is, or the corner of a bold patch.
- Any other skin that's evenly thin, over a patch eight times as wide as it's thick, counts however it was made. In twisted clay, a narrower one that runs into thicker clay of its color may pass for a corner, and so may the very edge of a wide one.
- A flat layer exactly at the chosen thickness isn't below it. A curved one is measured along straight lines, which can be off by a few percent, or a tenth for a thread with corners.

### Slices and pictures
- A `slice` along a log doesn't knock it square. So it shows the round log's inside, which has another size and pattern than the face of a `cut` at the same place. One that only touches the log's side is blank.
- A slice that runs exactly along a seam shows the clay on its far side, as you look at it.
- Layers finer than a pixel are averaged as light, but a slice has no depth, so one that lies within a single layer shows just its color, however thin it is. Pigments aren't mixed, so real kneaded clay may come out darker.

### Files and links
- Pictures replace files of the same name, and nothing else in the folder is touched, so a longer recipe's old pictures stay.
- A picture is never saved through a symbolic link. Unless the link leads to the recipe, the run stops at that picture with 3.
- The program reads only the recipe and the output folder, so it doesn't follow a symbolic link from that folder to anywhere else. A recipe that's given by such a link can't be read. A picture that's such a link to a second, hard-linked name of the recipe stops the run with 3 and not 2.
