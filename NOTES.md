# Notes

## Open questions about the spec
- Should the program be allowed to read any file, so that it can follow every link? It may read only the recipe and the output folder, so a symbolic link in that folder can't lead anywhere else. A picture that's such a link to a second, hard-linked name of the recipe then exits with 3 and not 2, and a recipe that's given by such a link can't be read. The recipe is safe either way, so the narrow limit stays.

## Rules that must always hold
1. Cutting, trimming, tiling and joining never gain or lose a gram of any color.
2. A piece that has been used up can't be used again, not even twice in one step.
3. Every pixel of a slice shows the lump whose clay my steps really carried there.
4. No step changes how much clay there is: the sizes, the weights and the pictures agree.
5. The warning names the first step at which a sampled layer is below the thickness that I chose, and there's no warning if none is.
6. A mistake in my recipe is reported with its line, and nothing is written.
7. Every slice of a tiled piece is in the sheet exactly once, and the sheet's pattern, right through, is what I'd get by cutting, turning and joining by hand. Clay is turned over, never reflected.
8. A tiled sheet and its rest together hold every gram of each color that the piece did, and just its volume.
9. A piece of one color, cut in two or trimmed into a piece and its scrap, gives each part its share to the nearest gram.
10. When a cane of slabs that has the same mix in every cross-section is cut or trimmed by length or tiled, each part is less than a gram from its share of each color, and gets exactly its share where that's a whole number. README.md lists the steps that keep a cane so.
11. After a trim, the piece measures just SIZE along that axis.
12. What was at the middle of a piece is still at its middle after a trim.
13. Trimming a block by width never changes its length, nor trimming it by length its width.
14. A sampled skin that's evenly thin is warned of at the step that thins it, whether or not the clay was twisted first.
15. A run never changes my recipe.

## Other rules
- Slabs count as steps, and colors and slices don't. There's one warning at most. If layers tie for the thinnest, it may name any of them.
- A layer is a run of one color, so two white sheets that touch are one layer. The taper of a roll's feathered ends and its very core doesn't count as thinning, however flat it's pressed. Nor does the sliver where a knife, a seam or the surface grazes a curved layer, however wide it is, or the corner of a bold patch. But any other skin that's evenly thin, over a patch eight times as wide as it's thick, counts however it was made. In twisted clay, a narrower one that runs into thicker clay of its color may pass for a corner, and so may the very edge of a wide one.
- Each piece is sampled at 4,096 fixed points for the warning, so a scarce layer may be missed, even if it's well over 1/4,096 of the piece. README.md gives the share from which threads were measured to be found. A flat layer exactly at the chosen thickness isn't below it. A curved one is measured along straight lines, which can be off by a few percent, or a tenth for a thread with corners.
- A slab's weight is rounded to the nearest gram, which may be 0. A cut that's estimated shares each color by where the samples of each part find it, or by volume if none does. With bold layers, each part has to be within a gram plus 2% of its share. A part takes from 16,384 to about a million samples, so a cut is slower where a color is scarce.
- A color's odd grams go to the parts that rounding has cost the most so far, and in a tie to the earlier part, so equal parts of an exact cut weigh the same to within a gram. Those of an estimated cut can differ by more, which rounding each slab sometimes forces. A tie between unequal parts may still go either way if the cut isn't at round percentages. A share counts as whole, and so is met exactly, if it misses a whole number by under a hundred-millionth of its color's weight and under 0.01 g, or less in a cut of 100 parts or more.
- Every side of a piece stays between 0.001 mm and 100 m, a twist is at most 1,000 turns, and a slice leans at most 90 degrees.
- A log stays round when it's stretched, twisted, cut, trimmed or joined to other logs by length, or turned so that it still lies along the length, and so does its rest after tiling. Before any other step it's knocked square, and a cut's places, a trim's size and the width that flattening keeps are measured after that.
- A `slice` line doesn't use up its piece, and one along a log doesn't knock it square. So it shows the round log's inside, which has another size and pattern than the face of a `cut` at the same place. One that only touches the log's side is blank.
- A new piece may take the name of one that's used up, but not of one that's still on the bench. `as`, `into`, `by` and `at` can't be names.
- In tiling, sizes that differ by less than a billionth, or by a billionth of a millimeter below 1 mm, are the same size. Any more that's left over is clay, so a rest that's shorter than 0.001 mm is a mistake whether it's named or not.
- A carriage return, a line feed, or the two together in that order each end one line of a recipe, in any mixture.
- Columns and rows are written without a decimal point. `woven` needs square slices even in a sheet of 1 x 1.
- A tiled sheet and its rest weigh what a `cut` at that place would give, and both are sampled for the warning.
- A piece that's exactly 1% over or under a trim's size is within 1%, with the same allowance for rounding as in tiling.
- A trim is weighed as a cut into two parts, the piece and then its scrap. So it can differ by a gram from cutting in three and joining the ends, or by more if it's estimated. The two ends are never pieces by themselves, so only the joined scrap is held to the size limits and sampled for the warning.
- Pictures replace files of the same name, and nothing else in the folder is touched, so a longer recipe's old pictures stay. A picture is never saved through a symbolic link. Unless the link leads to the recipe, the run stops at that picture with 3.
- Sizes are reported to a tenth of a millimeter, or two digits below 1, so a slice at a reported size may be refused as just outside. `100%` is always inside.
- A slice that runs exactly along a seam shows the clay on its far side, as you look at it.
- Layers finer than a pixel are averaged as light, but a slice has no depth, so one that lies within a single layer shows just its color, however thin it is. Pigments aren't mixed, so real kneaded clay may come out darker.
