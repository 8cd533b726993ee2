# Notes

## Open questions about the spec
- **What is a layer?** It's taken to be a run of one color, so two white sheets that touch are one layer. A roll's feathered ends and its very core taper to nothing however thick the slab was, so that taper doesn't count as thinning. Otherwise every roll would get the warning.
- **May a used-up piece's name come back?** It may be given to a new piece, so that kneading can halve `dough` and stack the halves as `dough` again. The old piece stays used up.
- **Does a slice use up its piece?** No. A slice is a look at what a cut there would show. `cut` and `halve` are the real cuts.

## Rules that must always hold
1. Cutting and joining never gain or lose a gram of any color.
2. A piece that has been used up can't be used again, not even twice in one step.
3. Every pixel of a slice shows the lump whose clay my steps really carried there.
4. No step changes how much clay there is: the sizes, the weights and the pictures agree.
5. The warning names the first step at which a sampled layer is below the thickness that I chose, and there's no warning if none is.
6. A mistake in my recipe is reported with its line, and nothing is written.
