# Slicing Kneaded Clay

Shows the pattern inside colored clay before you cut it. List your slabs and steps in a recipe. The
command prints each piece's size and weight, saves a picture after each step and of each slice, and
warns you when layers become too thin to see. Each pixel is traced backward through the steps to the
lump that it came from.

    stet build                                # writes tmp/main
    tmp/main examples/spiral.clay --out tmp/spiral
    tmp/main examples/kneaded.clay --thin 0.5
    tmp/main examples/plate.clay --out tmp/plate

| Option | Meaning |
|-|-|
| `-o`, `--out FOLDER` | Save step-01.svg, slice-01.svg and so on there. Without it, only the report is printed |
| `--thin MM` | Warn of a layer thinner than this (0.2) |
| `--format svg` or `ppm` | An SVG has captions and opens in a browser. A PPM has just the pixels |
| `--size PIXELS` | The longer side of a slice or a view, up to 4096 (600) |

It exits with 0, even after a warning, 1 for a mistake in the recipe, 2 for a bad option or a recipe
that can't be read, and 3 if it can't write. The recipe may live in the output folder. But if one of
the pictures is the recipe itself, by any path or link, it names that picture, saves nothing and
exits with 2. Pictures of 20 steps take a few seconds, and those of 200 a few minutes, so use a
smaller `--size` for a long recipe.

## A recipe

    color cream #f3ead8       # a comment
    color indigo #26407a
    slab a cream 150 x 70 x 4
    slab b indigo 150 x 70 x 3
    stack a b as cane
    roll cane
    twist cane 360
    halve cane into left right by width
    slice left by width at 100%

Sizes are in millimeters and angles in degrees. An AXIS is `width` (left to right), `length` (front
to back) or `height` (bottom to top), and pieces are listed in those orders. A PLACE is a distance
along the axis, such as `12`, or a share of it, such as `25%`. You look along the length from the
front, along the width from the right, and along the height from above.

| Line | What it does |
|-|-|
| `color NAME SHADE` | Names a clay. A shade is like `#26407a` or `navy` |
| `slab NAME COLOR WIDTH x LENGTH x HEIGHT` | Starts a piece, at 1.9 g to the cubic centimeter |
| `stack A B … as NAME` | Piles pieces up, each pressed to fit the first |
| `join A B … as NAME [by AXIS]` | Does the same in a row, by width unless you say |
| `halve NAME into A B [by AXIS]` | Halves the length, or that axis |
| `cut NAME into A B … [by AXIS] [at PLACE …]` | Cuts it into equal parts, or at those places |
| `trim NAME to SIZE [by AXIS] [into SCRAP]` | Takes the same amount off both ends of the length, or that axis, and leaves the middle |
| `tile NAME COLUMNS x ROWS [thick MM] [LAYOUT] into SHEET [REST]` | Slices it and lays the slices out as a sheet. Without `thick`, it's all divided equally |
| `tile NAME covering WIDTH x LENGTH thick MM [LAYOUT] into SHEET [REST]` | Does the same with the fewest columns and rows that reach that size, and doesn't trim the sheet |
| `flatten NAME to HEIGHT [keeping width or length]` | Spreads it both ways, or just one |
| `stretch NAME to LENGTH` | Draws it out, or pushes it shorter |
| `roll NAME` | Rolls it into a log from its left edge, with the top face inside |
| `twist NAME ANGLE` | Holds the front and turns the back clockwise. It keeps its shape |
| `turn NAME ANGLE [about AXIS]` | Turns it clockwise by a multiple of 90, about the length unless you say |
| `flip NAME` | Turns it over, left for right |
| `round NAME`, `square NAME` | Makes its cross-section a circle or a square |
| `slice NAME [by AXIS] [at PLACE …] [tilt ANGLE] [swing ANGLE]` | Shows a cut without making it, halfway along the length unless you say. `tilt` leans its top away, and `swing` its right side |

Stacking, joining, cutting and tiling use up their pieces. A log is knocked square before a step that
needs flat sides.

### Trimming

The piece keeps its name, and its two ends are joined along the axis, in their order, as SCRAP. Name
a SCRAP just when clay comes off. The grams are shared between the two as in any cut. A log stays
round if it's trimmed by length, and otherwise it's knocked square before it's measured.

A piece that's within 1% of SIZE, over or under, needs no knife. It comes out at SIZE with its
pattern and its grams, and gives a little elsewhere, so that it holds the same clay. A piece that's
any shorter is a mistake.
- In a block that's trimmed by width or length, only the height gives, so a plate can be trimmed to
  its mold both ways. That includes a log that's just been knocked square, and a square cane, which
  then needs `square` again before `woven`.
- By height, or in a log by length, both other sides give evenly.

### Tiling

Slices are cut across the length, from the front. Each lies front face up with its top edge toward
the back, and they fill the front row from left to right, then the next row back. There can be 1 to
100 columns and as many rows, counted from 1. Name a REST just when clay is left. A log's slices are
knocked square, and its rest stays round. The step's picture shows the sheet from above.

| LAYOUT | What it does |
|-|-|
| `mirrored` | Turns slices over: left for right in even columns, and front for back in even rows |
| `woven` | Turns a slice a quarter clockwise where column plus row is odd. The slices have to be square |
| `staggered` | Moves even rows right by half a slice, and fills the gap at the left with the overhang |

## Which weights are exact

A cut is exact when the piece has the same mix of colors all along the axis that it's cut by. Each
color then goes by the parts' sizes: a part is less than a gram from its share, and gets just its
share if that's a whole number. That covers:
- Cutting or trimming by length, or tiling, a cane of slabs that were stacked or joined side by side.
  It may have been rolled, twisted, stretched, flattened, squared, rounded, flipped, turned about its
  length or end for end, cut or trimmed shorter, or stacked or joined beside other such canes. Until
  it's twisted, it may also have been cut or trimmed by width or height. The scrap of those trims is
  such a cane too, and a trim that needs no knife changes none of this.
- The same cut after the cane has been turned to lie along the width or the height.
- Cutting a slab by any axis, or a plain stack or row of slabs so that every part has all of them.

Other cuts are estimated from samples. Among them are splitting a roll down its length, cutting a
cane by length after it was joined end to end, and cutting a tiled sheet by width or length.
slow/estimates.stet measured 600 random cuts of each kind below, against a count of two million
points in each part. These are the worst misses for any color in any part:

| What was cut | Out by at most |
|-|-|
| A twisted roll of three layers, each 2 to 8 mm thick | a gram plus 0.18% |
| The same at ten times the size | a gram plus 0.70% |
| The roll split, restacked and twisted again | a gram plus 0.71% |
| The roll tiled, in up to 100 x 100 slices | a gram plus 0.94% |
| The roll turned, flattened and rolled up to four more times | a gram plus 1.00% |

That's for one cut. A part passes its error on to whatever is made of it, even by an exact cut. No
cut of either kind gains or loses a gram.

## Which thin layers are found

Each piece is sampled at 4,096 points, so a scarce layer can lie between them. **Threads were found
every time when they were 1/400 of their piece or more.** That's a measurement and not a guarantee.
slow/threads.stet put a thread at a random place in 2,000 pieces of each kind below, and these are
how many had no warning:

| The threads' share of the piece | 1/200 | 1/400 | 1/800 | 1/1,600 | 1/2,500 | 1/4,096 |
|-|-|-|-|-|-|-|
| A lone thread in a block | 0 | 0 | 0 | 8 | 118 | 456 |
| A lone thread in a log | 0 | 0 | 0 | 5 | 121 | 456 |
| One in each slice of a sheet, up to 100 x 100 | 0 | 0 | 13 | 159 | 385 | 746 |

## What's proved and what's tested

The proofs are about how a step, its weights and the warning are worked out. Reading the recipe and
`--thin`, and passing each step's pieces on to the warning, the report and the pictures, are only
tested.

Proved about grams:
- Only a new slab changes how many grams of each color are on the bench. So what's left at the end
  weighs just what the slabs did, and no cut, trim or tiling loses a gram. Weighing a slab is only
  tested.
- Given how much of a color lies in each part of a cut, every part is less than a gram from its
  share. It gets just its share if that's a whole number, so a part with none gets none. Finding those
  amounts, knowing that a cut is exact and choosing who gets the odd grams are only tested.
- When a piece of one color is cut in two, each part gets its share to the nearest gram, or either
  gram in a tie. Measuring the two parts is only tested.

Proved about pieces:
- A step uses only pieces that are on the bench, each of them once, and they're gone afterward. A
  slice too can only be of a piece on the bench.
- A piece that a step doesn't use keeps its grams, its size and the record from which its pattern is
  traced. A piece that's worked by itself keeps its grams.

Proved about trimming:
- A trimmed piece measures just SIZE along its axis.
- A trim by width leaves the length as it was, and a block's trim by length leaves the width.
- It's the same piece, perhaps knocked square, and either pressed or cut equally at both ends. Which
  of those happens, how much of the pattern is cut away, and that the same clay is traced at its
  middle are only tested. So are the sides that give, and the scrap's size and pattern.
- The check of a trim refuses a piece that's over 1% short of SIZE, asks for a scrap if it's over 1%
  too long, and refuses a scrap in between. That every trim goes by this check, with the piece's true
  size, is only tested. So are sizes within 0.001% of those two bounds.

Proved about the warning:
- No step is skipped. The warning names the first step at which one of a piece's 4,096 samples
  measures too thin, and there's a warning whenever one does. A layer that lies between the samples
  is missed, and measuring a layer is only tested.
- The thickness that it gives is below the limit. It's what was measured at a sample of one of that
  step's pieces, or a side of that piece. The color that it names is only tested.
- A piece with a side that's thinner than the limit, by more than rounding, always brings the warning
  at its step or earlier.

Proved about mistakes:
- Once a mistake is found in the recipe, no picture is saved and no report is printed. Noticing a
  malformed line, or a size or place that's out of range, is only tested.
- A step or a slice that can't be carried out is blamed on its own line. Counting the lines is only
  tested.

Only tested:
- Sizes and tracing, against a separate model that carries a speck forward through random recipes
  with every kind of step.
- Tiling: that a sheet has each slice once and unreflected, that it matches a recipe which cuts,
  turns and joins by hand, that it and its rest have the volumes and grams of a cut, and the counts
  for `covering`.
- Trimming: that the piece and its scrap match a recipe which cuts in three and joins by hand, that
  they have the grams and the picture of a cut in two, and that a piece which needs no knife keeps
  its volume and its pattern.
- A slice's pixels. The model's speck is followed to its pixel in five recipes, and random slices of
  a block of eight colors are compared, pixel by pixel, with a second model. So are the faces of
  parts that were cut along a seam, and slices along one, with their slabs' colors.
- Measuring a layer, against the known thicknesses of stacks, twists, rings, rolls, threads and
  trimmed skins. In random recipes, plain clay must never measure thinner than its piece, and fine
  stripes must be found. A twisted cane's even skin must measure what an untwisted one's does, once
  it's rounded, rolled or stretched. NOTES.md says what counts as a layer, and how exact the measure
  is.
- That the samples meet the threads in every sheet up to 20 x 20, where those are 1/400 of it.
- The grams in each part of an exact cut, against its share by length, in random stacks of any weight
  and in random twisted rolls that are worked further, then cut and tiled.
- The grams in each part of an estimated cut, against known amounts in stacks, sheets and random
  twisted rolls, and against the model's specks in rolled and joined clay.
- That a run leaves its recipe alone, under each picture's name and through symbolic and hard links.
- Reading recipes, accepting the good ones, the report's words and the pictures, including that a
  color's area in a slice matches its weight.

Checked at run time: indexes and overflow. Those checks stop the program rather than let it give a
wrong answer. The proofs say nothing about a run that stops in that way.
