# Slicing Kneaded Clay

This command shows a potter the pattern inside colored clay before she cuts it. You list your slabs
and steps in a recipe. It prints each piece's size and weight, saves a picture of each step and each
slice, and warns you when layers become too thin to see.

## A first recipe

This recipe, which is in examples/first.clay, rolls up two slabs, looks at a slice of the roll and
then draws it out too far. Its sizes are in millimeters.

    color cream  #f3ead8
    color indigo #26407a
    slab a cream  150 x 70 x 4
    slab b indigo 150 x 70 x 1
    stack a b as cane
    roll cane
    slice cane
    stretch cane to 3000

Build the command and run it, from the top folder of the project:

    stet build
    tmp/main examples/first.clay --out tmp/first

It prints this report:

    Step 1: slab a cream 150 x 70 x 4
      a: block 150 x 70 x 4 mm, 80 g cream
    Step 2: slab b indigo 150 x 70 x 1
      b: block 150 x 70 x 1 mm, 20 g indigo
    Step 3: stack a b as cane
      cane: block 150 x 70 x 5 mm, 80 g cream + 20 g indigo
    Step 4: roll cane
      cane: log 30.9 mm across and 70 long, 80 g cream + 20 g indigo
    Step 5: stretch cane to 3000
      cane: log 4.7 mm across and 3000 long, 80 g cream + 20 g indigo

    Slice 1: cane after step 4, by length at 35 mm

    Left on the bench:
      cane: log 4.7 mm across and 3000 long, 80 g cream + 20 g indigo

    Warning: step 5 (line 8) is the first with a layer thinner than 0.2 mm.
      In cane, indigo is down to 0.15 mm.
      That's 2.1 mm from the left, 77.4 from the front and 0.024 from the bottom.

Open tmp/first/slice-01.svg in a browser to see the spiral. The pictures of the steps are beside it,
as step-01.svg to step-05.svg. The command draws them by tracing each pixel backward through the
steps to the lump that it came from. There are longer recipes in examples/, for a twisted spiral, a
flower, a tiled plate and kneaded clay.

## Options and exit codes

| Option | Meaning |
|-|-|
| `-o`, `--out FOLDER` | It saves the pictures in this folder. Without one, it only prints the report. |
| `--thin MM` | It warns of a layer that's thinner than this. The default is 0.2. |
| `--format svg` or `ppm` | An SVG, which is the default, has captions and opens in a browser. A PPM has just the pixels. |
| `--size PIXELS` | This is the longer side of a slice or a view, up to 4096. The default is 600. |

Pictures of 20 steps take a few seconds, and those of 200 a few minutes, so use a smaller `--size`
for a long recipe.

The command exits with 0 when it's done, even after a warning. It exits with 1 for a mistake in the
recipe, with 2 for a bad option or a recipe that can't be read, and with 3 if it can't write.

The recipe may live in the output folder. But if one of the pictures is the recipe itself, by
another path or a link, the command names that picture, saves nothing and exits with 2. NOTES.md has
the finer rules, including those for a link that leads out of the folder.

## Writing a recipe

Each line names a color, makes a step or asks for a slice. A word that begins with `#` starts a
comment, unless it's a color's shade.

Sizes are in millimeters and angles in degrees. An AXIS is `width` (left to right), `length` (front
to back) or `height` (bottom to top), and pieces are listed in those orders. A PLACE is a distance
along the axis, such as `12`, or a share of it, such as `25%`. You look along the length from the
front, along the width from the right, and along the height from above.

| Line | What it does |
|-|-|
| `color NAME SHADE` | Names a clay. A shade is like `#26407a` or `navy` |
| `slab NAME COLOR WIDTH x LENGTH x HEIGHT` | Starts a piece, at 1.9 g to the cubic centimeter |
| `stack A B … as NAME` | Piles pieces up, each pressed to fit the first |
| `join A B … as NAME [by AXIS]` | Does the same in a row, by width unless you say |
| `halve NAME into A B [by AXIS]` | Halves the length, or that axis |
| `cut NAME into A B … [by AXIS] [at PLACE …]` | Cuts it into equal parts, or at those places |
| `trim NAME to SIZE [by AXIS] [into SCRAP]` | Takes the same amount off both ends of the length, or that axis, and leaves the middle |
| `tile NAME COLUMNS x ROWS [thick MM] [LAYOUT] into SHEET [REST]` | Slices it and lays the slices out as a sheet. Without `thick`, it's all divided equally |
| `tile NAME covering WIDTH x LENGTH thick MM [LAYOUT] into SHEET [REST]` | Does the same with the fewest columns and rows that reach that size, and doesn't trim the sheet |
| `flatten NAME to HEIGHT [keeping width or length]` | Spreads it both ways, or just one |
| `stretch NAME to LENGTH` | Draws it out, or pushes it shorter |
| `roll NAME` | Rolls it into a log from its left edge, with the top face inside |
| `twist NAME ANGLE` | Holds the front and turns the back clockwise. It keeps its shape |
| `turn NAME ANGLE [about AXIS]` | Turns it clockwise by a multiple of 90, about the length unless you say |
| `flip NAME` | Turns it over, left for right |
| `round NAME`, `square NAME` | Makes its cross-section a circle or a square |
| `slice NAME [by AXIS] [at PLACE …] [tilt ANGLE] [swing ANGLE]` | Shows a cut without making it, halfway along the length unless you say. `tilt` leans its top away, and `swing` its right side |

Stacking, joining, cutting and tiling use up their pieces. A log is knocked square before a step that
needs flat sides.

### Trimming

The piece keeps its name, and its two ends are joined along the axis, in their order, as SCRAP. Name
a SCRAP just when clay comes off. The grams are shared between the two as in any cut. A log stays
round if it's trimmed by length, and otherwise it's knocked square before it's measured.

A piece that's within 1% of SIZE, over or under, needs no knife. It comes out at SIZE with its
pattern and its grams, and gives a little elsewhere, so that it holds the same clay. A piece that's
any shorter is a mistake.
- In a block that's trimmed by width or length, only the height gives, so a plate can be trimmed to
  its mold both ways. That includes a log that's just been knocked square, and a square cane, which
  then needs `square` again before `woven`.
- By height, or in a log by length, both other sides give evenly.

### Tiling

Slices are cut across the length, from the front. Each lies front face up with its top edge toward
the back, and they fill the front row from left to right, then the next row back. There can be 1 to
100 columns and as many rows, counted from 1. Name a REST just when clay is left. A log's slices are
knocked square, and its rest stays round. The step's picture shows the sheet from above.

| LAYOUT | What it does |
|-|-|
| `mirrored` | Turns slices over: left for right in even columns, and front for back in even rows |
| `woven` | Turns a slice a quarter clockwise where column plus row is odd. The slices have to be square |
| `staggered` | Moves even rows right by half a slice, and fills the gap at the left with the overhang |

## Which weights are exact

A cut is exact when the piece has the same mix of colors all along the axis that it's cut by. Each
color then goes by the parts' sizes: a part is less than a gram from its share, and gets just its
share if that's a whole number. These cuts are exact:
- Cutting or trimming by length, or tiling, a cane of slabs that were stacked or joined side by side.
  It may have been rolled, twisted, stretched, flattened, squared, rounded, flipped, turned about its
  length or end for end, cut or trimmed shorter, or stacked or joined beside other such canes. Until
  it's twisted, it may also have been cut or trimmed by width or height. The scrap of those trims is
  such a cane too, and a trim that needs no knife changes none of this.
- The same cut after the cane has been turned to lie along the width or the height.
- Cutting a slab by any axis, or a plain stack or row of slabs so that every part has all of them.

Other cuts are estimated from samples. Among them are splitting a roll down its length, cutting a
cane by length after it was joined end to end, and cutting a tiled sheet by width or length.
slow/estimates.stet measured 600 random cuts of each kind below, against a count of two million
points in each part. These are the worst misses for any color in any part:

| What was cut | Out by at most |
|-|-|
| A twisted roll of three layers, each 2 to 8 mm thick | a gram plus 0.18% |
| The same at ten times the size | a gram plus 0.70% |
| The roll split, restacked and twisted again | a gram plus 0.71% |
| The roll tiled, in up to 100 x 100 slices | a gram plus 0.94% |
| The roll turned, flattened and rolled up to four more times | a gram plus 1.00% |

That's for one cut. A part passes its error on to whatever is made of it, even by an exact cut. No
cut of either kind gains or loses a gram.

## Which thin layers are found

Each piece is sampled at 4,096 points, so a scarce layer can lie between them. **Threads were found
every time when they were 1/400 of their piece or more.** That's a measurement and not a guarantee.
slow/threads.stet put a thread at a random place in 2,000 pieces of each kind below, and these are
how many had no warning:

| The threads' share of the piece | 1/200 | 1/400 | 1/800 | 1/1,600 | 1/2,500 | 1/4,096 |
|-|-|-|-|-|-|-|
| A lone thread in a block | 0 | 0 | 0 | 8 | 118 | 456 |
| A lone thread in a log | 0 | 0 | 0 | 5 | 121 | 456 |
| One in each slice of a sheet, up to 100 x 100 | 0 | 0 | 13 | 159 | 385 | 746 |

## What's proved and what's only tested

What's proved holds for every recipe, and what's tested holds for those that were tried. The proofs
are about how a step, its grams and the warning are worked out. They say nothing about a run that's
stopped by a check of an index or an overflow, which ends it rather than let it give a wrong answer.

| About | This is proved | This is only tested |
|-|-|-|
| Total grams | Only a new slab changes how many grams of each color are on the bench, so no cut, trim or tiling loses one. | A slab is weighed rightly. |
| A cut's grams | Given how much of a color lies in each part, each is less than a gram from its share, and gets just its share if that's a whole number, such as 0. | Those amounts are right, an exact cut is known to be one, and the odd grams go to the right parts. |
| One color, cut in two | Each part gets its share to the nearest gram, or either gram in a tie. | The two parts are measured rightly. |
| Used pieces | A step uses only pieces that are on the bench, each of them once, and they're gone afterward. A slice is only of a piece on the bench. | |
| Other pieces | A piece that a step doesn't use keeps its grams, its size and the record that its pattern is traced from. One that's worked by itself keeps its grams. | |
| A trim's size | The piece measures just SIZE. A trim by width leaves its length as it was, and a block's trim by length leaves its width. | The right sides give, and the scrap has the right size. |
| A trim's clay | It's the same piece, perhaps knocked square, and either pressed or cut equally at both ends. | The right one of those happens, the right part of the pattern goes to the scrap, and the same clay is at the middle. |
| A trim's 1% | The check refuses a piece that's over 1% short, asks for a scrap if it's over 1% too long, and refuses a scrap in between. | Every trim goes by that check, with its true size. The check is right within 0.001% of those two bounds. |
| The warning's step | It's the first at which one of a piece's 4,096 samples measures too thin, and there's a warning whenever one does. A layer that lies between the samples is missed. | A layer is measured rightly. |
| The warning's thickness | It's below the limit, and is what was measured at a sample of one of that step's pieces, or a side of that piece. | The right color is named. |
| A thin piece | One with a side that's thinner than the limit, by more than rounding, brings the warning at its step or earlier. | |
| Mistakes | Once one is found, no picture is saved and no report is printed. A step or a slice that can't be carried out is blamed on its own line. | A malformed line, or a size or place that's out of range, is noticed. Lines are counted rightly. |

Everything else is only tested:
- **Sizes and patterns** are compared with a separate model, which carries a speck forward through
  random recipes with every kind of step.
- **A slice's pixels** are compared with that model in five recipes, with a second model in random
  slices of a block of eight colors, and with the slabs' colors at seams.
- **Tiling and trimming** are compared with recipes that cut, turn and join by hand.
- **The grams in a cut's parts** are compared with known shares, with the model's specks and with
  each color's area in a slice.
- **A layer's thickness** is compared with known ones in stacks, twists, rings, rolls, threads and
  skins. Threads that are 1/400 of a sheet are found in every sheet up to 20 x 20. NOTES.md says
  what counts as a layer, and how exact the measure is.
- **A run leaves its recipe alone.** That's tried under each picture's name and through links.
- **Reading the recipe and the options, and writing the report and the pictures,** are tried on
  examples, and so is passing each step's pieces on to them and to the warning.
