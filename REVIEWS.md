# Reviews

## 2027-01-08, a second look, at curved clay, pictures and files (c668481)

One bug, a missed warning. Nothing was found that loses clay, draws the wrong pattern or crashes.

### What was tried
- 500 random recipes with rolls, twists and tiling, at five values of `--thin`. A larger limit never
  warned later. In about 650 such recipes, I searched the slices for thin clay that had no warning.
- Nine ways of kneading, 12, 35 and 60 times over, with each color's area in slices against its grams.
- Skins that a knife leaves on twisted clay, which are then flattened, rounded, rolled or stretched.
- Three examples' SVGs in a browser, names such as `<a&b>`, emoji and Persian in captions, `--size`
  of 1 and 4096, slices that lean 90 degrees at a piece's faces, and odd numbers and shades.
- Recipes in Latin-1, UTF-16 and with other line endings, a link in place of a picture, and four runs
  into one folder at once.

### Bugs
The recipes below begin with `color w white`, `color b navy` and `color r red`.

**1. A twisted cane's trimmed wrapper gets no warning if it becomes too thin while it's round.**

    slab c w 40 x 100 x 40
    slab l b 5 x 100 x 40
    slab m b 5 x 100 x 40
    join l c m as a
    slab u b 50 x 100 x 5
    slab v b 50 x 100 x 5
    stack u a v as a
    twist a 90
    trim a to 40.5 by width into s
    trim a to 40.5 by height into t
    round a
    stretch a to 400

The trims leave 0.25 mm of navy all around the white core. After the stretch, that's an even skin of
0.14 mm over the whole log, and the program's own slices show it so at 10%, 50% and 90%. It's 1/40 of
the piece, so about 100 samples lie in it. NOTES.md says that "a skin that's evenly thin, over a patch
eight times as wide as it's thick, counts however it was made". So the warning should name step 12,
with b down to 0.14 mm. The program gives no warning.

- Without the `twist` line, the log has the same pattern, and the stretch is warned of at 0.14 mm.
- Stretched to 10000, the skin is 0.028 mm, and there's still no warning.
- With `square a` added at the end, the warning names that step, 13, which is one too late.
- A rolled skin is missed too. Put these lines after the twist instead. There's no warning, though
  without the twist the last step is warned of at 0.13 mm.

      cut a into z a s by height at 30 45.5
      trim a to 20 by width into t
      flatten a to 8 keeping length
      roll a
      stretch a to 400

### For the owner to decide
1. **Every thread in a tiled sheet can go without a warning.** NOTES.md names this gap. Below, 76
   threads are 1/400 of the piece and end 0.15 mm thick, and there's no warning. They were missed in 7
   of the 400 sheets from 1 x 1 to 20 x 20, each stretched 16-fold. All 7 had 19 rows.

       slab a w 5.7 x 400 x 0.6
       slab b b 0.6 x 400 x 0.6
       slab c w 5.7 x 400 x 0.6
       join a b c as m
       slab u w 12 x 400 x 5.7
       slab v w 12 x 400 x 5.7
       stack u m v as d
       tile d 4 x 19 into d
       turn d 90 about width
       stretch d to 84.2

2. **A recipe whose lines end in a bare carriage return is read as one line.** If it begins with a
   comment, as the examples do, the program reports an empty bench and exits with 0. Such files are
   rare, and Windows line endings work.

## 2027-01-08, after `trim` was added (9dd35ed)

One small bug, and nothing found that loses clay, draws the wrong pattern or crashes.

### What was tried
- 2,000 random recipes of flat steps (join, cut, trim with and without a knife, tile, turn and
  stretch), against a separate exact model: sizes, grams, the warning's step and a slice's pixels.
- 800 trims of rolled, twisted and tiled clay at four values of `--thin`, 60 trims against cutting
  and joining by hand, 300 exact trims against their shares, and 2,400 cuts into equal parts.
- A trim's edges: exactly 1% over and under, just beyond, logs by each axis, a scrap's name that's
  taken, and sizes from 0.001 mm to 100 m.
- Kneading 70 times over, a cut into 100 parts, and tiling 100 x 100 four times. The slowest was 24 s,
  for the report on 199 steps with one color.
- Odd names, an empty recipe, a recipe from a pipe, the report as a recipe, a full disk for the
  report, and `--out` as a link or a file.

### Bugs
The recipes below begin with `color w white`, `color b navy` and `color r red`.

**1. Equal parts of an estimated cut can differ by 2 g.** It's minor.

    slab a w 150 x 100 x 26
    slab b b 150 x 100 x 5
    slab c r 150 x 100 x 11
    stack a b c as d
    halve d into p q by height

NOTES.md says that "equal parts weigh the same to within a gram", with no exception, so each half of
these 1,198 g should weigh 599 g. The program gives 598 g and 600 g:

    p: block 150 x 100 x 21 mm, 598 g w
    q: block 150 x 100 x 21 mm, 143 g w + 143 g b + 314 g r

It also happens where every slab is a whole number of grams. Make those slabs 400 x 300, and 22, 21
and 22 high. Stack them, then `roll d`, `twist d 180` and `cut d into p q s t by width`. The quarters
weigh 3,706, 3,704, 3,705 and 3,705 g. It showed in 2 of 1,800 estimated cuts into equal parts and in
2 of the random recipes, never by more than 2 g, and in no exact cut.

### For the owner to decide
These follow the notes, but could hurt a user.

1. **A trim within 1% undoes an earlier trim by another axis.** This is the open question in
   NOTES.md. `slab a w 202 x 250 x 6`, `trim a to 200 into s` and `trim a to 200 by width` give
   200 x 201, which doesn't fit a 200 x 200 mold. A plate of 201 x 201, trimmed to 200 both ways, ends
   as 200.7 x 200. One of 198 x 198 is refused at its second trim, since the first has left it 197
   long. If only the height gave, in a trim by width or length, all three would end as 200 x 200.
2. **A thin thread can go without a warning, even if it's more than 1/4,096 of its piece,** which is
   the share that NOTES.md gives. This thread is 1/2,500 of the cane and ends 0.19 mm thick, but no
   sample falls in it. It was missed at 7 of 40 places across the cane.

       slab a w 12 x 50 x 1.2
       slab b b 1.2 x 50 x 1.2
       slab c w 46.8 x 50 x 1.2
       join a b c as m
       slab u w 60 x 50 x 30
       slab v w 60 x 50 x 28.8
       stack u m v as d
       stretch d to 2000

3. **A slice along a log at `100%` is all but blank, with no message.** `slab a w 40 x 100 x 40`,
   `round a` and `slice a by height at 100%` only touch the log's top. On a block, the same line shows
   the top face.
