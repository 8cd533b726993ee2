# Reviews

## 2027-01-08, after `trim` was added (9dd35ed)

One small bug, and nothing found that loses clay, draws the wrong pattern or crashes.

### What was tried
- 2,000 random recipes of flat steps (join, cut, trim with and without a knife, tile, turn and
  stretch), against a separate exact model: sizes, grams, the warning's step and a slice's pixels.
- 800 trims of rolled, twisted and tiled clay at four values of `--thin`, 60 trims against cutting
  and joining by hand, 300 exact trims against their shares, and 2,400 cuts into equal parts.
- A trim's edges: exactly 1% over and under, just beyond, logs by each axis, a scrap's name that's
  taken, and sizes from 0.001 mm to 100 m.
- Kneading 70 times over, a cut into 100 parts, and tiling 100 x 100 four times. The slowest was 24 s,
  for the report on 199 steps with one color.
- Odd names, an empty recipe, a recipe from a pipe, the report as a recipe, a full disk for the
  report, and `--out` as a link or a file.

### Bugs
The recipes below begin with `color w white`, `color b navy` and `color r red`.

**1. Equal parts of an estimated cut can differ by 2 g.** It's minor.

    slab a w 150 x 100 x 26
    slab b b 150 x 100 x 5
    slab c r 150 x 100 x 11
    stack a b c as d
    halve d into p q by height

NOTES.md says that "equal parts weigh the same to within a gram", with no exception, so each half of
these 1,198 g should weigh 599 g. The program gives 598 g and 600 g:

    p: block 150 x 100 x 21 mm, 598 g w
    q: block 150 x 100 x 21 mm, 143 g w + 143 g b + 314 g r

It also happens where every slab is a whole number of grams. Make those slabs 400 x 300, and 22, 21
and 22 high. Stack them, then `roll d`, `twist d 180` and `cut d into p q s t by width`. The quarters
weigh 3,706, 3,704, 3,705 and 3,705 g. It showed in 2 of 1,800 estimated cuts into equal parts and in
2 of the random recipes, never by more than 2 g, and in no exact cut.

### For the owner to decide
These follow the notes, but could hurt a user.

1. **A trim within 1% undoes an earlier trim by another axis.** This is the open question in
   NOTES.md. `slab a w 202 x 250 x 6`, `trim a to 200 into s` and `trim a to 200 by width` give
   200 x 201, which doesn't fit a 200 x 200 mold. A plate of 201 x 201, trimmed to 200 both ways, ends
   as 200.7 x 200. One of 198 x 198 is refused at its second trim, since the first has left it 197
   long. If only the height gave, in a trim by width or length, all three would end as 200 x 200.
2. **A thin thread can go without a warning, even if it's more than 1/4,096 of its piece,** which is
   the share that NOTES.md gives. This thread is 1/2,500 of the cane and ends 0.19 mm thick, but no
   sample falls in it. It was missed at 7 of 40 places across the cane.

       slab a w 12 x 50 x 1.2
       slab b b 1.2 x 50 x 1.2
       slab c w 46.8 x 50 x 1.2
       join a b c as m
       slab u w 60 x 50 x 30
       slab v w 60 x 50 x 28.8
       stack u m v as d
       stretch d to 2000

3. **A slice along a log at `100%` is all but blank, with no message.** `slab a w 40 x 100 x 40`,
   `round a` and `slice a by height at 100%` only touch the log's top. On a block, the same line shows
   the top face.
