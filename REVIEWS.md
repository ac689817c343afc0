# Reviews

## 2027-01-07, at 1df5983 (after steps)
**No bug found.** Five things are listed below for the owner to decide.

### What was tried
All of it was through a separate program that added the package with `stet add`.
- 60,000 random grammars against a new model with exact fractions, written in another language. Every
  tree and every failure agreed. They mixed steps, mirrors, guides, turns, hidden faces, levels of
  detail and both limits, with touching and overlapping starts, sizes in the hundreds of millions,
  and guides named after keywords. The model follows NOTES.md on its two open questions.
- The ticket's eight cases, README.md's example, and the demo's three scenes at each level.
- About 30 odd or mistaken texts, and every width up to 3,000 for five mirrors with steps. Once such a
  mirror fits, it fits every greater width.
- A tree of 1,000 levels and a rule that uses itself without end, in tasks and in a JavaScript build.
- Just under 10,000,000 pieces with steps: 1.7 s, or 6.5 s if they also snap and mark. A
  mirror of two billion is refused at once. A city of 1,600 of the demo's buildings takes 1.1 s.

### For the owner to decide
1. **A step can stop a mirror from fitting at widths that have room for it.** This is NOTES.md's
   second open question, and with a cabinet's sizes it covers a wide range.

       -> mirror x (~20 Filler, ~600 min 400 step 32 Bay) around ~900 min 300 Door

   That's `:no_fit` at every width up to 1,437, though its minimums fit from 1,134. With no step it
   fits from 1,102. With `min 416`, which is what `min 400` is rounded up to, it fits from 1,134, and
   gives 8, 416, 352, 416 and 8 at 1,200. So writing the `min` as a whole number of steps avoids it.
   The ticket does say to size the middle as if there were no steps.
2. **Nested L-shaped plates take time that grows with the square of their number.** Neither limit
   stops it. For each `i` below `m`, take one Plate at `[0, 3i, 3i]` of size `[8m, 1, 3(m - i)]`, and
   one at `[0, 3i + 1, 3i]` of size `[8m, 3(m - i), 1]`. None of them overlap.

       part Plate -> Tile -> empty
       part Tile needs open bottom

   10,000 starts take 1.1 s, 40,000 take 27 s and 80,000 take 2 minutes. With the pairs set apart in x,
   10,000 take 0.02 s. Just 1,000 nested plates, each split into 4,000 such pieces, take 35 s against
   2.5 s apart. It isn't counted as a bug, since it took hundreds of nested layers to matter, and
   terrain, concentric walls and a city were all quick. But it's far slower than the crossing rods
   that were accepted as a known limit.
3. **`step 1` does more than make repeats alike: it can stop them from snapping.** Take
   `guide g within 5`, with lines at x = 32, 62 and 92, and a box 122 wide.
   `split x (repeat(~30 A snap g), ~2 B)` meets all three lines. With `~30 step 1 A`, its cuts are at
   30, 60 and 90, and nothing says that the `snap` can never act. That follows from the ticket's rule
   that such a piece counts as fixed, but the ticket and README.md both say that `step 1` only makes
   repeats alike.
4. **A recessed window is placed even if its recess is walled in.** With
   `part Bay -> split z (1 empty, ~1 Window) -> Wall`, a Window that needs an open front is placed
   although another start covers the Bay's whole front. NOTES.md says that one unit of air is enough.
   Adding `if open front` to the split avoids it.
5. **Passing over a mirror with a stretchy middle is slower than README.md's figure.** It says 5 to 10
   seconds for a million boxes that each pass over 1,000 alternatives. A tenth as many boxes, 30 wide,
   took 21 s with 1,000 of `mirror x (~1 A, ~10 step 8 B) around ~20 A`, and 1.2 s with plain splits
   that don't fit.

## 2027-01-07, at 165c968 (a second look at the same code)
**No bug found.** Three more things are listed below for the owner to decide. The first matters most.

### What was tried
This looked where the review above didn't, again through separate programs that added the package.
- Rules 9 and 12 of NOTES.md, against builds of the commits before mirrors and before steps. On 30,000
  random grammars each, every tree and every failure was the same.
- 200,000 texts, most of them damaged, against a new parser in another language. They had tabs, CR LF,
  comments between any two words, and no spaces where none are needed. Both accepted the same texts,
  and put each mistake at the same line, column and offset.
- 20,000 scenes moved to the edges of the coordinates, with their lines shuffled and given twice.
  Each tree moved and was otherwise the same.
- 6,000 scenes in optimized, development, JavaScript and Wasm builds, half of them with sizes in the
  hundreds of millions, and trees at the depth limit. All four agreed. So did 400 tasks that shared one
  grammar. `stet release` passes.
- The demo's rules at 1,500 other sizes each, and with the same box twice, which found 1 below.
- 300,000 labels, guides or alternatives take under a second, a million guide lines take 2 s, and
  10,000,000 parts take under 5 s. Ground planes, duplicates and boxes that share a corner are quick.
  The slowest calls asked about all six faces of 2,000,000 shuffled cubes, or of 600,000 random boxes
  of very mixed sizes, and took about 25 s.

### For the owner to decide
1. **Of two identical boxes side by side, the second can lose a floor or a shelf.** With
   demo/street.rules, take three Buildings in a row, each 100 wide and deep. Their pieces, from the
   ground up, are:

       100 high:  39, 28, 27, 6
       160 high:  39, 28, 27, 30, 30, 6
       160 high:  39, 55, 30, 30, 6

   The third has one floor of 55, for `~32`, where its neighbor has two. The neighbor's own floors would
   have met every line. It happens within one start too. With demo/shelves.rules, take a Unit of 70 by
   110 by 32, and then one of 190 by 160 by 32 at `[70, 0, 0]`. The second Unit's first column has
   cubbies of 24, 24, 23 and 23, and its other two have 24, 49 and 23. A mirror's two wings can differ
   in the same way.

   Of all pairs of heights from 80 to 300, the two equal Buildings differ at 1,345 of 48,841, always by
   a missing floor. For Units from 90 to 240 high, the columns differ at 521 of 22,801. It isn't
   counted as a bug, since it's what NOTES.md says: the usual count is used if each of its free cuts is
   on a line, even if it skips a line. But it's much like the stray floor that an earlier ticket had
   mended. In both examples, listing the taller boxes first avoids it.
2. **In a file whose lines end in a lone CR, the first comment silently takes the rest of the file.**
   Outside a comment, a CR is accepted as a line break. With `\r` for CR, this is read without a
   mistake, and a Front is then `:finished` and not split:

       part Wall\rpart Front # a comment\r-> split x (~1 Wall, ~1 Wall)

   Such files are rare today, and LF and CR LF both work.
3. **Some rules that README.md seems to allow are refused,** each at the right line. Neither README.md
   nor NOTES.md gives these limits.
   - A `min` can't be more than its size, so `~1 min 10 Wall` is refused, though `~1` is the usual way
     to write "the rest".
   - A guide has to be declared above its uses, and can't be `within 0`.
   - Names are ASCII. `Étage` gets "expected a label, which begins with a capital letter", and `Tür`
     gets "expected `part`, `guide` or `->`".
