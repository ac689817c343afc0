# Reviews

## 2027-01-07, at 1df5983 (after steps)
**No bug found.** Five things are listed below for the owner to decide.

### What was tried
All of it was through a separate program that added the package with `stet add`.
- 60,000 random grammars against a new model with exact fractions, written in another language. Every
  tree and every failure agreed. They mixed steps, mirrors, guides, turns, hidden faces, levels of
  detail and both limits, with touching and overlapping starts, sizes in the hundreds of millions,
  and guides named after keywords. The model follows NOTES.md on its two open questions.
- The ticket's eight cases, README.md's example, and the demo's three scenes at each level.
- About 30 odd or mistaken texts, and every width up to 3,000 for five mirrors with steps. Once such a
  mirror fits, it fits every greater width.
- A tree of 1,000 levels and a rule that uses itself without end, in tasks and in a JavaScript build.
- Just under 10,000,000 pieces with steps: 1.7 s, or 6.5 s if they also snap and mark. A
  mirror of two billion is refused at once. A city of 1,600 of the demo's buildings takes 1.1 s.

### For the owner to decide
1. **A step can stop a mirror from fitting at widths that have room for it.** This is NOTES.md's
   second open question, and with a cabinet's sizes it covers a wide range.

       -> mirror x (~20 Filler, ~600 min 400 step 32 Bay) around ~900 min 300 Door

   That's `:no_fit` at every width up to 1,437, though its minimums fit from 1,134. With no step it
   fits from 1,102. With `min 416`, which is what `min 400` is rounded up to, it fits from 1,134, and
   gives 8, 416, 352, 416 and 8 at 1,200. So writing the `min` as a whole number of steps avoids it.
   The ticket does say to size the middle as if there were no steps.
2. **Nested L-shaped plates take time that grows with the square of their number.** Neither limit
   stops it. For each `i` below `m`, take one Plate at `[0, 3i, 3i]` of size `[8m, 1, 3(m - i)]`, and
   one at `[0, 3i + 1, 3i]` of size `[8m, 3(m - i), 1]`. None of them overlap.

       part Plate -> Tile -> empty
       part Tile needs open bottom

   10,000 starts take 1.1 s, 40,000 take 27 s and 80,000 take 2 minutes. With the pairs set apart in x,
   10,000 take 0.02 s. Just 1,000 nested plates, each split into 4,000 such pieces, take 35 s against
   2.5 s apart. It isn't counted as a bug, since it took hundreds of nested layers to matter, and
   terrain, concentric walls and a city were all quick. But it's far slower than the crossing rods
   that were accepted as a known limit.
3. **`step 1` does more than make repeats alike: it can stop them from snapping.** Take
   `guide g within 5`, with lines at x = 32, 62 and 92, and a box 122 wide.
   `split x (repeat(~30 A snap g), ~2 B)` meets all three lines. With `~30 step 1 A`, its cuts are at
   30, 60 and 90, and nothing says that the `snap` can never act. That follows from the ticket's rule
   that such a piece counts as fixed, but the ticket and README.md both say that `step 1` only makes
   repeats alike.
4. **A recessed window is placed even if its recess is walled in.** With
   `part Bay -> split z (1 empty, ~1 Window) -> Wall`, a Window that needs an open front is placed
   although another start covers the Bay's whole front. NOTES.md says that one unit of air is enough.
   Adding `if open front` to the split avoids it.
5. **Passing over a mirror with a stretchy middle is slower than README.md's figure.** It says 5 to 10
   seconds for a million boxes that each pass over 1,000 alternatives. A tenth as many boxes, 30 wide,
   took 21 s with 1,000 of `mirror x (~1 A, ~10 step 8 B) around ~20 A`, and 1.2 s with plain splits
   that don't fit.
