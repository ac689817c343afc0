# Notes
There are no open questions about the spec.

## Rules that must always hold
A mirror is a split, so these cover mirrors and mirrored parts too.

1. The pieces of a split fill their parent exactly, with no gaps or overlaps.
2. An alternative is chosen only if its minimum sizes fit. No piece is smaller than its minimum, and
   a fixed piece has exactly its size, even if that means missing a guide line.
3. A part that needs an open face is never placed against another box.
4. Asking for more detail only splits parts further. It never moves or replaces one.
5. Any rules and any boxes give a tree or a clear failure, and never a crash or an endless run.
6. A call fails for one of its limits only when that limit is really passed, and a call that succeeds
   gives the same trees with higher limits.
7. A piece and its twin have the same label and size, and lie equally far from their parent's two
   ends. They're mirror images at every depth, unless a hidden face or a guide line tells them apart.
8. A mirror with a stretchy middle fits every box that its minimums fit, in whole steps.
9. A piece with a step measures a whole number of steps, and in one split all of its repeats are the
   same size.
10. A repeat that's added when the usual count's free cuts were all on lines loses no line that a
    free cut met, and leaves no free cut off a line.
11. One byte order mark (U+FEFF) at the very start of a text changes neither its rules nor its
    mistake's line, column and offset. Any other is a mistake, unless it's in a comment.
12. Writing a text's line ends as LF, CR LF or CR changes neither its rules nor its mistake's line
    and column. An offset counts bytes as they're written, so a CR LF is two.

## Other rules that a user would notice
### Sizes and choices
- Spare units are spread along a row, so equal pieces with no step may differ by one.
- Choosing an alternative looks at its own pieces, and no deeper. A piece whose rule then finds no
  fit stays whole, and doesn't undo the choice.

### Faces
- A piece that isn't `empty` hides its neighbors' faces with its whole box, even if its own rule later
  hollows it out.
- There's no ground, so a bottom face is open unless a start is under it.
- A start may have the label `empty`. It has nothing to draw, but hides faces as any start does.
- Starts may overlap. Both are split in full, and one hides only those faces that it reaches past.
- `:hidden_start` names the face as the start's rule does, however the start is turned or mirrored.

### Guide lines
- Starts are split in order, and each piece is finished before the next. That decides which marks a
  split sees.
- A line that's marked at some level of detail is unseen by splits of a lower level. A split's level
  is the highest `detail` of its rule and the rules above it.
- A guide's reach is measured from where the cut would be with no guides. Cuts snap in order, and a
  tie between two lines goes to the lower coordinate, in a mirrored part too. So even symmetric lines
  can tell a piece and its twin apart.
- A mirror's first half snaps as if it were the whole box. So its last cut never moves, and a line
  at or past that cut counts for nothing.
- In a mirrored part, `-> LABEL mark NAME` marks the part's own right end, as `split x` would.

### Repeat counts
README.md says what a free cut is. A cut meets only the line of the guide that it snaps to, even if
another guide has a line in the same place.
1. The *usual* count is the one that brings the split's written sizes nearest to the box's length,
   or the larger of two that are as near. It's at least 1, and at most what the minimums allow.
2. If the usual count has no free cut, it's used.
3. If it puts every free cut on a line, one more is tried too, if that can fill the box. That's used
   if it keeps rule 10 above and meets at least one more line. If not, the usual count is used.
4. Otherwise one fewer (if that's at least 1) and one more are tried too, if they can fill the box.
5. A count scores 1 for each free cut that lands on a line, and -1 for each that a minimum keeps
   off a line in reach. A line at an end of the box, or outside it, counts for nothing.
6. If no score is above 0, the usual count is used. Otherwise the highest score wins, and among
   counts that share it, one that puts every free cut on a line wins.
7. Any other tie goes to the usual count, then one fewer, then one more.

### Limits
- A single split is held to `max_parts` at its usual count, so 6 pieces fail with `max_parts: 5` even
  if guide lines would have left 4. A mirror is held to it at its first half's usual count, and the
  row that only sizes a stretchy middle counts for nothing.
- Rejected pieces are counted after their repeat is fitted to guide lines. `empty` ones count too,
  and `-> LABEL` is one piece. Reaching `max_rejected` exactly is fine.

### Mistakes
- A text's first mistake is reported, with two exceptions. Brackets are only known to lack a stretchy
  piece with no step where they close, and a label is only known to be undeclared at the end of the
  text. Any other mistake before that point is reported instead.
