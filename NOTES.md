# Notes

## Rules that must always hold
1. The pieces of a split fill their parent exactly, with no gaps or overlaps.
2. An alternative is chosen only if its minimum sizes fit. No piece is smaller than its minimum, and
   a fixed piece has exactly its size, even if that means missing a guide line.
3. A part that needs an open face is never placed against another box.
4. Asking for more detail only splits parts further. It never moves or replaces one.
5. Any rules and any boxes give a tree or a clear failure, and never a crash or an endless run.
6. A call fails for one of its limits only when that limit is really passed, and a call that succeeds
   gives the same trees with higher limits.
7. Putting a byte order mark before a text that has none changes neither its rules nor its reported
   mistake.
8. A piece and its twin have the same label and size, and lie equally far from their parent's two
   ends. They're mirror images at every depth, unless a hidden face or a guide line tells them apart.
9. Rules with no `mirror`, on starts that aren't mirrored, give the trees that they did before there
   were mirrors, except where a repeat is added under rule 13, or a comment ends at a lone CR.
10. A piece with a step always measures a whole number of steps.
11. In one split, all the repeats of a piece with a step are the same size.
12. Rules with no `step` give the trees that they did before there were steps, with the same
    exceptions as rule 9.
13. A repeat that's added when the usual count's free cuts were all on lines loses no line that a
    free cut met, and leaves no free cut off a line.
14. Writing a text's line ends as LF, CR LF or CR changes neither its rules nor its mistake's line
    and column.
15. A mirror with a stretchy middle fits every box that its minimums fit.

A mirror is a split, so the rules about splits and parts cover mirrors and mirrored parts too.

## Other rules that a user would notice
- Any contact with another start, or with a piece that isn't `empty`, hides a face, even if it covers
  only part of it.
- A piece that isn't `empty` hides its neighbors' faces with its whole box, even if its own rule later
  hollows it out. One unit of air is enough to leave a face open.
- There's no ground, so a bottom face is open unless a start is under it.
- A start may have the label `empty`. It has nothing to draw, but hides faces as any start does.
- Starts may overlap. Both are split in full, and one hides only those faces that it reaches past.
- A box that no alternative fits stays whole, and says so. That isn't a failure.
- Choosing an alternative looks at its own pieces, and no deeper. A piece whose rule then finds no
  fit stays whole, and doesn't undo the choice.
- Spare units are spread along a row, so equal pieces with no step may differ by one.
- A piece with a step gets its exact share, rounded down to a multiple of the step, and then counts as
  a fixed piece. Each repeat count that's tried has its own shares.
- Such a piece's minimum is rounded up to a whole number of steps, so it's at least one step. Only
  the row that first sizes a stretchy middle uses the minimum as it's written.
- Brackets that have a `step` need a stretchy piece with none, and a mirror's middle doesn't count.
  That's only known at their end, so any other mistake inside them is reported first.
- Starts are split in order, and each piece is finished before the next. A split sees only the lines
  that were marked before it, so list the box that should lead first.
- Both the caller and the rules draw guide lines. Each is an endless plane that all the starts of one
  call share.
- A line that's marked at some level of detail is unseen by splits of a lower level. A split's level
  is the highest `detail` of its rule and the rules above it.
- A mirror's first half snaps as if it were the whole box. So its last cut never moves, and a line
  at or past that cut counts for nothing.
- In a mirrored part, `-> LABEL mark NAME` marks the part's own right end, as `split x` would.
- `:hidden_start` names the face as the start's rule does, however the start is turned or mirrored.
- A guide's reach is measured from where the cut would be with no guides. Cuts snap in order, and a
  tie between two lines goes to the lower coordinate, in a mirrored part too. So even symmetric lines
  can tell a piece and its twin apart.
- A cut only moves if there's a stretchy piece on each side of it, after the last cut that snapped.
  A snapping cut like that is *free to move*.
- A repeat's count is worked out like this:
  1. The *usual* count is the one that brings the split's written sizes nearest to the box's length,
     or the larger of two that are as near. It's at least 1, and at most what the minimums allow.
  2. If the usual count has no free cut, it's used.
  3. If it puts every free cut on a line, one more is tried too, if that can fill the box. That's
     used if all of its free cuts land on lines, and they meet every line that the usual count's met,
     and at least one more. If not, the usual count is used. A cut meets only the line of the guide
     that it snaps to, even if another guide has a line in the same place.
  4. Otherwise one fewer (if that's at least 1) and one more are tried too, if they can fill the box.
  5. A count scores 1 for each free cut that lands on a line, and -1 for each that a minimum keeps
     off a line in reach. A line at an end of the box, or outside it, counts for nothing.
  6. If no score is above 0, the usual count is used. Otherwise the highest score wins, and among
     counts that share it, one that puts every free cut on a line wins.
  7. Any other tie goes to the usual count, then one fewer, then one more.
- A single split of more than `max_parts` pieces fails the call with `:too_many_parts`, even if a
  hidden face would have ruled it out, since that protects memory. Its pieces are counted before a
  repeat is fitted to guide lines, so 6 pieces fail with `max_parts: 5` even if the lines would have
  left 4.
- A mirror's two halves and its middle count toward both limits as one split. For `max_parts`, that's
  at the first half's own usual count. The row that only sizes a stretchy middle counts for nothing.
- When an alternative is passed over because a piece needs a face that's hidden, all of its pieces
  count toward `max_rejected`, `empty` ones too. They're counted after its repeat is fitted to guide
  lines, and `-> LABEL` is one piece. An alternative that's chosen, has a false condition or can't
  fill the box counts nothing.
- All the starts of a call share that count. The call fails as soon as it's over the limit, and
  reaching the limit exactly is fine.
- One byte order mark (U+FEFF) at the very start of the rules is skipped, and a mistake's line, column
  and offset are counted from after it. Any other is a mistake, unless it's in a comment.
- A mistake's offset counts the bytes of the text as it's written, so a CR LF is two.
