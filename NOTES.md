# Notes

## Open questions about the spec
- **Which boxes hide a face?** The spec says "another box". I took the safer reading: other starting
  boxes do, and so do the other pieces of the same starting box, unless their split calls them
  `empty`. A face that's covered only in part counts as hidden.
- **Who draws the guide lines?** Both the caller and the rules may.
- **What if no alternative fits?** The box stays whole, and says so. That isn't a failure, since the
  grammar should adapt to any size.

## Rules that must always hold
1. The pieces of a split fill their parent exactly, with no gaps or overlaps.
2. An alternative is chosen only if its minimum sizes fit. No piece is smaller than its minimum, and
   a fixed piece has exactly its size, even if that means missing a guide line.
3. A part that needs an open face is never placed against another box.
4. Asking for more detail only splits parts further. It never moves or replaces one.
5. Any rules and any boxes give a tree or a clear failure, and never a crash or an endless run.
