# boxsplit
boxsplit is a Stet package that divides boxes into smaller parts by rules that you write. It's meant
for building fronts, shelving, machine panels and anything else that repeats parts to fill a space.

A rule splits a labeled box into fixed, stretchy or repeated pieces, and each piece is then split by
the rule for its own label. You give the package the rules and some starting boxes, and it returns a
tree of placed parts for each box. The same rules serve any size, so a wider front gets more windows.

It's proved that the pieces fill their parent exactly, that none is below its minimum size, and that
a part which needs an open face is never placed against another box. How many repeats a split gets,
and just how large its stretchy pieces are, is only tested. "What's proved" and "What's only tested",
near the end, have the full lists.

## Your first program
You need `stet` on your PATH, and a copy of this package. In an empty folder outside the package, run
these commands to make a program and add the package to it. Replace `../boxsplit` with the path of
the folder that this README.md is in.

```sh
stet new . tool empty
stet add ../boxsplit local/boxsplit
```

The first command made src/main.stet. Replace all of that file with this:

```stet
import local/boxsplit { Bounds, Grammar, Options, Start }

const rules = """
  part Front -> split x (2 Wall, repeat(~20 min 16 Bay), 2 Wall)
  part Bay detail 1
    -> split x (~1 Wall, 10 Window, ~1 Wall)
    -> Wall
  part Window needs open front
  part Wall
  """

fn main() {
  starts = [
    Start { label: "Front", bounds: Bounds(at: [0, 0, 0], size: [48, 30, 4]) },
    Start { label: "Wall", bounds: Bounds(at: [30, 0, -10], size: [18, 30, 10]) },  // A porch.
  ]

  trees = boxsplit.apply(Grammar.parse(rules), starts, Options { detail: 1 })
  for part in trees[0].solids() {
    Console.print("{part.label} {part.bounds.x.low}..{part.bounds.x.high}")
  }
}
```

The rules say that a Front is a row of Bays, each about 20 wide, with 2 units of Wall at each end. A
Bay has a Window between two stretches of Wall if it can, and is otherwise all Wall. Run the program:

```sh
stet run
```

It prints where each of the front's parts begins and ends, from left to right. The front has room for
two bays. The porch hides the second, which gets a wall in place of a window.

```text
Wall 0..2
Wall 2..8
Window 8..18
Wall 18..24
Wall 24..46
Wall 46..48
```

For larger examples, demo/ draws a street, shelves and machine cabinets as SVG pictures, each from a
short .rules file that you can start from. Run these in the package's own folder:

```sh
stet build demo/main.stet -o tmp/demo
tmp/demo street > tmp/street.svg       # or shelves, or panel
tmp/demo street 0 > tmp/coarse.svg     # at level of detail 0
```

## Writing rules
Sizes are whole units. x runs from left to right, y from bottom to top and z from front to back. A
label begins with a capital letter, and each one needs a `part` line, above or below its uses. Line
breaks don't matter, except that `#` begins a comment that runs to the end of its line. LF, CR LF and
a lone CR each end one line. These are the forms that you can write. Most of their clauses are
optional, but those that you use have to come in this order.

    guide NAME within DISTANCE
    part LABEL, LABEL  needs open FACE and open FACE  detail LEVEL
      -> split AXIS (PIECE, repeat(PIECE, PIECE), PIECE)  if CONDITION and CONDITION
      -> mirror x (PIECE, repeat(PIECE), PIECE) around PIECE  if CONDITION
      -> LABEL  if CONDITION

Each `->` begins an *alternative*. A part with none is finished. Otherwise it takes the first
alternative whose conditions hold, whose pieces can fill it, and which leaves open each face that
those pieces need. If there's no such alternative, the part stays whole, which isn't a failure.
`-> LABEL` gives the whole box to another rule. Guides, mirrors and steps each have a section below,
and you can do without them at first.

| In a split | Means |
|-|-|
| `10 Door` | Exactly 10 units. Fixed pieces alone fit only if they come out exactly. |
| `~30 Floor` | About 30, and at least 1. Stretchy pieces share what's left in proportion to their sizes. |
| `~30 min 24 Floor` | The same, but at least 24. |
| `~30 min 24 step 8 Floor` | The same, but a multiple of 8. The `min` is optional. See "Steps". |
| `repeat(1 Post, ~20 Bay)` | The group, once or more: as often as is nearest to its sizes, if its minimums allow. Guide lines can change that by one. A split may have one repeat. |
| `2 empty` | Open air, as in a recess. |

| After a piece's label | Means |
|-|-|
| `facing left` | Its front is its parent's left (or `right`, `back`), so one rule can serve every side. |
| `snap floors` | Its far end moves to the nearest line of that guide that's within reach and that the sizes allow. |
| `mark floors` | Its far end becomes a line of that guide, for later splits to snap to. |

| Condition | Holds if |
|-|-|
| `width >= 8`, `height >= 8`, `depth >= 8` | The box is at least that large. |
| `open front` | Nothing is against that face: `left`, `right`, `bottom`, `top`, `front` or `back`. |
| `hidden front` | Another start, or a piece that isn't `empty`, covers some of it. |

A part that `needs open front` is only placed where `open front` holds. Put the fallback in the rule
that places it, as Bay does above. A rule with `detail 2` is only applied if the caller asks for
a level of detail of 2 or more, so one grammar can serve both distant and close views.

These are refused as mistakes.
- A `min` above its size, such as `~1 min 10 Wall`. Write `~10 min 10 Wall`.
- A guide that's declared below a `snap` or `mark` that uses it. Unlike a `part`, it has to come first.
- A guide that's `within 0`. Its distance has the same range as a size, from 1 to 2,000,000,000.
- A name that isn't ASCII, such as `Étage` or `Tür`. Labels and guides' names have only ASCII letters,
  digits and `_`. A comment can have any text.

## Applying rules
A program reads its rules once, and can then apply them to any starting boxes, which are called
*starts*.

| Call | What it does |
|-|-|
| `Grammar.parse(text)` | Reads rules, or fails with the line and column of a mistake. A byte order mark at the very start is skipped. |
| `Bounds(at, size)` | Makes a box. Its sizes must be at least 1, and its coordinates within a billion of 0. |
| `Start { label, bounds, facing, mirrored }` | A starting box. By default, `facing` is `:front` and `mirrored` is false. |
| `boxsplit.apply(grammar, starts, options)` | Returns a `Part` for each start, in order. |
| `part.solids()` | Lists what there is to draw: the parts that aren't split or empty. |

A `Part` has a `label`, `bounds`, `facing`, `mirrored`, `children`, `is_empty()` and an `outcome`.
The outcome is `:split(choice)` if an alternative was chosen, `:finished` if its rule has none,
`:coarse` if it's waiting for more detail, or `:no_fit` if none suited it. Its `bounds` and `facing`
are in the starts' coordinates, however it's turned or mirrored.

| Option | Default | What it's for |
|-|-|-|
| `detail` | Every level | The level of detail, from 0 up. |
| `guide_lines` | None | Your own lines, as in `GuideLine { guide: "floors", axis: :y, at: 40 }`. |
| `max_parts` | 10,000,000 | The most parts in all. That many take about 2 GB and a few seconds. |
| `max_rejected` | 100,000,000 | The most pieces that may be rejected in all. When an alternative is passed over because a piece needs a face that's hidden, all of its pieces count. |

`apply` fails if a label or a guide is unknown, a start's own label needs a face that's hidden, there
are too many parts (`:too_many_parts`) or rejected pieces (`:too_many_rejected`), or a tree is over
1,000 levels deep, as when a rule uses itself without end.

## Guide lines
Guide lines make separate splits line up, as the floors of neighboring buildings do. A *guide* is a
named set of lines, and `guide floors within 10` declares one whose lines can pull a cut by up to 10
units. A line is an endless plane across one axis, which all the starts of a call share. A split sees
the lines that you pass in `guide_lines`, and those that earlier splits drew with `mark`.

A *cut* is where one piece ends and the next begins. It's a *free cut* if the piece before it has a
`snap`, and there's a stretchy piece with no step on each side of it, after the last cut that
snapped. Only a free cut moves to a line, and the stretchy pieces on both sides give way to it.

A repeat comes once more or once fewer if that suits the lines better. Even if its free cuts are all
on lines already, it comes once more if they then meet the same lines and another, with none left off
a line. So with `guide g within 10` and lines at 25, 50 and 75, `repeat(~30 min 15 A snap g)` cuts a
box 100 wide into four pieces of 25. NOTES.md has the exact rule.

Equal boxes may still differ where earlier boxes left conflicting lines. In the demo's street, a
Building 100 high ends a floor at 67, and one 80 high ends a floor at 74. If two that are 180 high
come next, the first follows one line and the second follows the other. List the box that should
lead first.

## Mirrors
A mirror is a symmetric split. You write its first half, and an optional middle after `around`.

    part Front -> mirror x (2 Pier, repeat(~26 min 20 Bay)) around ~12 min 10 Door -> Wall
    part Door -> mirror x (~9 Leaf) around ~1 empty
    part Leaf -> split x (1 Hinge, ~1 Panel, 2 Grip)
    part Pier, Bay, Wall, Hinge, Panel, Grip

The children are the first half, the middle, and then a *twin* of each piece of the first half, in
reverse order. A Front 123 wide has pieces of 2, 27, 26, 13, 26, 27 and 2. The axis is always the
part's own x, and the middle can't have `repeat` or `snap`.

1. A stretchy middle gets the size that it would have in an ordinary split of the whole row, with no
   guides, no steps and as many repeats in each half. It gets one more unit if the rest would be odd.
   It then gives way if the halves need more for their steps, as "Steps" describes.
2. The halves share the rest equally.
3. The first half is laid out as an ordinary split of that length, with its own repeat count and
   snapping.
4. Twins copy those sizes, and never snap.

A twin's `mark` draws the mirror image of its piece's line, and the middle's draws a line at each of
its ends. The whole mirror is passed over if any of its children needs a face that's hidden, and they
all count toward the limits as one split.

### Odd widths
Two equal halves can't share an odd length. So a mirror with no middle fits only even widths, and one
with a fixed middle fits only every other width: `around 12 Door` fits 122, but not 123. If your
widths can be anything, do one of these.
- Make the middle stretchy, as above. Then it takes the odd unit.
- Follow it with an alternative whose middle is one unit larger. For a pair of doors, that's
  `-> mirror x (~1 Leaf) -> mirror x (~1 Leaf) around 1 empty`.

Do the same for a mirror inside a stretchy piece, since half of an even width may be odd.

### Mirrored parts
A piece is `mirrored` if its parent is, except that a twin is the opposite. So mirroring twice gives
a plain part. A start can be mirrored too.

A mirrored part's own left and right are swapped, so one rule serves both hands: above, the two Grips
are beside the gap. Its `split x` and `mirror x` run from the other end, and `left` and `right` name
the other side in its conditions, its `needs` and its pieces' `facing`. If a piece faces its parent's
left, its twin faces the right. If you draw a model in a mirrored part's box, flip it from left to
right before you turn it.

A piece and its twin each choose their own alternative, so a hidden face or a guide line can make
them differ inside. Otherwise they're mirror images at every depth.

## Steps
A `step` makes a stretchy piece come in whole steps, as for a drilling grid or a wall of bricks. It
also makes all of that piece's repeats in one split the same size, and stops the piece from giving
way to guide lines. Even `step 1` does both.

    part Run -> split x (~2 Filler, repeat(~26 min 20 step 8 Bay), ~2 Filler)
    part Filler, Bay

A Run 111 wide has pieces of 8, 24, 24, 24, 24 and 7. With `step 1` they're 4, 26, 26, 26, 26 and 3,
and with no step 2, 27, 27, 26, 27 and 2.

1. The repeat count and the exact shares are worked out as usual.
2. A piece with a step gets its exact share, rounded down to a multiple of the step.
3. It then counts as a fixed piece. The other stretchy pieces share what's left, and give way to
   guide lines. Each repeat count that's tried for those lines has its own stepped sizes.

So the brackets need a stretchy piece with no step, inside or outside the repeat, and a mirror's middle
doesn't count. A step has the same range as a size, and a fixed piece or a middle can't have one.

A piece with a step doesn't make a cut free. So `split x (repeat(~30 step 1 A snap g), ~2 B)` never
snaps, and isn't reported as a mistake. To have such pieces follow lines, put one with no step in the
repeat, as in `repeat(~30 step 1 A, ~2 B snap g)`.

A step never takes a piece below its minimum, because the minimum is first rounded up to a whole
number of steps. Above, `min 20 step 8` means at least 24. So a Run 50 wide has two bays of 24, one 49
wide has a single bay of 40, and one under 26 wide doesn't fit. With no `min`, a piece is at least one
step.

A mirror's first half takes steps as any split does, but a stretchy middle is first sized as if there
were none. If that leaves the halves too little for their steps, it takes the largest size that leaves
them enough. The mirror is passed over only if that's below the middle's minimum.

## Known limits
Reaching the default `max_rejected` takes about 4 seconds in long rows, or over a minute if every
piece snaps to a guide. So if your users give the sizes, lower both limits to what you need.

`max_parts` and `max_rejected` count pieces, and not time or memory, so they don't cover these cases.
- An alternative that has a false condition or can't fill its box counts nothing, so a long rule is
  slow on many boxes. A million boxes that each pass over 1,000 alternatives take 4 to 10 seconds.
  That goes for mirrors too, with or without steps or a stretchy middle.
- A piece counts once, however long it takes to place. Lines marked at 20,000 different levels of
  detail take about 12 seconds, and 160,000 long rods that cross at random take 3. Asking about
  one face of each of 80,000 plates, in L shapes that nest inside each other, takes 2 minutes.
- Each part has its own copy of its label, so long labels take more memory.
- Nothing limits the length of the rules' text, or the number of your own guide lines.

## What's proved
These hold for every tree that `apply` returns, at any depth. A mirror counts as a split, and its
middle and twins as pieces. Three things behind them are only tested: that your text is read
correctly, which of the allowed repeat counts and sizes a split gets, and that a call within the
limits succeeds.
- **The pieces of a split fill their parent exactly.** Each unit of the parent is in just one piece,
  and no piece reaches outside it.
- **An alternative is chosen only if its minimum sizes fit.** Its size conditions hold, and the
  children are its pieces in order, each turned as it says, each fixed one at its size and each
  stretchy one at its minimum or more.
- **A piece with a step measures a whole number of steps,** and in one split, all of its repeats and
  twins are the same size.
- **A part that needs an open face is never placed against another box,** whether that's another
  start or a piece of its own tree that isn't `empty`. One unit of air in front of the face is
  enough, even in a recess that a neighbor walls in.
- **Each part takes the first alternative of its rule that suits it.** An alternative is passed over
  only for one of these reasons.
  - A condition is false. `open` and `hidden` are about the part's own faces, however it's turned or
    mirrored.
  - No repeat count and sizes would fill the box, with equal halves if it's a mirror. So a mirror
    with a stretchy middle is never passed over for its sizes if its minimums, in whole steps, fit.
  - A piece needs a face that would be hidden where the package puts it. Other sizes aren't tried.
- **A part is `:no_fit` only if every alternative is passed over,** and `:coarse` only if its rule is
  for more detail.
- **A piece and its twin are mirror images.** They have the same label and size, lie equally far from
  their parent's two ends and face as reflections do, and just one is mirrored. Their own pieces are
  reflections too, at every depth. That proof stops at any rule that has a `snap`, an `open` or
  `hidden` condition, or a piece that needs an open face, since the two may differ inside it.
- **More detail only splits parts further.** With the same rules, starts and lines, a higher `detail`
  changes only what becomes of the parts that were `:coarse`.
- **The trees keep to the limits** of `max_parts` and 1,000 levels.
- **The limits never change a tree.** If two calls that differ only in `max_parts` and
  `max_rejected` both succeed, their parts have the same labels, boxes, turns, mirroring and
  outcomes.

These are proved too.
- **`apply`, `Grammar.parse` and `solids()` always end, and never panic.** That leaves out running out
  of memory or stack, and says nothing of how long a call takes.
- **The search for a guide line finds the nearest one in reach,** among your lines and those marked
  earlier at the split's level of detail or a coarser one. The rest of snapping is only tested: which
  cuts search, how far the sizes let them go, and that they move to the line.
- `apply` only reports an unknown label, an unknown guide or a hidden start if there is one.
- `solids()` lists just the parts that aren't split or empty, in order.
- `Bounds(at, size)` makes the box that's asked for, and fails only outside the limits above.

The claims are in boxsplit.stet and proved.stet, and the files in src/proofs/ define most of their
terms. `stet prove` lists as assumed that `lay_out` and a few other functions return, since a claim
calls them. Each is proved to end and not to panic wherever `apply` calls it.

## What's only tested
tests/model.tests compares whole trees with a plain model's, on random rules and small boxes. That
covers the first three of the points below, and they all have tests of their own.
- That the rules' text is read as described. Where its mistakes are reported has only examples.
- The number of repeats, the stretchy pieces' proportions, how many steps a piece gets, a stretchy
  middle's size, which cuts look for a guide line, and that they move to the one that's found.
- How rejected pieces are counted, that `apply` fails as soon as there are too many, and that it
  fails for `max_rejected` or `max_parts` only when that limit is passed, so a call that succeeds
  still does with higher limits. One split of over `max_parts` pieces is too many, even if it
  wouldn't be kept.
- That with no guide lines, mirroring all the starts mirrors their trees, even if their rules ask
  about faces.
- That a repeat which is added to meet one more line loses none, and leaves no free cut off a line.
- That a byte order mark before a text changes neither its rules nor its mistake.
- That a text has the same rules, or a mistake at the same line and column, however its lines end.
- That 1,000 levels are allowed, and fit on a native program's stack.
- That long rows, long rules and most arrangements of many starts are quick. The inputs that are known
  to be slow are under "Known limits".

## What's checked at run time
A value that you build yourself is checked against its type's range, and panics if it's outside: a
`Span`, a `GuideLine`'s `at`, and the options `detail`, `max_parts` and `max_rejected`. For numbers
from outside your program, use `Bounds(at, size)`, `Coordinate.of`, `Detail.of` and `Size.of`.

## Working on the package
In the package's folder, `stet prove` proves the claims, and `stet test --scripts` runs the tests and
times some large inputs. AGENTS.md has a map of the code, and NOTES.md has the rules that must always
hold and the finer ones that this page leaves out.
