# Shelving, in centimeters. A unit leaves out its left side if another one is against it.
guide shelves within 12

part Unit
  -> split x (2 Wood, repeat(~60 min 35 Column, 2 Wood)) if open left
  -> split x (repeat(~60 min 35 Column, 2 Wood))

part Column detail 1
  -> split y (6 Wood, 50 Cupboard, 2 Wood mark shelves,
              repeat(~32 min 22 Cubby, 2 Wood snap shelves mark shelves))
  -> split y (6 Wood, ~50 min 15 Drawers, 2 Wood)

part Cubby -> split z (~1 empty, 1 Backing)
part Cupboard -> split z (4 Doors, ~1 Cubby) -> Cubby
# The gap is stretchy, so the doors fit an odd width too. One rule gives both of them.
part Doors needs open front detail 2 -> mirror x (~30 min 10 Door) around ~1 Gap
part Gap -> split z (2 empty, ~1 Backing)
part Door -> split z (2 Handle, ~1 Paint)
part Handle -> split x (~1 empty, 2 HandleStrip, 3 empty)
part HandleStrip -> split y (~3 empty, 14 Steel, ~1 empty)
part Drawers -> split y (repeat(~24 min 12 Drawer, 1 Backing))
part Drawer needs open front detail 2 -> split z (2 Grip, ~1 Paint)
part Grip -> split x (~1 empty, 16 GripStrip, ~1 empty) -> empty
part GripStrip -> split y (~2 empty, 2 Steel, ~1 empty)

part Wood, Backing, Paint, Steel
