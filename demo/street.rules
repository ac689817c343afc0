# Buildings, in tenths of a meter. The first one to be split sets the floors that the others follow.
guide floors within 14

part Building
  -> split y (~46 min 36 Ground snap floors mark floors,
              repeat(~32 min 26 Floor snap floors mark floors), 6 Roof)
  -> split y (~46 min 20 Ground, 6 Roof)

part Ground detail 1 -> split x (6 Shops facing left, ~1 ShopRow, 6 Shops facing right)
part ShopRow -> split z (6 ShopFront, ~1 Stone)
# The entrance is stretchy, so that it can take the odd unit of any width.
part ShopFront
  -> mirror x (6 Stone, repeat(~36 min 24 Shop, 4 Stone)) around ~24 min 18 Entrance
  -> mirror x (~12 min 4 Stone) around ~24 min 18 Entrance
  -> Stone
part Entrance -> split y (1 Slate, ~30 min 16 Doorway, 2 Slate, ~12 Stone) -> Stone
part Doorway needs open front -> split z (3 empty, 1 Doors, ~1 Stone)
part Doors detail 2 -> mirror x (~11 Door) around ~1 Slate
part Door -> split y (~1 Wood, ~2 Light, 2 Wood)
part Light -> split x (2 Wood, ~1 Glass, 3 Wood) -> Wood
part Shops -> split x (6 Stone, repeat(~36 min 24 Shop, 4 Stone), 2 Stone) -> Stone
part Shop
  -> split y (3 Stone, ~1 Opening, 5 Awning, 6 Stone) if open front and height >= 30
  -> Stone

part Floor detail 1 -> split y (2 Stone, ~1 Walls)
part Walls -> split x (6 Front facing left, ~1 FrontAndBack, 6 Front facing right)
part FrontAndBack -> split z (6 Front, ~1 Brick, 6 Front facing back)
part Front -> split x (4 Brick, repeat(~26 min 20 Bay), 4 Brick) -> Brick
part Bay -> split x (~1 Brick, 14 Strip, ~1 Brick) if open front -> Brick
part Strip -> split y (6 Brick, ~1 Opening, 2 Stone, 3 Brick)

part Opening needs open front -> split z (2 empty, 1 Window, ~1 Brick)
part Window needs open front detail 2
  -> split y (1 Frame, ~2 Panes, 1 Frame, ~1 Panes, 1 Frame)
part Panes -> split x (1 Frame, repeat(~7 min 4 Glass, 1 Frame)) -> Glass

part Roof detail 1 -> split y (2 Slate, 4 Parapet)
part Parapet -> split x (3 Stone, ~1 Well, 3 Stone)
part Well -> split z (3 Stone, ~1 empty, 3 Stone)

part Glass needs open front
part Brick, Stone, Slate, Frame, Awning, Wood
