# Machine cabinets, in centimeters. A side has vents only where air can reach it.
part Cabinet -> split y (6 Slate, ~1 Body, 3 Slate)
part Body detail 1 -> split x (3 Side facing left, ~1 Middle, 3 Side facing right)
part Middle -> split z (3 Face, ~1 Steel)

part Side -> split x (8 Steel, ~1 Vents, 8 Steel) -> Steel
part Vents -> split y (8 Steel, repeat(~20 min 12 Vent, 6 Steel)) -> Steel
part Vent -> Grille -> Steel
part Grille needs open front detail 2 -> split y (repeat(~2 Slate, 1 Steel))

part Face
  -> split y (4 Steel, ~30 min 12 Grille, 4 Steel, ~40 min 12 Keys, ~36 min 20 Screens, 4 Steel)
  -> split y (4 Steel, ~1 Keys)
part Screens -> split x (2 Steel, repeat(~40 min 24 Screen, 2 Steel)) -> Keys
part Screen needs open front -> split z (1 empty, ~1 Glass)
part Keys -> split y (repeat(6 KeyRow, ~4 min 3 Steel)) -> Steel
part KeyRow detail 2 -> split x (~3 Steel, repeat(6 Key, 3 Steel), 6 Alarm, ~3 Steel) -> Steel
part Key needs open front

part Steel, Slate, Glass, Alarm
