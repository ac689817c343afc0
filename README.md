# boxsplit
A split grammar that divides boxes into floors, bays, panels and parts.
