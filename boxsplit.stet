// A split grammar that divides boxes into floors, bays, panels and parts, adapting repetition and
// detail to whatever size it's given.

pub module

import ./src/geometry

pub type Coordinate = geometry.Coordinate

pub type Length = geometry.Length

pub type Bounds = geometry.Bounds
pub type Span = geometry.Span
pub type Axis = geometry.Axis
pub type Face = geometry.Face
pub type BadBounds = geometry.BadBounds
