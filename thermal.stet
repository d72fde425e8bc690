// Converts a thermal camera's raw counts to temperature ranges, allowing for shiny surfaces,
// reflections and the air in between.

pub module

import ./setup
import ./shapes

pub type Range = setup.Range
pub type Camera = setup.Camera
pub type Air = setup.Air
pub type Surface = setup.Surface
pub type Shape = shapes.Shape
pub type Rectangle = shapes.Rectangle
pub type Flaw = setup.Flaw
