// The ways to mark a region, and which pixels each one covers.
import masks { bitmask_x16 }
import ./blocks { Patch, add_run, lanes }
import ./setup { Flaw }

// In pixels, from the frame's top left corner.
pub data Rectangle { x: Int, y: Int, width: Int, height: Int }

// A polygon's (x, y) points are on the corners of pixels, so (0, 0) to (width, height) spans the
// frame. It covers each pixel whose center it winds around, even if it crosses itself. A mask has
// an item for each pixel of the frame, row by row.
pub type Shape = rectangle(Rectangle) | polygon(List<(Int, Int)>) | mask(List<Bool>)

// Returns the pixels that a shape covers, in order.
//
// A shape that leaves the frame isn't clipped, and an empty one isn't accepted, since a region
// could then be called below its limit without having been seen.
internal fn Shape.patches(self, width: u16, height: u16) -> List<Patch> fails Flaw {
  patches = match self {
    :rectangle(rectangle) => rectangle_patches(rectangle, width, height)
    :polygon(points) => polygon_patches(points, width, height)
    :mask(is_marked) => mask_patches(is_marked, Int(width) * height)
  }

  if patches.is_empty() { fail Flaw.no_pixels }
  patches
}

fn rectangle_patches(rectangle: Rectangle, frame_width: Int, frame_height: Int) -> List<Patch> {
  Rectangle { x, y, width, height } = rectangle
  if x < 0 or y < 0 or width > frame_width - x or height > frame_height - y {
    fail Flaw.outside_frame
  }

  if width <= 0 or height <= 0 { fail Flaw.no_pixels }

  var patches = List<Patch>()
  for row in y..y + height {
    start = row * frame_width + x
    add_run(edit patches, start, start + width)
  }

  patches
}

// Where an edge crosses a row. `x` is the first pixel whose center is on the edge or to its right,
// and `winding` is 1 for an edge that goes down and -1 for one that goes up.
type Crossing { x: Int, winding: Int }

fn polygon_patches(points: [(Int, Int)], width: Int, height: Int) -> List<Patch> {
  if not points.all(((x, y)) => 0 <= x <= width and 0 <= y <= height) { fail Flaw.outside_frame }
  rows = points.map(((_, y)) => y)
  top = rows.min() else fail Flaw.no_pixels
  bottom = rows.max() else fail Flaw.no_pixels

  var patches = List<Patch>(), crossings = List<Crossing>()
  for row in top..bottom {
    crossings.clear()
    for i, from in points {
      if crossing_of(from, points[(i + 1) % points.size], row) is some(crossing) {
        crossings.push(crossing)
      }
    }

    crossings.sort_by(crossing => crossing.x)
    var winding = 0, x = 0
    for crossing in crossings {
      if winding != 0 {
        add_run(edit patches, row * width + x, row * width + crossing.x)
      }

      winding += crossing.winding
      x = crossing.x
    }
  }

  patches
}

fn crossing_of(from: (Int, Int), to: (Int, Int), row: Int) -> Crossing? {
  goes_down = from.1 < to.1
  (top_x, top_y) = if goes_down { from } else { to }
  (bottom_x, bottom_y) = if goes_down { to } else { from }
  if not (top_y <= row < bottom_y) { return none }

  // Centers are at halves, so both sides of the division are doubled.
  rise = bottom_y - top_y
  offset = ((2 * (row - top_y) + 1) * (bottom_x - top_x) - rise).ceil_div(2 * rise)
  Crossing { x: top_x + offset, winding: if goes_down { 1 } else { -1 } }
}

simd fn mask_patches(is_marked: [Bool], pixel_count: Int) -> List<Patch> {
  if is_marked.size != pixel_count { fail Flaw.mask_size }

  var patches = List<Patch>()
  for block in 0..pixel_count / lanes {
    mask = bitmask_x16(k => is_marked[block * lanes + k])
    if mask != 0 { patches.push(Patch { block: u32(block), mask }) }
  }

  for at in pixel_count - pixel_count % lanes..pixel_count {
    if is_marked[at] { add_run(edit patches, at, at + 1) }
  }

  patches
}
