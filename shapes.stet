// The ways to mark a region, and which pixels each one covers.
import masks { bitmask_x16 }
import ./blocks {
  Patch, add_run, all_start_before, are_in_order, has_lane, has_pixel, lanes, max_pixels,
}
import ./setup { Flaw }

// In pixels, from the frame's top left corner.
pub data Rectangle { x: Int, y: Int, width: Int, height: Int }

// A polygon's (x, y) points are on the corners of pixels, so (0, 0) to (width, height) spans the
// frame. It covers each pixel whose center it winds around, even if it crosses itself. A mask has
// an item for each pixel of the frame, row by row.
pub type Shape = rectangle(Rectangle) | polygon(List<(Int, Int)>) | mask(List<Bool>)

// Whether a shape has the pixel at this position, in a frame of this width.
internal spec fn Shape.covers(self, width: Int, at: Int) -> Bool {
  opaque
  width > 0 and at >= 0 and match self {
    :rectangle(rectangle) => rectangle.has(at % width, at / width)
    :polygon(points) => winding_around(points, at % width, at / width) != 0
    :mask(is_marked) => at < is_marked.size and is_marked[at]
  }
}

// Whether a shape stays inside the frame, and covers some of it.
internal spec fn Shape.is_valid(self, width: Int, height: Int) -> Bool {
  fits = match self {
    :rectangle(rectangle) => rectangle.is_inside(width, height)
    :polygon(points) => are_inside(points, width, height)
    :mask(is_marked) => is_marked.size == width * height
  }

  fits and any at in 0..width * height { @covers(width, at) }
}

// Returns the pixels that a shape covers, in order.
//
// A shape that leaves the frame isn't clipped, and an empty one isn't accepted, since a region
// could then be called below its limit without having been seen.
internal fn Shape.patches(self, width: u16, height: u16) -> List<Patch> fails Flaw {
  require width > 0

  claim never panics
  claim succeeds == @is_valid(width, height)
  claim if succeeds {
    are_in_order(result) and all_start_before(result, width * height)
  }

  claim if succeeds {
    every at: Int { has_pixel(result, at) == @covers(width, at) }
  }

  claim if succeeds {
    every at: Int {
      if @covers(width, at) { 0 <= at < width * height }
    }
  }

  patches = match self {
    :rectangle(rectangle) => rectangle_patches(rectangle, width, height)
    :polygon(points) => polygon_patches(points, width, height)
    :mask(is_marked) => mask_patches(is_marked, Int(width) * height)
  }

  if patches.is_empty() { fail Flaw.no_pixels }

  // No patch is empty, so the shape does cover a pixel.
  spec first = patches[0].block * lanes + patches[0].mask.trailing_zeros()
  prove patches[0].has(first)
  patches
}

spec fn Rectangle.has(self, x: Int, y: Int) -> Bool {
  @x <= x < @x + @width and @y <= y < @y + @height
}

spec fn Rectangle.is_inside(self, width: Int, height: Int) -> Bool {
  @x >= 0 and @y >= 0 and @x + @width <= width and @y + @height <= height
}

// The pixels from one column of a row up to another are a run.
proof fn row_is_a_run(width: Int, row: Int, left: Int, right: Int) {
  require width > 0, row >= 0, 0 <= left <= right <= width

  claim every at: Int {
    (row * width + left <= at < row * width + right)
      == (at >= 0 and at / width == row and left <= at % width < right)
  }
}

fn rectangle_patches(rectangle: Rectangle, frame_width: u16, frame_height: u16) -> List<Patch> {
  require frame_width > 0

  claim never panics
  claim fails
    == not (rectangle.is_inside(frame_width, frame_height)
      and rectangle.width > 0
      and rectangle.height > 0)
  claim if succeeds {
    are_in_order(result)
      and all_start_before(result, frame_width * frame_height)
      and every at: Int {
        has_pixel(result, at) == (at >= 0 and rectangle.has(at % frame_width, at / frame_width))
      }
  }

  Rectangle { x, y, width, height } = rectangle
  if x < 0 or y < 0 or width > frame_width - x or height > frame_height - y {
    fail Flaw.outside_frame
  }

  if width <= 0 or height <= 0 { fail Flaw.no_pixels }

  var patches = List<Patch>()
  for row in y..y + height {
    invariant every at: Int {
      has_pixel(patches, at)
        == (at >= 0
          and at / frame_width < row
          and rectangle.has(at % frame_width, at / frame_width))
    }

    start = row * frame_width + x
    add_run(edit patches, start, start + width)
  }

  patches
}

spec fn are_inside(points: [(Int, Int)], width: Int, height: Int) -> Bool {
  every point in points { 0 <= point.0 <= width and 0 <= point.1 <= height }
}

// How many times an outline winds around a pixel's center.
spec fn winding_around(points: [(Int, Int)], x: Int, y: Int) -> Int {
  winding_of_edges(points, points.size, x, y)
}

spec fn winding_of_edges(points: [(Int, Int)], edges: Int, x: Int, y: Int) -> Int {
  if not (0 < edges <= points.size) { return 0 }
  to = points[if edges < points.size { edges } else { 0 }]
  winding_of_edges(points, edges - 1, x, y) + winding_of_edge(points[edges - 1], to, x, y)
}

// An edge counts if it passes through the center or to its left: 1 on the way down, and -1 on the
// way up. `side` is twice a cross product, so this shares no division with the code.
spec fn winding_of_edge(from: (Int, Int), to: (Int, Int), x: Int, y: Int) -> Int {
  opaque
  side = (2 * (x - from.0) + 1) * (to.1 - from.1) - (2 * (y - from.1) + 1) * (to.0 - from.0)
  if from.1 <= y < to.1 and side >= 0 {
    1
  } else if to.1 <= y < from.1 and side <= 0 {
    -1
  } else {
    0
  }
}

// Where an edge crosses a row. `x` is the first pixel whose center is on the edge or to its right,
// and `winding` is 1 for an edge that goes down and -1 for one that goes up.
type Crossing { x: Int, winding: Int } where -1 <= winding <= 1

spec fn Crossing.winding_at(self, x: Int) -> Int {
  if @x <= x { @winding } else { 0 }
}

spec fn winding_at(crossings: [Crossing], x: Int) -> Int {
  crossings.sum(crossing => crossing.winding_at(x))
}

fn polygon_patches(points: [(Int, Int)], width: u16, height: u16) -> List<Patch> {
  require width > 0

  claim never panics
  claim fails == (points.is_empty() or not are_inside(points, width, height))
  claim if succeeds {
    are_in_order(result) and all_start_before(result, width * height)
  }

  claim if succeeds {
    every at: Int {
      if has_pixel(result, at) { at < width * height }
    }
  }

  claim if succeeds {
    every at: Int {
      has_pixel(result, at) == (at >= 0 and winding_around(points, at % width, at / width) != 0)
    }
  }

  if not points.all(((x, y)) => 0 <= x <= width and 0 <= y <= height) { fail Flaw.outside_frame }
  rows = points.map(((_, y)) => y)
  top = rows.min() else fail Flaw.no_pixels
  bottom = rows.max() else fail Flaw.no_pixels

  // A row that's above all of the points, or below them all, is outside.
  prove every at: Int {
    if not (top <= at / width < bottom) { winding_around(points, at % width, at / width) == 0 }
  }

  var patches = List<Patch>(), crossings = List<Crossing>()
  for row in top..bottom {
    invariant every at: Int {
      has_pixel(patches, at)
        == (at >= 0 and at / width < row and winding_around(points, at % width, at / width) != 0)
    }

    find_crossings(edit crossings, points, width, row)
    crossings.sort_by(crossing => crossing.x)
    add_row(edit patches, crossings, width, u16(row))
  }

  patches
}

// Replaces `crossings` with those of this row, in the order of the edges.
inline fn find_crossings(
  edit crossings: List<Crossing>,
  points: [(Int, Int)],
  width: u16,
  row: Int,
) {
  proved require points.size > 0, are_inside(points, width, 65_535)

  claim never panics
  claim every crossing in crossings { 0 <= crossing.x <= width }
  claim every x in 0..Int(width) { winding_at(crossings, x) == winding_around(points, x, row) }

  // The outline is closed, so it goes down through the row as often as it goes up.
  claim crossings.sum(crossing => crossing.winding) == 0

  crossings.clear()
  for i, from in points {
    invariant every x in 0..Int(width) {
      winding_at(crossings, x) == winding_of_edges(points, i, x, row)
    }

    invariant crossings.sum(crossing => crossing.winding)
      == Int(row < points[if i < points.size { i } else { 0 }].1) - Int(row < points[0].1)

    to = points[if i + 1 < points.size { i + 1 } else { 0 }]
    if crossing_of(from, to, row) is some(crossing) { crossings.push(crossing) }
  }
}

// Adds the pixels of a row that its crossings wind around.
inline fn add_row(edit patches: List<Patch>, crossings: [Crossing], width: u16, row: u16) {
  spec start = row * width
  proved require width > 0, row < 65_535, are_in_order(patches), all_start_before(patches, start)
  proved require crossings.sum(crossing => crossing.winding) == 0
  proved require every j, crossing in crossings {
    0 <= crossing.x <= width and every i in 0..j { crossings[i].x <= crossing.x }
  }

  claim never panics
  claim are_in_order(patches) and all_start_before(patches, start + width)
  claim every at: Int {
    has_pixel(patches, at)
      == (has_pixel(old patches, at)
        or (at >= 0 and at / width == row and winding_at(crossings, at % width) != 0))
  }

  first = Int(row) * width
  var winding = 0, x = 0
  for done, crossing in crossings {
    invariant x == if done == 0 { 0 } else { crossings[done - 1].x }
    invariant every at: Int {
      has_pixel(patches, at)
        == (has_pixel(old patches, at)
          or (first <= at < first + x and winding_at(crossings, at - first) != 0))
    }

    prove every column in x..crossing.x { winding_at(crossings, column) == winding } by {
      winding_between(crossings, done, column)
    }

    if winding != 0 { add_run(edit patches, first + x, first + crossing.x) }
    winding += crossing.winding
    x = crossing.x
  }

  prove every column in x..Int(width) { winding_at(crossings, column) == 0 } by {
    winding_between(crossings, crossings.size, column)
  }

  proof row_is_a_run(width, row, 0, width)
}

// Only the crossings to a pixel's left count.
proof fn winding_between(crossings: [Crossing], passed: Int, x: Int) {
  require 0 <= passed <= crossings.size,
    every i, crossing in crossings { (crossing.x <= x) == (i < passed) }

  claim winding_at(crossings, x) == crossings[..passed].sum(crossing => crossing.winding)
}

fn crossing_of(from: (Int, Int), to: (Int, Int), row: Int) -> Crossing? {
  proved require 0 <= from.0 <= 65_535,
    0 <= from.1 <= 65_535,
    0 <= to.0 <= 65_535,
    0 <= to.1 <= 65_535

  claim never panics
  claim (result?.winding else 0) == Int(row < to.1) - Int(row < from.1)
  claim if result is some(crossing) { min(from.0, to.0) <= crossing.x <= max(from.0, to.0) }
  claim every x in 0..65_535 {
    winding_of_edge(from, to, x, row)
      == if result is some(crossing) { crossing.winding_at(x) } else { 0 }
  }

  goes_down = from.1 < to.1
  (top_x, top_y) = if goes_down { from } else { to }
  (bottom_x, bottom_y) = if goes_down { to } else { from }
  if not (top_y <= row < bottom_y) { return none }

  // Centers are at halves, so both sides of the division are doubled.
  rise = bottom_y - top_y
  offset = ((2 * (row - top_y) + 1) * (bottom_x - top_x) - rise).ceil_div(2 * rise)
  Crossing { x: top_x + offset, winding: if goes_down { 1 } else { -1 } }
}

simd fn mask_patches(is_marked: [Bool], pixel_count: Int) -> List<Patch> {
  require 0 <= pixel_count <= max_pixels

  claim never panics
  claim fails == (is_marked.size != pixel_count)
  claim if succeeds {
    are_in_order(result) and all_start_before(result, pixel_count) and every at: Int {
      has_pixel(result, at) == (0 <= at < pixel_count and is_marked[at])
    }
  }

  if is_marked.size != pixel_count { fail Flaw.mask_size }

  var patches = List<Patch>()
  for block in 0..pixel_count / lanes {
    invariant are_in_order(patches) and all_start_before(patches, block * lanes)
    invariant every at: Int {
      has_pixel(patches, at) == (0 <= at < block * lanes and is_marked[at])
    }

    patch = patch_of_mask(is_marked, u32(block))
    if patch.mask != 0 { patches.push(patch) }
  }

  for at in pixel_count - pixel_count % lanes..pixel_count {
    if is_marked[at] { add_run(edit patches, at, at + 1) }
  }

  patches
}

inline fn patch_of_mask(is_marked: [Bool], block: u32) -> Patch {
  require (block + 1) * lanes <= is_marked.size

  claim result.block == block
  claim every at: Int {
    result.has(at) == (block * lanes <= at < (block + 1) * lanes and is_marked[at])
  }

  Patch { block, mask: bitmask_x16(k => is_marked[Int(block) * lanes + k]) }
}
