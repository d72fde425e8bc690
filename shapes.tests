import sim
import ./blocks { has_lane }
import ./tests/helpers/plain { plain_covers }
import ./tests/helpers/samples { any_shape, rectangle }

fn pixels_of(shape: Shape, width: u16, height: u16) -> List<Int> {
  var pixels = List<Int>()
  for patch in shape.patches(width, height) {
    for lane in 0..lanes {
      if has_lane(patch.mask, lane) { pixels.push(Int(patch.block) * lanes + lane) }
    }
  }

  pixels
}

test "a rectangle covers its rows, across the ends of blocks" {
  expect pixels_of(rectangle(4, 1, 3, 2), 10, 3) == [14, 15, 16, 24, 25, 26]
}

test "polygons that share an edge share no pixel, and leave none out" {
  expect pixels_of(:polygon([(0, 0), (3, 0), (3, 3)]), 3, 3) == [0, 1, 2, 4, 5, 8]
  expect pixels_of(:polygon([(0, 0), (3, 3), (0, 3)]), 3, 3) == [3, 6, 7]
}

test "an outline that goes around twice leaves no hole" {
  square: List<(Int, Int)> = [(0, 0), (2, 0), (2, 2), (0, 2)]
  expect pixels_of(:polygon(square + square), 2, 2) == [0, 1, 2, 3]
}

test "the last pixel of the largest frame can be marked" {
  expect pixels_of(rectangle(65_534, 65_534, 1, 1), 65_535, 65_535) == [65_535 * 65_535 - 1]
}

test "a shape that leaves the frame is refused" {
  far = each(-1, 5, Int.min_value(), Int.max_value())
  expect pixels_of(rectangle(far, 0, 1, 1), 4, 4) fails :outside_frame
  expect pixels_of(rectangle(0, far, 1, 1), 4, 4) fails :outside_frame
  expect pixels_of(rectangle(1, 1, 4, 1), 4, 4) fails :outside_frame
  expect pixels_of(rectangle(1, 1, 1, 4), 4, 4) fails :outside_frame
  expect pixels_of(:polygon([(0, 0), (far, 0), (0, 4)]), 4, 4) fails :outside_frame
  expect pixels_of(:polygon([(0, 0), (4, 0), (0, far)]), 4, 4) fails :outside_frame
  expect pixels_of(:mask([true]), 4, 4) fails :mask_size
}

test "a shape that covers nothing is refused" {
  expect pixels_of(rectangle(1, 1, each(0, -1, Int.min_value()), 1), 4, 4) fails :no_pixels
  expect pixels_of(:polygon([]), 4, 4) fails :no_pixels
  expect pixels_of(:polygon([(0, 0), (4, 4)]), 4, 4) fails :no_pixels
  expect pixels_of(:mask([false]), 1, 1) fails :no_pixels
}

test "shapes cover the pixels that the plain version says" (_run: u64) {
  (width, height) = (1 + Sim.below(40), 1 + Sim.below(12))
  shape = any_shape(width, height)
  expected = List.filled_by(width * height, at => at).filter(at => plain_covers(shape, width, at))
  if expected.is_empty() {
    expect pixels_of(shape, u16(width), u16(height)) fails :no_pixels
  } else {
    expect pixels_of(shape, u16(width), u16(height)) == expected
  }
}
