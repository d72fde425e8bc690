// The vector loop that turns a frame's counts into a low and a high temperature for every pixel.
import ./blocks { Layer, has_lane, lanes }
import ./planck { Curve }
import ./response { Response, greater, lesser }

// All that the loop needs, worked out once for a scene. `layers` is from `stack_layers`, and
// `responses` has an item for each surface that it names.
pub data Plan {
  curve: Curve,
  saturation_count: u16,
  layers: List<Layer>,
  responses: List<Response>,
} where saturation_count > 0

// The temperatures in °C, padded to a whole number of blocks. `saturated` has a mask for each
// block.
pub data Planes { lows: List<F32>, highs: List<F32>, saturated: List<u16> }

pub fn Planes.saturated_pixels(self) -> Int { @saturated.sum(mask => mask.count_ones()) }

pub simd fn convert(plan: Plan, frame: [u16]) -> Planes {
  claim result.saturated_pixels() == frame.count(count => count >= plan.saturation_count)
  claim result.highs.size >= frame.size
  claim every at in 0..frame.size {
    if frame[at] >= plan.saturation_count { result.highs[at] == F32.infinity() }
  }

  block_count = frame.size.ceil_div(lanes)
  var planes = Planes { lows: [], highs: [], saturated: [] }
  planes.lows.reserve_exact(block_count * lanes)
  planes.highs.reserve_exact(block_count * lanes)
  planes.saturated.reserve_exact(block_count)

  ceiling = F32(plan.saturation_count)
  var next: Size = 0
  for block in 0..block_count {
    invariant planes.saturated_pixels()
      == frame[..min(block * lanes, frame.size)].count(count => count >= plan.saturation_count)
    invariant planes.highs.size == block * lanes
    invariant every at in 0..min(block * lanes, frame.size) {
      if frame[at] >= plan.saturation_count { planes.highs[at] == F32.infinity() }
    }

    // A saturated count only says that the signal reached the ceiling.
    raw = load_block(frame, block * lanes)
    var counts = [F32(0); lanes]
    for k in 0..lanes { counts[k] = lesser(F32(raw[k]), ceiling) }

    // Radiance rises with temperature, so surfaces are merged first, and each pixel then takes just
    // two logarithms.
    var lows = [F32.infinity(); lanes], highs = [F32(0); lanes]
    while next < plan.layers.size and plan.layers[next].patch.block == block {
      decreases plan.layers.size - next

      layer = plan.layers[next]
      widen(plan.responses[layer.surface], layer.patch.mask, counts, edit lows, edit highs)
      next += 1
    }

    for k in 0..lanes { lows[k] = plan.curve.low_celsius(lows[k]) }
    for k in 0..lanes { highs[k] = plan.curve.high_celsius(highs[k]) }
    planes.lows.extend(lows)
    planes.highs.extend(unbounded_if_saturated(highs, raw, plan.saturation_count))
    planes.saturated.push(saturated_lanes(raw, plan.saturation_count))
    proof padding_is_not_counted(raw, frame, block * lanes, plan.saturation_count)
  }

  planes
}

// The last block is padded with zeros, which no camera counts as saturated.
inline fn load_block(frame: [u16], at: Size) -> [u16; lanes] {
  claim every k in 0..lanes { result[k] == (frame.get(at + k) else 0) }

  var counts = [u16(0); lanes]
  if at + lanes <= frame.size {
    for k in 0..lanes { counts[k] = frame[at + k] }
  } else {
    for k in 0..lanes { counts[k] = frame.get(at + k) else 0 }
  }

  counts
}

inline fn saturated_lanes(counts: [u16; lanes], ceiling: u16) -> u16 {
  claim result.count_ones() == counts.count(count => count >= ceiling)

  var mask: u16 = 0
  for k in 0..lanes {
    mask |= if counts[k] >= ceiling { u16(1) << k } else { 0 }
  }

  mask
}

inline fn unbounded_if_saturated(
  highs: [F32; lanes],
  counts: [u16; lanes],
  ceiling: u16,
) -> [F32; lanes] {
  claim every k in 0..lanes {
    if counts[k] >= ceiling { result[k] == F32.infinity() }
  }

  var marked = highs
  for k in 0..lanes {
    marked[k] = if counts[k] >= ceiling { F32.infinity() } else { highs[k] }
  }

  marked
}

// Widens the masked lanes' ranges of radiance, to cover what this surface could be giving off.
inline fn widen(
  response: Response,
  mask: u16,
  counts: [F32; lanes],
  edit lows: [F32; lanes],
  edit highs: [F32; lanes],
) {
  for k in 0..lanes {
    low = lesser(response.low_radiance(counts[k]), lows[k])
    high = greater(response.high_radiance(counts[k]), highs[k])
    lows[k] = if has_lane(mask, k) { low } else { lows[k] }
    highs[k] = if has_lane(mask, k) { high } else { highs[k] }
  }
}

// A block adds just the frame's own saturated pixels to the count, even if it's padded.
proof fn padding_is_not_counted(block: [u16], frame: [u16], at: Int, ceiling: u16) {
  require ceiling > 0, 0 <= at < frame.size, block.size == lanes
  require every k in 0..lanes { block[k] == (frame.get(at + k) else 0) }

  spec end = min(at + lanes, frame.size)
  claim frame[..end].count(count => count >= ceiling)
    == frame[..at].count(count => count >= ceiling) + block.count(count => count >= ceiling)

  prove frame[..end] == frame[..at] + block[..end - at]
}
