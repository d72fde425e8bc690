// The vector loops that turn a frame's counts into a low or a high temperature for every pixel.
//
// The two bounds share no work, so each has its own plane, which one core fills. A block of the
// plane first holds radiances, which each region that's there widens, and then their temperatures.
import masks { bitmask_x16 }
import cpu/simd512
import ./blocks { Patch, has_lane, lanes }
import ./estimate { Bound }
import ./planck { Curve }
import ./response { Response, greater, lesser }
import ./tables { Table }

// A region as a scene keeps it, with its shape turned into patches.
pub data Watched {
  name: Text,
  limit_celsius: F32,
  response: Response,
  patches: List<Patch>,
  pixels: Int,
} where limit_celsius.is_finite()

// All that the loops need besides the regions, worked out once for a scene. `marked` has a mask
// for each block, of the pixels that are in some region.
pub data Plan {
  curve: Curve,
  saturation_count: u16,
  background: Response,
  marked: Frozen<List<u16>>,
  low_table: Table,
  high_table: Table,
} where saturation_count > 0

// One bound's temperatures in °C, padded to a whole number of blocks. `flagged` has a mask for each
// block. A low plane flags the saturated pixels, and a high one all that have no upper bound.
pub data Plane { celsius: List<F32>, flagged: List<u16> }

pub simd fn convert_lows(plan: Plan, regions: [Watched], frame: [u16]) -> Plane {
  simd512.enable()
  convert(:low, plan, regions, frame)
}

pub simd fn convert_highs(plan: Plan, regions: [Watched], frame: [u16]) -> Plane {
  simd512.enable()
  convert(:high, plan, regions, frame)
}

// How far ahead of the block that's being converted the frame is fetched, in pixels.
const lookahead = 2048

// A logarithm is a long chain of steps, so this many blocks take theirs side by side.
const batch = 4

inline fn convert(bound: Bound, plan: Plan, regions: [Watched], frame: [u16]) -> Plane {
  marked = plan.marked.value[..frame.size.ceil_div(lanes)]
  var values = List<F32>(), flagged = List.filled(marked.size, u16(0))
  values.reserve_exact(marked.size * lanes)

  (background, ceiling, curve) = (copy plan.background, plan.saturation_count, copy plan.curve)
  table = if bound is :low { plan.low_table } else { plan.high_table }
  var pending = List<u32>()
  pending.reserve_exact(marked.size)
  for block, mask in marked {
    frame.prefetch(block * lanes + lookahead)
    if mask == 0 and block * lanes + lanes <= frame.size {
      counts = frame[block * lanes..block * lanes + lanes]
      if table.window_for(counts, Int(counts[3]) + counts[12]) is some(start) {
        values.extend(table.look_up(start, counts))
        continue
      }
    }

    var row = [if bound is :low { F32.infinity() } else { 0.0 }; lanes]
    widen(bound, background, ~mask, load_block(frame, block * lanes), ceiling, edit row)
    values.extend(row)
    pending.push(u32(block))
  }

  for region in regions {
    response = copy region.response
    for patch in region.patches {
      start = Int(patch.block) * lanes
      widen(
        bound,
        response,
        patch.mask,
        load_block(frame, start),
        ceiling,
        edit values[start..start + lanes],
      )
    }
  }

  for first in 0..pending.size by batch {
    var rows = [[F32(0); lanes]; batch]
    for j in 0..batch {
      start = Int(pending[min(first + j, pending.size - 1)]) * lanes
      row = values[start..start + lanes]
      for k in 0..lanes { rows[j][k] = row[k] }
    }

    for j in 0..batch {
      for k in 0..lanes {
        rows[j][k] = if bound is :low {
          curve.low_celsius(rows[j][k])
        } else {
          curve.high_celsius(rows[j][k])
        }
      }
    }

    for j in 0..batch {
      block = Int(pending[min(first + j, pending.size - 1)])
      counts = load_block(frame, block * lanes)
      edit row = values[block * lanes..block * lanes + lanes]
      if bound is :low {
        flagged[block] = bitmask_x16(k => counts[k] >= ceiling)
      } else {
        for k in 0..lanes {
          rows[j][k] = if counts[k] >= ceiling { F32.infinity() } else { rows[j][k] }
        }

        flagged[block] = bitmask_x16(k => rows[j][k] == F32.infinity())
      }

      for k in 0..lanes { row[k] = rows[j][k] }
    }
  }

  Plane { celsius: values, flagged }
}

// The last block is padded with zeros, which no camera counts as saturated.
inline fn load_block(frame: [u16], at: Size) -> [u16; lanes] {
  claim every k in 0..lanes { result[k] == (frame.get(at + k) else 0) }

  var counts = [u16(0); lanes]
  if at + lanes <= frame.size {
    for k in 0..lanes { counts[k] = frame[at + k] }
  } else {
    for k in 0..lanes { counts[k] = frame.get(at + k) else 0 }
  }

  counts
}

// Widens the masked lanes' bound on the radiance, to cover what this surface could be giving off.
inline fn widen(
  bound: Bound,
  response: Response,
  mask: u16,
  counts: [u16; lanes],
  ceiling: u16,
  edit radiances: [F32],
) {
  require radiances.size == lanes

  for k in 0..lanes {
    // A saturated count only says that the signal reached the ceiling.
    wider = if bound is :low {
      lesser(response.low_radiance(F32(min(counts[k], ceiling))), radiances[k])
    } else {
      greater(response.high_radiance(F32(counts[k])), radiances[k])
    }

    radiances[k] = if has_lane(mask, k) { wider } else { radiances[k] }
  }
}
