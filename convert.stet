// The vector loops that turn a tile's counts into a low or a high temperature for every pixel.
//
// A block that can't be looked up first holds radiances, which each surface that's there widens,
// and then their temperatures.
import masks { bitmask_x16 }
import ./blocks { Patch, block_at, has_lane, lanes }
import ./estimate { Bound }
import ./planck { Curve }
import ./response { Response, greater, lesser }
import ./tables { Table }
import ./tiles { Tile, tile_pixels }

// What the loops need to know of a scene, apart from its shapes. `responses` has an item for each
// region.
pub data Plan {
  curve: Curve,
  saturation_count: u16,
  background: Response,
  responses: List<Response>,
  low_table: Table,
  high_table: Table,
} where saturation_count > 0

// A radiance that any surface's would replace.
pub inline fn no_radiance(bound: Bound) -> F32 {
  if bound is :low { F32.infinity() } else { 0.0 }
}

// `values` has to start as `no_radiance`, and `flagged` as zeros. `missed` is scratch space.
pub inline fn convert(
  bound: Bound,
  plan: Plan,
  tile: Tile,
  counts: [u16],
  edit values: [F32],
  edit flagged: [u16],
  edit missed: List<u16>,
) {
  require counts.size == values.size

  ceiling = plan.saturation_count
  table = if bound is :low { plan.low_table } else { plan.high_table }
  missed.clear()
  for (first, second) in tile.open {
    fetch_next_tile(counts, values, first)
    fetch_next_tile(counts, values, second)
    if table.look_up([block_at(counts, first), block_at(counts, second)]) is some(rows) {
      store(edit values, first, rows[0])
      store(edit values, second, rows[1])
    } else {
      missed.extend([first, second])
    }
  }

  background = copy plan.background
  for block in missed {
    widen(bound, background, Patch { block, mask: 0xffff }, counts, ceiling, edit values)
  }

  for patch in tile.edges {
    widen(bound, background, patch, counts, ceiling, edit values)
  }

  for part in tile.parts {
    response = copy plan.responses[part.region]
    for patch in part.patches { widen(bound, response, patch, counts, ceiling, edit values) }
  }

  missed.extend(tile.closed)
  curve = copy plan.curve
  for block in missed {
    fetch_next_tile(counts, values, block)
    flagged[block] = finish(bound, curve, block, counts, ceiling, edit values)
  }
}

// Each block fetches its own place in the next tile, so that memory is read while others compute.
inline fn fetch_next_tile(counts: [u16], values: [F32], block: u16) {
  counts.prefetch(Int(block) * lanes + tile_pixels)
  values.prefetch(Int(block) * lanes + tile_pixels)
}

inline fn store(edit values: [F32], block: u32, row: [F32; lanes]) {
  edit place = values.chunk(block, lanes)
  for k in 0..lanes { place[k] = row[k] }
}

// Widens a patch's bound on the radiance, to cover what this surface could be giving off.
inline fn widen(
  bound: Bound,
  response: Response,
  patch: Patch,
  counts: [u16],
  ceiling: u16,
  edit radiances: [F32],
) {
  raw = block_at(counts, patch.block)
  var row = block_at(radiances, patch.block)
  for k in 0..lanes {
    // A saturated count only says that the signal reached the ceiling.
    wider = if bound is :low {
      lesser(response.low_radiance(F32(min(raw[k], ceiling))), row[k])
    } else {
      greater(response.high_radiance(F32(raw[k])), row[k])
    }

    row[k] = if has_lane(patch.mask, k) { wider } else { row[k] }
  }

  store(edit radiances, patch.block, row)
}

// Turns a block's radiances into temperatures, and returns the mask of the pixels to flag.
inline fn finish(
  bound: Bound,
  curve: Curve,
  block: u16,
  counts: [u16],
  ceiling: u16,
  edit values: [F32],
) -> u16 {
  raw = block_at(counts, block)
  var row = block_at(values, block)
  if bound is :low {
    for k in 0..lanes { row[k] = curve.low_celsius(row[k]) }
    store(edit values, block, row)
    return bitmask_x16(k => raw[k] >= ceiling)
  }

  for k in 0..lanes {
    row[k] = if raw[k] >= ceiling { F32.infinity() } else { row[k] }
  }

  bounded = bitmask_x16(k => row[k] < F32.infinity())
  for k in 0..lanes { row[k] = curve.high_celsius(row[k]) }
  store(edit values, block, row)
  ~bounded
}
