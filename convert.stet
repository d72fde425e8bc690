// The vector loops that turn a tile's counts into a low or a high temperature for every pixel.
//
// A block that can't be looked up first holds radiances, which each surface that's there widens,
// and then their temperatures.
import masks { bitmask_x16 }
import ./blocks { all_lanes, block_at, has_lane, lanes }
import ./estimate { Bound }
import ./planck { Curve }
import ./response { Response, greater, lesser }
import ./tables { Tables }
import ./tiles { Piece, Tile, tile_pixels }

// What the loops need to know of a scene, apart from its shapes. `responses` has an item for each
// region.
pub data Plan {
  curve: Curve,
  saturation_count: u16,
  background: Response,
  responses: List<Response>,
  tables: Tables,
} where saturation_count > 0

// A radiance that any surface's would replace.
pub inline fn no_radiance(bound: Bound) -> F32 {
  if bound is :low { F32.infinity() } else { 0.0 }
}

// `values` has to start as `no_radiance`. For the high bound, `unbounded` starts as a zero for each
// block, and gets the pixels that are too low to explain. Saturated ones are left to the caller.
// `pending` is scratch space.
pub inline fn convert(
  bound: Bound,
  plan: Plan,
  tile: Tile,
  counts: [u16],
  edit values: [F32],
  edit unbounded: [u16],
  edit pending: List<u16>,
) {
  require counts.size == values.size

  ceiling = plan.saturation_count
  table = if bound is :low { plan.tables.low } else { plan.tables.high }
  pending.clear()
  for (first, second) in tile.open {
    fetch_next_tile(counts, values, first)
    fetch_next_tile(counts, values, second)
    if table.look_up([block_at(counts, first), block_at(counts, second)]) is some(rows) {
      store(edit values, first, rows[0])
      store(edit values, second, rows[1])
    } else {
      pending.extend([first, second])
    }
  }

  background = copy plan.background
  for block in pending {
    widen(bound, background, Piece { block, mask: all_lanes }, counts, ceiling, edit values)
  }

  for piece in tile.edges {
    widen(bound, background, piece, counts, ceiling, edit values)
  }

  for part in tile.parts {
    response = copy plan.responses[part.region]
    for piece in part.pieces { widen(bound, response, piece, counts, ceiling, edit values) }
  }

  pending.extend(tile.closed)
  curve = copy plan.curve
  for block in pending {
    fetch_next_tile(counts, values, block)
    var row = block_at(values, block)
    if bound is :low {
      for k in 0..lanes { row[k] = curve.low_celsius(row[k]) }
    } else {
      unbounded[block] = ~bitmask_x16(k => row[k] < F32.infinity())
      for k in 0..lanes { row[k] = curve.high_celsius(row[k]) }
    }

    store(edit values, block, row)
  }
}

// Each block fetches its own place in the next tile, so that memory is read while others compute.
inline fn fetch_next_tile(counts: [u16], values: [F32], block: u16) {
  counts.prefetch(Int(block) * lanes + tile_pixels)
  values.prefetch(Int(block) * lanes + tile_pixels)
}

inline fn store(edit values: [F32], block: u16, row: [F32; lanes]) {
  edit place = values.chunk(block, lanes)
  for k in 0..lanes { place[k] = row[k] }
}

// Widens a piece's bound on the radiance, to cover what this surface could be giving off.
inline fn widen(
  bound: Bound,
  response: Response,
  piece: Piece,
  counts: [u16],
  ceiling: u16,
  edit radiances: [F32],
) {
  raw = block_at(counts, piece.block)
  var row = block_at(radiances, piece.block)
  for k in 0..lanes {
    // A saturated count only says that the signal reached the ceiling.
    wider = if bound is :low {
      lesser(response.low_radiance(F32(min(raw[k], ceiling))), row[k])
    } else {
      greater(response.high_radiance(F32(raw[k])), row[k])
    }

    row[k] = if has_lane(piece.mask, k) { wider } else { row[k] }
  }

  store(edit radiances, piece.block, row)
}
