// The vector loops that turn a tile's counts into a low or a high temperature for every pixel.
//
// A block that can't be looked up first holds radiances, which each surface that's there widens,
// and then their temperatures.
import masks { bitmask_x16 }
import ./blocks { all_lanes, block_at, has_lane, is_set, lanes }
import ./estimate { Bound }
import ./floats { greater, lesser }
import ./model { celsius_of, narrowest, pixel_radiance, radiance_of, widened, widest }
import ./planck { Curve }
import ./response { Response }
import ./setup { Camera }
import ./tables { Tables }
import ./tiles {
  Piece, Share, Tile, is_in, regions_in, shares_fit, tile_blocks, tile_pixels, times_in,
  times_listed,
}

// What the loops need to know of a scene, apart from its shapes. `responses` has an item for each
// region.
pub type Plan {
  pub readonly curve: Curve,
  pub readonly saturation_count: u16,
  pub readonly background: Response,
  pub readonly responses: List<Response>,
  tables: Tables,
} where saturation_count > 0
  claim @tables.are_right(@curve, @background, @saturation_count)

pub fn Plan.new(camera: Camera, background: Response, take responses: List<Response>) -> Plan {
  require camera.saturation_count > 0

  claim identical(result.curve, Curve(camera.wavelength_microns))
  claim result.saturation_count == camera.saturation_count
  claim identical(result.background, background) and identical(result.responses, responses)

  Plan {
    curve: Curve(camera.wavelength_microns),
    saturation_count: camera.saturation_count,
    background,
    responses,
    tables: Tables(camera, background),
  }
}

// A radiance that any surface's would replace.
pub inline fn no_radiance(bound: Bound) -> F32 {
  if bound is :low { F32.infinity() } else { 0.0 }
}

// For the high bound, `unbounded` gets the pixels that are too low to explain. Saturated ones are
// left to the caller. `pending` is scratch space.
pub inline fn convert(
  bound: Bound,
  plan: Plan,
  tile: Tile,
  counts: [u16],
  edit values: [F32],
  edit unbounded: [u16],
  edit pending: List<u16>,
) {
  spec blocks = counts.size / lanes
  require counts.size == values.size
  proved require counts.size == blocks * lanes, blocks <= tile_blocks
  proved require tile.has_background(blocks), shares_fit(tile.shares, blocks, plan.responses.size)
  proved require every value in values { identical(value, narrowest(bound)) }
  proved require if bound is :high {
    unbounded.size == blocks and every mask in unbounded { mask == 0 }
  }

  claim never panics
  claim every at, count in counts {
    identical(
      values[at],
      celsius_of(
        bound,
        plan.curve,
        pixel_radiance(bound, plan, regions_in(tile.shares, at), count),
      ),
    )
  }

  claim if bound is :high {
    every at, value in values { is_set(unbounded, at) == not (value < F32.infinity()) }
  }

  look_up_pairs(bound, plan, tile.open, counts, edit values, edit pending)
  spec looked_up = values
  widen_blocks(bound, plan.background, pending, counts, plan.saturation_count, edit values)
  widen_pieces(bound, plan.background, tile.edges, counts, plan.saturation_count, edit values)
  widen_shares(bound, plan, tile.shares, counts, edit values)
  pending.extend(tile.closed)

  // Each pending block now holds radiances, and the rest still hold what was looked up.
  prove every at, count in counts {
    if times_listed(pending, at / lanes) > 0 {
      identical(values[at], pixel_radiance(bound, plan, regions_in(tile.shares, at), count))
    } else {
      regions_in(tile.shares, at).is_empty() and identical(values[at], looked_up[at])
    }
  }

  to_celsius(bound, plan.curve, pending, counts, edit values, edit unbounded)
}

// Whether this is the right temperature for an unmarked pixel, and a high one is an upper bound.
spec fn is_background(bound: Bound, plan: Plan, count: u16, celsius: F32) -> Bool {
  identical(celsius, celsius_of(bound, plan.curve, pixel_radiance(bound, plan, [], count)))
    and (bound is :low or celsius < F32.infinity())
}

// Gives each pair of background blocks its temperatures, or else lists it in `missed`.
inline fn look_up_pairs(
  bound: Bound,
  plan: Plan,
  pairs: [(u16, u16)],
  counts: [u16],
  edit values: [F32],
  edit missed: List<u16>,
) {
  require counts.size == values.size
  proved require every block: Int {
    times_in(pairs, block) <= Int(0 <= block < counts.size / lanes)
  }

  proved require pairs.size <= tile_blocks

  claim never panics
  claim missed.size <= 2 * pairs.size
  claim every block: Int { times_listed(missed, block) <= times_in(pairs, block) }
  claim every at, count in counts {
    if times_listed(missed, at / lanes) < times_in(pairs, at / lanes) {
      is_background(bound, plan, count, values[at])
    } else {
      identical(values[at], (old values)[at])
    }
  }

  table = if bound is :low { plan.tables.low } else { plan.tables.high }
  missed.clear()
  for done, (first, second) in pairs {
    invariant every block: Int {
      times_listed(missed, block) <= times_in(pairs[..done], block)
    }

    invariant every at, count in counts {
      if times_listed(missed, at / lanes) < times_in(pairs[..done], at / lanes) {
        is_background(bound, plan, count, values[at])
      } else {
        identical(values[at], (old values)[at])
      }
    }

    prove times_in(pairs, first) > 0 and times_in(pairs, second) > 0
    fetch_next_tile(counts, values, first)
    fetch_next_tile(counts, values, second)
    if table.look_up([block_at(counts, first), block_at(counts, second)]) is some(rows) {
      store(edit values, first, rows[0])
      store(edit values, second, rows[1])
    } else {
      missed.extend([first, second])
    }
  }
}

inline fn widen_blocks(
  bound: Bound,
  surface: Response,
  blocks: [u16],
  counts: [u16],
  ceiling: u16,
  edit radiances: [F32],
) {
  require counts.size == radiances.size
  proved require every block: Int {
    if times_listed(blocks, block) > 0 { block < counts.size / lanes }
  }

  claim never panics
  claim every at, count in counts {
    before = (old radiances)[at]
    identical(
      radiances[at],
      if times_listed(blocks, at / lanes) > 0 {
        widened(bound, before, radiance_of(bound, surface, count, ceiling))
      } else {
        before
      },
    )
  }

  response = copy surface
  for block in blocks {
    prove times_listed(blocks, block) > 0
    widen(bound, response, Piece { block, mask: all_lanes }, counts, ceiling, edit radiances)
  }
}

inline fn widen_pieces(
  bound: Bound,
  surface: Response,
  pieces: [Piece],
  counts: [u16],
  ceiling: u16,
  edit radiances: [F32],
) {
  require counts.size == radiances.size
  proved require every piece in pieces { piece.block < counts.size / lanes }

  claim never panics
  claim every at, count in counts {
    before = (old radiances)[at]
    identical(
      radiances[at],
      if is_in(pieces, at) {
        widened(bound, before, radiance_of(bound, surface, count, ceiling))
      } else {
        before
      },
    )
  }

  response = copy surface
  for done, piece in pieces {
    invariant every at, count in counts {
      before = (old radiances)[at]
      identical(
        radiances[at],
        if is_in(pieces[..done], at) {
          widened(bound, before, radiance_of(bound, surface, count, ceiling))
        } else {
          before
        },
      )
    }

    widen(bound, response, piece, counts, ceiling, edit radiances)
  }
}

inline fn widen_shares(
  bound: Bound,
  plan: Plan,
  shares: [Share],
  counts: [u16],
  edit radiances: [F32],
) {
  require counts.size == radiances.size
  proved require shares_fit(shares, counts.size / lanes, plan.responses.size)
  proved require every at, radiance in radiances {
    regions_in(shares, at).is_empty() or identical(radiance, narrowest(bound))
  }

  claim never panics
  claim every at, count in counts {
    regions = regions_in(shares, at)
    identical(
      radiances[at],
      if regions.is_empty() { (old radiances)[at] } else { widest(bound, plan, regions, count) },
    )
  }

  for done, share in shares {
    invariant every at, count in counts {
      regions = regions_in(shares[..done], at)
      identical(
        radiances[at],
        if regions.is_empty() { (old radiances)[at] } else { widest(bound, plan, regions, count) },
      )
    }

    prove every at in 0..counts.size {
      if is_in(share.pieces, at) { regions_in(shares, at).has(share.region) }
    }

    widen_pieces(
      bound,
      plan.responses[share.region],
      share.pieces,
      counts,
      plan.saturation_count,
      edit radiances,
    )
  }
}

// Replaces these blocks' radiances with their temperatures.
inline fn to_celsius(
  bound: Bound,
  given_curve: Curve,
  blocks: [u16],
  counts: [u16],
  edit values: [F32],
  edit unbounded: [u16],
) {
  proved require every block: Int {
    times_listed(blocks, block) <= Int(0 <= block < values.size / lanes)
  }

  proved require bound is :low or unbounded.size * lanes == values.size

  claim never panics
  claim every at, before in old values {
    identical(
      values[at],
      if times_listed(blocks, at / lanes) > 0 {
        celsius_of(bound, given_curve, before)
      } else {
        before
      },
    )
  }

  claim if bound is :high {
    every at, value in values {
      is_set(unbounded, at)
        == if times_listed(blocks, at / lanes) > 0 {
          not (value < F32.infinity())
        } else {
          is_set(old unbounded, at)
        }
    }
  }

  curve = copy given_curve
  for done, block in blocks {
    invariant if bound is :high {
      every at, value in values {
        is_set(unbounded, at)
          == if times_listed(blocks[..done], at / lanes) > 0 {
            not (value < F32.infinity())
          } else {
            is_set(old unbounded, at)
          }
      }
    }

    prove times_listed(blocks, block) > times_listed(blocks[..done], block)
    fetch_next_tile(counts, values, block)
    row = celsius_row(bound, curve, block_at(values, block))
    if bound is :high { unbounded[block] = unbounded_lanes(row) }
    store(edit values, block, row)
  }
}

inline fn celsius_row(bound: Bound, curve: Curve, radiances: [F32; lanes]) -> [F32; lanes] {
  claim every k in 0..lanes { identical(result[k], celsius_of(bound, curve, radiances[k])) }

  var row = radiances
  if bound is :low {
    for k in 0..lanes { row[k] = curve.low_celsius(row[k]) }
  } else {
    for k in 0..lanes { row[k] = curve.high_celsius(row[k]) }
  }

  row
}

inline fn unbounded_lanes(highs: [F32; lanes]) -> u16 {
  claim every k in 0..lanes { has_lane(result, k) == not (highs[k] < F32.infinity()) }

  ~bitmask_x16(k => highs[k] < F32.infinity())
}

// Each block fetches its own place in the next tile, so that memory is read while others compute.
inline fn fetch_next_tile(counts: [u16], values: [F32], block: u16) {
  counts.prefetch(Int(block) * lanes + tile_pixels)
  values.prefetch(Int(block) * lanes + tile_pixels)
}

inline fn store(edit values: [F32], block: u16, row: [F32; lanes]) {
  require (block + 1) * lanes <= values.size

  claim every at, before in old values {
    identical(values[at], if at / lanes == block { row[at % lanes] } else { before })
  }

  edit place = values.chunk(block, lanes)
  for k in 0..lanes { place[k] = row[k] }
}

// Widens a piece's bound on the radiance, to cover what this surface could be giving off.
inline fn widen(
  bound: Bound,
  response: Response,
  piece: Piece,
  counts: [u16],
  ceiling: u16,
  edit radiances: [F32],
) {
  require (piece.block + 1) * lanes <= counts.size, radiances.size == counts.size

  claim every at, count in counts {
    before = (old radiances)[at]
    identical(
      radiances[at],
      if piece.has(at) {
        widened(bound, before, radiance_of(bound, response, count, ceiling))
      } else {
        before
      },
    )
  }

  raw = block_at(counts, piece.block)
  var row = block_at(radiances, piece.block)
  for k in 0..lanes {
    // A saturated count only says that the signal reached the ceiling.
    wider = if bound is :low {
      lesser(response.low_radiance(F32(min(raw[k], ceiling))), row[k])
    } else {
      greater(response.high_radiance(F32(raw[k])), row[k])
    }

    row[k] = if has_lane(piece.mask, k) { wider } else { row[k] }
  }

  store(edit radiances, piece.block, row)
}
