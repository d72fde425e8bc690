// Works out one bound for a whole frame. The two bounds share no work, so each can have a core.
import masks { bitmask_x16 }
import cpu/simd512
import ./blocks { Patch, block_at, has_lane, lanes }
import ./convert { Plan, convert, no_radiance }
import ./estimate { Bound }
import ./findings { Tally, Watched }
import ./response { greater }
import ./tiles { Tile, tile_blocks, tile_pixels }

// One bound's temperatures in °C, padded to a whole number of blocks, and a tally for each region.
pub data Plane {
  celsius: List<F32>,
  tallies: List<Tally>,

  // These have a mask for each block. A low plane flags the saturated pixels, and a high one all
  // that have no upper bound. A pixel is reaching if it isn't below the limit of one of its
  // regions.
  flagged: List<u16>,
  reaching: List<u16>,
  flagged_pixels: Int,
}

pub simd fn low_plane(plan: Plan, tiles: [Tile], regions: [Watched], frame: [u16]) -> Plane {
  simd512.enable()
  plane_of(:low, plan, tiles, regions, frame)
}

pub simd fn high_plane(plan: Plan, tiles: [Tile], regions: [Watched], frame: [u16]) -> Plane {
  simd512.enable()
  plane_of(:high, plan, tiles, regions, frame)
}

inline fn plane_of(
  bound: Bound,
  plan: Plan,
  tiles: [Tile],
  regions: [Watched],
  frame: [u16],
) -> Plane {
  block_count = frame.size.ceil_div(lanes)
  var celsius = List<F32>(), missed = List<u16>(), padded = List<u16>()
  var flagged = List.filled(block_count, u16(0)), reaching = List.filled(block_count, u16(0))
  var running = List.filled(regions.size, Running {})
  celsius.reserve_exact(block_count * lanes)
  for index, tile in tiles {
    given = frame.chunk_up_to(index, tile_pixels)

    // The last block is padded with zeros, which no camera counts as saturated.
    if given.size % lanes != 0 {
      padded = copy given
      padded.grow_to(given.size.round_up(lanes), 0)
    }

    counts = if given.size % lanes != 0 { padded[..] } else { given }
    celsius.grow_by(counts.size, no_radiance(bound))
    edit values = celsius[celsius.size - counts.size..]
    edit flags = flagged.chunk_up_to(index, tile_blocks)
    convert(bound, plan, tile, counts, edit values, edit flags, edit missed)
    edit reached = reaching.chunk_up_to(index, tile_blocks)
    for part in tile.parts {
      limit = regions[part.region].limit_celsius
      running[part.region].add(bound, part.patches, limit, values, flags, edit reached)
    }
  }

  flagged_pixels = if bound is :low { flagged.sum(mask => mask.count_ones()) } else { 0 }
  Plane { celsius, tallies: running.map(one => one.total()), flagged, reaching, flagged_pixels }
}

// A tally that's still being taken, with a peak for each lane.
type Running { peaks: [F32; lanes] = [-F32.infinity(); lanes], count: Int = 0 }

inline fn Running.add(
  edit self,
  bound: Bound,
  patches: [Patch],
  limit: F32,
  values: [F32],
  flagged: [u16],
  edit reaching: [u16],
) {
  var peaks = @peaks, count = 0
  for patch in patches {
    row = block_at(values, patch.block)
    for k in 0..lanes {
      peaks[k] = greater(if has_lane(patch.mask, k) { row[k] } else { -F32.infinity() }, peaks[k])
    }

    mask = patch.mask & ~bitmask_x16(k => row[k] < limit)
    reaching[patch.block] |= mask
    count += (if bound is :low { patch.mask & flagged[patch.block] } else { mask }).count_ones()
  }

  @peaks = peaks
  @count += count
}

inline fn Running.total(self) -> Tally {
  var peak = -F32.infinity()
  for k in 0..lanes { peak = greater(@peaks[k], peak) }
  Tally { peak, count: @count }
}
