// Works out one bound for a whole frame. The two bounds share no work, so each can have a core.
import cpu/simd512
import ./blocks { lanes }
import ./convert { Plan, convert, no_radiance }
import ./estimate { Bound }
import ./findings { Watched }
import ./saturation { count_in_pieces, count_saturated, remove_upper_bounds }
import ./tallies { Tally }
import ./tiles { Tile, tile_blocks, tile_pixels }

// One bound's temperatures in °C, padded to a whole number of blocks, and a tally for each region.
pub data Plane {
  celsius: List<F32>,
  tallies: List<Tally>,
  saturated_pixels: Int,

  // A mask for each block, of the pixels that aren't below the limit of one of their regions.
  reaching: List<u16>,

  // In a high plane, a mask for each block, of the pixels with no upper bound.
  unbounded: List<u16>,
}

pub simd fn low_plane(plan: Plan, tiles: [Tile], regions: [Watched], frame: [u16]) -> Plane {
  simd512.enable()
  plane_of(:low, plan, tiles, regions, frame)
}

pub simd fn high_plane(plan: Plan, tiles: [Tile], regions: [Watched], frame: [u16]) -> Plane {
  simd512.enable()
  plane_of(:high, plan, tiles, regions, frame)
}

inline fn plane_of(
  bound: Bound,
  plan: Plan,
  tiles: [Tile],
  regions: [Watched],
  frame: [u16],
) -> Plane {
  (block_count, ceiling) = (frame.size.ceil_div(lanes), plan.saturation_count)
  var celsius = List<F32>(), pending = List<u16>(), padded = List<u16>()
  var unbounded = List.filled(if bound is :high { block_count } else { 0 }, u16(0))
  var reaching = List.filled(block_count, u16(0))
  var tallies = List.filled(regions.size, Tally {}), saturated_pixels = 0
  celsius.reserve_exact(block_count * lanes)
  for index in 0..frame.size.ceil_div(tile_pixels) {
    (tile, given) = (tiles[index], frame.chunk_up_to(index, tile_pixels))
    saturated = count_saturated(given, ceiling)
    saturated_pixels += saturated

    // The last block is padded with zeros, which no camera counts as saturated.
    if given.size % lanes != 0 {
      padded = copy given
      padded.grow_to(given.size.round_up(lanes), 0)
    }

    counts = if given.size % lanes != 0 { padded[..] } else { given }
    celsius.grow_by(counts.size, no_radiance(bound))
    edit values = celsius[celsius.size - counts.size..]
    edit flags = unbounded[min(index * tile_blocks, unbounded.size)..]
    convert(bound, plan, tile, counts, edit values, edit flags, edit pending)
    if bound is :high and saturated > 0 {
      remove_upper_bounds(counts, ceiling, edit values, edit flags)
    }

    edit reached = reaching[index * tile_blocks..]
    for part in tile.parts {
      edit tally = tallies[part.region]
      tally.add(part.pieces, regions[part.region].limit_celsius, values, edit reached)
      if bound is :low and saturated > 0 {
        tally.saturated += count_in_pieces(part.pieces, counts, ceiling)
      }
    }
  }

  Plane { celsius, tallies, saturated_pixels, reaching, unbounded }
}
