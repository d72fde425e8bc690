// Works out one bound for a whole frame. The two bounds share no work, so each can have a core.
import parallel
import cpu/simd512
import ./blocks { lanes }
import ./convert { Plan, convert, no_radiance }
import ./estimate { Bound }
import ./saturation { count_in_pieces, count_saturated, remove_upper_bounds }
import ./second_core { is_worth_two_cores }
import ./tallies { Tally, Watched, are_parts_below, tally_parts }
import ./tiles { Tile, tile_blocks, tile_pixels }

// One bound's temperatures in °C, padded to a whole number of blocks, and a tally for each region.
pub data Plane {
  celsius: List<F32> = [],
  tallies: List<Tally>,
  saturated_pixels: Int = 0,

  // A mask for each block, of the pixels that aren't below the limit of one of their regions.
  reaching: List<u16> = [],

  // In a high plane, a mask for each block, of the pixels with no upper bound.
  unbounded: List<u16> = [],
}

// Whether every pixel of a region is below the limit, in a plane that has all of these tiles.
pub spec fn are_all_below(tiles: [Tile], region: Int, celsius: [F32], limit: F32) -> Bool {
  every index, tile in tiles {
    are_parts_below(tile.parts, region, tile_of(celsius, index), limit)
  }
}

spec fn tile_of(celsius: [F32], index: Size) -> [F32] {
  celsius[min(index * tile_pixels, celsius.size)..min((index + 1) * tile_pixels, celsius.size)]
}

// Whether a high plane counts each saturated pixel of these, and gives it no upper bound.
pub spec fn Plane.has_saturation_of(self, counts: [u16], ceiling: u16) -> Bool {
  @saturated_pixels == counts.count(count => count >= ceiling)
    and @celsius.size == counts.size.round_up(lanes)
    and every at in 0..counts.size { counts[at] < ceiling or @celsius[at] == F32.infinity() }
}

// Whether each region's tally has found a pixel at its limit exactly if these tiles have one.
pub spec fn Plane.has_tallies_of(self, tiles: [Tile], regions: [Watched]) -> Bool {
  @tallies.size == regions.size and every index, region in regions {
    (tally, limit) = (@tallies[index], region.limit_celsius)
    (tally.reaching == 0) == are_all_below(tiles, index, @celsius, limit)
      and tally.is_consistent(limit)
  }
}

// Returns the high plane and the low one.
pub fn both_planes(plan: Plan, tiles: [Tile], regions: [Watched], frame: [u16]) -> (Plane, Plane) {
  require tiles.size == frame.size.ceil_div(tile_pixels)

  claim result.0.has_saturation_of(frame, plan.saturation_count)
  claim result.0.has_tallies_of(tiles, regions)

  var high = Plane.with_room(:high, frame.size, regions.size)
  var low = Plane.with_room(:low, frame.size, regions.size)
  if is_worth_two_cores(frame.size) {
    // The highs stay with the caller's core, which is likelier to read them again.
    _ = parallel.both_complete(
      () => high.fill_high(plan, tiles, regions, frame),
      () => low.fill_low(plan, tiles, regions, frame),
    )
  } else {
    high.fill_high(plan, tiles, regions, frame)
    low.fill_low(plan, tiles, regions, frame)
  }

  (high, low)
}

// The caller's core allocates all that a plane keeps. If the second core did, its heap would be
// slow to reuse what the caller frees, and would grow by megabytes.
fn Plane.with_room(bound: Bound, pixel_count: Size, region_count: Size) -> Plane {
  block_count = pixel_count.ceil_div(lanes)
  var plane = Plane { tallies: List.filled(region_count, Tally {}) }
  plane.celsius.reserve_exact(block_count * lanes)
  plane.reaching.reserve_exact(block_count)
  if bound is :high { plane.unbounded.reserve_exact(block_count) }
  plane
}

simd fn Plane.fill_low(edit self, plan: Plan, tiles: [Tile], regions: [Watched], frame: [u16]) {
  simd512.enable()
  @reaching.grow_to(frame.size.ceil_div(lanes), 0)
  var pending = List<u16>()
  for index, tile in tiles {
    @add_tile(:low, plan, tile, regions, frame.chunk_up_to(index, tile_pixels), edit pending)
  }
}

simd fn Plane.fill_high(edit self, plan: Plan, tiles: [Tile], regions: [Watched], frame: [u16]) {
  require tiles.size == frame.size.ceil_div(tile_pixels)
  proved require @has_saturation_of([], plan.saturation_count), @has_tallies_of([], regions)

  claim @has_saturation_of(frame, plan.saturation_count) and @has_tallies_of(tiles, regions)

  simd512.enable()
  @reaching.grow_to(frame.size.ceil_div(lanes), 0)
  @unbounded.grow_to(@reaching.size, 0)
  var pending = List<u16>()
  for index, tile in tiles {
    invariant @has_saturation_of(
      frame[..min(index * tile_pixels, frame.size)],
      plan.saturation_count,
    )
    invariant @has_tallies_of(tiles[..index], regions)

    @add_tile(:high, plan, tile, regions, frame.chunk_up_to(index, tile_pixels), edit pending)
  }
}

// `pending` is scratch space.
inline fn Plane.add_tile(
  edit self,
  bound: Bound,
  plan: Plan,
  tile: Tile,
  regions: [Watched],
  given: [u16],
  edit pending: List<u16>,
) {
  spec start = old @celsius.size
  claim @celsius.size == start + given.size.round_up(lanes)
    and identical(@celsius[..start], old @celsius)
  claim @saturated_pixels
    == old @saturated_pixels + given.count(count => count >= plan.saturation_count)
  claim if bound is :high {
    every at in 0..given.size {
      given[at] < plan.saturation_count or @celsius[start + at] == F32.infinity()
    }
  }

  claim if bound is :high {
    @tallies.size == regions.size and every index, region in regions {
      (before, after, limit) = ((old @tallies)[index], @tallies[index], region.limit_celsius)
      (after.reaching == 0)
          == (before.reaching == 0 and are_parts_below(tile.parts, index, @celsius[start..], limit))
        and (after.is_consistent(limit) or not before.is_consistent(limit))
    }
  }

  ceiling = plan.saturation_count
  saturated = count_saturated(given, ceiling)
  @saturated_pixels += saturated

  // The last block is padded with zeros, which no camera counts as saturated.
  var padded = List<u16>()
  if given.size % lanes != 0 {
    padded.extend(given)
    padded.grow_to(given.size.round_up(lanes), 0)
  }

  counts = if given.size % lanes != 0 { padded[..] } else { given }
  first_block = @celsius.size / lanes
  @celsius.grow_by(counts.size, no_radiance(bound))
  edit values = @celsius[@celsius.size - counts.size..]
  edit unbounded = @unbounded[if bound is :high { first_block } else { 0 }..]
  convert(bound, plan, tile, counts, edit values, edit unbounded, edit pending)
  if bound is :high and saturated > 0 {
    remove_upper_bounds(counts, ceiling, edit values, edit unbounded)
  }

  edit reaching = @reaching[first_block..]
  tally_parts(edit @tallies, tile.parts, regions, values, edit reaching)
  if bound is :low and saturated > 0 {
    for part in tile.parts {
      @tallies[part.region].saturated += count_in_pieces(part.pieces, counts, ceiling)
    }
  }
}
