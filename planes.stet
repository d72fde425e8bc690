// Works out one bound for a whole frame. The two bounds share no work, so each can have a core.
import parallel
import cpu/simd512
import ./blocks { is_set, lanes }
import ./convert { Plan, convert, no_radiance }
import ./estimate { Bound }
import ./model { pixel_celsius }
import ./saturation { count_in_pieces, count_saturated, remove_upper_bounds }
import ./second_core { is_worth_two_cores }
import ./tallies { Tally, Watched, are_parts_below, tally_parts }
import ./tiles {
  Tile, are_ready, blocks_in, parts_fit, regions_at, regions_in, tile_blocks, tile_pixels,
}

// One bound's temperatures in °C, padded to a whole number of blocks, and a tally for each region.
pub data Plane {
  celsius: List<F32> = [],
  tallies: List<Tally>,
  saturated_pixels: Int = 0,

  // A mask for each block, of the pixels that aren't below the limit of one of their regions.
  reaching: List<u16> = [],

  // In a high plane, a mask for each block, of the pixels with no upper bound.
  unbounded: List<u16> = [],
}

// Whether every pixel of a region is below the limit, in a plane that has all of these tiles.
pub spec fn are_all_below(tiles: [Tile], region: Int, celsius: [F32], limit: F32) -> Bool {
  every index, tile in tiles {
    are_parts_below(tile.parts, region, tile_of(celsius, index), limit)
  }
}

spec fn tile_of(celsius: [F32], index: Size) -> [F32] {
  celsius[min(index * tile_pixels, celsius.size)..min((index + 1) * tile_pixels, celsius.size)]
}

// Whether a plane has the model's estimate for each pixel before `end`, and counts the saturated
// ones.
pub spec fn Plane.has_estimates(
  self,
  bound: Bound,
  plan: Plan,
  tiles: [Tile],
  frame: [u16],
  end: Int,
) -> Bool {
  0 <= end <= frame.size
    and @celsius.size == end.round_up(lanes)
    and @saturated_pixels == frame[..end].count(count => count >= plan.saturation_count)
    and every at in 0..end {
      identical(@celsius[at], pixel_celsius(bound, plan, regions_at(tiles, at), frame[at]))
    }
}

// Whether the masks have just the pixels with no upper bound.
pub spec fn has_unbounded(masks: [u16], highs: [F32]) -> Bool {
  (every at, high in highs { is_set(masks, at) == not (high < F32.infinity()) })
    and every block, mask in masks { block * lanes < highs.size or mask == 0 }
}

// Whether each region's tally has found a pixel at its limit exactly if these tiles have one.
pub spec fn Plane.has_tallies_of(self, tiles: [Tile], regions: [Watched]) -> Bool {
  @tallies.size == regions.size and every index, region in regions {
    (tally, limit) = (@tallies[index], region.limit_celsius)
    (tally.reaching == 0) == are_all_below(tiles, index, @celsius, limit)
      and tally.is_consistent(limit)
  }
}

// Whether a scene's parts agree with each other, and with the size of a frame.
pub spec fn all_fit(plan: Plan, tiles: [Tile], regions: [Watched], pixels: Int) -> Bool {
  are_ready(tiles, pixels.ceil_div(lanes), regions.size) and plan.responses.size == regions.size
}

spec fn Plane.is_blank(self, regions: Int) -> Bool {
  @celsius.is_empty()
    and @reaching.is_empty()
    and @unbounded.is_empty()
    and @saturated_pixels == 0
    and @tallies.size == regions
    and every tally in @tallies { identical(tally, Tally {}) }
}

pub spec fn Plane.is_filled(
  self,
  bound: Bound,
  plan: Plan,
  tiles: [Tile],
  regions: [Watched],
  frame: [u16],
) -> Bool {
  @has_estimates(bound, plan, tiles, frame, frame.size)
    and @has_tallies_of(tiles, regions)
    and (bound is :low
      or (@unbounded.size * lanes == @celsius.size and has_unbounded(@unbounded, @celsius)))
}

// Returns the high plane and the low one.
pub fn both_planes(plan: Plan, tiles: [Tile], regions: [Watched], frame: [u16]) -> (Plane, Plane) {
  proved require all_fit(plan, tiles, regions, frame.size)

  claim result.0.is_filled(:high, plan, tiles, regions, frame)
  claim result.1.is_filled(:low, plan, tiles, regions, frame)

  var high = Plane.with_room(:high, frame.size, regions.size)
  var low = Plane.with_room(:low, frame.size, regions.size)
  if is_worth_two_cores(frame.size) {
    // The highs stay with the caller's core, which is likelier to read them again.
    _ = parallel.both_complete(
      () => high.fill_high(plan, tiles, regions, frame),
      () => low.fill_low(plan, tiles, regions, frame),
    )
  } else {
    high.fill_high(plan, tiles, regions, frame)
    low.fill_low(plan, tiles, regions, frame)
  }

  (high, low)
}

// The caller's core allocates all that a plane keeps. If the second core did, its heap would be
// slow to reuse what the caller frees, and would grow by megabytes.
fn Plane.with_room(bound: Bound, pixel_count: Size, region_count: Size) -> Plane {
  block_count = pixel_count.ceil_div(lanes)
  var plane = Plane { tallies: List.filled(region_count, Tally {}) }
  plane.celsius.reserve_exact(block_count * lanes)
  plane.reaching.reserve_exact(block_count)
  if bound is :high { plane.unbounded.reserve_exact(block_count) }
  plane
}

simd fn Plane.fill_low(edit self, plan: Plan, tiles: [Tile], regions: [Watched], frame: [u16]) {
  proved require all_fit(plan, tiles, regions, frame.size), @is_blank(regions.size)

  claim @is_filled(:low, plan, tiles, regions, frame)

  simd512.enable()
  @fill(:low, plan, tiles, regions, frame)
}

simd fn Plane.fill_high(edit self, plan: Plan, tiles: [Tile], regions: [Watched], frame: [u16]) {
  proved require all_fit(plan, tiles, regions, frame.size), @is_blank(regions.size)

  claim @is_filled(:high, plan, tiles, regions, frame)

  simd512.enable()
  @fill(:high, plan, tiles, regions, frame)
}

inline fn Plane.fill(
  edit self,
  bound: Bound,
  plan: Plan,
  tiles: [Tile],
  regions: [Watched],
  frame: [u16],
) {
  proved require all_fit(plan, tiles, regions, frame.size), @is_blank(regions.size)

  claim @is_filled(bound, plan, tiles, regions, frame)

  @reaching.grow_to(frame.size.ceil_div(lanes), 0)
  if bound is :high { @unbounded.grow_to(@reaching.size, 0) }
  var pending = List<u16>()
  for index, tile in tiles {
    spec start = min(index * tile_pixels, frame.size)

    invariant @has_estimates(bound, plan, tiles, frame, start)
    invariant @has_tallies_of(tiles[..index], regions)
    invariant if bound is :high {
      @unbounded.size == frame.size.ceil_div(lanes) and has_unbounded(@unbounded, @celsius)
    }

    given = frame.chunk_up_to(index, tile_pixels)
    prove every at in start..start + given.size {
      regions_at(tiles, at) == regions_in(tile.parts, at - start)
    }

    @add_tile(bound, plan, tile, regions, given, edit pending)
  }
}

// `pending` is scratch space.
inline fn Plane.add_tile(
  edit self,
  bound: Bound,
  plan: Plan,
  tile: Tile,
  regions: [Watched],
  given: [u16],
  edit pending: List<u16>,
) {
  spec start = old @celsius.size
  spec blocks = given.size.ceil_div(lanes)
  proved require start % lanes == 0, blocks <= tile_blocks, plan.responses.size == regions.size
  proved require tile.has_background(blocks), parts_fit(tile.parts, blocks, regions.size)
  proved require if bound is :high {
    start / lanes + blocks <= @unbounded.size and has_unbounded(@unbounded, @celsius)
  }

  claim @celsius.size == start + blocks * lanes and identical(@celsius[..start], old @celsius)
  claim @saturated_pixels
    == old @saturated_pixels + given.count(count => count >= plan.saturation_count)
  claim every at in start..start + given.size {
    identical(
      @celsius[at],
      pixel_celsius(bound, plan, regions_in(tile.parts, at - start), given[at - start]),
    )
  }

  claim if bound is :high {
    @unbounded.size == old @unbounded.size and has_unbounded(@unbounded, @celsius)
  }

  claim @tallies.size == regions.size and every index, region in regions {
    (before, after, limit) = ((old @tallies)[index], @tallies[index], region.limit_celsius)
    (after.reaching == 0)
        == (before.reaching == 0 and are_parts_below(tile.parts, index, @celsius[start..], limit))
      and (after.is_consistent(limit) or not before.is_consistent(limit))
  }

  ceiling = plan.saturation_count
  saturated = count_saturated(given, ceiling)
  @saturated_pixels += saturated

  // The last block is padded with zeros, which no camera counts as saturated.
  var padded = List<u16>()
  if given.size % lanes != 0 {
    padded.extend(given)
    padded.grow_to(given.size.round_up(lanes), 0)
  }

  counts = if given.size % lanes != 0 { padded[..] } else { given }
  first = @celsius.size
  add_estimates(
    bound,
    plan,
    tile,
    counts,
    saturated > 0,
    edit @celsius,
    edit @unbounded,
    edit pending,
  )
  tally_parts(
    edit @tallies,
    tile.parts,
    regions,
    @celsius[first..],
    edit @reaching[first / lanes..],
  )
  if bound is :low and saturated > 0 {
    for part in tile.parts {
      @tallies[part.region].saturated += count_in_pieces(part.pieces, counts, ceiling)
    }
  }
}

inline fn add_estimates(
  bound: Bound,
  plan: Plan,
  tile: Tile,
  counts: [u16],
  has_saturated: Bool,
  edit celsius: List<F32>,
  edit unbounded: [u16],
  edit pending: List<u16>,
) {
  spec start = old celsius.size
  spec blocks = counts.size / lanes
  proved require start % lanes == 0, counts.size % lanes == 0, blocks <= tile_blocks
  proved require tile.has_background(blocks), parts_fit(tile.parts, blocks, plan.responses.size)
  proved require has_saturated or every count in counts { count < plan.saturation_count }
  proved require if bound is :high {
    start / lanes + blocks <= unbounded.size and has_unbounded(unbounded, celsius)
  }

  claim celsius.size == start + counts.size and identical(celsius[..start], old celsius)
  claim every at in start..celsius.size {
    identical(
      celsius[at],
      pixel_celsius(bound, plan, regions_in(tile.parts, at - start), counts[at - start]),
    )
  }

  claim if bound is :high { has_unbounded(unbounded, celsius) }

  first = celsius.size
  celsius.grow_by(counts.size, no_radiance(bound))
  (from, to) = if bound is :high { (first / lanes, celsius.size / lanes) } else { (0, 0) }
  convert(bound, plan, tile, counts, edit celsius[first..], edit unbounded[from..to], edit pending)
  if bound is :high and has_saturated {
    remove_upper_bounds(
      counts,
      plan.saturation_count,
      edit celsius[first..],
      edit unbounded[from..to],
    )
  }

  prove if bound is :high {
    every at in first..celsius.size {
      is_set(unbounded, at) == is_set(unbounded[from..to], at - first)
    }
  }
}
