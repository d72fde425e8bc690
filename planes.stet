// Works out one bound for a whole frame. The two bounds share no work, so each can have a core.
import parallel
import cpu/simd512
import ./blocks { lanes }
import ./convert { Plan, convert, no_radiance }
import ./estimate { Bound }
import ./findings { Watched }
import ./saturation { count_in_pieces, count_saturated, remove_upper_bounds }
import ./second_core { is_worth_two_cores }
import ./tallies { Tally }
import ./tiles { Tile, tile_blocks, tile_pixels }

// One bound's temperatures in °C, padded to a whole number of blocks, and a tally for each region.
pub data Plane {
  celsius: List<F32> = [],
  tallies: List<Tally>,
  saturated_pixels: Int = 0,

  // A mask for each block, of the pixels that aren't below the limit of one of their regions.
  reaching: List<u16> = [],

  // In a high plane, a mask for each block, of the pixels with no upper bound.
  unbounded: List<u16> = [],
}

// Returns the high plane and the low one.
pub fn both_planes(plan: Plan, tiles: [Tile], regions: [Watched], frame: [u16]) -> (Plane, Plane) {
  var high = Plane.with_room(:high, frame.size, regions.size)
  var low = Plane.with_room(:low, frame.size, regions.size)
  if is_worth_two_cores(frame.size) {
    // The highs stay with the caller's core, which is likelier to read them again.
    _ = parallel.both_complete(
      () => high.fill_high(plan, tiles, regions, frame),
      () => low.fill_low(plan, tiles, regions, frame),
    )
  } else {
    high.fill_high(plan, tiles, regions, frame)
    low.fill_low(plan, tiles, regions, frame)
  }

  (high, low)
}

// The caller's core allocates all that a plane keeps. If the second core did, its heap would be
// slow to reuse what the caller frees, and would grow by megabytes.
fn Plane.with_room(bound: Bound, pixel_count: Size, region_count: Size) -> Plane {
  block_count = pixel_count.ceil_div(lanes)
  var plane = Plane { tallies: List.filled(region_count, Tally {}) }
  plane.celsius.reserve_exact(block_count * lanes)
  plane.reaching.reserve_exact(block_count)
  if bound is :high { plane.unbounded.reserve_exact(block_count) }
  plane
}

simd fn Plane.fill_low(edit self, plan: Plan, tiles: [Tile], regions: [Watched], frame: [u16]) {
  simd512.enable()
  @fill(:low, plan, tiles, regions, frame)
}

simd fn Plane.fill_high(edit self, plan: Plan, tiles: [Tile], regions: [Watched], frame: [u16]) {
  simd512.enable()
  @fill(:high, plan, tiles, regions, frame)
}

inline fn Plane.fill(
  edit self,
  bound: Bound,
  plan: Plan,
  tiles: [Tile],
  regions: [Watched],
  frame: [u16],
) {
  (block_count, ceiling) = (frame.size.ceil_div(lanes), plan.saturation_count)
  @reaching.grow_to(block_count, 0)
  if bound is :high { @unbounded.grow_to(block_count, 0) }

  var pending = List<u16>(), padded = List<u16>()
  for index in 0..frame.size.ceil_div(tile_pixels) {
    (tile, given) = (tiles[index], frame.chunk_up_to(index, tile_pixels))
    saturated = count_saturated(given, ceiling)
    @saturated_pixels += saturated

    // The last block is padded with zeros, which no camera counts as saturated.
    if given.size % lanes != 0 {
      padded = copy given
      padded.grow_to(given.size.round_up(lanes), 0)
    }

    counts = if given.size % lanes != 0 { padded[..] } else { given }
    @celsius.grow_by(counts.size, no_radiance(bound))
    edit values = @celsius[@celsius.size - counts.size..]
    edit flags = @unbounded[min(index * tile_blocks, @unbounded.size)..]
    convert(bound, plan, tile, counts, edit values, edit flags, edit pending)
    if bound is :high and saturated > 0 {
      remove_upper_bounds(counts, ceiling, edit values, edit flags)
    }

    edit reached = @reaching[index * tile_blocks..]
    for part in tile.parts {
      edit tally = @tallies[part.region]
      tally.add(part.pieces, regions[part.region].limit_celsius, values, edit reached)
      if bound is :low and saturated > 0 {
        tally.saturated += count_in_pieces(part.pieces, counts, ceiling)
      }
    }
  }
}
