// Works out one bound for a whole frame. The two bounds share no work, so each can have a core.
import parallel
import cpu/simd512
import ./blocks { is_set, lanes, max_pixels }
import ./convert { Plan, convert, no_radiance }
import ./counting { reaching_splits }
import ./estimate { Bound }
import ./model { pixel_celsius }
import ./saturation {
  add_saturated, count_saturated, remove_upper_bounds, saturated_among, saturated_splits,
}
import ./second_core { is_worth_two_cores }
import ./tallies { Tally, Watched, reaches_any, tallies_join, tally_shares }
import ./tiles {
  Tile, are_ready, members_at, members_in, regions_at, regions_in, shares_fit, tile_blocks,
  tile_pixels,
}
import ./unbounded { add_unbounded, has_unbounded, unbounded_among }

// One bound's temperatures in °C, padded to a whole number of blocks, and a tally for each region.
pub data Plane {
  celsius: List<F32> = [],
  tallies: List<Tally>,
  saturated_pixels: Int = 0,

  // A mask for each block, of the pixels that aren't below the limit of one of their regions.
  reaching_masks: List<u16> = [],

  // Only a high estimate can lack an upper bound, so a low plane leaves these two empty. They're a
  // mask for each block, of the pixels that have none, and how many of those each region has.
  unbounded_masks: List<u16> = [],
  unbounded_by_region: List<Size> = [],

  // How many saturated pixels each region has. That only depends on the raw counts, so either core
  // could work it out. The low one does, since the high one has the two lists above to fill.
  saturated_by_region: List<Size> = [],
}

// Whether a plane has the model's estimate for each pixel before `end`, and counts the saturated
// ones.
pub spec fn Plane.has_estimates(
  self,
  bound: Bound,
  plan: Plan,
  tiles: [Tile],
  frame: [u16],
  end: Int,
) -> Bool {
  0 <= end <= frame.size
    and @celsius.size == end.round_up(lanes)
    and @saturated_pixels == frame[..end].count(count => count >= plan.saturation_count)
    and every at in 0..end {
      identical(@celsius[at], pixel_celsius(bound, plan, regions_at(tiles, at), frame[at]))
    }
}

// Whether each region's tally sums up its pixels among these.
pub spec fn are_tallies_of(
  tallies: [Tally],
  celsius: [F32],
  tiles: [Tile],
  regions: [Watched],
) -> Bool {
  tallies.size == regions.size and every index, region in regions {
    tallies[index].adds(
      Tally {},
      members_at(tiles, index, celsius.size),
      celsius,
      region.limit_celsius,
    )
  }
}

// Whether each region's total is that of its saturated pixels among these.
pub spec fn are_saturated_totals(
  totals: [Size],
  tiles: [Tile],
  counts: [u16],
  ceiling: u16,
) -> Bool {
  every index, total in totals {
    total == saturated_among(members_at(tiles, index, counts.size), counts, ceiling)
  }
}

// Whether each region's total is that of its pixels with no upper bound among these.
pub spec fn are_unbounded_totals(totals: [Size], tiles: [Tile], highs: [F32]) -> Bool {
  every index, total in totals {
    total == unbounded_among(members_at(tiles, index, highs.size), highs)
  }
}

// Whether the masks have just the pixels that aren't below the limit of one of their regions.
pub spec fn has_reaching(masks: [u16], celsius: [F32], tiles: [Tile], regions: [Watched]) -> Bool {
  (every at, value in celsius {
    is_set(masks, at) == reaches_any(value, regions_at(tiles, at), regions)
  }) and every block, mask in masks { block * lanes < celsius.size or mask == 0 }
}

// Whether a scene's parts agree with each other, and with the size of a frame.
pub spec fn all_fit(plan: Plan, tiles: [Tile], regions: [Watched], pixels: Int) -> Bool {
  pixels <= max_pixels
    and are_ready(tiles, pixels.ceil_div(lanes), regions.size)
    and plan.responses.size == regions.size
}

spec fn Plane.is_blank(self, bound: Bound, regions: Int) -> Bool {
  totals = if bound is :high { @unbounded_by_region } else { @saturated_by_region }
  @celsius.is_empty()
    and @reaching_masks.is_empty()
    and @unbounded_masks.is_empty()
    and @saturated_pixels == 0
    and totals.size == regions
    and (every total in totals { total == 0 })
    and @tallies.size == regions
    and every tally in @tallies { identical(tally, Tally {}) }
}

// Whether a plane has all that it should, for the pixels before `end`.
pub spec fn Plane.is_filled(
  self,
  bound: Bound,
  plan: Plan,
  tiles: [Tile],
  regions: [Watched],
  frame: [u16],
  end: Int,
) -> Bool {
  @has_estimates(bound, plan, tiles, frame, end)
    and are_tallies_of(@tallies, @celsius, tiles, regions)
    and @reaching_masks.size == frame.size.ceil_div(lanes)
    and has_reaching(@reaching_masks, @celsius, tiles, regions)
    and match bound {
      :low => @saturated_by_region.size == regions.size
        and are_saturated_totals(@saturated_by_region, tiles, frame[..end], plan.saturation_count)
      :high => @unbounded_masks.size == @reaching_masks.size
        and has_unbounded(@unbounded_masks, @celsius)
        and @unbounded_by_region.size == regions.size
        and are_unbounded_totals(@unbounded_by_region, tiles, @celsius)
    }
}

// Returns the high plane and the low one.
pub fn both_planes(plan: Plan, tiles: [Tile], regions: [Watched], frame: [u16]) -> (Plane, Plane) {
  proved require all_fit(plan, tiles, regions, frame.size)

  claim result.0.is_filled(:high, plan, tiles, regions, frame, frame.size)
  claim result.1.is_filled(:low, plan, tiles, regions, frame, frame.size)

  var high = Plane.with_room(:high, frame.size, regions.size)
  var low = Plane.with_room(:low, frame.size, regions.size)
  if is_worth_two_cores(frame.size) {
    // The highs stay with the caller's core, which is likelier to read them again.
    _ = parallel.both_complete(
      () => high.fill_high(plan, tiles, regions, frame),
      () => low.fill_low(plan, tiles, regions, frame),
    )
  } else {
    high.fill_high(plan, tiles, regions, frame)
    low.fill_low(plan, tiles, regions, frame)
  }

  (high, low)
}

// The caller's core allocates all that a plane keeps. If the second core did, its heap would be
// slow to reuse what the caller frees, and would grow by megabytes.
fn Plane.with_room(bound: Bound, pixel_count: Size, region_count: Size) -> Plane {
  block_count = pixel_count.ceil_div(lanes)
  var plane = Plane { tallies: List.filled(region_count, Tally {}) }
  plane.celsius.reserve_exact(block_count * lanes)
  plane.reaching_masks.reserve_exact(block_count)
  match bound {
    :low => plane.saturated_by_region = List.filled(region_count, 0)
    :high => {
      plane.unbounded_masks.reserve_exact(block_count)
      plane.unbounded_by_region = List.filled(region_count, 0)
    }
  }

  plane
}

simd fn Plane.fill_low(edit self, plan: Plan, tiles: [Tile], regions: [Watched], frame: [u16]) {
  proved require all_fit(plan, tiles, regions, frame.size), @is_blank(:low, regions.size)

  claim @is_filled(:low, plan, tiles, regions, frame, frame.size)

  simd512.enable()
  @fill(:low, plan, tiles, regions, frame)
}

simd fn Plane.fill_high(edit self, plan: Plan, tiles: [Tile], regions: [Watched], frame: [u16]) {
  proved require all_fit(plan, tiles, regions, frame.size), @is_blank(:high, regions.size)

  claim @is_filled(:high, plan, tiles, regions, frame, frame.size)

  simd512.enable()
  @fill(:high, plan, tiles, regions, frame)
}

inline fn Plane.fill(
  edit self,
  bound: Bound,
  plan: Plan,
  tiles: [Tile],
  regions: [Watched],
  frame: [u16],
) {
  proved require all_fit(plan, tiles, regions, frame.size), @is_blank(bound, regions.size)

  claim @is_filled(bound, plan, tiles, regions, frame, frame.size)

  @reaching_masks.grow_to(frame.size.ceil_div(lanes), 0)
  if bound is :high { @unbounded_masks.grow_to(@reaching_masks.size, 0) }
  var pending = List<u16>()
  for index in 0..tiles.size {
    invariant @is_filled(bound, plan, tiles, regions, frame, min(index * tile_pixels, frame.size))

    @add_tile(bound, plan, tiles, regions, frame, index, edit pending)
  }
}

// `pending` is scratch space.
inline fn Plane.add_tile(
  edit self,
  bound: Bound,
  plan: Plan,
  tiles: [Tile],
  regions: [Watched],
  frame: [u16],
  index: Size,
  edit pending: List<u16>,
) {
  spec start = index * tile_pixels
  proved require all_fit(plan, tiles, regions, frame.size), index < tiles.size
  proved require @is_filled(bound, plan, tiles, regions, frame, start)

  claim @is_filled(bound, plan, tiles, regions, frame, min(start + tile_pixels, frame.size))

  tile = tiles[index]
  given = frame.chunk_up_to(index, tile_pixels)
  ceiling = plan.saturation_count
  saturated = count_saturated(given, ceiling)
  @saturated_pixels += saturated

  // The last block is padded with zeros, which no camera counts as saturated.
  var padded = List<u16>()
  if given.size % lanes != 0 {
    padded.extend(given)
    padded.grow_to(given.size.round_up(lanes), 0)
  }

  counts = if given.size % lanes != 0 { padded[..] } else { given }
  add_estimates(
    bound,
    plan,
    tile,
    counts,
    saturated > 0,
    edit @celsius,
    edit @unbounded_masks,
    edit pending,
  )

  // The tile counts its pixels from its own start, and the frame from the first tile's.
  prove every at in start..start + given.size {
    regions_at(tiles, at) == regions_in(tile.shares, at - start)
  }

  prove @has_estimates(bound, plan, tiles, frame, start + given.size)
  add_tallies(edit @tallies, edit @reaching_masks, @celsius, tiles, regions, index)
  if bound is :high {
    add_unbounded_totals(edit @unbounded_by_region, @unbounded_masks, @celsius, tiles, index)
  } else if saturated > 0 {
    add_saturated(edit @saturated_by_region, tile.shares, counts, ceiling)
  }

  spec end = start + given.size
  prove every region, total in @saturated_by_region {
    bound is :high
      or total == saturated_among(members_at(tiles, region, end), frame[..end], ceiling)
  } by {
    (members, last) = (members_at(tiles, region, end), members_in(tile.shares, region, counts.size))
    saturated_splits(members, frame[..end], start, last, counts, ceiling)
    prove members[..start] == members_at(tiles, region, start)
    prove saturated > 0 or saturated_among(last, counts, ceiling) == 0
  }
}

inline fn add_estimates(
  bound: Bound,
  plan: Plan,
  tile: Tile,
  counts: [u16],
  has_saturated: Bool,
  edit celsius: List<F32>,
  edit unbounded: [u16],
  edit pending: List<u16>,
) {
  spec start = old celsius.size
  spec blocks = counts.size / lanes
  proved require start % lanes == 0, counts.size % lanes == 0, blocks <= tile_blocks
  proved require tile.has_background(blocks), shares_fit(tile.shares, blocks, plan.responses.size)
  proved require has_saturated or every count in counts { count < plan.saturation_count }
  proved require if bound is :high {
    start / lanes + blocks <= unbounded.size and has_unbounded(unbounded, celsius)
  }

  claim celsius.size == start + counts.size and identical(celsius[..start], old celsius)
  claim every at in start..celsius.size {
    identical(
      celsius[at],
      pixel_celsius(bound, plan, regions_in(tile.shares, at - start), counts[at - start]),
    )
  }

  claim if bound is :high { has_unbounded(unbounded, celsius) }

  first = celsius.size
  celsius.grow_by(counts.size, no_radiance(bound))
  (from, to) = if bound is :high { (first / lanes, celsius.size / lanes) } else { (0, 0) }
  convert(bound, plan, tile, counts, edit celsius[first..], edit unbounded[from..to], edit pending)
  if bound is :high and has_saturated {
    remove_upper_bounds(
      counts,
      plan.saturation_count,
      edit celsius[first..],
      edit unbounded[from..to],
    )
  }
}

// Tallies the last tile that `celsius` has.
inline fn add_tallies(
  edit tallies: [Tally],
  edit reaching: [u16],
  celsius: [F32],
  tiles: [Tile],
  regions: [Watched],
  index: Size,
) {
  spec start = index * tile_pixels
  proved require index < tiles.size,
    start <= celsius.size <= start + tile_pixels,
    start <= max_pixels
  proved require celsius.size % lanes == 0, celsius.size <= reaching.size * lanes
  proved require shares_fit(tiles[index].shares, (celsius.size - start) / lanes, regions.size)
  proved require are_tallies_of(tallies, celsius[..start], tiles, regions)
  proved require has_reaching(reaching, celsius[..start], tiles, regions)

  claim never panics
  claim are_tallies_of(tallies, celsius, tiles, regions)
    and has_reaching(reaching, celsius, tiles, regions)

  spec before = tallies
  shares = tiles[index].shares
  (from, to) = (index * tile_blocks, celsius.size / lanes)
  tally_shares(
    edit tallies,
    shares,
    regions,
    celsius[index * tile_pixels..],
    edit reaching[from..to],
  )

  prove every region, watched in regions {
    tallies[region].adds(
      Tally {},
      members_at(tiles, region, celsius.size),
      celsius,
      watched.limit_celsius,
    )
  } by {
    members = members_at(tiles, region, celsius.size)
    prove members[..start] == members_at(tiles, region, start)
    prove members[start..] == members_in(shares, region, celsius.size - start)
    tallies_join(before[region], tallies[region], members, celsius, start, watched.limit_celsius)
  }
}

// Adds the last tile that `highs` has to each region's total of pixels with no upper bound.
inline fn add_unbounded_totals(
  edit totals: [Size],
  masks: [u16],
  highs: [F32],
  tiles: [Tile],
  index: Size,
) {
  spec start = index * tile_pixels
  proved require index < tiles.size, start <= highs.size <= start + tile_pixels, start <= max_pixels
  proved require highs.size % lanes == 0, highs.size <= masks.size * lanes
  proved require shares_fit(tiles[index].shares, (highs.size - start) / lanes, totals.size)
  proved require has_unbounded(masks, highs), are_unbounded_totals(totals, tiles, highs[..start])

  claim never panics
  claim are_unbounded_totals(totals, tiles, highs)

  shares = tiles[index].shares
  last_masks = masks[index * tile_blocks..highs.size / lanes]
  add_unbounded(edit totals, shares, last_masks, proof_only(highs[start..]))

  prove every region, total in totals {
    total == unbounded_among(members_at(tiles, region, highs.size), highs)
  } by {
    members = members_at(tiles, region, highs.size)
    prove members[..start] == members_at(tiles, region, start)
    prove members[start..] == members_in(shares, region, highs.size - start)
    reaching_splits(members, highs, start, F32.infinity())
  }
}
