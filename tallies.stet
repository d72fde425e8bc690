// Sums up what one bound's plane shows of one region, a tile at a time.
import masks { bitmask_x16 }
import ./blocks { add_lanes, block_at, has_lane, is_set, lanes, max_pixels }
import ./counting { count_gains, reaching_among, reaching_splits, which_reach }
import ./floats { greater }
import ./tiles {
  Piece, Share, are_apart, is_in, members_in, members_of, regions_in, share_adds_members,
  shares_fit,
}

// A region as a scene keeps it. Its pixels are in the scene's tiles.
pub data Watched { name: Text, limit_celsius: F32, pixels: Int } where limit_celsius.is_finite()

// This means the same in either plane.
pub data Tally {
  // The highest estimate in each lane.
  peaks: [F32; lanes] = [-F32.infinity(); lanes],

  // How many pixels aren't below the region's limit.
  reaching_pixels: Size = 0,
}

pub fn Tally.peak(self) -> F32 {
  claim result == -F32.infinity() or any k in 0..lanes { identical(result, @peaks[k]) }
  claim every k in 0..lanes { not (@peaks[k] > result) }
  claim not result.is_nan()

  var peak = -F32.infinity()
  for k in 0..lanes { peak = greater(@peaks[k], peak) }
  peak
}

// Whether each lane's peak is the highest of what it was before and the members in that lane.
pub spec fn are_raised(
  peaks: [F32; lanes],
  before: [F32; lanes],
  members: [Bool],
  values: [F32],
) -> Bool {
  members.size == values.size
    and (every at, value in values { not (members[at] and value > peaks[at % lanes]) })
    and every k in 0..lanes {
      peaks[k] >= before[k]
        and (identical(peaks[k], before[k])
          or any at, value in values { members[at] and identical(peaks[k], value) })
    }
}

// Whether this is the highest of the values that are members.
pub spec fn is_peak(peak: F32, members: [Bool], values: [F32]) -> Bool {
  members.size == values.size
    and not peak.is_nan()
    and (every at, value in values { not (members[at] and value > peak) })
    and (peak == -F32.infinity()
      or any at, value in values { members[at] and identical(value, peak) })
}

// Whether this tally is an earlier one, plus the values that are members.
pub spec fn Tally.adds(self, before: Tally, members: [Bool], values: [F32], limit: F32) -> Bool {
  @reaching_pixels == before.reaching_pixels + reaching_among(members, values, limit)
    and are_raised(@peaks, before.peaks, members, values)
}

// Tallying two runs of blocks in turn is the same as tallying both.
pub proof fn tallies_join(
  before: Tally,
  after: Tally,
  members: [Bool],
  values: [F32],
  start: Int,
  limit: F32,
) {
  require 0 <= start <= values.size, start % lanes == 0, members.size == values.size
  require before.adds(Tally {}, members[..start], values[..start], limit)
  require after.adds(before, members[start..], values[start..], limit)

  claim after.adds(Tally {}, members, values, limit)

  reaching_splits(members, values, start, limit)
}

// A tally is the same without the padding, which has no members.
pub proof fn padding_is_ignored(
  tally: Tally,
  members: [Bool],
  values: [F32],
  size: Int,
  limit: F32,
) {
  require 0 <= size <= values.size, tally.adds(Tally {}, members, values, limit)
  require every at in size..members.size { not members[at] }

  claim tally.adds(Tally {}, members[..size], values[..size], limit)

  reaching_splits(members, values, size, limit)
}

// Whether a value isn't below the limit of one of the regions with these indexes.
pub spec fn reaches_any(value: F32, indexes: [Int], regions: [Watched]) -> Bool {
  any index in indexes {
    0 <= index < regions.size and not (value < regions[index].limit_celsius)
  }
}

// Whether another tile can be added: its count can't overflow, and its peaks can be compared.
spec fn Tally.has_room(self) -> Bool {
  @reaching_pixels <= max_pixels and every k in 0..lanes { not @peaks[k].is_nan() }
}

// Adds a tile to each region's tally, and adds the pixels that aren't below a limit to their
// blocks' masks in `reaching`.
pub inline fn tally_shares(
  edit tallies: [Tally],
  shares: [Share],
  regions: [Watched],
  values: [F32],
  edit reaching: [u16],
) {
  require tallies.size == regions.size
  proved require values.size == reaching.size * lanes,
    shares_fit(shares, reaching.size, regions.size)
  proved require every tally in tallies { tally.has_room() }

  claim never panics
  claim every index, region in regions {
    (before, members) = ((old tallies)[index], members_in(shares, index, values.size))
    tallies[index].adds(before, members, values, region.limit_celsius)
  }

  claim every at, value in values {
    is_set(reaching, at)
      == (is_set(old reaching, at) or reaches_any(value, regions_in(shares, at), regions))
  }

  for done, share in shares {
    invariant every index, region in regions {
      (before, members) = ((old tallies)[index], members_in(shares[..done], index, values.size))
      tallies[index].adds(before, members, values, region.limit_celsius)
    }

    invariant every later in shares[done..] {
      identical(tallies[later.region], (old tallies)[later.region])
    }

    invariant every at, value in values {
      is_set(reaching, at)
        == (is_set(old reaching, at) or reaches_any(value, regions_in(shares[..done], at), regions))
    }

    proof share_adds_members(shares, done, regions.size, values.size)
    tallies[share.region].add(
      share.pieces,
      regions[share.region].limit_celsius,
      values,
      edit reaching,
    )
  }
}

inline fn Tally.add(edit self, pieces: [Piece], limit: F32, values: [F32], edit reaching: [u16]) {
  proved require values.size == reaching.size * lanes, are_apart(pieces, reaching.size), @has_room()

  claim never panics
  claim @adds(old self, members_of(pieces, values.size), values, limit)
  claim every at, value in values {
    is_set(reaching, at)
      == (is_set(old reaching, at) or (is_in(pieces, at) and not (value < limit)))
  }

  var peaks = @peaks, count = 0
  for done, piece in pieces {
    spec members = members_of(pieces[..done], values.size)

    invariant count == reaching_among(members, values, limit)
    invariant are_raised(peaks, @peaks, members, values)
    invariant every at, value in values {
      is_set(reaching, at)
        == (is_set(old reaching, at) or (is_in(pieces[..done], at) and not (value < limit)))
    }

    row = block_at(values, piece.block)
    spec before = peaks
    raise(edit peaks, row, piece.mask)
    proof piece_raises(peaks, before, @peaks, pieces, done, values)
    mask = lanes_not_below(row, piece.mask, limit)
    add_lanes(edit reaching, piece.block, mask)
    proof piece_reaches(pieces, done, values, limit, mask)
    count += mask.count_ones()
  }

  @peaks = peaks
  @reaching_pixels += count
}

proof fn piece_raises(
  peaks: [F32; lanes],
  before: [F32; lanes],
  first: [F32; lanes],
  pieces: [Piece],
  done: Int,
  values: [F32],
) {
  require 0 <= done < pieces.size, are_apart(pieces, values.size / lanes)
  require are_raised(before, first, members_of(pieces[..done], values.size), values)
  require every k in 0..lanes {
    value = values[pieces[done].block * lanes + k]
    identical(
      peaks[k],
      if has_lane(pieces[done].mask, k) and value > before[k] { value } else { before[k] },
    )
  }

  claim are_raised(peaks, first, members_of(pieces[..done + 1], values.size), values)
}

pub proof fn piece_reaches(pieces: [Piece], done: Int, values: [F32], limit: F32, mask: u16) {
  require 0 <= done < pieces.size, are_apart(pieces, values.size / lanes)
  require every k in 0..lanes {
    has_lane(mask, k)
      == (has_lane(pieces[done].mask, k) and not (values[pieces[done].block * lanes + k] < limit))
  }

  spec before = members_of(pieces[..done], values.size)
  spec after = members_of(pieces[..done + 1], values.size)
  claim reaching_among(after, values, limit)
    == reaching_among(before, values, limit) + mask.count_ones()

  count_gains(
    which_reach(before, values, limit),
    which_reach(after, values, limit),
    pieces[done].block,
    mask,
  )
}

// Raises each masked lane's peak to its value, if that's higher.
inline fn raise(edit peaks: [F32; lanes], values: [F32; lanes], mask: u16) {
  claim every k in 0..lanes {
    identical(
      peaks[k],
      if has_lane(mask, k) and values[k] > (old peaks)[k] { values[k] } else { (old peaks)[k] },
    )
  }

  for k in 0..lanes {
    peaks[k] = greater(if has_lane(mask, k) { values[k] } else { -F32.infinity() }, peaks[k])
  }
}

inline fn lanes_not_below(values: [F32; lanes], mask: u16, limit: F32) -> u16 {
  claim every k in 0..lanes {
    has_lane(result, k) == (has_lane(mask, k) and not (values[k] < limit))
  }

  mask & ~bitmask_x16(k => values[k] < limit)
}
