// Finds saturated pixels. Most tiles have none, so the other loops don't look for them.
import masks { bitmask_x16 }
import ./blocks { add_lanes, block_at, has_lane, is_set, lanes, max_pixels }
import ./counting { count_gains, count_ignores_padding, count_true, reaching_among }
import ./tiles {
  Piece, Share, are_apart, members_in, members_of, share_adds_members, shares_fit, tile_blocks,
}

pub inline fn count_saturated(counts: [u16], ceiling: u16) -> Int {
  claim result == counts.count(count => count >= ceiling)

  // Finding the highest is quicker than counting.
  var highest: u16 = 0
  for count in counts { highest = max(highest, count) }

  if highest < ceiling { 0 } else { counts.count(count => count >= ceiling) }
}

inline fn saturated_lanes(counts: [u16; lanes], ceiling: u16) -> u16 {
  claim every k in 0..lanes { has_lane(result, k) == (counts[k] >= ceiling) }

  bitmask_x16(k => counts[k] >= ceiling)
}

// For each count, whether it's a member that's saturated.
spec fn which_are_saturated(members: [Bool], counts: [u16], ceiling: u16) -> [Bool] {
  range_list(0, min(members.size, counts.size)).map(at => members[at] and counts[at] >= ceiling)
}

pub spec fn saturated_among(members: [Bool], counts: [u16], ceiling: u16) -> Int {
  count_true(which_are_saturated(members, counts, ceiling))
}

// How many members have no upper bound, though they aren't saturated.
pub spec fn too_low_among(members: [Bool], counts: [u16], highs: [F32], ceiling: u16) -> Int {
  count_true(range_list(0, min(members.size, min(counts.size, highs.size))).map(at => {
    members[at] and counts[at] < ceiling and not (highs[at] < F32.infinity())
  }))
}

// No saturated pixel has an upper bound, so the members with none are of just two kinds.
pub proof fn unbounded_splits(members: [Bool], counts: [u16], highs: [F32], ceiling: u16) {
  require members.size == counts.size, highs.size == counts.size
  require every at, count in counts { count < ceiling or highs[at] == F32.infinity() }

  claim reaching_among(members, highs, F32.infinity())
    == saturated_among(members, counts, ceiling) + too_low_among(members, counts, highs, ceiling)
}

// The saturated members from `start` on are those of a padded copy of that part.
pub proof fn saturated_splits(
  members: [Bool],
  counts: [u16],
  start: Int,
  last_members: [Bool],
  last_counts: [u16],
  ceiling: u16,
) {
  require 0 <= start <= counts.size <= start + last_counts.size
  require members.size == counts.size, last_members.size == last_counts.size
  require every at, count in last_counts {
    if start + at < counts.size {
      count == counts[start + at] and last_members[at] == members[start + at]
    } else {
      count < ceiling
    }
  }

  spec first = which_are_saturated(members[..start], counts[..start], ceiling)
  spec last = which_are_saturated(last_members, last_counts, ceiling)
  claim saturated_among(members, counts, ceiling) == count_true(first) + count_true(last)

  count_ignores_padding(which_are_saturated(members, counts, ceiling), first + last)
}

// Adds a tile's saturated pixels to each region's total.
pub inline fn add_saturated(edit totals: [Size], shares: [Share], counts: [u16], ceiling: u16) {
  proved require shares_fit(shares, counts.size / lanes, totals.size)
  proved require every total in totals { total <= max_pixels }

  claim never panics
  claim every index, before in old totals {
    totals[index]
      == before + saturated_among(members_in(shares, index, counts.size), counts, ceiling)
  }

  for done, share in shares {
    invariant every index, before in old totals {
      members = members_in(shares[..done], index, counts.size)
      totals[index] == before + saturated_among(members, counts, ceiling)
    }

    invariant every later in shares[done..] { totals[later.region] == (old totals)[later.region] }

    proof share_adds_members(shares, done, totals.size, counts.size)
    totals[share.region] += count_in_pieces(share.pieces, counts, ceiling)
  }
}

inline fn count_in_pieces(pieces: [Piece], counts: [u16], ceiling: u16) -> Int {
  proved require are_apart(pieces, counts.size / lanes)

  claim never panics
  claim result == saturated_among(members_of(pieces, counts.size), counts, ceiling)

  var total = 0
  for done, piece in pieces {
    spec before = which_are_saturated(members_of(pieces[..done], counts.size), counts, ceiling)

    invariant total == count_true(before)

    mask = piece.mask & saturated_lanes(block_at(counts, piece.block), ceiling)
    spec after = which_are_saturated(members_of(pieces[..done + 1], counts.size), counts, ceiling)
    proof count_gains(before, after, piece.block, mask)
    total += mask.count_ones()
  }

  total
}

// Makes each saturated pixel's high estimate infinite, and adds it to its block's mask.
pub inline fn remove_upper_bounds(
  counts: [u16],
  ceiling: u16,
  edit highs: [F32],
  edit unbounded: [u16],
) {
  require highs.size == counts.size
  proved require counts.size == unbounded.size * lanes, unbounded.size <= tile_blocks

  claim never panics
  claim every at, count in counts {
    identical(highs[at], if count >= ceiling { F32.infinity() } else { (old highs)[at] })
  }

  claim every at, count in counts {
    is_set(unbounded, at) == (is_set(old unbounded, at) or count >= ceiling)
  }

  for at in 0..counts.size {
    highs[at] = if counts[at] >= ceiling { F32.infinity() } else { highs[at] }
  }

  for block in 0..u16(counts.size / lanes) {
    invariant every at, count in counts {
      is_set(unbounded, at)
        == (is_set(old unbounded, at) or (at / lanes < block and count >= ceiling))
    }

    add_lanes(edit unbounded, block, saturated_lanes(block_at(counts, block), ceiling))
  }
}
