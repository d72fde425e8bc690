// Finds saturated pixels. Most tiles have none, so the other loops don't look for them.
import masks { bitmask_x16 }
import ./blocks { add_lanes, block_at, has_lane, is_set, lanes }
import ./tiles { Piece, tile_blocks }

pub inline fn count_saturated(counts: [u16], ceiling: u16) -> Int {
  claim result == counts.count(count => count >= ceiling)

  // Finding the highest is quicker than counting.
  var highest: u16 = 0
  for count in counts { highest = max(highest, count) }

  if highest < ceiling { 0 } else { counts.count(count => count >= ceiling) }
}

inline fn saturated_lanes(counts: [u16; lanes], ceiling: u16) -> u16 {
  claim every k in 0..lanes { has_lane(result, k) == (counts[k] >= ceiling) }

  bitmask_x16(k => counts[k] >= ceiling)
}

pub inline fn count_in_pieces(pieces: [Piece], counts: [u16], ceiling: u16) -> Int {
  var total = 0
  for piece in pieces {
    total += (piece.mask & saturated_lanes(block_at(counts, piece.block), ceiling)).count_ones()
  }

  total
}

// Makes each saturated pixel's high estimate infinite, and adds it to its block's mask.
pub inline fn remove_upper_bounds(
  counts: [u16],
  ceiling: u16,
  edit highs: [F32],
  edit unbounded: [u16],
) {
  require highs.size == counts.size
  proved require counts.size == unbounded.size * lanes, unbounded.size <= tile_blocks

  claim never panics
  claim every at, count in counts {
    identical(highs[at], if count >= ceiling { F32.infinity() } else { (old highs)[at] })
  }

  claim every at, count in counts {
    is_set(unbounded, at) == (is_set(old unbounded, at) or count >= ceiling)
  }

  for at in 0..counts.size {
    highs[at] = if counts[at] >= ceiling { F32.infinity() } else { highs[at] }
  }

  for block in 0..u16(counts.size / lanes) {
    invariant every at, count in counts {
      is_set(unbounded, at)
        == (is_set(old unbounded, at) or (at / lanes < block and count >= ceiling))
    }

    add_lanes(edit unbounded, block, saturated_lanes(block_at(counts, block), ceiling))
  }
}
