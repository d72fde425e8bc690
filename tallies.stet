// Sums up what one bound's plane shows of one region, a tile at a time.
import masks { bitmask_x16 }
import ./blocks { block_at, has_lane, lanes }
import ./response { greater }
import ./tiles { Part, Piece }

// A region as a scene keeps it. Its pixels are in the scene's tiles.
pub data Watched { name: Text, limit_celsius: F32, pixels: Int } where limit_celsius.is_finite()

pub data Tally {
  // The highest estimate in each lane.
  peaks: [F32; lanes] = [-F32.infinity(); lanes],

  // How many pixels aren't below the region's limit.
  reaching: Size = 0,

  // How many are saturated. Only the low plane counts these.
  saturated: Int = 0,
}

pub fn Tally.peak(self) -> F32 {
  claim result == -F32.infinity() or any k in 0..lanes { result == @peaks[k] }

  var peak = -F32.infinity()
  for k in 0..lanes { peak = greater(@peaks[k], peak) }
  peak
}

// A tally that has found no pixel at the limit has no peak at it either.
pub spec fn Tally.is_consistent(self, limit: F32) -> Bool {
  @reaching > 0 or every k in 0..lanes { @peaks[k] < limit }
}

// Whether all of a region's pixels in one tile are below the limit.
pub spec fn are_parts_below(parts: [Part], region: Int, values: [F32], limit: F32) -> Bool {
  every part in parts {
    part.region != region or are_pieces_below(part.pieces, values, limit)
  }
}

spec fn are_pieces_below(pieces: [Piece], values: [F32], limit: F32) -> Bool {
  every piece in pieces { is_piece_below(piece, values, limit) }
}

spec fn is_piece_below(piece: Piece, values: [F32], limit: F32) -> Bool {
  every k in 0..lanes {
    if has_lane(piece.mask, k) {
      values.get(piece.block * lanes + k) is some(value) and value < limit
    }
  }
}

// Adds a tile to each region's tally, and adds the pixels that aren't below a limit to their
// blocks' masks in `reaching`.
pub inline fn tally_parts(
  edit tallies: [Tally],
  parts: [Part],
  regions: [Watched],
  values: [F32],
  edit reaching: [u16],
) {
  require tallies.size == regions.size

  claim every index, region in regions {
    (tallies[index].reaching == 0)
      == ((old tallies)[index].reaching == 0
        and are_parts_below(parts, index, values, region.limit_celsius))
  }

  claim every index, region in regions {
    if (old tallies)[index].is_consistent(region.limit_celsius) {
      tallies[index].is_consistent(region.limit_celsius)
    }
  }

  for part in parts {
    tallies[part.region].add(part.pieces, regions[part.region].limit_celsius, values, edit reaching)
  }
}

inline fn Tally.add(edit self, pieces: [Piece], limit: F32, values: [F32], edit reaching: [u16]) {
  claim (@reaching == 0) == (old @reaching == 0 and are_pieces_below(pieces, values, limit))
  claim if (old self).is_consistent(limit) { @is_consistent(limit) }

  var peaks = @peaks, count = 0
  for done, piece in pieces {
    invariant count >= 0 and (count == 0) == are_pieces_below(pieces[..done], values, limit)
    invariant if count == 0 and @reaching == 0 and @is_consistent(limit) {
      every k in 0..lanes { peaks[k] < limit }
    }

    row = block_at(values, piece.block)
    raise(edit peaks, row, piece.mask)
    mask = lanes_not_below(row, piece.mask, limit)
    reaching[piece.block] |= mask
    count += mask.count_ones()
  }

  @peaks = peaks
  @reaching += count
}

// Raises each masked lane's peak to its value, if that's higher.
inline fn raise(edit peaks: [F32; lanes], values: [F32; lanes], mask: u16) {
  claim every k in 0..lanes {
    identical(peaks[k], (old peaks)[k]) or (has_lane(mask, k) and identical(peaks[k], values[k]))
  }

  for k in 0..lanes {
    peaks[k] = greater(if has_lane(mask, k) { values[k] } else { -F32.infinity() }, peaks[k])
  }
}

inline fn lanes_not_below(values: [F32; lanes], mask: u16, limit: F32) -> u16 {
  claim every k in 0..lanes {
    has_lane(result, k) == (has_lane(mask, k) and not (values[k] < limit))
  }

  claim (result == 0) == every k in 0..lanes { not has_lane(mask, k) or values[k] < limit }

  mask & ~bitmask_x16(k => values[k] < limit)
}
