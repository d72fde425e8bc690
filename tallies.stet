// Sums up what one bound's plane shows of one region, a tile at a time.
import masks { bitmask_x16 }
import ./blocks { block_at, has_lane, lanes }
import ./response { greater }
import ./tiles { Piece }

pub data Tally {
  // The highest estimate in each lane.
  peaks: [F32; lanes] = [-F32.infinity(); lanes],

  // How many pixels aren't below the region's limit.
  reaching: Int = 0,

  // How many are saturated. Only the low plane counts these.
  saturated: Int = 0,
}

pub fn Tally.peak(self) -> F32 {
  var peak = -F32.infinity()
  for k in 0..lanes { peak = greater(@peaks[k], peak) }
  peak
}

// Also adds the pixels that aren't below the limit to their blocks' masks in `reaching`.
pub inline fn Tally.add(
  edit self,
  pieces: [Piece],
  limit: F32,
  values: [F32],
  edit reaching: [u16],
) {
  var peaks = @peaks, count = 0
  for piece in pieces {
    row = block_at(values, piece.block)
    for k in 0..lanes {
      peaks[k] = greater(if has_lane(piece.mask, k) { row[k] } else { -F32.infinity() }, peaks[k])
    }

    mask = piece.mask & ~bitmask_x16(k => row[k] < limit)
    reaching[piece.block] |= mask
    count += mask.count_ones()
  }

  @peaks = peaks
  @reaching += count
}
