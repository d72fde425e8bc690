// The vector loops see a frame as one long row, cut into blocks of 16 pixels. A part of the frame
// is a list of blocks with a bit for each pixel, so a ragged edge needs no scalar code.

pub const lanes = 16
pub const all_lanes: u16 = 0xffff

// Bit k of `mask` stands for the pixel at `block * lanes + k`.
pub data Patch { block: u32, mask: u16 }

pub inline fn has_lane(mask: u16, lane: Int) -> Bool {
  require 0 <= lane < lanes

  (u32(mask) & (u32(1) << lane)) != 0
}

pub inline fn block_at<T: Plain>(items: [T], block: u16) -> [T; lanes] {
  claim (block + 1) * lanes <= items.size
  claim every k in 0..lanes { identical(result[k], items[block * lanes + k]) }

  part = items.chunk(block, lanes)
  var row = [part[0]; lanes]
  for k in 0..lanes { row[k] = part[k] }
  row
}

// Adds the pixels from `start` up to `end`, which must come after all that `patches` has.
pub fn add_run(edit patches: List<Patch>, start: Int, end: Int) {
  var at = start
  while at < end {
    decreases end - at

    (block, lane) = (u32(at / lanes), at % lanes)
    size = min(end - at, lanes - lane)
    mask = u16(((1 << size) - 1) << lane)
    if edit patches.last() is some(last) and last.block == block {
      last.mask |= mask
    } else {
      patches.push(Patch { block, mask })
    }

    at += size
  }
}

// Sets the bit of each pixel that the patches have, in a list with a mask for each block.
pub fn mark(edit masks: [u16], patches: [Patch]) {
  for patch in patches { masks[patch.block] |= patch.mask }
}
