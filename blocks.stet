// The vector loops see a frame as one long row, cut into blocks of 16 pixels. A part of the frame
// is a list of blocks with a bit for each pixel, so a ragged edge needs no scalar code.

import ./counting { count_gains, count_ignores_padding, count_true }

pub const lanes = 16
pub const all_lanes: u16 = 0xffff

// Bit k of `mask` stands for the pixel at `block * lanes + k`.
pub data Patch { block: u32, mask: u16 }

pub inline fn has_lane(mask: u16, lane: Int) -> Bool {
  require 0 <= lane < lanes

  (u32(mask) & (u32(1) << lane)) != 0
}

pub inline fn block_at<T: Plain>(items: [T], block: u16) -> [T; lanes] {
  require (block + 1) * lanes <= items.size

  claim every k in 0..lanes { identical(result[k], items[block * lanes + k]) }

  part = items.chunk(block, lanes)
  var row = [part[0]; lanes]
  for k in 0..lanes { row[k] = part[k] }
  row
}

pub spec fn Patch.has(self, at: Int) -> Bool {
  @block * lanes <= at < (@block + 1) * lanes and has_lane(@mask, at - @block * lanes)
}

pub spec fn has_pixel(patches: [Patch], at: Int) -> Bool {
  any patch in patches { patch.has(at) }
}

// Whether each patch has a pixel, and is in a later block than the ones before it.
pub spec fn are_in_order(patches: [Patch]) -> Bool {
  every j, patch in patches {
    patch.mask != 0 and every i in 0..j { patches[i].block < patch.block }
  }
}

// Whether each patch's block starts before this pixel.
pub spec fn all_start_before(patches: [Patch], end: Int) -> Bool {
  every patch in patches { patch.block * lanes < end }
}

pub const max_pixels = 65_535 * 65_535

// Adds the pixels from `start` up to `end`.
pub fn add_run(edit patches: List<Patch>, start: Int, end: Int) {
  require 0 <= start <= end <= max_pixels
  proved require are_in_order(patches), all_start_before(patches, start)

  claim never panics
  claim are_in_order(patches) and all_start_before(patches, end)
  claim every pixel: Int {
    has_pixel(patches, pixel) == (has_pixel(old patches, pixel) or start <= pixel < end)
  }

  var at = start
  while at < end {
    invariant start <= at <= end and are_in_order(patches) and all_start_before(patches, at)

    decreases end - at

    size = min(end - at, lanes - at % lanes)
    add_patch(edit patches, patch_of_run(at, size))
    at += size
  }
}

inline fn patch_of_run(start: Int, size: Int) -> Patch {
  require 0 <= start < max_pixels, 1 <= size <= lanes - start % lanes

  claim result.block == start / lanes and result.mask != 0
  claim every at: Int { result.has(at) == (start <= at < start + size) }

  Patch { block: u32(start / lanes), mask: lanes_from(start % lanes, size) }
}

inline fn lanes_from(first: Int, size: Int) -> u16 {
  require 0 <= first < lanes, 1 <= size <= lanes - first

  claim result != 0
  claim every k in 0..lanes { has_lane(result, k) == (first <= k < first + size) }

  u16.wrap(((u32(1) << size) -% 1) <<% first)
}

// Merges a patch into the last one, if they're in the same block.
inline fn add_patch(edit patches: List<Patch>, added: Patch) {
  proved require are_in_order(patches), added.mask != 0
  proved require every patch in patches { patch.block <= added.block }

  claim are_in_order(patches) and every patch in patches { patch.block <= added.block }
  claim every at: Int {
    has_pixel(patches, at) == (has_pixel(old patches, at) or added.has(at))
  }

  if edit patches.last() is some(last) and last.block == added.block {
    last.mask |= added.mask
  } else {
    patches.push(added)
  }
}

// For each pixel of a frame, whether the patches have it.
pub spec fn flags_of(patches: [Patch], size: Int) -> [Bool] {
  range_list(0, size).map(at => has_pixel(patches, at))
}

pub fn count_pixels(patches: [Patch], frame_size: ProofOnly<Size>) -> Int {
  spec padded = frame_size.ceil_div(lanes) * lanes
  proved require are_in_order(patches), all_start_before(patches, frame_size)
  proved require every at: Int { at < frame_size or not has_pixel(patches, at) }

  claim never panics
  claim result == count_true(flags_of(patches, frame_size))

  var total = 0
  for done, patch in patches {
    invariant total == count_true(flags_of(patches[..done], padded))

    proof count_gains(
      flags_of(patches[..done], padded),
      flags_of(patches[..done + 1], padded),
      patch.block,
      patch.mask,
    )
    total += patch.mask.count_ones()
  }

  proof count_ignores_padding(flags_of(patches, frame_size), flags_of(patches, padded))
  total
}

// Whether a pixel's bit is set, in a list with a mask for each block.
pub spec fn is_set(masks: [u16], at: Int) -> Bool {
  0 <= at < masks.size * lanes and has_lane(masks[at / lanes], at % lanes)
}

// Sets the bit of each pixel that the patches have.
pub fn mark(edit masks: [u16], patches: [Patch]) {
  proved require all_start_before(patches, masks.size * lanes)

  claim never panics
  claim every at: Int {
    is_set(masks, at) == (is_set(old masks, at) or has_pixel(patches, at))
  }

  for patch in patches { add_lanes(edit masks, patch.block, patch.mask) }
}

pub inline fn add_lanes(edit masks: [u16], block: Size, mask: u16) {
  require block < masks.size

  claim every at: Int {
    is_set(masks, at)
      == (is_set(old masks, at) or (at >= 0 and at / lanes == block and has_lane(mask, at % lanes)))
  }

  masks[block] |= mask
}
