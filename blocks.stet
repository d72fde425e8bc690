// The vector loops see a frame as one long row, cut into blocks of 16 pixels. A part of the frame
// is a list of blocks with a bit for each pixel, so a ragged edge needs no scalar code.

pub const lanes = 16

// Bit k of `mask` stands for the pixel at `block * lanes + k`.
pub data Patch { block: u32, mask: u16 }

pub inline fn has_lane(mask: u16, lane: Int) -> Bool {
  require 0 <= lane < lanes

  (u32(mask) & (u32(1) << lane)) != 0
}

// Adds the pixels from `start` up to `end`, which must come after all that `patches` has.
pub fn add_run(edit patches: List<Patch>, start: Int, end: Int) {
  var at = start
  while at < end {
    decreases end - at

    (block, lane) = (u32(at / lanes), at % lanes)
    size = min(end - at, lanes - lane)
    mask = u16(((1 << size) - 1) << lane)
    if edit patches.last() is some(last) and last.block == block {
      last.mask |= mask
    } else {
      patches.push(Patch { block, mask })
    }

    at += size
  }
}

// Says that a patch shows the surface with this index.
pub data Layer { patch: Patch, surface: u32 }

// Merges the surfaces' patches into one list, in the order of their blocks. The pixels that none of
// them has go to one more surface, whose index comes after theirs, so every pixel has a layer.
pub fn stack_layers(surfaces: [List<Patch>], pixel_count: Size) -> List<Layer> {
  var layers = List<Layer>(), unmarked = List.filled(pixel_count.ceil_div(lanes), u16(0xffff))
  for surface, patches in surfaces {
    for patch in patches {
      layers.push(Layer { patch, surface: u32(surface) })
      unmarked[patch.block] &= ~patch.mask
    }
  }

  for block, mask in unmarked {
    if mask == 0 { continue }
    layers.push(Layer { patch: Patch { block: u32(block), mask }, surface: u32(surfaces.size) })
  }

  layers.sort_by_int(layer => layer.patch.block)
  layers
}
