// A frame is converted a tile at a time, so that each pass over a tile finds it in the cache. A
// scene lists the blocks that each pass has to visit, so no pass branches on what's marked.
import ./blocks { Patch, all_lanes, lanes }

pub const tile_blocks = 512
pub const tile_pixels = tile_blocks * lanes

// Like a Patch, but its block is counted from the start of a tile.
pub data Piece { block: u16, mask: u16 }

// The pixels of a tile that are in the region with this index.
pub data Part { region: Size, pieces: List<Piece> }

// Blocks are counted from the start of the tile here.
pub data Tile {
  // The blocks that are all background, two at a time.
  open: List<(u16, u16)> = [],

  // The other blocks, and the background that's in them.
  closed: List<u16> = [],
  edges: List<Piece> = [],
  parts: List<Part> = [],
}

// Shares out a region's patches, which are in order, among the tiles.
pub fn add_region(edit tiles: [Tile], region: Size, patches: [Patch]) {
  for run in patches.chunks_by(patch => patch.block / tile_blocks) {
    pieces = run.map(patch => Piece { block: u16(patch.block % tile_blocks), mask: patch.mask })
    tiles[run[0].block / tile_blocks].parts.push(Part { region, pieces })
  }
}

// `marked` has a mask for each of the tile's blocks, of the pixels that are in some region.
pub fn Tile.add_background(edit self, marked: [u16]) {
  var waiting: u16? = none
  for block, mask in marked {
    if mask != 0 {
      @close(u16(block), ~mask)
    } else if waiting.take() is some(first) {
      @open.push((first, u16(block)))
    } else {
      waiting = u16(block)
    }
  }

  if waiting is some(block) { @close(block, all_lanes) }
  @open.shrink_to_fit()
  @closed.shrink_to_fit()
  @edges.shrink_to_fit()
}

fn Tile.close(edit self, block: u16, background: u16) {
  @closed.push(block)
  if background != 0 { @edges.push(Piece { block, mask: background }) }
}
