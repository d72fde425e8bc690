// A frame is converted a tile at a time, so that each pass over a tile finds it in the cache. A
// scene lists the blocks that each pass has to visit, so no pass branches on what's marked.
import ./blocks {
  Patch, all_lanes, all_start_before, are_in_order, has_lane, has_pixel, is_set, lanes,
}

pub const tile_blocks = 512
pub const tile_pixels = tile_blocks * lanes

// Like a Patch, but its block is counted from the start of a tile.
pub data Piece { block: u16, mask: u16 }

pub spec fn Piece.has(self, at: Int) -> Bool {
  at >= 0 and at / lanes == @block and has_lane(@mask, at % lanes)
}

pub spec fn is_in(pieces: [Piece], at: Int) -> Bool {
  any piece in pieces { piece.has(at) }
}

// For each of a tile's pixels, whether the pieces have it.
pub spec fn members_of(pieces: [Piece], size: Int) -> [Bool] {
  range_list(0, size).map(at => is_in(pieces, at))
}

// Whether each piece is in its own block, of a tile that has this many.
pub spec fn are_apart(pieces: [Piece], blocks: Int) -> Bool {
  every j, piece in pieces {
    piece.block < blocks and every i in 0..j { pieces[i].block != piece.block }
  }
}

// One region's share of a tile: the pixels there that are in the region with this index.
pub data Share { region: Size, pieces: List<Piece> }

// Whether no region has two shares, and every index is in range.
pub spec fn shares_fit(shares: [Share], blocks: Int, regions: Int) -> Bool {
  every j, share in shares {
    share.region < regions
      and are_apart(share.pieces, blocks)
      and every i in 0..j { shares[i].region < share.region }
  }
}

// The regions that have a pixel of a tile.
pub spec fn regions_in(shares: [Share], at: Int) -> [Int] {
  claim every region: Int {
    result.has(region) == any share in shares { share.region == region and is_in(share.pieces, at) }
  }

  last = shares.last() else return []
  before = regions_in(shares[..shares.size - 1], at)
  if is_in(last.pieces, at) { before + [Int(last.region)] } else { before }
}

// For each of a tile's pixels, whether this region has it.
pub spec fn members_in(shares: [Share], region: Int, size: Int) -> [Bool] {
  range_list(0, size).map(at => regions_in(shares, at).has(region))
}

// Only a region's own share adds to its members.
pub proof fn share_adds_members(shares: [Share], done: Int, regions: Int, size: Int) {
  require 0 <= done < shares.size, size >= 0, shares_fit(shares, size / lanes, regions)

  spec share = shares[done]
  claim members_in(shares[..done + 1], share.region, size) == members_of(share.pieces, size)
  claim every region in 0..regions {
    region == share.region
      or members_in(shares[..done + 1], region, size) == members_in(shares[..done], region, size)
  }
}

// Blocks and pixels are counted from the start of the tile here.
pub data Tile {
  // The blocks that are all background, two at a time.
  open: List<(u16, u16)> = [],

  // The other blocks, and the background that's in them.
  closed: List<u16> = [],
  edges: List<Piece> = [],
  shares: List<Share> = [],
}

// How many times a block is in these pairs.
pub spec fn times_in(pairs: [(u16, u16)], block: Int) -> Int {
  pairs.count(pair => pair.0 == block) + pairs.count(pair => pair.1 == block)
}

pub spec fn times_listed(blocks: [u16], block: Int) -> Int { blocks.count(each => each == block) }

// Whether each block is listed once, and the background is just the pixels that are in no region.
pub spec fn Tile.has_background(self, blocks: Int) -> Bool {
  (every block: Int {
    times_in(@open, block) + times_listed(@closed, block) == Int(0 <= block < blocks)
  })
    and @open.size <= blocks
    and @closed.size <= blocks
    and (every piece in @edges { piece.block < blocks })
    and every at in 0..blocks * lanes {
      is_bare = regions_in(@shares, at).is_empty()
      if times_listed(@closed, at / lanes) > 0 {
        is_in(@edges, at) == is_bare
      } else {
        is_bare and not is_in(@edges, at)
      }
    }
}

// The regions that have a pixel of the frame.
pub spec fn regions_at(tiles: [Tile], at: Int) -> [Int] {
  if 0 <= at < tiles.size * tile_pixels {
    regions_in(tiles[at / tile_pixels].shares, at % tile_pixels)
  } else {
    []
  }
}

// For each of a frame's pixels, whether this region has it.
pub spec fn members_at(tiles: [Tile], region: Int, size: Int) -> [Bool] {
  range_list(0, size).map(at => regions_at(tiles, at).has(region))
}

// How many of a frame's blocks are in one of its tiles.
pub spec fn blocks_in(index: Int, blocks: Int) -> Int {
  min(blocks - index * tile_blocks, tile_blocks)
}

pub spec fn all_shares_fit(tiles: [Tile], blocks: Int, regions: Int) -> Bool {
  tiles.size == blocks.ceil_div(tile_blocks)
    and every index, tile in tiles { shares_fit(tile.shares, blocks_in(index, blocks), regions) }
}

// Whether these tiles are ready for a frame with this many blocks and regions.
pub spec fn are_ready(tiles: [Tile], blocks: Int, regions: Int) -> Bool {
  all_shares_fit(tiles, blocks, regions)
    and every index, tile in tiles { tile.has_background(blocks_in(index, blocks)) }
}

// Shares out the next region's patches among the tiles of a frame that has this many blocks.
pub fn add_region(edit tiles: [Tile], region: Size, patches: [Patch], blocks: ProofOnly<Size>) {
  proved require all_shares_fit(tiles, blocks, region)
  proved require are_in_order(patches), all_start_before(patches, blocks * lanes)

  claim never panics
  claim all_shares_fit(tiles, blocks, region + 1)
  claim every at: Int {
    regions_at(tiles, at)
      == if has_pixel(patches, at) {
        regions_at(old tiles, at) + [Int(region)]
      } else {
        regions_at(old tiles, at)
      }
  }

  var start: Size = 0
  while start < patches.size {
    invariant every index, tile in tiles {
      if start < patches.size and index >= patches[start].block / tile_blocks {
        identical(tile.shares, (old tiles)[index].shares)
      }
    }

    invariant every at: Int {
      regions_at(tiles, at)
        == if has_pixel(patches[..start], at) {
          regions_at(old tiles, at) + [Int(region)]
        } else {
          regions_at(old tiles, at)
        }
    }

    // Each run starts in a later tile than the last one, so no tile gets two shares of a region.
    invariant if 0 < start < patches.size {
      patches[start - 1].block / tile_blocks < patches[start].block / tile_blocks
    }

    decreases patches.size - start

    index = Size(patches[start].block / tile_blocks)
    var end: Size = start + 1
    while end < patches.size and patches[end].block / tile_blocks == index { end += 1 }

    pieces = pieces_of(patches[start..end], proof_only(index), blocks)
    add_share(edit tiles, index, Share { region, pieces }, blocks)
    start = end
  }
}

// The patches are all in the tile with this index.
inline fn pieces_of(
  patches: [Patch],
  index: ProofOnly<Size>,
  blocks: ProofOnly<Size>,
) -> List<Piece> {
  proved require are_in_order(patches)
  proved require every patch in patches {
    patch.block / tile_blocks == index and patch.block < blocks
  }

  claim are_apart(result, blocks_in(index, blocks))
  claim every at: Int {
    has_pixel(patches, at)
      == (at >= 0 and at / tile_pixels == index and is_in(result, at % tile_pixels))
  }

  patches.map(patch => Piece { block: u16(patch.block % tile_blocks), mask: patch.mask })
}

inline fn add_share(edit tiles: [Tile], index: Size, take share: Share, blocks: ProofOnly<Size>) {
  require index < tiles.size
  proved require all_shares_fit(tiles, blocks, share.region + 1),
    are_apart(share.pieces, blocks_in(index, blocks))
  proved require shares_fit(tiles[index].shares, blocks_in(index, blocks), share.region)

  claim all_shares_fit(tiles, blocks, share.region + 1)
  claim every other, tile in tiles { other == index or identical(tile, (old tiles)[other]) }
  claim every at: Int {
    regions_at(tiles, at)
      == if at >= 0 and at / tile_pixels == index and is_in(share.pieces, at % tile_pixels) {
        regions_at(old tiles, at) + [Int(share.region)]
      } else {
        regions_at(old tiles, at)
      }
  }

  tiles[index].shares.push(share)
}

// `marked` has a mask for each block of the frame, of the pixels that are in some region.
pub fn add_background(edit tiles: [Tile], marked: [u16], regions: ProofOnly<Size>) {
  proved require all_shares_fit(tiles, marked.size, regions)
  proved require every at: Int { is_set(marked, at) == not regions_at(tiles, at).is_empty() }

  claim never panics
  claim are_ready(tiles, marked.size, regions)
  claim every at: Int { regions_at(tiles, at) == regions_at(old tiles, at) }

  for index in 0..tiles.size {
    masks = marked.chunk_up_to(index, tile_blocks)
    tiles[index].add_background(masks)
  }
}

fn Tile.add_background(edit self, marked: [u16]) {
  require marked.size <= tile_blocks
  proved require every at in 0..marked.size * lanes {
    is_set(marked, at) == not regions_in(@shares, at).is_empty()
  }

  claim never panics
  claim @has_background(marked.size) and identical(@shares, old @shares)

  var open = List<(u16, u16)>(), closed = List<u16>(), edges = List<Piece>(), waiting: u16? = none
  for block, mask in marked {
    invariant every each: Int {
      times_in(open, each)
          + times_listed(closed, each)
          + Int(waiting is some(first) and first == each)
        == Int(0 <= each < block)
    }

    invariant every each in 0..block { (times_listed(closed, each) > 0) == (marked[each] != 0) }
    invariant if waiting is some(first) { first < block and marked[first] == 0 }
    invariant open.size <= block
      and closed.size + Int(waiting is not none) <= block
      and edges.size <= block
    invariant every piece in edges { piece.block < block }
    invariant every at: Int {
      is_in(edges, at)
        == (0 <= at < block * lanes and marked[at / lanes] != 0 and not is_set(marked, at))
    }

    if mask != 0 {
      closed.push(u16(block))
      add_edge(edit edges, u16(block), mask)
    } else if waiting.take() is some(first) {
      open.push((first, u16(block)))
    } else {
      waiting = u16(block)
    }
  }

  if waiting is some(block) {
    closed.push(block)
    add_edge(edit edges, block, 0)
  }

  open.shrink_to_fit()
  closed.shrink_to_fit()
  edges.shrink_to_fit()
  (@open, @closed, @edges) = (open, closed, edges)
}

// Adds the pixels of a block that aren't marked.
inline fn add_edge(edit edges: List<Piece>, block: u16, marked: u16) {
  claim edges.size <= old edges.size + 1
  claim every piece in edges { piece.block == block or (old edges).has(piece) }
  claim every at: Int {
    is_in(edges, at)
      == (is_in(old edges, at)
        or (at >= 0 and at / lanes == block and not has_lane(marked, at % lanes)))
  }

  if marked != all_lanes { edges.push(Piece { block, mask: ~marked }) }
}
