// Counts each region's pixels that have no upper bound, from the high plane's masks of them.
import ./blocks { is_set, lanes, max_pixels }
import ./counting { reaching_among }
import ./tallies { piece_reaches }
import ./tiles { Piece, Share, are_apart, members_in, members_of, share_adds_members, shares_fit }

// Whether the masks have just the pixels with no upper bound.
pub spec fn has_unbounded(masks: [u16], highs: [F32]) -> Bool {
  (every at, high in highs { is_set(masks, at) == not (high < F32.infinity()) })
    and every block, mask in masks { block * lanes < highs.size or mask == 0 }
}

pub spec fn unbounded_among(members: [Bool], highs: [F32]) -> Int {
  reaching_among(members, highs, F32.infinity())
}

// Adds a tile's pixels with no upper bound to each region's total.
pub inline fn add_unbounded(
  edit totals: [Size],
  shares: [Share],
  masks: [u16],
  highs: ProofOnly<List<F32>>,
) {
  proved require highs.size == masks.size * lanes, has_unbounded(masks, highs)
  proved require shares_fit(shares, masks.size, totals.size)
  proved require every total in totals { total <= max_pixels }

  claim never panics
  claim every index, before in old totals {
    totals[index] == before + unbounded_among(members_in(shares, index, highs.size), highs)
  }

  for done, share in shares {
    invariant every index, before in old totals {
      totals[index]
        == before + unbounded_among(members_in(shares[..done], index, highs.size), highs)
    }

    invariant every later in shares[done..] { totals[later.region] == (old totals)[later.region] }

    proof share_adds_members(shares, done, totals.size, highs.size)
    totals[share.region] += count_in_pieces(share.pieces, masks, highs)
  }
}

inline fn count_in_pieces(pieces: [Piece], masks: [u16], highs: ProofOnly<List<F32>>) -> Int {
  proved require highs.size == masks.size * lanes, has_unbounded(masks, highs)
  proved require are_apart(pieces, masks.size)

  claim never panics
  claim result == unbounded_among(members_of(pieces, highs.size), highs)

  var total = 0
  for done, piece in pieces {
    invariant total == unbounded_among(members_of(pieces[..done], highs.size), highs)

    mask = piece.mask & masks[piece.block]
    proof piece_reaches(pieces, done, highs, F32.infinity(), mask)
    total += mask.count_ones()
  }

  total
}
