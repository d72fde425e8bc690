// Counts of pixels, for proofs. Each list here has an item for each pixel.
import ./blocks { has_lane, lanes }

pub spec fn count_true(flags: [Bool]) -> Int { flags.count(flag => flag) }

pub proof fn count_ignores_padding(flags: [Bool], padded: [Bool]) {
  require flags.size <= padded.size,
    every at, flag in padded { flag == (at < flags.size and flags[at]) }

  claim count_true(padded) == count_true(flags)
}

// Adding a mask's pixels, in a block that had none, adds its number of bits.
pub proof fn count_gains(before: [Bool], after: [Bool], block: Int, mask: u16) {
  require 0 <= block, (block + 1) * lanes <= before.size, after.size == before.size
  require every at, flag in after {
    if at / lanes == block {
      not before[at] and flag == has_lane(mask, at % lanes)
    } else {
      flag == before[at]
    }
  }

  claim count_true(after) == count_true(before) + mask.count_ones()

  prove every n in 0..=after.size {
    count_true(after[..n]) == count_true(before[..n]) + lanes_before(mask, n - block * lanes)
  }

  prove lanes_before(mask, lanes) == mask.count_ones()
}

spec fn lanes_before(mask: u16, end: Int) -> Int {
  if end <= 0 {
    0
  } else {
    lanes_before(mask, end - 1) + Int(end <= lanes and has_lane(mask, end - 1))
  }
}

// For each value, whether it's a member that isn't below the limit.
pub spec fn which_reach(members: [Bool], values: [F32], limit: F32) -> [Bool] {
  range_list(0, min(members.size, values.size)).map(at => members[at] and not (values[at] < limit))
}

pub spec fn reaching_among(members: [Bool], values: [F32], limit: F32) -> Int {
  count_true(which_reach(members, values, limit))
}

pub proof fn reaching_splits(members: [Bool], values: [F32], start: Int, limit: F32) {
  require 0 <= start <= values.size, members.size == values.size

  claim reaching_among(members, values, limit)
    == reaching_among(members[..start], values[..start], limit)
      + reaching_among(members[start..], values[start..], limit)

  prove which_reach(members, values, limit)
    == which_reach(members[..start], values[..start], limit)
      + which_reach(members[start..], values[start..], limit)
}
