// Judges each region against its limit, and ranks the regions.
import masks { bitmask_x16 }
import ./blocks { Patch, has_lane, lanes }
import ./convert { Plane, Watched }
import ./estimate { Estimate }
import ./response { greater }

// A temperature that's exactly at the limit isn't below it.
pub table Verdict | words: Str {
  over            | "over"
  possibly_over   | "possibly over"
  below           | "below"
}

// What a frame shows of one region.
pub data Finding {
  // The region's position in the list that `Scene.new` was given.
  region: Int,
  name: Text,
  limit_celsius: F32,
  verdict: Verdict,

  // The range that the region's hottest spot is in.
  peak: Estimate,
  pixels: Int,

  // The pixels whose high estimate isn't below the limit, including those with no upper bound.
  pixels_at_risk: Int,
  saturated_pixels: Int,
}

pub Finding is Shown {
  fn text(self) -> Text {
    "{@name}: {@verdict.words} its limit of {@limit_celsius} °C, at {@peak}"
  }
}

// What one bound's plane shows of one region.
pub data Tally {
  peak: F32,

  // How many of its pixels aren't below its limit, and how many the plane has flagged.
  reaching: Int,
  flagged: Int,
}

// One bound's plane, with a tally for each region. `reaching` has a mask for each block, of the
// pixels that aren't below the limit of some region that they're in.
pub data Survey { plane: Plane, tallies: List<Tally>, reaching: List<u16> }

pub fn survey(regions: [Watched], take plane: Plane) -> Survey {
  var reaching = List.filled(plane.flagged.size, u16(0)), tallies = List<Tally>()
  tallies.reserve_exact(regions.size)
  for region in regions {
    tallies.push(tally(region.patches, region.limit_celsius, plane, edit reaching))
  }

  Survey { plane, tallies, reaching }
}

pub fn judge(index: Int, region: Watched, low: Tally, high: Tally) -> Finding {
  claim result.region == index and identical(result.limit_celsius, region.limit_celsius)
  claim (result.verdict is :below) == (high.reaching == 0)
  claim identical(result.peak.high, high.peak)

  verdict: Verdict = if high.reaching == 0 {
    :below
  } else if low.peak >= region.limit_celsius {
    :over
  } else {
    :possibly_over
  }

  Finding {
    region: index,
    name: region.name,
    limit_celsius: region.limit_celsius,
    verdict,
    peak: Estimate { low: low.peak, high: high.peak },
    pixels: region.pixels,
    pixels_at_risk: high.reaching,
    saturated_pixels: low.flagged,
  }
}

// Whether every pixel of the patches has a high estimate that's below the limit.
pub spec fn are_all_below(patches: [Patch], highs: [F32], limit: F32) -> Bool {
  every patch in patches { is_patch_below(patch, highs, limit) }
}

spec fn is_patch_below(patch: Patch, highs: [F32], limit: F32) -> Bool {
  every k in 0..lanes {
    if has_lane(patch.mask, k) {
      highs.get(patch.block * lanes + k) is some(high) and high < limit
    }
  }
}

simd fn tally(patches: [Patch], limit: F32, plane: Plane, edit all_reaching: [u16]) -> Tally {
  claim (result.reaching == 0) == are_all_below(patches, plane.celsius, limit)
  claim if result.reaching == 0 and limit.is_finite() { result.peak < limit }

  var peaks = [-F32.infinity(); lanes], reaching = 0, flagged = 0
  for done, patch in patches {
    invariant reaching >= 0
    invariant (reaching == 0) == are_all_below(patches[..done], plane.celsius, limit)
    invariant if reaching == 0 and limit.is_finite() {
      every k in 0..lanes { peaks[k] < limit }
    }

    start = Int(patch.block) * lanes
    celsius = plane.celsius[start..start + lanes]
    raise(edit peaks, celsius, patch.mask)
    mask = lanes_not_below(celsius, patch.mask, limit)
    all_reaching[patch.block] |= mask
    reaching += mask.count_ones()
    flagged += (patch.mask & plane.flagged[patch.block]).count_ones()
  }

  var peak = -F32.infinity()
  for k in 0..lanes { peak = greater(peaks[k], peak) }
  Tally { peak, reaching, flagged }
}

// Raises each masked lane's peak to its value, if that's higher.
inline fn raise(edit peaks: [F32; lanes], values: [F32], mask: u16) {
  require values.size == lanes

  claim every k in 0..lanes {
    identical(peaks[k], (old peaks)[k]) or (has_lane(mask, k) and identical(peaks[k], values[k]))
  }

  for k in 0..lanes {
    peaks[k] = if has_lane(mask, k) { greater(values[k], peaks[k]) } else { peaks[k] }
  }
}

inline fn lanes_not_below(values: [F32], mask: u16, limit: F32) -> u16 {
  require values.size == lanes

  claim (result == 0) == every k in 0..lanes { not has_lane(mask, k) or values[k] < limit }

  mask & ~bitmask_x16(k => values[k] < limit)
}

// Returns the findings that aren't below their limits, with the worst first. Those that are surely
// over come before those that may be. Then the one whose high estimate is further past its limit
// wins, then the same for the low estimate, and then the one that was marked first.
pub fn rank(findings: [Finding]) -> List<Finding> {
  claim every finding in findings {
    finding.verdict is :below or any ranked in result { identical(ranked, finding) }
  }

  claim result.size == findings.count(finding => finding.verdict is not :below)
  claim every ranked in result { ranked.verdict is not :below }

  findings.filter(finding => finding.verdict is not :below).sorted_by(finding => {
    limit = F64(finding.limit_celsius)
    (Int(finding.verdict), limit - F64(finding.peak.high), limit - F64(finding.peak.low))
  })
}
