// Judges each region against its limit, and ranks the regions.
import ./blocks { Patch, has_lane, lanes }
import ./convert { Planes }
import ./estimate { Estimate }
import ./response { greater }

// A temperature that's exactly at the limit isn't below it.
pub table Verdict | words: Str {
  over            | "over"
  possibly_over   | "possibly over"
  below           | "below"
}

// What a frame shows of one region.
pub data Finding {
  // The region's position in the list that `Scene.new` was given.
  region: Int,
  name: Text,
  limit_celsius: F32,
  verdict: Verdict,

  // The range that the region's hottest spot is in.
  peak: Estimate,
  pixels: Int,

  // The pixels whose high estimate isn't below the limit, including those with no upper bound.
  pixels_at_risk: Int,
  saturated_pixels: Int,
}

pub Finding is Shown {
  fn text(self) -> Text {
    "{@name}: {@verdict.words} its limit of {@limit_celsius} °C, at {@peak}"
  }
}

// A region as a scene keeps it, with its shape turned into patches.
pub data Watched { name: Text, limit_celsius: F32, patches: List<Patch> }
  where limit_celsius.is_finite()

pub fn judge(index: Int, region: Watched, planes: Planes) -> Finding {
  claim result.region == index and identical(result.limit_celsius, region.limit_celsius)
  claim (result.verdict is :below)
    == are_all_below(region.patches, planes.highs, region.limit_celsius)
  claim if result.verdict is :below { result.peak.high < result.limit_celsius }

  limit = region.limit_celsius
  tally = survey(region.patches, limit, planes)
  verdict: Verdict = if tally.at_risk == 0 {
    :below
  } else if tally.peak.low >= limit {
    :over
  } else {
    :possibly_over
  }

  Finding {
    region: index,
    name: region.name,
    limit_celsius: limit,
    verdict,
    peak: tally.peak,
    pixels: tally.pixels,
    pixels_at_risk: tally.at_risk,
    saturated_pixels: tally.saturated,
  }
}

// Whether every pixel of the patches has a high estimate that's below the limit.
pub spec fn are_all_below(patches: [Patch], highs: [F32], limit: F32) -> Bool {
  every patch in patches { is_patch_below(patch, highs, limit) }
}

spec fn is_patch_below(patch: Patch, highs: [F32], limit: F32) -> Bool {
  every k in 0..lanes {
    if has_lane(patch.mask, k) {
      highs.get(patch.block * lanes + k) is some(high) and high < limit
    }
  }
}

type Tally { peak: Estimate, pixels: Int, at_risk: Int, saturated: Int }

simd fn survey(patches: [Patch], limit: F32, planes: Planes) -> Tally {
  claim (result.at_risk == 0) == are_all_below(patches, planes.highs, limit)
  claim if result.at_risk == 0 and limit.is_finite() { result.peak.high < limit }

  nothing = -F32.infinity()
  var peak_lows = [nothing; lanes], peak_highs = [nothing; lanes]
  var pixels = 0, at_risk = 0, saturated = 0
  for done, patch in patches {
    invariant at_risk >= 0 and (at_risk == 0) == are_all_below(patches[..done], planes.highs, limit)
    invariant if at_risk == 0 and limit.is_finite() {
      every k in 0..lanes { peak_highs[k] < limit }
    }

    start = Int(patch.block) * lanes
    lows = planes.lows[start..start + lanes]
    highs = planes.highs[start..start + lanes]
    raise(edit peak_lows, lows, patch.mask)
    raise(edit peak_highs, highs, patch.mask)
    pixels += patch.mask.count_ones()
    at_risk += count_not_below(highs, patch.mask, limit)
    saturated += (patch.mask & planes.saturated[patch.block]).count_ones()
  }

  var peak = Estimate { low: nothing, high: nothing }
  for k in 0..lanes {
    peak = Estimate {
      low: greater(peak_lows[k], peak.low),
      high: greater(peak_highs[k], peak.high),
    }
  }

  Tally { peak, pixels, at_risk, saturated }
}

// Raises each masked lane's peak to its value, if that's higher.
inline fn raise(edit peaks: [F32; lanes], values: [F32], mask: u16) {
  require values.size == lanes

  claim every k in 0..lanes {
    identical(peaks[k], (old peaks)[k]) or (has_lane(mask, k) and identical(peaks[k], values[k]))
  }

  for k in 0..lanes {
    peaks[k] = if has_lane(mask, k) { greater(values[k], peaks[k]) } else { peaks[k] }
  }
}

inline fn count_not_below(highs: [F32], mask: u16, limit: F32) -> Int {
  require highs.size == lanes

  claim 0 <= result <= lanes
  claim (result == 0) == every k in 0..lanes { not has_lane(mask, k) or highs[k] < limit }

  var below: u32 = 0
  for k in 0..lanes {
    below |= if highs[k] < limit { u32(1) << k } else { 0 }
  }

  (u32(mask) & ~below).count_ones()
}

// Returns the findings that aren't below their limits, with the worst first. Those that are surely
// over come before those that may be. Then the one whose high estimate is further past its limit
// wins, then the same for the low estimate, and then the one that was marked first.
pub fn rank(findings: [Finding]) -> List<Finding> {
  claim every finding in findings {
    finding.verdict is :below or any ranked in result { identical(ranked, finding) }
  }

  claim result.size == findings.count(finding => finding.verdict is not :below)
  claim every ranked in result { ranked.verdict is not :below }

  findings.filter(finding => finding.verdict is not :below).sorted_by(finding => {
    limit = F64(finding.limit_celsius)
    (Int(finding.verdict), limit - F64(finding.peak.high), limit - F64(finding.peak.low))
  })
}
