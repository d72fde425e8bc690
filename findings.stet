// Judges each region against its limit, and ranks the regions.
import ./blocks { Patch, has_lane, lanes }
import ./convert { Planes }
import ./estimate { Estimate }
import ./response { greater }

// A temperature that's exactly at the limit isn't below it.
pub table Verdict | words: Str {
  over            | "over"
  possibly_over   | "possibly over"
  below           | "below"
}

// What a frame shows of one region.
pub data Finding {
  // The region's position in the list that `Scene.new` was given.
  region: Int,
  name: Text,
  limit_celsius: F32,
  verdict: Verdict,

  // The range that the region's hottest spot is in.
  peak: Estimate,
  pixels: Int,

  // The pixels whose high estimate isn't below the limit, including those with no upper bound.
  pixels_at_risk: Int,
  saturated_pixels: Int,
}

pub Finding is Shown {
  fn text(self) -> Text {
    "{@name}: {@verdict.words} its limit of {@limit_celsius} °C, at {@peak}"
  }
}

// A region as a scene keeps it, with its shape turned into patches.
pub data Watched { name: Text, limit_celsius: F32, patches: List<Patch> }

pub fn judge(index: Int, region: Watched, planes: Planes) -> Finding {
  limit = region.limit_celsius
  tally = survey(region.patches, limit, planes)
  verdict: Verdict = if tally.at_risk == 0 {
    :below
  } else if tally.peak.low >= limit {
    :over
  } else {
    :possibly_over
  }

  Finding {
    region: index,
    name: region.name,
    limit_celsius: limit,
    verdict,
    peak: tally.peak,
    pixels: tally.pixels,
    pixels_at_risk: tally.at_risk,
    saturated_pixels: tally.saturated,
  }
}

type Tally { peak: Estimate, pixels: Int, at_risk: Int, saturated: Int }

simd fn survey(patches: [Patch], limit: F32, planes: Planes) -> Tally {
  nothing = -F32.infinity()
  var peak_lows = [nothing; lanes], peak_highs = [nothing; lanes]
  var pixels = 0, at_risk = 0, saturated = 0
  for patch in patches {
    start = Int(patch.block) * lanes
    lows = planes.lows[start..start + lanes]
    highs = planes.highs[start..start + lanes]
    for k in 0..lanes {
      peak_lows[k] = greater(if has_lane(patch.mask, k) { lows[k] } else { nothing }, peak_lows[k])
      peak_highs[k] =
        greater(if has_lane(patch.mask, k) { highs[k] } else { nothing }, peak_highs[k])
    }

    var below: u32 = 0
    for k in 0..lanes {
      below |= if highs[k] < limit { u32(1) << k } else { 0 }
    }

    pixels += patch.mask.count_ones()
    at_risk += (u32(patch.mask) & ~below).count_ones()
    saturated += (patch.mask & planes.saturated[patch.block]).count_ones()
  }

  var peak = Estimate { low: nothing, high: nothing }
  for k in 0..lanes {
    peak = Estimate {
      low: greater(peak_lows[k], peak.low),
      high: greater(peak_highs[k], peak.high),
    }
  }

  Tally { peak, pixels, at_risk, saturated }
}

// Returns the findings that aren't below their limits, with the worst first. Those that are surely
// over come before those that may be. Then the one whose high estimate is further past its limit
// wins, then the same for the low estimate, and then the one that was marked first.
pub fn rank(findings: [Finding]) -> List<Finding> {
  findings.filter(finding => finding.verdict is not :below).sorted_by(finding => {
    limit = F64(finding.limit_celsius)
    (Int(finding.verdict), limit - F64(finding.peak.high), limit - F64(finding.peak.low))
  })
}
