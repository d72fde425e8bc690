// Judges each region against its limit, and ranks the regions.
import ./estimate { Estimate }
import ./tallies { Tally, Watched }

// A temperature that's exactly at the limit isn't below it.
pub table Verdict | words: Str {
  over            | "over"
  possibly_over   | "possibly over"
  below           | "below"
}

// What a frame shows of one region.
pub data Finding {
  // The region's position in the list that `Scene.new` was given.
  region: Int,
  name: Text,
  limit_celsius: F32,
  verdict: Verdict,

  // The range that the region's hottest spot is in.
  peak: Estimate,
  pixels: Int,

  // The pixels whose high estimate isn't below the limit, including those with no upper bound.
  pixels_at_risk: Int,
  saturated_pixels: Int,
}

pub Finding is Shown {
  fn text(self) -> Text {
    "{@name}: {@verdict.words} its limit of {@limit_celsius} °C, at {@peak}"
  }
}

pub fn judge(index: Int, region: Watched, low: Tally, high: Tally) -> Finding {
  claim result.region == index and identical(result.limit_celsius, region.limit_celsius)
  claim (result.verdict is :below) == (high.reaching == 0)
  claim if result.verdict is :below and high.is_consistent(region.limit_celsius) {
    result.peak.high < region.limit_celsius
  }

  peak = Estimate { low: low.peak(), high: high.peak() }
  verdict: Verdict = if high.reaching == 0 {
    :below
  } else if peak.low >= region.limit_celsius {
    :over
  } else {
    :possibly_over
  }

  Finding {
    region: index,
    name: region.name,
    limit_celsius: region.limit_celsius,
    verdict,
    peak,
    pixels: region.pixels,
    pixels_at_risk: high.reaching,
    saturated_pixels: low.saturated,
  }
}

// Returns the findings that aren't below their limits, with the worst first. Those that are surely
// over come before those that may be. Then the one whose high estimate is further past its limit
// wins, then the same for the low estimate, and then the one that was marked first.
pub fn rank(findings: [Finding]) -> List<Finding> {
  claim every finding in findings {
    finding.verdict is :below or any ranked in result { identical(ranked, finding) }
  }

  claim result.size == findings.count(finding => finding.verdict is not :below)
  claim every ranked in result { ranked.verdict is not :below }

  findings.filter(finding => finding.verdict is not :below).sorted_by(finding => {
    limit = F64(finding.limit_celsius)
    (Int(finding.verdict), limit - F64(finding.peak.high), limit - F64(finding.peak.low))
  })
}
