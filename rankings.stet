// Ranks a frame's findings, and a drill's summaries. Each order is written twice, as a spec
// function and as the key of a sort. They share no code, so that a slip in one fails the proof.
import ./estimate { Estimate }
import ./findings { Finding }
import ./summaries { Summary }

// How far a peak's high and low are under a limit. Each is negative if it's past it.
spec fn room(limit: F32, peak: Estimate) -> (F64, F64) {
  (F64(limit) - F64(peak.high), F64(limit) - F64(peak.low))
}

// Whether one finding belongs ahead of another. Those that are surely over come before those that
// may be. Then the one whose high estimate is further past its limit wins, then the same for the
// low estimate, and then the one that was marked first.
pub spec fn is_finding_ahead(first: Finding, second: Finding) -> Bool {
  if first.verdict != second.verdict { return first.verdict is :over }
  (high, low) = room(first.limit_celsius, first.peak)
  (other_high, other_low) = room(second.limit_celsius, second.peak)
  high < other_high
    or (high == other_high
      and (low < other_low or (low == other_low and first.region < second.region)))
}

// Returns the findings that aren't below, with the worst first. The sort is stable, so the last
// ties go to the first that was marked.
pub fn rank_findings(findings: [Finding]) -> List<Finding> {
  proved require every index, finding in findings { finding.region == index and finding.is_sound() }

  claim is_permutation(result, findings.filter(finding => finding.verdict is not :below))
  claim every j, ranked in result {
    every i in 0..j { is_finding_ahead(result[i], ranked) }
  }

  at_risk = findings.filter(finding => finding.verdict is not :below)
  prove every j, later in at_risk {
    every i in 0..j { at_risk[i].region < later.region }
  }

  prove every finding in at_risk {
    (high, low) = room(finding.limit_celsius, finding.peak)
    not high.is_nan() and not low.is_nan()
  }

  ranking = at_risk.sorted_by(finding => {
    limit = F64(finding.limit_celsius)
    (Int(finding.verdict), limit - F64(finding.peak.high), limit - F64(finding.peak.low))
  })

  prove every j, b in ranking {
    every i in 0..j { Int(ranking[i].verdict) <= Int(b.verdict) }
  }

  prove every j, b in ranking {
    every i in 0..j { not is_finding_ahead(b, ranking[i]) }
  }

  ranking
}

// Whether one summary belongs ahead of another, whichever appeared first.
pub spec fn is_summary_ahead(first: Summary, second: Summary) -> Bool {
  if first.over.total_ms != second.over.total_ms {
    return first.over.total_ms > second.over.total_ms
  }

  if first.possibly_over.total_ms != second.possibly_over.total_ms {
    return first.possibly_over.total_ms > second.possibly_over.total_ms
  }

  if first.unseen.total_ms != second.unseen.total_ms {
    return first.unseen.total_ms > second.unseen.total_ms
  }

  (high, low) = room(first.limit_celsius, first.peak)
  (other_high, other_low) = room(second.limit_celsius, second.peak)
  high < other_high or (high == other_high and low < other_low)
}

// Returns the summaries that aren't below, with the worst first. The sort is stable, so the last
// ties go to the first to appear.
pub fn rank_summaries(summaries: [Summary]) -> List<Summary> {
  proved require every summary in summaries { summary.is_sound() }

  claim is_permutation(result, summaries.filter(summary => summary.verdict is not :below))
  claim every j, ranked in result {
    every i in 0..j { not is_summary_ahead(ranked, result[i]) }
  }

  at_risk = summaries.filter(summary => summary.verdict is not :below)
  prove every summary in at_risk {
    (high, low) = room(summary.limit_celsius, summary.peak)
    not high.is_nan() and not low.is_nan()
  }

  at_risk.sorted_by(summary => {
    limit = F64(summary.limit_celsius)
    (
      -summary.over.total_ms,
      -summary.possibly_over.total_ms,
      -summary.unseen.total_ms,
      limit - F64(summary.peak.high),
      limit - F64(summary.peak.low),
    )
  })
}
