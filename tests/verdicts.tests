// What one frame shows of each region, and the ranking of those findings.
import thermal { Finding, Region, Scene, Verdict }
import ./helpers/plain { plain_frame }
import ./helpers/reviews { any_review, each_review, pixels_in }
import ./helpers/rows { finding_for, measure_row, strip }
import ./helpers/samples { hazy_air, paint, polished, rectangle, sample_camera }

test "the same count is safe on paint, and not on polished metal" {
  expect "{finding_for(paint, 3900, 200.0)}" == "hull: below its limit of 200 °C, at 60 to 72 °C"
  expect finding_for(polished, 3900, 200.0).verdict == :possibly_over
  expect finding_for(polished, 3900, 150.0).verdict == :over
}

test "an estimate that's exactly at the limit isn't below it" {
  peak = finding_for(paint, 3900, 0.0).peak
  expect finding_for(paint, 3900, peak.high.nextafter(1000.0)).verdict == :below
  expect finding_for(paint, 3900, peak.high).verdict == :possibly_over
  expect finding_for(paint, 3900, peak.low.nextafter(1000.0)).verdict == :possibly_over
  expect finding_for(paint, 3900, peak.low).verdict == :over
}

test "one saturated or dead pixel, anywhere, keeps a region from being below any limit" {
  var frame = List.filled(35, u16(3000))
  frame[each(0..35)] = each(u16(0), 60_000)
  row = strip("row", 0, paint, F32.max_value(), width: 35)
  finding = measure_row([row], frame).findings[0]
  expect finding.verdict == :possibly_over and finding.pixels_at_risk == 1
  expect not finding.peak.has_upper_bound()
}

test "a hot pixel beside a region doesn't count against it" {
  finding = measure_row([strip("door", 1, paint, 100.0)], [65_535, 3000, 65_535]).findings[0]
  expect finding.verdict == :below and finding.saturated_pixels == 0
}

test "a region is judged by any other surface that's marked over it, in either order" {
  (door, hull) = (strip("door", 0, paint, 200.0), strip("hull", 0, polished, 1000.0))
  ranking = measure_row(each([door, hull], [hull, door]), [3900]).ranking()
  expect ranking.map(finding => finding.name) == ["door"]
}

test "the ranking has what's surely over, then what's unbounded, then the rest" {
  regions = [
    strip("safe", 0, paint, 200.0),
    strip("may be a little over", 1, polished, 590.0),
    strip("may be far over", 2, polished, 200.0),
    strip("a tie", 2, polished, 200.0),
    strip("dead pixel", 3, paint, 1000.0),
    strip("saturated", 4, paint, 1000.0),
    strip("a little over", 0, paint, 55.0),
    strip("far over", 0, paint, 10.0),
  ]

  ranking = measure_row(regions, [3900, 3900, 3900, 0, 60_000]).ranking()
  expect ranking.map(finding => finding.region) == [7, 6, 5, 4, 2, 3, 1]
}

test "findings agree with a plain look at each region's pixels" (_run: u64) {
  review = each_review()
  (reading, plain) = (review.reading(), plain_frame(review))
  expect reading.findings.size == review.regions.size
  for index, region in review.regions {
    (finding, pixels, limit) =
      (reading.findings[index], pixels_in(review, region), region.limit_celsius)
    expect (finding.region, finding.name, finding.limit_celsius) == (index, region.name, limit)
    expect finding.peak.low == pixels.map(at => reading.lows()[at]).max()
    expect finding.peak.high == pixels.map(at => reading.highs()[at]).max()
    expect finding.pixels == pixels.size
    expect finding.pixels_at_risk == pixels.count(at => reading.highs()[at] >= limit)
    expect finding.saturated_pixels
      == pixels.count(at => review.frame[at] >= review.camera.saturation_count)
    expect (finding.verdict == :below) == (finding.peak.high < limit)
    expect (finding.verdict == :over) == (finding.peak.low >= limit)

    // Rounding never clears a region that the plain version wouldn't.
    if finding.verdict is :below { expect pixels.all(at => plain[at].high < F64(limit)) }
  }
}

test "the ranking has each region that could exceed its limit, worst first" (_run: u64) {
  reading = any_review().reading()
  ranking = reading.ranking()
  expect ranking.sorted_by(finding => finding.region)
    == reading.findings.filter(finding => finding.peak.high >= finding.limit_celsius)
  for i in 1..ranking.size {
    (worse, better) = (ranking[i - 1], ranking[i])
    if worse.verdict == better.verdict {
      expect excess(worse) >= excess(better)
    } else {
      expect worse.verdict == Verdict.over
    }
  }
}

fn excess(finding: Finding) -> F64 { F64(finding.peak.high) - F64(finding.limit_celsius) }

// A block's number no longer fits in 16 bits there.
test "a saturated pixel counts in the far corner of a large frame" {
  set_time_limit(120s)
  var frame = List.filled(1280 * 1024, u16(3000))
  frame[frame.size - 1] = 60_000
  corner = Region { ..strip("corner", 0, paint, 250.0), shape: rectangle(1270, 1014, 10, 10) }
  finding = Scene(sample_camera(1280, 1024), hazy_air, paint, [corner]).measure(frame).findings[0]
  expect finding.verdict == :over and not finding.peak.has_upper_bound()
  expect (finding.pixels, finding.pixels_at_risk, finding.saturated_pixels) == (100, 1, 1)
}

test "the last of many regions is judged like the first" {
  count = each(70, 300)
  regions = List.filled_by(count, x => strip("spot {x}", x, paint, 250.0))
  reading =
    measure_row(regions, List.filled_by(count, x => if x == count - 1 { 60_000 } else { 3000 }))
  expect reading.ranking().map(finding => finding.region) == [count - 1]
  for finding in reading.findings[..count - 1] { expect finding.peak == reading.findings[0].peak }
}
