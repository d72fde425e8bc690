// Counts that are too low to explain: which they are, and then how findings and summaries tell them
// from saturated ones.
import sim
import thermal { Air, Bound, Camera, Drill, Estimate, Range, Scene, StateTime, Surface }
import ./helpers/colors { blue, color_at, magenta }
import ./helpers/drills { engine_drill, only_summary, ranked_names }
import ./helpers/plain { agrees, plain_frame }
import ./helpers/reviews { any_review, each_review, pixels_in }
import ./helpers/rows { finding_for, measure_row, strip, text_at }
import ./helpers/samples {
  clear_air, hazy_air, paint, perfect_radiator, polished, polished_by_fire, sample_camera, soot,
  vacuum,
}

const no_bounds = Estimate { low: -273.15, high: F32.infinity() }

test "a count that's too low to explain has no bounds, and isn't saturated" {
  near_fire = Surface { ..polished, reflected_celsius: Range(300.0, 400.0) }
  reading = Scene(sample_camera(2, 1), hazy_air, near_fire, []).measure([3900, 0])
  expect reading.lows() == [-273.15; 2] and reading.highs() == [F32.infinity(); 2]
  expect reading.saturated_pixels() == 0
}

test "a blank frame clears no region" {
  reading = measure_row([strip("panel", 0, soot)], [1000], clear_air)
  expect "{reading.findings[0]}"
    == "panel: possibly over its limit of 150 °C, "
      + "at an unknown temperature, with no known upper bound; 1 pixel too low to explain"
  expect reading.ranking() == reading.findings
  expect color_at(reading.risk_overlay(), 0) == magenta
  expect color_at(reading.heat_overlay(each(Bound.all), 0.0, 600.0), 0) == magenta
  expect reading.saturated_pixels() == 0
}

test "a dead pixel is at risk, and its neighbor keeps its range" {
  reading = measure_row([strip("panel", 0, soot, width: 2)], [2645, 1000], clear_air)
  finding = reading.findings[0]
  expect "{finding}"
    == "panel: possibly over its limit of 150 °C, at 16 °C or more, with no known upper bound; "
      + "1 pixel too low to explain"
  expect (finding.pixels, finding.pixels_at_risk, finding.saturated_pixels) == (2, 1, 0)
  expect text_at(reading, 0) == "16 to 24 °C"
  expect color_at(reading.risk_overlay(), 0) == blue
}

// The high estimates would be -100.14 and -99.71 °C.
test "the background is believed from the first count whose high estimate reaches -100 °C" {
  reading = measure_row([], [1167, 1168])
  expect text_at(reading, 0) == "an unknown temperature, with no known upper bound"
  expect text_at(reading, 1) == "-99 °C or less, with no known lower bound"
  expect reading.lows() == [-273.15; 2]
}

// The door's high estimate would be -112.16 °C.
test "a count that's too cold for one of two surfaces gets no bounds" {
  (panel, door) = (strip("panel", 0, soot), strip("door", 0, paint))
  expect "{measure_row([panel], [1080], clear_air).findings[0]}"
    == "panel: below its limit of 150 °C, at -90 °C or less, with no known lower bound"
  both = measure_row(each([panel, door], [door, panel]), [1080], clear_air)
  expect both.at(0, 0) == no_bounds
  expect both.findings.map(finding => finding.verdict) == [:possibly_over, :possibly_over]
}

test "a pixel has no bounds if its count is too low for any one of its surfaces" {
  near_fire = Surface { ..polished, reflected_celsius: Range(300.0, 400.0) }
  (door, hull) = (strip("door", 0, paint, 200.0), strip("hull", 0, near_fire, 200.0))
  expect measure_row([door], [14_000]).findings[0].verdict == :over
  for finding in measure_row(each([door, hull], [hull, door]), [14_000]).findings {
    expect finding.verdict == :possibly_over
    expect finding.peak.low == -273.15 and not finding.peak.has_upper_bound()
  }
}

test "a count that one surface can't explain is too low for each region that's marked there" {
  (door, hull) = (strip("door", 0, paint, 150.0), strip("hull", 0, polished_by_fire, 250.0))
  expect "{measure_row([door], [1168]).findings[0]}".ends_with("with no known lower bound")
  for finding in measure_row(each([door, hull], [hull, door]), [1168]).findings {
    expect "{finding}".ends_with("; 1 pixel too low to explain")
  }
}

test "a camera that can't see cool things is believed at its dark count" {
  camera = Camera { ..sample_camera(1, 1), wavelength_microns: 1.0, gain: 1e9 }
  reading = Scene(camera, clear_air, paint, [strip("panel", 0, soot, 600.0)]).measure([1000])
  expect "{reading.findings[0]}"
    == "panel: below its limit of 600 °C, at 484 °C or less, with no known lower bound"
}

test "a blank frame clears a region on a 4-micron camera, if air and surface may add nothing" {
  camera = Camera { ..sample_camera(1, 1), wavelength_microns: 4.0, gain: 3e8 }
  cleared = Scene(camera, clear_air, paint, [strip("panel", 0, soot)]).measure([1000])
  expect "{cleared.findings[0]}"
    == "panel: below its limit of 150 °C, at -73 °C or less, with no known lower bound"

  usual = Scene(camera, hazy_air, paint, [strip("panel", 0)]).measure([1000])
  expect "{usual.findings[0]}"
    == "panel: possibly over its limit of 150 °C, "
      + "at an unknown temperature, with no known upper bound; 1 pixel too low to explain"
}

test "a wing at a winter drill is still cleared" {
  air = Air { ..hazy_air, celsius: Range(-50.0, -40.0) }
  wing = strip("wing", 0, Surface { ..paint, reflected_celsius: Range(-60.0, -40.0) })
  expect "{measure_row([wing], [1354], air).findings[0]}"
    == "wing: below its limit of 150 °C, at -54 to -47 °C"
}

// With nothing reflected and nothing in the way, even a very cold count has a low estimate to lose.
test "a count that's too cold loses its low estimate, and the next keeps one under -100 °C" {
  reading = measure_row([strip("plate", 0, perfect_radiator, width: 2)], [1049, 1050], vacuum)
  expect reading.at(0, 0) == no_bounds
  expect text_at(reading, 1) == "-104 to -99 °C"
}

test "a saturated pixel keeps its low estimate, even if the ceiling is colder than -100 °C" {
  camera = Camera { ..sample_camera(3, 1), gain: 1e12 }
  reading = Scene(camera, vacuum, perfect_radiator, []).measure([59_999, 60_000, 65_535])
  expect reading.at(0, 0) == no_bounds
  expect text_at(reading, each(1, 2)) == "-187 °C or more, with no known upper bound"
  expect reading.saturated_pixels() == 2
}

// This covers the background's tables too.
test "no high estimate is under -100 °C, and a count that's too low has neither bound" (_run: u64) {
  review = each_review()
  reading = review.reading()
  for at, high in reading.highs() {
    expect high >= -100.0
    if not high.is_finite() and review.frame[at] < review.camera.saturation_count {
      expect reading.lows()[at] == -273.15
    }
  }
}

// Other reviews' counts are mostly far above the dark count.
test "a frame that's nearly blank agrees with the plain version" (_run: u64) {
  var review = any_review()
  (dark, spread) = (Int(review.camera.dark_count), sim.one_of([1, 20, 300, 3000]))
  for edit count in review.frame { count = u16(min(dark + Sim.below(spread), 65_535)) }

  reading = review.reading()
  for at, bounds in plain_frame(review) {
    expect agrees(reading.lows()[at], reading.highs()[at], bounds)
  }
}

test "a finding says whether a pixel was saturated or too low to explain" {
  unknown = "an unknown temperature, with no known upper bound"
  (count, ending) = each(
    (u16(60_000), "{unknown}; 1 pixel saturated"),
    (1000, "{unknown}; 1 pixel too low to explain"),
    (20_000, "3842 °C or less, with no known lower bound"),
  )

  expect "{finding_for(polished_by_fire, count, 250.0)}"
    == "hull: possibly over its limit of 250 °C, at {ending}"
}

test "a finding gives its saturated pixels, and then those that are too low to explain" {
  engine = strip("engine", 0, paint, 150.0, width: 6)
  expect "{measure_row([engine], [60_000, 65_535, 1000, 0, 1167, 1168]).findings[0]}"
    == "engine: over its limit of 150 °C, at 701 °C or more, with no known upper bound; "
      + "2 pixels saturated; 3 pixels too low to explain"
}

test "a finding's text accounts for each of its pixels with no known upper bound" (_run: u64) {
  var review = each_review()
  (dark, oddity) = (Int(review.camera.dark_count), sim.one_of([2, 30, 10_000]))
  for edit count in review.frame {
    if Sim.below(oddity) == 0 { count = u16(min(dark + Sim.below(300), 65_535)) }
  }

  (frame, reading) = (review.frame, review.reading())
  for finding in reading.findings {
    pixels = pixels_in(review, review.regions[finding.region])
    unbounded = pixels.filter(at => not reading.highs()[at].is_finite())
    saturated = pixels.count(at => frame[at] >= review.camera.saturation_count)
    too_low = unbounded.count(at => frame[at] < review.camera.saturation_count)
    expect (finding.saturated_pixels, finding.too_low_pixels) == (saturated, too_low)
    expect saturated + too_low == unbounded.size
    expect "{finding}".ends_with(
      "{finding.peak}{clause(saturated, "saturated")}{clause(too_low, "too low to explain")}"
    )
  }
}

fn clause(pixels: Int, words: Str) -> Text {
  match pixels {
    0 => ""
    1 => "; 1 pixel {words}"
    else => "; {pixels} pixels {words}"
  }
}

test "a summary tells ten minutes of saturation from a dead pixel, and ranks them by time" {
  hull = strip("hull", 0, polished_by_fire, 250.0)
  regions = [hull, strip("tail", 1), strip("door", 2)]
  scene = Scene(sample_camera(3, 1), hazy_air, paint, regions)
  var drill = Drill(1000)
  for time_ms in 0..600_000 by 1000 {
    tail: u16 = if 2000 <= time_ms <= 4000 { 1000 } else { 2645 }
    door: u16 = if time_ms == 5000 { 9000 } else { 2645 }
    drill.add(time_ms, scene.measure([60_000, tail, door]))
  }

  report = drill.report(600_000)
  expect ranked_names(report) == ["door", "hull", "tail"]
  expect "{report.summaries[0]}"
    == "hull: possibly over its limit of 250 °C, at an unknown temperature, "
      + "with no known upper bound; possibly over for 600.000 s, first at 0.000 s; "
      + "saturated for 600.000 s, first at 0.000 s"
  expect "{report.summaries[1]}"
    == "tail: possibly over its limit of 150 °C, at 14 °C or more, with no known upper bound; "
      + "possibly over for 3.000 s, first at 2.000 s; "
      + "too low to explain for 3.000 s, first at 2.000 s; below since 5.000 s"
}

test "a flicker's saturation still counts, and each clause has its place" {
  drill = engine_drill(1000, [(0, 60_000), (1000, 1000), (2500, 2645)], 1500)
  expect "{only_summary(drill.report(3000))}"
    == "engine: possibly over its limit of 150 °C, at 701 °C or more, with no known upper bound; "
      + "possibly over for 2.000 s, first at 0.000 s; unseen for 0.500 s, first at 2.000 s; "
      + "saturated for 1.000 s, first at 0.000 s; too low to explain for 1.000 s, first at 1.000 s; "
      + "below since 2.500 s; 1 flicker ignored"
}

test "a finding with pixels of both kinds counts in both times, up to the latest end" {
  most = Int.max_value()
  scene = Scene(sample_camera(4, 1), hazy_air, paint, [strip("engine", 0, width: 4)])
  var drill = Drill(most)
  drill.add(1, scene.measure([60_000, 60_000, 1000, 1000]))
  engine = only_summary(drill.report(most))
  throughout = StateTime { total_ms: most - 1, first_ms: 1 }
  expect [engine.over, engine.saturated, engine.too_low] == [throughout; 3]
}

test "one dead pixel leads both rankings, ahead of a region that's near its limit" {
  regions = [strip("gear", 0), strip("tail", 1, width: 2)]
  (early, late) =
    (measure_row(regions, [2645, 1000, 2645]), measure_row(regions, [7600, 1000, 2645]))
  expect late.ranking().map(finding => finding.name) == ["tail", "gear"]

  var drill = Drill(600_000)
  drill.add(0, early)
  drill.add(60_000, late)
  expect ranked_names(drill.report(600_000)) == ["tail", "gear"]
}
