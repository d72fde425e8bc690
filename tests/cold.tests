// The cold end of a range: how it's put into words, and which counts are too low to believe.
import sim
import thermal { Air, Bound, Camera, Estimate, Range, Scene, Surface }
import ./helpers/reviews { any_review, each_review }
import ./helpers/colors { blue, color_at, magenta }
import ./helpers/plain { agrees, plain_frame }
import ./helpers/rows { measure_row, strip, text_at }
import ./helpers/samples {
  clear_air, hazy_air, paint, perfect_radiator, polished, polished_by_fire, sample_camera, soot,
  vacuum,
}

test "cool polished metal has no known lower bound, and warm metal has one" {
  hull = strip("hull", 0, polished, 250.0)
  cool = measure_row([hull], [2630])
  expect "{cool.findings[0]}"
    == "hull: below its limit of 250 °C, at 246 °C or less, with no known lower bound"
  expect cool.lows()[0] == -273.15
  expect "{measure_row([hull], [3900]).findings[0]}"
    == "hull: possibly over its limit of 250 °C, at 157 to 597 °C"
}

test "a saturated pixel that reflections could explain is at an unknown temperature" {
  hull = strip("hull", 0, polished_by_fire, 250.0)
  reading = measure_row([hull], [60_000])
  expect "{reading.findings[0]}"
    == "hull: possibly over its limit of 250 °C, "
      + "at an unknown temperature, with no known upper bound; 1 pixel saturated"
  expect reading.saturated_pixels() == 1 and reading.findings[0].saturated_pixels == 1
}

test "a camera that can't see cool things is believed at its dark count" {
  camera = Camera { ..sample_camera(1, 1), wavelength_microns: 1.0, gain: 1e9 }
  reading = Scene(camera, clear_air, paint, [strip("panel", 0, soot, 600.0)]).measure([1000])
  expect "{reading.findings[0]}"
    == "panel: below its limit of 600 °C, at 484 °C or less, with no known lower bound"
}

fn numbers_in(text: Str) -> List<F32> { text.words().filter_map(word => word.to_f32()) }

// The bounds that a range really has, in whole degrees.
fn known_bounds(range: Estimate) -> List<F32> {
  var bounds = List<F32>()
  if range.low != -273.15 { bounds.push(range.low.floor()) }
  if range.high.is_finite() { bounds.push(range.high.ceil()) }
  bounds
}

test "a reading's texts give just the known bounds, and none under absolute zero" (_run: u64) {
  reading = any_review().reading()
  for at, low in reading.lows() {
    range = Estimate { low, high: reading.highs()[at] }
    numbers = numbers_in("{range}")
    expect numbers.all(celsius => celsius >= -273.15)
    expect numbers == known_bounds(range)
  }

  for finding in reading.findings {
    counts = [finding.saturated_pixels, finding.too_low_pixels].filter(pixels => pixels > 0)
    expect numbers_in("{finding}")
      == [finding.limit_celsius] + known_bounds(finding.peak) + counts.map(pixels => F32(pixels))
  }
}

const unknown = Estimate { low: -273.15, high: F32.infinity() }

test "a blank frame clears no region" {
  reading = measure_row([strip("panel", 0, soot)], [1000], clear_air)
  expect "{reading.findings[0]}"
    == "panel: possibly over its limit of 150 °C, "
      + "at an unknown temperature, with no known upper bound; 1 pixel too low to explain"
  expect reading.ranking() == reading.findings
  expect color_at(reading.risk_overlay(), 0) == magenta
  expect color_at(reading.heat_overlay(each(Bound.all), 0.0, 600.0), 0) == magenta
  expect reading.saturated_pixels() == 0
}

test "a dead pixel is at risk, and its neighbor keeps its range" {
  reading = measure_row([strip("panel", 0, soot, width: 2)], [2645, 1000], clear_air)
  finding = reading.findings[0]
  expect "{finding}"
    == "panel: possibly over its limit of 150 °C, at 16 °C or more, with no known upper bound; "
      + "1 pixel too low to explain"
  expect (finding.pixels, finding.pixels_at_risk, finding.saturated_pixels) == (2, 1, 0)
  expect text_at(reading, 0) == "16 to 24 °C"
  expect color_at(reading.risk_overlay(), 0) == blue
}

// The high estimates would be -100.14 and -99.71 °C.
test "the background is believed from the first count whose high estimate reaches -100 °C" {
  reading = measure_row([], [1167, 1168])
  expect text_at(reading, 0) == "an unknown temperature, with no known upper bound"
  expect text_at(reading, 1) == "-99 °C or less, with no known lower bound"
  expect reading.lows() == [-273.15; 2]
}

// The door's high estimate would be -112.16 °C.
test "a count that's too cold for one of two surfaces gets no bounds" {
  (panel, door) = (strip("panel", 0, soot), strip("door", 0, paint))
  expect "{measure_row([panel], [1080], clear_air).findings[0]}"
    == "panel: below its limit of 150 °C, at -90 °C or less, with no known lower bound"
  both = measure_row(each([panel, door], [door, panel]), [1080], clear_air)
  expect both.at(0, 0) == unknown
  expect both.findings.map(finding => finding.verdict) == [:possibly_over, :possibly_over]
}

test "a wing at a winter drill is still cleared" {
  air = Air { ..hazy_air, celsius: Range(-50.0, -40.0) }
  wing = strip("wing", 0, Surface { ..paint, reflected_celsius: Range(-60.0, -40.0) })
  expect "{measure_row([wing], [1354], air).findings[0]}"
    == "wing: below its limit of 150 °C, at -54 to -47 °C"
}

// With nothing reflected and nothing in the way, even a very cold count has a low estimate to lose.
test "a count that's too cold loses its low estimate, and the next keeps one under -100 °C" {
  reading = measure_row([strip("plate", 0, perfect_radiator, width: 2)], [1049, 1050], vacuum)
  expect reading.at(0, 0) == unknown
  expect text_at(reading, 1) == "-104 to -99 °C"
}

test "a saturated pixel keeps its low estimate, even if the ceiling is colder than -100 °C" {
  camera = Camera { ..sample_camera(3, 1), gain: 1e12 }
  reading = Scene(camera, vacuum, perfect_radiator, []).measure([59_999, 60_000, 65_535])
  expect reading.at(0, 0) == unknown
  expect text_at(reading, each(1, 2)) == "-187 °C or more, with no known upper bound"
  expect reading.saturated_pixels() == 2
}

// This covers the background's tables too.
test "no high estimate is under -100 °C, and a count that's too low has neither bound" (_run: u64) {
  review = each_review()
  reading = review.reading()
  for at, high in reading.highs() {
    expect high >= -100.0
    if not high.is_finite() and review.frame[at] < review.camera.saturation_count {
      expect reading.lows()[at] == -273.15
    }
  }
}

// Other reviews' counts are mostly far above the dark count.
test "a frame that's nearly blank agrees with the plain version" (_run: u64) {
  var review = any_review()
  (dark, spread) = (Int(review.camera.dark_count), sim.one_of([1, 20, 300, 3000]))
  for edit count in review.frame { count = u16(min(dark + Sim.below(spread), 65_535)) }

  reading = review.reading()
  for at, bounds in plain_frame(review) {
    expect agrees(reading.lows()[at], reading.highs()[at], bounds)
  }
}
