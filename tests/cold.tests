// The cold end of a range: how it's put into words, and which counts are too low to believe.
import sim
import thermal { Air, Bound, Camera, Estimate, Range, Reading, Region, Scene, Surface }
import ./helpers/reviews { any_review, each_review }
import ./pictures { blue, color_at, magenta }
import ./helpers/plain { agrees, plain_frame }
import ./helpers/samples { hazy_air, paint, polished, polished_by_fire, rectangle, sample_camera }

const clear_air = Air { ..hazy_air, transmission: Range(0.9, 1.0) }
const soot = Surface { ..paint, emissivity: Range(0.9, 1.0) }

// All of a frame that's one row high.
fn row(name: Str, surface: Surface, limit_celsius: F32 = 150.0, width: Int = 1) -> Region {
  Region { name, shape: rectangle(0, 0, width, 1), surface, limit_celsius }
}

fn reading_of(air: Air, regions: [Region], frame: [u16]) -> Reading {
  Scene(sample_camera(u16(frame.size), 1), air, paint, regions).measure(frame)
}

test "cool polished metal has no known lower bound, and warm metal has one" {
  hull = row("hull", polished, 250.0)
  cool = reading_of(hazy_air, [hull], [2630])
  expect "{cool.findings[0]}"
    == "hull: below its limit of 250 °C, at 246 °C or less, with no known lower bound"
  expect cool.lows()[0] == -273.15
  expect "{reading_of(hazy_air, [hull], [3900]).findings[0]}"
    == "hull: possibly over its limit of 250 °C, at 157 to 597 °C"
}

test "a saturated pixel that reflections could explain is at an unknown temperature" {
  hull = row("hull", polished_by_fire, 250.0)
  reading = reading_of(hazy_air, [hull], [60_000])
  expect "{reading.findings[0]}"
    == "hull: possibly over its limit of 250 °C, "
      + "at an unknown temperature, with no known upper bound; 1 pixel saturated"
  expect reading.saturated_pixels() == 1 and reading.findings[0].saturated_pixels == 1
}

test "a camera that can't see cool things is believed at its dark count" {
  camera = Camera { ..sample_camera(1, 1), wavelength_microns: 1.0, gain: 1e9 }
  reading = Scene(camera, clear_air, paint, [row("panel", soot, 600.0)]).measure([1000])
  expect "{reading.findings[0]}"
    == "panel: below its limit of 600 °C, at 484 °C or less, with no known lower bound"
}

fn numbers_in(text: Str) -> List<F32> { text.words().filter_map(word => word.to_f32()) }

// The bounds that a range really has, in whole degrees.
fn known_bounds(range: Estimate) -> List<F32> {
  var bounds = List<F32>()
  if range.low != -273.15 { bounds.push(range.low.floor()) }
  if range.high.is_finite() { bounds.push(range.high.ceil()) }
  bounds
}

test "a reading's texts give just the known bounds, and none under absolute zero" (_run: u64) {
  reading = any_review().reading()
  for at, low in reading.lows() {
    range = Estimate { low, high: reading.highs()[at] }
    numbers = numbers_in("{range}")
    expect numbers.all(celsius => celsius >= -273.15)
    expect numbers == known_bounds(range)
  }

  for finding in reading.findings {
    counts = [finding.saturated_pixels, finding.too_low_pixels].filter(pixels => pixels > 0)
    expect numbers_in("{finding}")
      == [finding.limit_celsius] + known_bounds(finding.peak) + counts.map(pixels => F32(pixels))
  }
}

const unknown = Estimate { low: -273.15, high: F32.infinity() }

fn text_at(reading: Reading, x: Int) -> Text { "{reading.at(x, 0) else panic("no pixel")}" }

test "a blank frame clears no region" {
  reading = reading_of(clear_air, [row("panel", soot)], [1000])
  expect "{reading.findings[0]}"
    == "panel: possibly over its limit of 150 °C, "
      + "at an unknown temperature, with no known upper bound; 1 pixel too low to explain"
  expect reading.ranking() == reading.findings
  expect color_at(reading.risk_overlay(), 0) == magenta
  expect color_at(reading.heat_overlay(each(Bound.all), 0.0, 600.0), 0) == magenta
  expect reading.saturated_pixels() == 0
}

test "a dead pixel is at risk, and its neighbor keeps its range" {
  reading = reading_of(clear_air, [row("panel", soot, width: 2)], [2645, 1000])
  finding = reading.findings[0]
  expect "{finding}"
    == "panel: possibly over its limit of 150 °C, at 16 °C or more, with no known upper bound; "
      + "1 pixel too low to explain"
  expect (finding.pixels, finding.pixels_at_risk, finding.saturated_pixels) == (2, 1, 0)
  expect text_at(reading, 0) == "16 to 24 °C"
  expect color_at(reading.risk_overlay(), 0) == blue
}

// The high estimates would be -100.14 and -99.71 °C.
test "the background is believed from the first count whose high estimate reaches -100 °C" {
  reading = reading_of(hazy_air, [], [1167, 1168])
  expect text_at(reading, 0) == "an unknown temperature, with no known upper bound"
  expect text_at(reading, 1) == "-99 °C or less, with no known lower bound"
  expect reading.lows() == [-273.15; 2]
}

// The door's high estimate would be -112.16 °C.
test "a count that's too cold for one of two surfaces gets no bounds" {
  (panel, door) = (row("panel", soot), row("door", paint))
  expect "{reading_of(clear_air, [panel], [1080]).findings[0]}"
    == "panel: below its limit of 150 °C, at -90 °C or less, with no known lower bound"
  both = reading_of(clear_air, each([panel, door], [door, panel]), [1080])
  expect both.at(0, 0) == unknown
  expect both.findings.map(finding => finding.verdict) == [:possibly_over, :possibly_over]
}

test "a wing at a winter drill is still cleared" {
  air = Air { ..hazy_air, celsius: Range(-50.0, -40.0) }
  wing = row("wing", Surface { ..paint, reflected_celsius: Range(-60.0, -40.0) })
  expect "{reading_of(air, [wing], [1354]).findings[0]}"
    == "wing: below its limit of 150 °C, at -54 to -47 °C"
}

// With nothing reflected and nothing in the way, even a very cold count has a low estimate to lose.
const vacuum = Air { ..hazy_air, transmission: Range.exactly(1.0) }
const black = Surface { ..paint, emissivity: Range.exactly(1.0) }

test "a count that's too cold loses its low estimate, and the next keeps one under -100 °C" {
  reading = reading_of(vacuum, [row("plate", black, width: 2)], [1049, 1050])
  expect reading.at(0, 0) == unknown
  expect text_at(reading, 1) == "-104 to -99 °C"
}

test "a saturated pixel keeps its low estimate, even if the ceiling is colder than -100 °C" {
  camera = Camera { ..sample_camera(3, 1), gain: 1e12 }
  reading = Scene(camera, vacuum, black, []).measure([59_999, 60_000, 65_535])
  expect reading.at(0, 0) == unknown
  expect text_at(reading, each(1, 2)) == "-187 °C or more, with no known upper bound"
  expect reading.saturated_pixels() == 2
}

// This covers the background's tables too.
test "no high estimate is under -100 °C, and a count that's too low has neither bound" (_run: u64) {
  review = each_review()
  reading = review.reading()
  for at, high in reading.highs() {
    expect high >= -100.0
    if not high.is_finite() and review.frame[at] < review.camera.saturation_count {
      expect reading.lows()[at] == -273.15
    }
  }
}

// Other reviews' counts are mostly far above the dark count.
test "a frame that's nearly blank agrees with the plain version" (_run: u64) {
  var review = any_review()
  (dark, spread) = (Int(review.camera.dark_count), sim.one_of([1, 20, 300, 3000]))
  for edit count in review.frame { count = u16(min(dark + Sim.below(spread), 65_535)) }

  reading = review.reading()
  for at, bounds in plain_frame(review) {
    expect agrees(reading.lows()[at], reading.highs()[at], bounds)
  }
}
