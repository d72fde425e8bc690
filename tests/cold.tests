// The cold end of a range: how it's put into words, and which counts are too low to believe.
import thermal { Air, Camera, Estimate, Range, Reading, Region, Scene, Surface }
import ./drills { any_drill }
import ./samples { hazy_air, paint, polished, rectangle, sample_camera }

const clear_air = Air { ..hazy_air, transmission: Range(0.9, 1.0) }
const soot = Surface { ..paint, emissivity: Range(0.9, 1.0) }

// All of a frame that's one row high.
fn row(name: Str, surface: Surface, limit_celsius: F32 = 150.0, width: Int = 1) -> Region {
  Region { name, shape: rectangle(0, 0, width, 1), surface, limit_celsius }
}

fn reading_of(air: Air, regions: [Region], frame: [u16]) -> Reading {
  Scene(sample_camera(u16(frame.size), 1), air, paint, regions).measure(frame)
}

test "cool polished metal has no known lower bound, and warm metal has one" {
  hull = row("hull", polished, 250.0)
  cool = reading_of(hazy_air, [hull], [2630])
  expect "{cool.findings[0]}"
    == "hull: below its limit of 250 °C, at 246 °C or less, with no known lower bound"
  expect cool.lows()[0] == -273.15
  expect "{reading_of(hazy_air, [hull], [3900]).findings[0]}"
    == "hull: possibly over its limit of 250 °C, at 157 to 597 °C"
}

test "a saturated pixel that reflections could explain is at an unknown temperature" {
  hull = row("hull", Surface { ..polished, reflected_celsius: Range(0.0, 1000.0) }, 250.0)
  reading = reading_of(hazy_air, [hull], [60_000])
  expect "{reading.findings[0]}"
    == "hull: possibly over its limit of 250 °C, "
      + "at an unknown temperature, with no known upper bound"
  expect reading.saturated_pixels() == 1 and reading.findings[0].saturated_pixels == 1
}

test "a camera that can't see cool things is believed at its dark count" {
  camera = Camera { ..sample_camera(1, 1), wavelength_microns: 1.0, gain: 1e9 }
  reading = Scene(camera, clear_air, paint, [row("panel", soot, 600.0)]).measure([1000])
  expect "{reading.findings[0]}"
    == "panel: below its limit of 600 °C, at 484 °C or less, with no known lower bound"
}

fn numbers_in(text: Str) -> List<F32> { text.words().filter_map(word => word.to_f32()) }

// The bounds that a range really has, in whole degrees.
fn known_bounds(range: Estimate) -> List<F32> {
  var bounds = List<F32>()
  if range.low != -273.15 { bounds.push(range.low.floor()) }
  if range.high.is_finite() { bounds.push(range.high.ceil()) }
  bounds
}

test "a reading's texts give just the known bounds, and none under absolute zero" (_run: u64) {
  reading = any_drill().reading()
  for at, low in reading.lows() {
    range = Estimate { low, high: reading.highs()[at] }
    numbers = numbers_in("{range}")
    expect numbers.all(celsius => celsius >= -273.15)
    expect numbers == known_bounds(range)
  }

  for finding in reading.findings {
    expect numbers_in("{finding}") == [finding.limit_celsius] + known_bounds(finding.peak)
  }
}
