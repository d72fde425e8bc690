// Ranges that have no known lower bound, and how they're put into words.
import thermal { Estimate }
import ./helpers/colors { amber, color_at, gray }
import ./helpers/reviews { any_review }
import ./helpers/rows { measure_row, strip }
import ./helpers/samples { polished, polished_by_fire }

test "cool polished metal has no known lower bound, and warm metal has one" {
  hull = strip("hull", 0, polished, 250.0)
  cool = measure_row([hull], [2630])
  expect "{cool.findings[0]}"
    == "hull: below its limit of 250 °C, at 246 °C or less, with no known lower bound"
  expect cool.lows()[0] == -273.15
  expect "{measure_row([hull], [3900]).findings[0]}"
    == "hull: possibly over its limit of 250 °C, at 157 to 597 °C"
}

test "a saturated pixel that reflections could explain is at an unknown temperature" {
  hull = strip("hull", 0, polished_by_fire, 250.0)
  reading = measure_row([hull], [60_000])
  expect "{reading.findings[0]}"
    == "hull: possibly over its limit of 250 °C, "
      + "at an unknown temperature, with no known upper bound; 1 pixel saturated"
  expect reading.saturated_pixels() == 1 and reading.findings[0].saturated_pixels == 1
}

test "gray ends at the first count that has a lower bound, however cold that is" {
  (count, range, color) = each(
    (u16(3149), "405 °C or less, with no known lower bound", gray),
    (3150, "-124 to 405 °C", [0, 0, 0, 255]),
  )

  reading = measure_row([strip("hull", 0, polished, 250.0)], [count])
  expect "{reading.findings[0]}" == "hull: possibly over its limit of 250 °C, at {range}"
  expect color_at(reading.heat_overlay(:low, 0.0, 765.0), 0) == color
  expect color_at(reading.risk_overlay(), 0) == amber
}

fn numbers_in(text: Str) -> List<F32> { text.words().filter_map(word => word.to_f32()) }

// The bounds that a range really has, in whole degrees.
fn known_bounds(range: Estimate) -> List<F32> {
  var bounds = List<F32>()
  if range.low != -273.15 { bounds.push(range.low.floor()) }
  if range.high.is_finite() { bounds.push(range.high.ceil()) }
  bounds
}

test "a reading's texts give just the known bounds, and none under absolute zero" (_run: u64) {
  reading = any_review().reading()
  for at, low in reading.lows() {
    range = Estimate { low, high: reading.highs()[at] }
    numbers = numbers_in("{range}")
    expect numbers.all(celsius => celsius >= -273.15)
    expect numbers == known_bounds(range)
  }

  for finding in reading.findings {
    counts = [finding.saturated_pixels, finding.too_low_pixels].filter(pixels => pixels > 0)
    expect numbers_in("{finding}")
      == [finding.limit_celsius] + known_bounds(finding.peak) + counts.map(pixels => F32(pixels))
  }
}
