// The risk overlay and the heat overlays.
import sim
import thermal { BadScale, Bound, Reading }
import ./helpers/colors { amber, blue, clear, color_at, gray, magenta, red }
import ./helpers/plain { plain_covers }
import ./helpers/reviews { any_review, each_review }
import ./helpers/rows { measure_row, strip }
import ./helpers/samples { paint, polished_by_fire }
import ./helpers/scalar { scalar_heat }

// The first four pixels are marked, and the last two aren't.
fn sample_reading() -> Reading {
  door = strip("door", 0, paint, 65.0, width: 4)
  measure_row([door], [3000, 3900, 9000, 60_000, 9000, 60_000])
}

test "the risk overlay has a color for each case" {
  overlay = sample_reading().risk_overlay()
  expect (overlay.width, overlay.height) == (6, 1)
  expect overlay.rgba == concat([blue, amber, red, magenta, clear, magenta])
}

test "the risk overlay shows each pixel against its lowest limit" (_run: u64) {
  review = each_review()
  reading = review.reading()
  overlay = reading.risk_overlay()
  expect overlay.rgba.size == 4 * review.frame.size
  for at, count in review.frame {
    (low, high, color) = (reading.lows()[at], reading.highs()[at], color_at(overlay, at))
    around = review.regions.filter(region => plain_covers(region.shape, review.camera.width, at))
    if count >= review.camera.saturation_count or not high.is_finite() {
      expect color == magenta
    } else if around.is_empty() {
      expect color == clear
    } else if around.all(region => high < region.limit_celsius) {
      expect color == blue
    } else {
      expect color == if around.any(region => low >= region.limit_celsius) { red } else { amber }
    }
  }
}

test "the heat overlay goes from black, through red and yellow, to white" {
  reading = sample_reading()
  high = reading.highs()[1]
  (black, expected) = each(
    (high + 1.0, [u8(0), 0, 0, 255]),
    (high - 255.5, [u8(255), 0, 0, 255]),
    (high - 510.5, [u8(255), 255, 0, 255]),
    (high - 800.0, [u8(255), 255, 255, 255]),
  )

  expect color_at(reading.heat_overlay(:high, black, black + 765.0), 1) == expected
}

test "the low heat overlay is gray where there's an upper bound and no lower one" {
  hull = strip("hull", 0, polished_by_fire, 250.0, width: 2)
  reading = measure_row([hull], [20_000, 60_000, 2645, 1168, 1000])
  (black, white, painted) =
    each((F32(0.0), F32(765.0), [u8(14), 0, 0, 255]), (100.0, 600.0, [0, 0, 0, 255]))
  expect reading.heat_overlay(:low, black, white).rgba
    == concat([gray, magenta, painted, gray, magenta])

  high = reading.heat_overlay(:high, black, white)
  for at in 0..5 { expect color_at(high, at) != gray }
}

test "the heat overlay is as bright as the chosen bound, unless it's magenta or gray" (_run: u64) {
  reading = any_review().reading()
  for (bound, shown) in [(Bound.low, reading.lows()), (Bound.high, reading.highs())] {
    overlay = reading.heat_overlay(bound, -20.0, 1510.0)
    expect overlay.rgba.size == 4 * shown.size
    for at, celsius in shown {
      color = color_at(overlay, at)
      expect (color == magenta) == not reading.highs()[at].is_finite()
      if color == magenta { continue }
      expect (color == gray) == (celsius == -273.15)
      if color == gray { continue }
      brightness = F32(Int(color[0]) + color[1] + color[2])
      expect brightness.is_near(((celsius + 20.0) / 2.0).clamp(0.0, 765.0), 1.001)
    }
  }
}

test "the heat overlay has exactly the scalar version's colors" (_run: u64) {
  reading = any_review().reading()
  (black, white) =
    sim.one_of([(F32(0.0), F32(600.0)), (-300.0, 9000.0), (0.0, 1e-40), (-1e38, 1e38)])
  for (bound, shown) in [(Bound.low, reading.lows()), (Bound.high, reading.highs())] {
    overlay = reading.heat_overlay(bound, black, white)
    for at, high in reading.highs() {
      is_unknown = bound is :low and shown[at] == -273.15
      bounded = if is_unknown { gray } else { scalar_heat(shown[at], black, white) }
      expect color_at(overlay, at) == if high.is_finite() { bounded } else { magenta }
    }
  }
}

test "every level of the heat scale has the scalar version's color" {
  reading = sample_reading()
  high = reading.highs()[1]
  for level in -2..770 {
    black = high - F32(level) - 0.5
    expect color_at(reading.heat_overlay(:high, black, black + 765.0), 1)
      == scalar_heat(high, black, black + 765.0)
  }
}

test "a heat scale that's empty, backward or not finite is refused" {
  white = each(F32(0.0), -1.0, F32.nan(), F32.infinity())
  expect sample_reading().heat_overlay(:high, 0.0, white) fails BadScale {}
}
