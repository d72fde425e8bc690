// Reviews frames of the greatest width and the greatest height, and checks every pixel.
import thermal { Rectangle, Region, Scene, Shape }
import ./common { air, camera_of, check, paint, polished, saturated }

// This count is below 250 °C on paint, and may be over that on polished metal.
const warm: u16 = 3900

const clear: u32 = 0
const amber: u32 = 0xc0_00_b0_ff
const magenta: u32 = 0xff_ff_00_ff
const gray: u32 = 0xff_80_80_80

// Each kind of shape marks the last 10 by 10 pixels, and the very last is saturated.
fn review(width: u16, height: u16) {
  (right, bottom) = (Int(width), Int(height))
  (left, top, last) = (right - 10, bottom - 10, right * bottom - 1)
  is_marked = List.filled_by(last + 1, at => at % right >= left and at / right >= top)
  shapes: List<Shape> = [
    :rectangle(Rectangle { x: left, y: top, width: 10, height: 10 }),
    :polygon([(left, top), (right, top), (right, bottom), (left, bottom)]),
    :mask(is_marked),
  ]

  regions =
    shapes.map(shape => Region { name: "corner", shape, surface: polished, limit_celsius: 250.0 })
  frame = List.filled_by(last + 1, at => if at == last { saturated } else { warm })
  reading = Scene(camera_of(width, height), air, paint, regions).measure(frame)
  check(reading.saturated_pixels() == 1 and reading.ranking().size == 3, "the totals")
  for finding in reading.findings {
    counts = (finding.pixels, finding.pixels_at_risk, finding.saturated_pixels)
    check(finding.verdict is :over and counts == (100, 100, 1), "region {finding.region}")
  }

  on_paint = Scene(camera_of(1, 1), air, paint, []).measure([warm])
  on_metal = Scene(camera_of(1, 1), air, polished, []).measure([warm])
  risk = reading.risk_overlay().rgba
  for at in 0..last {
    (alone, color) = if is_marked[at] {
      (on_metal.at(0, 0), amber)
    } else {
      (on_paint.at(0, 0), clear)
    }

    check(reading.at(at % right, at / right) == alone, "a pixel's range")
    check(risk.load_le32(4 * at) == color, "a pixel's color")
  }

  heat = reading.heat_overlay(:low, 0.0, 600.0).rgba
  check(risk.le32(4 * last) == magenta and heat.le32(4 * last) == magenta, "the saturated pixel")
}

// One region has the whole frame, whose pixels are in turn saturated, dead and lost in reflections.
fn review_unknowns(width: u16, height: u16) {
  shape: Shape = :rectangle(Rectangle { x: 0, y: 0, width, height })
  hull = Region { name: "hull", shape, surface: polished, limit_celsius: 250.0 }
  frame = List.filled_by(Int(width) * height, at => [saturated, 1000, 2630][at % 3])
  reading = Scene(camera_of(width, height), air, paint, [hull]).measure(frame)
  ending = "; 6553500 pixels saturated; 6553500 pixels too low to explain"
  check("{reading.findings[0]}".ends_with(ending), "the pixels with no upper bound")

  heat = reading.heat_overlay(:low, 0.0, 600.0).rgba
  for at in 0..frame.size {
    check(heat.load_le32(4 * at) == if at % 3 == 2 { gray } else { magenta }, "a pixel's heat")
  }
}

fn main() {
  for (width, height) in [(u16(65_535), u16(300)), (300, 65_535)] {
    review(width, height)
    review_unknowns(width, height)
  }
}
