// Marks and measures frames that are one row high, with the sample camera.
import thermal { Air, Finding, Reading, Region, Scene, Surface }
import ./samples { hazy_air, paint, rectangle, sample_camera }

// A region that starts at pixel `x` of the row.
pub fn strip(
  name: Str,
  x: Int,
  surface: Surface = paint,
  limit_celsius: F32 = 150.0,
  width: Int = 1,
) -> Region {
  Region { name, shape: rectangle(x, 0, width, 1), surface, limit_celsius }
}

// The background is paint.
pub fn measure_row(regions: [Region], frame: [u16], air: Air = hazy_air) -> Reading {
  Scene(sample_camera(u16(frame.size), 1), air, paint, regions).measure(frame)
}

// The finding for a hull of one pixel.
pub fn finding_for(surface: Surface, count: u16, limit: F32) -> Finding {
  measure_row([strip("hull", 0, surface, limit)], [count]).findings[0]
}

pub fn text_at(reading: Reading, x: Int) -> Text { "{reading.at(x, 0) else panic("no pixel")}" }
