// The plain version: slow, in F64, and written from README.md. It calls none of the package's code.
import ../../proved { Review }
import ../../setup { Air, Camera, Surface }
import ../../shapes { Shape }

// A count is borderline if it gives a surface a high estimate within the tolerance of -100 °C. It
// may then have these bounds, or neither.
pub data Bounds { low: F64, high: F64, is_borderline: Bool = false }

fn glow(camera: Camera, celsius: F64) -> F64 {
  camera.gain / (14_387.77 / (camera.wavelength_microns * (celsius + 273.15))).expm1()
}

fn celsius_of(camera: Camera, counts: F64) -> F64 {
  14_387.77 / (camera.wavelength_microns * (camera.gain / counts).log1p()) - 273.15
}

// Tries both ends of every unknown.
pub fn plain_bounds(camera: Camera, air: Air, surface: Surface, count: u16) -> Bounds {
  signal = F64(min(count, camera.saturation_count)) - F64(camera.dark_count)
  slack = F64(camera.noise_counts) + 0.5
  var least = F64.infinity(), most = -F64.infinity()
  for air_celsius in [air.celsius.low, air.celsius.high] {
    air_glow = glow(camera, air_celsius)
    for reflected_celsius in [surface.reflected_celsius.low, surface.reflected_celsius.high] {
      reflected_glow = glow(camera, reflected_celsius)
      for transmission in [air.transmission.low, air.transmission.high] {
        for emissivity in [surface.emissivity.low, surface.emissivity.high] {
          for error in [-slack, slack] {
            leaving = (signal + error - (1.0 - transmission) * air_glow) / transmission
            own = (leaving - (1.0 - emissivity) * reflected_glow) / emissivity
            least = min(least, own)
            most = max(most, own)
          }
        }
      }
    }
  }

  faintest = 1.0 / 8192.0 / (air.transmission.low * surface.emissivity.low)
  is_unbounded = count >= camera.saturation_count or most < faintest
  high = if is_unbounded { F64.infinity() } else { celsius_of(camera, most) }
  is_borderline = (high + 100.0).abs() <= tolerance(-100.0)
  if high < -100.0 and not is_borderline { return Bounds { low: -273.15, high: F64.infinity() } }

  low = if least < faintest { -273.15 } else { celsius_of(camera, least) }
  Bounds { low, high, is_borderline }
}

// Whether a fast range is within the tolerance of the plain one, and no narrower.
pub fn agrees(low: F32, high: F32, plain: Bounds) -> Bool {
  if high < -100.0 { return false }
  if plain.is_borderline and low == -273.15 and high == F32.infinity() { return true }

  low_agrees = if plain.low == -273.15 {
    low == -273.15
  } else {
    0.0 <= plain.low - F64(low) <= tolerance(plain.low)
  }

  high_agrees = if plain.high == F64.infinity() {
    high == F32.infinity()
  } else {
    0.0 <= F64(high) - plain.high <= tolerance(plain.high)
  }

  low_agrees and high_agrees
}

fn tolerance(celsius: F64) -> F64 { 0.01 + 1e-5 * (celsius + 273.15) }

pub fn plain_covers(shape: Shape, width: Int, at: Int) -> Bool {
  (x, y) = (at % width, at / width)
  match shape {
    :rectangle(box) => box.x <= x < box.x + box.width and box.y <= y < box.y + box.height
    :polygon(points) => winding_around(points, F64(x) + 0.5, F64(y) + 0.5) != 0
    :mask(is_marked) => is_marked[at]
  }
}

fn winding_around(points: [(Int, Int)], x: F64, y: F64) -> Int {
  var winding = 0
  for i, from in points {
    to = points[(i + 1) % points.size]
    (from_x, from_y, to_x, to_y) = (F64(from.0), F64(from.1), F64(to.0), F64(to.1))
    if (from_y < y) == (to_y < y) { continue }
    if from_x + (y - from_y) * (to_x - from_x) / (to_y - from_y) <= x {
      winding += if from_y < y { 1 } else { -1 }
    }
  }

  winding
}

// Every pixel's range, covering all the regions that it's in.
pub fn plain_frame(review: Review) -> List<Bounds> {
  Review { camera, air, background, regions, frame } = review
  List.filled_by(frame.size, at => {
    var surfaces = List<Surface>()
    for region in regions {
      if plain_covers(region.shape, camera.width, at) { surfaces.push(region.surface) }
    }

    if surfaces.is_empty() { surfaces.push(background) }
    var all = Bounds { low: F64.infinity(), high: -F64.infinity() }
    for surface in surfaces {
      one = plain_bounds(camera, air, surface, frame[at])
      all = Bounds {
        low: min(all.low, one.low),
        high: max(all.high, one.high),
        is_borderline: all.is_borderline or one.is_borderline,
      }
    }

    all
  })
}
