// Takes reflected heat and the air's effects out of a count, leaving the surface's own radiance.
//
// With transmission t and emissivity e, the camera reads
//
//   dark_count + gain * (t * e * own + t * (1 - e) * reflected + (1 - t) * air)
//
// give or take its noise. Solved for `own`, that only rises or only falls with each unknown while
// the others are held still, so its extremes are at the ends of their ranges. Warmer air and
// reflections always leave less for the surface. But a lower t or e can push either way: a shiny
// surface that reflects a fire is cooler than it looks. So all four pairs of those are tried.
import ./floats { greater, lesser }
import ./planck { Curve }
import ./setup { Air, Camera, Range, Surface }

// The radiance as a function of the count, for one choice of the unknowns.
//
// It's measured from a pivot near the count where it crosses zero. With a plain slope and
// intercept, a faint surface's radiance would be the difference of two large F32s, and mostly
// noise.
type Line {
  pivot: F32,
  slope: F32,
  at_pivot: F32,

  // The first whole count whose radiance is enough to give a bound.
  first_count: F32,
}

inline fn Line.at(self, count: F32) -> F32 { (count - @pivot).mul_add(@slope, @at_pivot) }

// A radiance counts as none if it adds less than this to a count, at the lowest transmission and
// emissivity. F64 rounding can add 1e-9, which Planck's law would turn into tens or hundreds of
// kelvin. It's a power of two so that round settings don't land on it, as they do on zero.
const faintest_counts = 1.0 / 8192.0

// Nothing at a drill is colder than this. A count that says otherwise is likelier a dead pixel.
const coldest_believed_celsius = -100.0

// How one surface's radiance depends on the count. Each bound counts as none before its first
// count.
pub type Response { low: [Line; 4], high: [Line; 4], first_low: F32, first_high: F32 }

pub fn Response.new(camera: Camera, air: Air, surface: Surface) -> Response {
  curve = Curve(camera.wavelength_microns)
  slack = F64(camera.noise_counts) + 0.5  // Rounding to a whole count adds the half.
  most = Stray {
    counts: F64(camera.dark_count) + slack,
    air: curve.radiance(air.celsius.high),
    reflected: curve.radiance(surface.reflected_celsius.high),
  }

  least = Stray {
    counts: F64(camera.dark_count) - slack,
    air: curve.radiance(air.celsius.low),
    reflected: curve.radiance(surface.reflected_celsius.low),
  }

  faintest = faintest_counts / (camera.gain * air.transmission.low * surface.emissivity.low)
  faintest_believed = max(faintest, curve.radiance(coldest_believed_celsius))
  low = corner_lines(most, camera.gain, faintest, air.transmission, surface.emissivity)
  high = corner_lines(least, camera.gain, faintest_believed, air.transmission, surface.emissivity)
  var first_high = F32.infinity()
  for line in high { first_high = min(first_high, line.first_count) }

  // A count that's too low to explain has no low bound either. A saturated one is never too low,
  // since its signal could be any amount higher.
  var first_low = min(first_high, F32(camera.saturation_count))
  for line in low { first_low = max(first_low, line.first_count) }
  Response { low, high, first_low, first_high }
}

// The parts of a count that don't come from the surface itself. The last two are radiances.
type Stray { counts: F64, air: F64, reflected: F64 }

fn corner_lines(
  stray: Stray,
  gain: F64,
  faintest: F64,
  transmission: Range,
  emissivity: Range,
) -> [Line; 4] {
  [
    line_without(stray, gain, faintest, transmission.low, emissivity.low),
    line_without(stray, gain, faintest, transmission.low, emissivity.high),
    line_without(stray, gain, faintest, transmission.high, emissivity.low),
    line_without(stray, gain, faintest, transmission.high, emissivity.high),
  ]
}

fn line_without(
  stray: Stray,
  gain: F64,
  faintest: F64,
  transmission: F64,
  emissivity: F64,
) -> Line {
  reflected = transmission * (1.0 - emissivity) * stray.reflected
  zero = stray.counts + gain * (reflected + (1.0 - transmission) * stray.air)
  slope = 1.0 / (gain * transmission * emissivity)
  pivot = F32(zero)
  first_count = F32((zero + faintest / slope).ceil())
  Line { pivot, slope: F32(slope), at_pivot: F32((F64(pivot) - zero) * slope), first_count }
}

// The least radiance that could give this count. It's zero if the surface needn't radiate, or if
// the count is too low to explain.
pub inline fn Response.low_radiance(self, count: F32) -> F32 {
  first = lesser(@low[0].at(count), @low[1].at(count))
  radiance = lesser(first, lesser(@low[2].at(count), @low[3].at(count)))
  if count >= @first_low { radiance } else { 0.0 }
}

// The most radiance that could give this count. If the count is too low to explain, the pixel is
// dead or the scene isn't as it was described, so nothing is known and this is infinite.
pub inline fn Response.high_radiance(self, count: F32) -> F32 {
  first = greater(@high[0].at(count), @high[1].at(count))
  radiance = greater(first, greater(@high[2].at(count), @high[3].at(count)))
  if count >= @first_high { radiance } else { F32.infinity() }
}
