// Planck's law at one wavelength, which ties a temperature to a radiance.
//
// A radiance here is in units of the camera's gain, so at T kelvin it's 1 / (exp(b / T) - 1), where
// b depends only on the wavelength.
import ./estimate { unknown_low }
import ./setup { absolute_zero }

// Planck's second radiation constant, in micron kelvins.
const second_constant = 14_387.77

// F32 rounding costs a temperature less than these, so moving each estimate outward by them keeps
// it on the safe side of the exact answer.
const relative_margin = 2e-6
const margin_degrees = 0.001

const low_offset = F32(absolute_zero - margin_degrees)
const high_offset = F32(absolute_zero + margin_degrees)

pub type Curve { b: F64, low_b: F32, high_b: F32 }

pub fn Curve.new(wavelength_microns: F64) -> Curve {
  b = second_constant / wavelength_microns
  Curve { b, low_b: F32(b * (1.0 - relative_margin)), high_b: F32(b * (1.0 + relative_margin)) }
}

pub fn Curve.radiance(self, celsius: F64) -> F64 { 1.0 / (@b / (celsius - absolute_zero)).expm1() }

// The temperature for a radiance, rounded down.
pub inline fn Curve.low_celsius(self, radiance: F32) -> F32 {
  celsius = @low_b / log_ratio(radiance) + low_offset
  if radiance > 0.0 { celsius } else { unknown_low }
}

// The temperature for a radiance above zero, rounded up. An infinite one stays infinite.
pub inline fn Curve.high_celsius(self, radiance: F32) -> F32 {
  celsius = @high_b / log_ratio(radiance) + high_offset
  if radiance < F32.infinity() { celsius } else { F32.infinity() }
}

// Returns ln((x + 1) / x) for a positive, normal x, and garbage for any other. It has no branches
// or calls, so that it can run in vector lanes.
inline fn log_ratio(radiance: F32) -> F32 {
  // This tells the compiler that x isn't NaN, which `bits` would otherwise test for.
  x = if radiance > 0.0 { radiance } else { 0.0 }

  // Double x until it's near x + 1. The difference of their bits says about how many times, and
  // that number is left where an F32 keeps its exponent.
  bits = x.bits()
  doublings = ((x + 1.0).bits() -% bits +% (1 << 22)) & 0xff80_0000
  near = F32.from_bits(bits +% doublings)

  // What's left is ln((x + 1) / near), which is 2 * atanh(z), and |z| is about 0.2 at most. Adding
  // the 1 last keeps it from being lost when x is large.
  z = ((x - near) + 1.0) / ((x + near) + 1.0)
  square = z * z
  var series = square.mul_add(2.0 / 9.0, 2.0 / 7.0)
  series = square.mul_add(series, 2.0 / 5.0)
  series = square.mul_add(series, 2.0 / 3.0)
  series = square.mul_add(series, 2.0)
  F32(i32.wrap(doublings)).mul_add(0.693_147_2 / 8_388_608.0, z * series)
}
