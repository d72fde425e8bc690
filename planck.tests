test "radiance follows Planck's law" {
  curve = Curve(10.0)
  expect curve.radiance(26.85).is_near(0.008_332_2, 1e-7)
  expect curve.radiance(absolute_zero) == 0.0
}

// The settings allow radiances from about 1e-29 to 1e11.
test "the estimates are close to the exact temperature, and on either side of it" {
  wavelength = each(0.5, 4.0, 10.0, 100.0)
  curve = Curve(wavelength)
  var radiance: F32 = 1e-32
  while radiance < 1e13 {
    kelvin = 14_387.77 / wavelength / (1.0 / F64(radiance)).log1p()
    tolerance = 0.002 + 3e-6 * kelvin
    expect 0.0 < F64(curve.high_celsius(radiance)) - (kelvin - 273.15) < tolerance
    expect 0.0 < (kelvin - 273.15) - F64(curve.low_celsius(radiance)) < tolerance
    radiance *= 1.003
  }
}

test "a radiance with no temperature gives no bound" {
  curve = Curve(10.0)
  expect curve.low_celsius(each(F32(0.0), -0.5, -1.0, -1e20)) == unknown_low
  expect curve.high_celsius(F32.infinity()) == F32.infinity()
}

// A low estimate between -273.15 and -273 would be shown as -274. The longest wavelength and the
// least radiance come nearest.
test "a low estimate that's above absolute zero is over a degree above it" {
  expect Curve(100.0).low_celsius(1e-32) > F32(absolute_zero) + 1.0
}
