import sim
import ./tests/helpers/plain { agrees, plain_bounds }
import ./tests/helpers/samples { any_air, any_between, any_camera, any_surface }
import ./tests/helpers/samples { hazy_air, polished, sample_camera }

fn estimates_at(camera: Camera, air: Air, surface: Surface, count: u16) -> (F32, F32) {
  curve = Curve(camera.wavelength_microns)
  response = Response(camera, air, surface)
  low = curve.low_celsius(response.low_radiance(F32(count)))
  high = curve.high_celsius(response.high_radiance(F32(count)))
  (low, high)
}

fn agrees_at(camera: Camera, air: Air, surface: Surface, count: u16) -> Bool {
  (low, high) = estimates_at(camera, air, surface, count)
  agrees(low, high, plain_bounds(camera, air, surface, count))
}

// An answer mustn't hang on the last bits of the gain.
fn agrees_whatever_the_rounding(camera: Camera, air: Air, surface: Surface, count: u16) -> Bool {
  (low, high) = estimates_at(camera, air, surface, count)
  [1.0, 1.0 - 1e-15, 1.0 + 1e-15].all(nudge => {
    nudged = Camera { ..camera, gain: camera.gain * nudge }
    agrees(low, high, plain_bounds(nudged, air, surface, count))
  })
}

test "every unsaturated count on polished metal agrees with the plain version" {
  camera = sample_camera(1, 1)
  for count in 0..camera.saturation_count { expect agrees_at(camera, hazy_air, polished, count) }
}

// The temperature is steepest there, and a bound appears or disappears.
test "counts where a radiance crosses zero agree with the plain version" (_run: u64) {
  (camera, air, surface) = (any_camera(1, 1), any_air(), any_surface())
  response = Response(camera, air, surface)
  last = Int(camera.saturation_count) - 1
  for lines in [response.low, response.high] {
    for line in lines {
      for step in -2..=2 {
        count = (line.pivot + F32(step)).to_int_clamped(0, last)
        expect agrees_at(camera, air, surface, u16(count))
      }
    }
  }
}

// Random settings never put a crossing within rounding of a whole count, so this solves for a gain
// that does.
test "counts that leave next to nothing for the surface agree with the plain version" (_run: u64) {
  for _ in 0..20 {
    (camera, air, surface) = (any_camera(1, 1), any_air(), any_surface())
    count = u16(Sim.below(camera.saturation_count))
    left = sim.one_of([-1.0, 0.0, 1.0]) * F64(10).pow(any_between(-13.0, -1.0))
    gain = any_gain_explaining(F64(count) - left, camera, air, surface, -273.15)
    if not (1.0 <= gain <= 1e12) { continue }

    expect agrees_whatever_the_rounding(Camera { ..camera, gain }, air, surface, count)
  }
}

// This solves for a gain that puts -100 °C on a whole count, or very near one.
test "counts that put the surface at about -100 °C agree with the plain version" (_run: u64) {
  for _ in 0..20 {
    (camera, air, surface) = (any_camera(1, 1), any_air(), any_surface())
    count = Sim.below(camera.saturation_count)
    celsius = -100.0 + sim.one_of([-1.0, 0.0, 1.0]) * F64(10).pow(any_between(-13.0, 0.0))
    gain = any_gain_explaining(F64(count), camera, air, surface, celsius)
    if not (1.0 <= gain <= 1e12) { continue }

    for near in max(count - 1, 0)..min(count + 2, camera.saturation_count) {
      expect agrees_at(Camera { ..camera, gain }, air, surface, u16(near))
    }
  }
}

// The shiniest corner has only 5e-7 of a count here, and it's the hottest, though another has more.
test "a faint corner's rounding doesn't decide the high estimate" {
  camera = Camera {
    ..sample_camera(1, 1),
    wavelength_microns: 4.0,
    gain: 870_512.184_077_103_4,
    dark_count: 2,
    noise_counts: 65_535,
  }

  air = Air {
    transmission: Range(0.03, 0.138_157_91),
    celsius: Range.exactly(1532.047_918_000_000_2),
  }

  surface = Surface {
    emissivity: Range(0.001, 1.0),
    reflected_celsius: Range.exactly(-98.087_072_4),
  }

  expect agrees_whatever_the_rounding(camera, air, surface, 52_910)
}

// The gain at which a surface at this temperature gives this count, at some ends of the ranges.
fn any_gain_explaining(
  count: F64,
  camera: Camera,
  air: Air,
  surface: Surface,
  celsius: F64,
) -> F64 {
  slack = F64(camera.noise_counts) + 0.5
  (error, air_celsius, reflected_celsius) = sim.one_of([
    (slack, air.celsius.high, surface.reflected_celsius.high),
    (-slack, air.celsius.low, surface.reflected_celsius.low),
  ])

  curve = Curve(camera.wavelength_microns)
  transmission = sim.one_of([air.transmission.low, air.transmission.high])
  emissivity = sim.one_of([surface.emissivity.low, surface.emissivity.high])
  own = transmission * emissivity * curve.radiance(celsius)
  reflected = transmission * (1.0 - emissivity) * curve.radiance(reflected_celsius)
  haze = (1.0 - transmission) * curve.radiance(air_celsius)
  (count - error - F64(camera.dark_count)) / (own + reflected + haze)
}
