import ./tests/plain { agrees, plain_bounds }
import ./tests/samples { any_air, any_camera, any_surface, hazy_air, polished, sample_camera }

fn agrees_at(camera: Camera, air: Air, surface: Surface, count: u16) -> Bool {
  curve = Curve(camera.wavelength_microns)
  response = Response(camera, air, surface)
  low = curve.low_celsius(response.low_radiance(F32(count)))
  high = curve.high_celsius(response.high_radiance(F32(count)))
  agrees(low, high, plain_bounds(camera, air, surface, count))
}

test "every unsaturated count on polished metal agrees with the plain version" {
  camera = sample_camera(1, 1)
  for count in 0..camera.saturation_count { expect agrees_at(camera, hazy_air, polished, count) }
}

// The temperature is steepest there, and a bound appears or disappears.
test "counts where a radiance crosses zero agree with the plain version" (_run: u64) {
  (camera, air, surface) = (any_camera(1, 1), any_air(), any_surface())
  response = Response(camera, air, surface)
  last = Int(camera.saturation_count) - 1
  for lines in [response.low, response.high] {
    for line in lines {
      for step in -2..=2 {
        count = (line.pivot + F32(step)).to_int_clamped(0, last)
        expect agrees_at(camera, air, surface, u16(count))
      }
    }
  }
}
