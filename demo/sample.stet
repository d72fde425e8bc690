// Stands in for the station's training software, by making up the frames of a drill: a fuel fire
// under an aircraft's engine, which heats the polished skin above it.
import thermal { Camera }

pub const camera = Camera {
  width: 320,
  height: 160,
  wavelength_microns: 10.0,
  gain: 220_000.0,
  dark_count: 1000,
  noise_counts: 4,
  saturation_count: 60_000,
}

// `strength` goes from 0, with no fire, to 1 at its height.
pub fn frame(strength: F64 = 1.0) -> List<u16> {
  List.filled_by(Int(camera.width) * camera.height, at => {
    (x, y) = (F64(at % camera.width) + 0.5, F64(at / camera.width) + 0.5)
    (celsius, emissivity) = truth_at(x, y, strength)
    leaving = emissivity * glow(celsius) + (1.0 - emissivity) * glow(20.0)
    signal = F64(camera.dark_count) + 0.9 * leaving + 0.1 * glow(20.0)
    u16(signal.round().to_int_clamped(0, camera.saturation_count))
  })
}

fn glow(celsius: F64) -> F64 {
  camera.gain / (14_387.77 / (camera.wavelength_microns * (celsius + 273.15))).expm1()
}

// The true temperature and emissivity at a point.
fn truth_at(x: F64, y: F64, strength: F64) -> (F64, F64) {
  warmth = 20.0 + strength * 330.0 * fading((x - 170.0) / 55.0, (y - 100.0) / 45.0)
  flames = strength * 900.0 * fading((x - 172.0 - 3.0 * (y / 3.0).sin()) / 20.0, (y - 124.0) / 16.0)
  is_fuselage = 60.0 <= y < 90.0 and 60.0 - 4.0 * (y - 60.0) / 3.0 <= x < 300.0 - (y - 60.0)
  is_tail = 15.0 <= y < 60.0 and 285.0 - (y - 15.0) <= x < 300.0
  is_engine = 94.0 <= y < 112.0 and 145.0 <= x < 195.0
  is_gear = 90.0 <= y < 130.0 and 110.0 <= x < 122.0
  if is_fuselage { return (warmth, 0.08) }
  if is_tail or is_gear { return (warmth + 15.0, 0.92) }
  if is_engine { return (warmth + flames, 0.92) }
  ((if y < 130.0 { -5.0 } else { 20.0 }) + flames, 0.95)
}

fn fading(x: F64, y: F64) -> F64 { (-x * x - y * y).exp() }
