// The settings and the check that the scripts here share. This has no main, so it isn't one of
// them.
import thermal { Air, Camera, Range, Surface }

pub const air = Air { transmission: Range(0.85, 0.95), celsius: Range(10.0, 30.0) }
pub const paint = Surface { emissivity: Range(0.88, 0.95), reflected_celsius: Range(0.0, 40.0) }
pub const polished = Surface { emissivity: Range(0.04, 0.12), reflected_celsius: Range(0.0, 40.0) }

// The camera saturates at this count.
pub const saturated: u16 = 60_000

pub data Mismatch { what: Text }

pub fn check(is_right: Bool, what: Str) {
  if not is_right { fail Mismatch { what } }
}

pub fn camera_of(width: u16, height: u16) -> Camera {
  Camera {
    width,
    height,
    wavelength_microns: 10.0,
    gain: 220_000.0,
    dark_count: 1000,
    noise_counts: 4,
    saturation_count: saturated,
  }
}
