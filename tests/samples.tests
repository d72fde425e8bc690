// Settings that several tests share.
import ../setup { Air, Camera, Range, Surface }

// It saturates at about 660 °C on a perfect radiator.
pub fn sample_camera(width: u16, height: u16) -> Camera {
  Camera {
    width,
    height,
    wavelength_microns: 10.0,
    gain: 220_000.0,
    dark_count: 1000,
    noise_counts: 4,
    saturation_count: 60_000,
  }
}

pub const hazy_air = Air { transmission: Range(0.85, 0.95), celsius: Range(10.0, 30.0) }
pub const paint = Surface { emissivity: Range(0.88, 0.95), reflected_celsius: Range(0.0, 40.0) }
pub const polished = Surface { emissivity: Range(0.04, 0.12), reflected_celsius: Range(0.0, 40.0) }
