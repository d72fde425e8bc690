// Settings that several tests share, and generators of others.
import sim
import ../../setup { Air, Camera, Range, Surface }
import ../../shapes { Rectangle, Shape }

// It saturates at about 660 °C on a perfect radiator.
pub fn sample_camera(width: u16, height: u16) -> Camera {
  Camera {
    width,
    height,
    wavelength_microns: 10.0,
    gain: 220_000.0,
    dark_count: 1000,
    noise_counts: 4,
    saturation_count: 60_000,
  }
}

pub const hazy_air = Air { transmission: Range(0.85, 0.95), celsius: Range(10.0, 30.0) }
pub const clear_air = Air { ..hazy_air, transmission: Range(0.9, 1.0) }
pub const vacuum = Air { ..hazy_air, transmission: Range.exactly(1.0) }

pub const paint = Surface { emissivity: Range(0.88, 0.95), reflected_celsius: Range(0.0, 40.0) }
pub const soot = Surface { ..paint, emissivity: Range(0.9, 1.0) }
pub const perfect_radiator = Surface { ..paint, emissivity: Range.exactly(1.0) }
pub const polished = Surface { emissivity: Range(0.04, 0.12), reflected_celsius: Range(0.0, 40.0) }
pub const polished_by_fire = Surface { ..polished, reflected_celsius: Range(0.0, 1000.0) }

// Often returns one of the ends, since mistakes gather there.
pub fn any_between(low: F64, high: F64) -> F64 {
  match Sim.below(6) {
    0 => low
    1 => high
    else => low + (high - low) * F64(Sim.below(1_000_000)) / 1e6
  }
}

fn any_range(low: F64, high: F64) -> Range {
  (a, b) = (any_between(low, high), any_between(low, high))
  Range(min(a, b), max(a, b))
}

// These reach every limit that the package sets, but are more often like a real drill.
fn any_fraction() -> Range { any_range(sim.one_of([0.8, 0.3, 0.03, 0.001]), 1.0) }

fn any_celsius() -> Range {
  (low, high) = sim.one_of([(-20.0, 50.0), (-50.0, 900.0), (-273.15, 0.0), (-273.15, 10_000.0)])
  any_range(low, high)
}

pub fn any_air() -> Air { Air { transmission: any_fraction(), celsius: any_celsius() } }

pub fn any_surface() -> Surface {
  Surface { emissivity: any_fraction(), reflected_celsius: any_celsius() }
}

pub fn any_camera(width: u16, height: u16) -> Camera {
  if Sim.below(2) == 0 { return sample_camera(width, height) }
  dark_count = sim.one_of([0, 1000, Sim.below(65_535)])
  Camera {
    width,
    height,
    wavelength_microns: sim.one_of([4.0, 10.0, any_between(0.5, 100.0)]),
    gain: sim.one_of([1.0, 1e12, F64(10).pow(any_between(3.0, 7.0))]),
    dark_count: u16(dark_count),
    noise_counts: u16(sim.one_of([0, Sim.below(50), 65_535])),
    saturation_count: u16(65_535 - sim.one_of([0, Sim.below(65_535 - dark_count)])),
  }
}

pub fn rectangle(x: Int, y: Int, width: Int, height: Int) -> Shape {
  :rectangle(Rectangle { x, y, width, height })
}

// It's inside the frame, but a polygon or a mask may be empty.
pub fn any_shape(width: Int, height: Int) -> Shape {
  match Sim.below(3) {
    0 => {
      (x, y) = (Sim.below(width), Sim.below(height))
      rectangle(x, y, 1 + Sim.below(width - x), 1 + Sim.below(height - y))
    }
    1 => :polygon(List.filled_by(Sim.below(8), _ => (Sim.below(width + 1), Sim.below(height + 1))))
    else => :mask(List.filled_by(width * height, _ => Sim.below(3) == 0))
  }
}
