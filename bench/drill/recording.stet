// Makes up a recorded drill: an aircraft that warms beside a moving fire, and its marked regions.
import math { tau }
import random
import thermal { Air, Camera, Range, Rectangle, Region, Shape, Surface }

const width = 640
const height = 512

pub const ground = Surface { emissivity: Range(0.88, 0.97), reflected_celsius: Range(-20.0, 40.0) }

pub fn camera(noise_counts: u16) -> Camera {
  Camera {
    width,
    height,
    wavelength_microns: 10.0,
    gain: 220_000.0,
    dark_count: 1000,
    noise_counts,
    saturation_count: 60_000,
  }
}

// The smoke comes and goes from one scene to the next.
pub fn air(scene: Int) -> Air {
  smoke = 0.1 + 0.1 * (F64(scene) / 7.0).sin()
  Air { transmission: Range(0.85 - smoke, 0.97 - smoke / 2.0), celsius: Range(10.0, 30.0 + smoke) }
}

// `progress` goes from 0 to 1 over the recording. At its height the fire saturates 3% of the frame.
pub fn frame(progress: F64, noise_counts: u16, edit rng: random.Rng) -> List<u16> {
  (fire_x, fire_size) = (150.0 + 340.0 * progress, 30.0 + 50.0 * (progress * tau / 2.0).sin())
  List.filled_by(width * height, at => {
    (x, y) = (F64(at % width), F64(at / width))
    outdoors = if y < 230.0 { 2300.0 + 1.5 * y } else { 2650.0 + 40.0 * (x / 23.0 + y / 9.0).sin() }
    is_aircraft = distance((x - 320.0) / 290.0, (y - 250.0) / 62.0) < 1.0
    skin = 2800.0 + 5000.0 * progress / (1.0 + distance((x - fire_x) / 160.0, (y - 330.0) / 90.0))
    from_fire = distance((x - fire_x + 6.0 * (y / 5.0).sin()) / fire_size, (y - 350.0) / fire_size)
    flames = if from_fire < 12.0 { 93_000.0 * (-from_fire).exp() } else { 0.0 }
    noise = rng.below(2 * Int(noise_counts) + 1) - noise_counts
    signal = (if is_aircraft { skin } else { outdoors }) + flames + F64(noise)
    u16(signal.to_int_clamped(0, 65_535))
  })
}

fn distance(x: F64, y: F64) -> F64 { x * x + y * y }

// Forty regions, which cover about a third of the frame. They drift as the camera pans.
pub fn regions(scene: Int) -> List<Region> {
  pan = (scene % 40 - 20).abs() - 10
  var shapes: List<Shape> = [
    outline(40, 320 + pan, 250, 290, 62),
    outline(12, 300 + pan, 330, 150, 34),
    outline(8, 560 + pan, 150, 40, 70),
    oval_mask(200 + pan, 340, 45, 28),
    oval_mask(430 + pan, 340, 45, 28),
    :rectangle(Rectangle { x: 100 + pan, y: 240, width: 10, height: 10 }),
  ]

  for door in 0..5 {
    shapes.push(:rectangle(Rectangle { x: 130 + 90 * door + pan, y: 220, width: 22, height: 44 }))
  }

  for part in 0..29 {
    (x, y) = (60 + 58 * (part % 10) + pan, 165 + 135 * (part / 10) - 9 * (part % 3))
    shapes.push(outline(6 + part, x, y, 12 + 7 * (part % 4), 14 + 5 * (part % 7)))
  }

  List.filled_by(shapes.size, index => Region {
    name: "region {index}",
    shape: shapes[index],
    surface: surface(index),
    limit_celsius: F32(150 + 50 * (index % 7)),
  })
}

// Every other region is polished, and no two are quite alike.
fn surface(index: Int) -> Surface {
  wear = F64(index) / 1000.0
  emissivity = if index % 2 == 0 { Range(0.04 + wear, 0.15) } else { Range(0.85 + wear, 0.95) }
  Surface { emissivity, reflected_celsius: Range(-20.0, 40.0 + 20.0 * F64(index % 5)) }
}

fn outline(points: Int, x: Int, y: Int, half_width: Int, half_height: Int) -> Shape {
  :polygon(List.filled_by(points, step => {
    angle = tau * F64(step) / F64(points)
    across = (F64(half_width) * angle.cos()).to_int_clamped()
    down = (F64(half_height) * angle.sin()).to_int_clamped()
    (x + across, y + down)
  }))
}

fn oval_mask(x: Int, y: Int, half_width: Int, half_height: Int) -> Shape {
  :mask(List.filled_by(width * height, at => {
    distance(F64(at % width - x) / F64(half_width), F64(at / width - y) / F64(half_height)) < 1.0
  }))
}
