// Times the package on a frame with 24 round regions, some of which overlap.
// Usage: bench [WIDTH HEIGHT]
import math { tau }
import random
import thermal { Air, Camera, Drill, Range, Region, Scene, Surface }
import extra/timing

const air = Air { transmission: Range(0.85, 0.95), celsius: Range(10.0, 30.0) }
const ground = Surface { emissivity: Range(0.88, 0.97), reflected_celsius: Range(-20.0, 60.0) }
const metal = Surface { emissivity: Range(0.05, 0.3), reflected_celsius: Range(-20.0, 300.0) }

fn round_region(index: Int, width: F64, height: F64) -> Region {
  points = List.filled_by(24, step => {
    angle = tau * F64(step) / 24.0
    x = width * (F64(index % 6 + 1) + 0.6 * angle.cos()) / 7.0
    y = height * (F64(index / 6 + 1) + 0.6 * angle.sin()) / 5.0
    (x.to_int_clamped(), y.to_int_clamped())
  })

  Region { name: "region {index}", shape: :polygon(points), surface: metal, limit_celsius: 250.0 }
}

fn time_frames(width: u16, height: u16) {
  camera = Camera {
    width,
    height,
    wavelength_microns: 10.0,
    gain: 220_000.0,
    dark_count: 1000,
    noise_counts: 4,
    saturation_count: 60_000,
  }

  regions = List.filled_by(24, index => round_region(index, F64(width), F64(height)))
  var rng = random.new(1)
  frame = List.filled_by(Int(width) * height, _ => u16(2500 + rng.below(58_000)))
  scene = Scene(camera, air, ground, regions)
  reading = scene.measure(frame)
  var drill = Drill(100), time_ms = 0
  once = timing.inputs([0])
  report = timing.run((edit bench) => {
    bench.time("Scene.new", once, _ => Scene(camera, air, ground, regions).width)
    bench.time("measure", once, _ => scene.measure(frame).saturated_pixels())
    bench.time("risk_overlay", once, _ => reading.risk_overlay())
    bench.time("heat_overlay", once, _ => reading.heat_overlay(:high, 0.0, 900.0))
    bench.time("Drill.add", once, _ => {
      time_ms += 33
      drill.add(time_ms, reading)
      time_ms
    })
  })

  Console.print("{width} by {height} pixels\n{report.text()}")
}

fn main() -> u8 {
  match Env.args().map(arg => u16.of(try arg.to_int())) {
    [] => time_frames(640, 512)
    [some(width), some(height)] => time_frames(width, height)
    else => {
      Log.line("usage: bench [WIDTH HEIGHT]")
      return 2
    }
  }

  0
}
