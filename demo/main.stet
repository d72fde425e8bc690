// Reviews one frame of a drill, and then the whole drill. With a file's name, it also saves that
// frame's overlays as a PPM picture.
// Usage: demo [PICTURE.ppm]
import io
import thermal { Air, Drill, Overlay, Range, Reading, Rectangle, Region, Scene, Surface }
import ./sample

const air = Air { transmission: Range(0.85, 0.95), celsius: Range(10.0, 30.0) }
const matte = Surface { emissivity: Range(0.88, 0.97), reflected_celsius: Range(0.0, 40.0) }
const polished = Surface { emissivity: Range(0.05, 0.12), reflected_celsius: Range(10.0, 40.0) }

fn marked_regions() -> List<Region> {
  [
    Region {
      name: "polished fuselage",
      shape: :polygon([(60, 60), (300, 60), (270, 90), (20, 90)]),
      surface: polished,
      limit_celsius: 250.0,
    },
    Region {
      name: "painted tail",
      shape: :polygon([(285, 15), (300, 15), (300, 60), (240, 60)]),
      surface: matte,
      limit_celsius: 250.0,
    },
    Region {
      name: "engine",
      shape: :rectangle(Rectangle { x: 145, y: 94, width: 50, height: 18 }),
      surface: matte,
      limit_celsius: 400.0,
    },
    Region {
      name: "landing gear",
      shape: :rectangle(Rectangle { x: 110, y: 90, width: 12, height: 40 }),
      surface: matte,
      limit_celsius: 200.0,
    },
  ]
}

fn main() {
  scene = Scene(sample.camera, air, matte, marked_regions())
  reading = scene.measure(sample.frame())

  for place, finding in reading.ranking() { Console.print("{place + 1}. {finding}") }
  for finding in reading.findings {
    if finding.verdict is :below { Console.print("-  {finding}") }
  }

  Console.print("{reading.saturated_pixels()} pixels are saturated.")
  review_drill(scene)
  if Env.args().first() is some(name) { io.save("{name}", picture(reading)) }
}

// A frame each second, as the fire grows and is put out. The one at 5 s was lost.
const fire = [
  (0, 0.0),
  (1000, 0.3),
  (2000, 0.7),
  (3000, 1.0),
  (4000, 0.8),
  (6000, 0.2),
  (7000, 0.0),
]

fn review_drill(scene: Scene) {
  var drill = Drill(hold_ms: 1000)
  for (time_ms, strength) in fire { drill.add(time_ms, scene.measure(sample.frame(strength))) }

  Console.print("\nThe whole drill:")
  for place, summary in drill.report(8000).ranking() { Console.print("{place + 1}. {summary}") }
}

// From the top: the low estimates, the high ones, and the risk overlay on a gray picture.
fn picture(reading: Reading) -> List<u8> {
  low = reading.heat_overlay(:low, -30.0, 500.0)
  high = reading.heat_overlay(:high, -30.0, 500.0)
  var out = concat(["P6 {reading.width} {3 * Int(reading.height)} 255\n"])
  for top in [low, high, reading.risk_overlay()] { add_over_gray(edit out, top, high) }
  out
}

fn add_over_gray(edit out: List<u8>, top: Overlay, under: Overlay) {
  for pixel in 0..top.rgba.size by 4 {
    alpha = Int(top.rgba[pixel + 3])
    gray = (Int(under.rgba[pixel]) + under.rgba[pixel + 1] + under.rgba[pixel + 2]) / 4
    for channel in top.rgba[pixel..pixel + 3] {
      out.push(u8((alpha * channel + (255 - alpha) * gray) / 255))
    }
  }
}
