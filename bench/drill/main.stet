// Times the review of a ten-minute drill: 18,000 frames of 640 by 512, with 40 marked regions.
// Usage: drill [time | digest] [DIFFERENT_FRAMES NOISE_COUNTS]
//
// `digest` reviews fewer frames, and prints a hash of every answer, for comparing two builds.
import random
import thermal { Overlay, Reading, Scene }
import ./recording

const frames_per_scene = 150

// Gives `look` each frame's reading, risk overlay and heat overlay.
fn review(
  frames: [List<u16>],
  noise_counts: u16,
  frame_count: Int,
  look: fn(Reading, Overlay, Overlay),
) {
  camera = recording.camera(noise_counts)
  var describing = 0s, measuring = 0s, drawing = 0s
  for index in 0..frame_count / frames_per_scene {
    (air, regions) = (recording.air(index), recording.regions(index))
    started = Clock.monotonic()
    scene = Scene(camera, air, recording.ground, regions)
    describing += Clock.monotonic() - started
    for step in 0..frames_per_scene {
      given = Clock.monotonic()
      reading = scene.measure(frames[(index * frames_per_scene + step) % frames.size])
      measured = Clock.monotonic()
      look(reading, reading.risk_overlay(), reading.heat_overlay(:high, 0.0, 600.0))
      measuring += measured - given
      drawing += Clock.monotonic() - measured
    }
  }

  total = describing + measuring + drawing
  Log.line(
    "{total.ms()} ms: scenes {describing.ms()}, measure {measuring.ms()}, the rest {drawing.ms()}"
  )
}

fn mix(edit hash: u64, value: u64) { hash = (hash ^ value) *% 0x100_0000_01b3 }

fn time(frames: [List<u16>], noise_counts: u16) {
  var at_risk = 0, ranked = 0, most_saturated = 0, shade = 0
  review(frames, noise_counts, 18_000, (reading, risk, heat) => {
    at_risk += reading.findings.sum(finding => finding.pixels_at_risk)
    ranked += reading.ranking().size
    most_saturated = max(most_saturated, reading.saturated_pixels())
    shade += Int(risk.rgba[at_risk % risk.rgba.size]) + heat.rgba[at_risk % heat.rgba.size]
  })

  Console.print(
    "{at_risk} at risk, {ranked} ranked, up to {most_saturated} saturated, shade {shade}"
  )
}

fn digest(frames: [List<u16>], noise_counts: u16) {
  var hash: u64 = 0
  review(frames, noise_counts, 1800, (reading, risk, heat) => {
    for low in reading.lows() { mix(edit hash, low.bits()) }
    for high in reading.highs() { mix(edit hash, high.bits()) }
    for at in 0..risk.rgba.size by 4 {
      mix(edit hash, (u64(risk.rgba.load_le32(at)) << 32) | heat.rgba.load_le32(at))
    }

    for finding in reading.findings + reading.ranking() {
      counts = (finding.pixels, finding.pixels_at_risk, finding.saturated_pixels)
      words =
        "{finding} {finding.peak.low} {finding.peak.high} {counts} {reading.saturated_pixels()}"
      for byte in words.bytes { mix(edit hash, byte) }
    }
  })

  Console.print("{hash}")
}

fn main() -> u8 {
  args = Env.args().map(arg => "{arg}")
  different = if args.size > 1 { args[1].to_int() } else { 300 }
  noise = if args.size > 2 { u16.of(args[2].to_int() else -1) } else { 12 }
  mode = args.first() else "time"
  if different is some(count)
      and count > 0
      and noise is some(noise_counts)
      and (mode == "time" or mode == "digest") {
    var rng = random.new(1)
    frames =
      List.filled_by(count, at => recording.frame(F64(at) / F64(count), noise_counts, edit rng))
    if mode == "time" { time(frames, noise_counts) } else { digest(frames, noise_counts) }
    return 0
  }

  Log.line("usage: drill [time | digest] [DIFFERENT_FRAMES NOISE_COUNTS]")
  2
}
