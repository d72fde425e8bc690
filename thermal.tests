import cores
import sim
import ./proved { Review }
import ./tests/helpers/plain { agrees, plain_bounds, plain_frame }
import ./tests/helpers/refusals { refusal }
import ./tests/helpers/reviews { any_review, each_review }
import ./tests/helpers/samples { any_air, any_between, any_camera, any_surface }
import ./tests/helpers/samples {
  hazy_air, paint, perfect_radiator, polished, rectangle, sample_camera, vacuum,
}
import ./tests/helpers/scalar { scalar_frame }

fn estimate_of(air: Air, surface: Surface, count: u16) -> Estimate {
  Scene(sample_camera(1, 1), air, surface, []).measure([count]).at(0, 0) else panic("no pixel")
}

// 1000 + 220000 / (exp(1438.777 / 373.65) - 1) is 5779.9.
test "a perfect radiator reads as the calibration says" {
  expect "{estimate_of(vacuum, perfect_radiator, 5780)}" == "100 to 101 °C"
}

test "polished metal that looks cool may be dangerously hot" {
  expect "{estimate_of(hazy_air, paint, 3900)}" == "60 to 72 °C"
  expect "{estimate_of(hazy_air, polished, 3900)}" == "157 to 597 °C"
}

test "metal that reflects a fire may be far cooler than it looks" {
  near_fire = Surface { ..polished, reflected_celsius: Range(0.0, 400.0) }
  expect estimate_of(hazy_air, paint, 20_000).low > 290.0
  expect estimate_of(hazy_air, near_fire, 20_000).low < 0.0
}

test "a saturated pixel has no upper bound, and the low estimate of the ceiling" {
  under = estimate_of(hazy_air, paint, 59_999)
  saturated = estimate_of(hazy_air, paint, each(u16(60_000), 60_001, 65_535))
  expect under.has_upper_bound() and not saturated.has_upper_bound()
  expect saturated.low.is_near(under.low, 0.02)
}

// With this gain, a perfect radiator at 20 °C reads 1001 above the dark count. So reflections come
// to 500.5, which could be rounded either way.
test "a count that reflections explain exactly agrees with the plain version" {
  camera = Camera { ..sample_camera(1, 1), gain: 134_501.295_944_997_63, noise_counts: 0 }
  steel = Surface { emissivity: Range.exactly(0.5), reflected_celsius: Range.exactly(20.0) }
  count = each(u16(1500), 1501)
  reading = Scene(camera, vacuum, steel, []).measure([count])
  plain = plain_bounds(camera, vacuum, steel, count)
  expect agrees(reading.lows()[0], reading.highs()[0], plain)
}

// The fire's reflection comes to 2080.5 above the dark count. In exact arithmetic, anything from
// 75.05 to 653.46 °C then reads 3081.
test "metal that's lost in a fire's reflection isn't called hotter than it is" {
  camera = Camera {
    ..sample_camera(1, 1),
    wavelength_microns: 0.9,
    gain: 621_865_450.490_512,
    noise_counts: 0,
  }

  mirror = Surface { emissivity: Range.exactly(0.05), reflected_celsius: Range.exactly(1000.0) }
  reading = Scene(camera, vacuum, mirror, []).measure([3081])
  expect reading.lows()[0] <= 75.05
  expect reading.highs()[0] >= 653.46
}

test "a frame agrees with the plain version" (_run: u64) {
  review = any_review()
  (reading, plain) = (review.reading(), plain_frame(review))
  expect reading.lows().size == plain.size and reading.highs().size == plain.size
  expect reading.saturated_pixels() == review.frame.count(n => n >= review.camera.saturation_count)
  for at, bounds in plain {
    (low, high) = (reading.lows()[at], reading.highs()[at])
    expect agrees(low, high, bounds)
    expect reading.at(at % reading.width, at / reading.width) == Estimate { low, high }
  }
}

test "a frame has exactly the scalar version's temperatures" (_run: u64) {
  review = each_review()
  reading = review.reading()
  expect reading.saturated_pixels() == review.frame.count(n => n >= review.camera.saturation_count)
  for at, estimate in scalar_frame(review) {
    expect Estimate { low: reading.lows()[at], high: reading.highs()[at] } == estimate
  }
}

// This runs the camera forward from a known truth, and owes nothing to the way it's inverted.
test "the true temperature is always in the range" (_run: u64) {
  (camera, air, surface) = (any_camera(1, 1), any_air(), any_surface())
  scene = Scene(camera, air, surface, [])
  for _ in 0..50 {
    truth = any_between(sim.one_of([-100.0, -273.0]), any_between(50.0, 2000.0))
    (transmission, emissivity) = (any_in(air.transmission), any_in(surface.emissivity))
    reflected = (1.0 - emissivity) * glow(camera, any_in(surface.reflected_celsius))
    haze = (1.0 - transmission) * glow(camera, any_in(air.celsius))
    signal = transmission * (emissivity * glow(camera, truth) + reflected) + haze
    noise = any_between(-1.0, 1.0) * F64(camera.noise_counts)
    count = (F64(camera.dark_count) + signal + noise).round().to_int_clamped(0, 65_535)
    reading = scene.measure([u16(count)])
    expect F64(reading.lows()[0]) <= truth <= F64(reading.highs()[0])
  }
}

fn any_in(range: Range) -> F64 { any_between(range.low, range.high) }

fn glow(camera: Camera, celsius: F64) -> F64 {
  camera.gain / ((14_387.77 / (camera.wavelength_microns * (celsius + 273.15))).exp() - 1.0)
}

fn scene_refusal(camera: Camera, air: Air, background: Surface, regions: [Region]) -> Text {
  refusal(() => { _ = Scene(camera, air, background, regions) })
}

test "a bad scene is refused, and the part at fault is named" {
  camera = sample_camera(4, 4)
  mirror = Surface { ..paint, emissivity: Range(0.0, 0.1) }
  fog = Air { ..hazy_air, transmission: Range(0.0, 0.1) }
  door = Region { name: "door", shape: rectangle(0, 0, 2, 2), surface: paint, limit_celsius: 60.0 }
  expect scene_refusal(sample_camera(0, 4), hazy_air, paint, [])
    .starts_with("the camera: the width")
  expect scene_refusal(camera, fog, paint, []).starts_with("the air: the transmission")
  expect scene_refusal(camera, hazy_air, mirror, []).starts_with("the background: the emissivity")
  expect scene_refusal(camera, hazy_air, paint, [door, Region { ..door, surface: mirror }])
    == "region 1: the emissivity must be a range within 0.001 to 1"
  expect scene_refusal(camera, hazy_air, paint, [Region { ..door, shape: rectangle(3, 3, 2, 2) }])
    == "region 0: the shape must be inside the frame"
  for limit_celsius in [F32.nan(), F32.infinity()] {
    expect scene_refusal(camera, hazy_air, paint, [Region { ..door, limit_celsius }])
      == "region 0: the limit must be a finite number"
  }
}

test "a scene's faults are named in order, as each is mended" {
  nothing = Range(0.0, 0.1)
  mirror = Surface { ..paint, emissivity: nothing }
  var camera = Camera { ..sample_camera(1, 1), gain: 0.5 }
  var air = Air { ..hazy_air, transmission: nothing }, background = mirror
  var regions = [
    Region { name: "door", shape: rectangle(1, 0, 1, 1), surface: mirror, limit_celsius: -300.0 },
    Region { name: "tail", shape: rectangle(0, 0, 1, 1), surface: paint, limit_celsius: F32.nan() },
  ]

  expect scene_refusal(camera, air, background, regions)
    == "the camera: the gain must be from 1 to 1e12"
  camera = sample_camera(1, 1)
  expect scene_refusal(camera, air, background, regions)
    == "the air: the transmission must be a range within 0.001 to 1"
  air = hazy_air
  expect scene_refusal(camera, air, background, regions)
    == "the background: the emissivity must be a range within 0.001 to 1"
  background = paint
  expect scene_refusal(camera, air, background, regions)
    == "region 0: the emissivity must be a range within 0.001 to 1"
  regions[0].surface = paint
  expect scene_refusal(camera, air, background, regions)
    == "region 0: the limit must be at least -273.15 °C, which is absolute zero"
  regions[0].limit_celsius = 150.0
  expect scene_refusal(camera, air, background, regions)
    == "region 0: the shape must be inside the frame"
  regions[0].shape = rectangle(0, 0, 1, 1)
  expect scene_refusal(camera, air, background, regions)
    == "region 1: the limit must be a finite number"
  regions[1].limit_celsius = 150.0
  expect scene_refusal(camera, air, background, regions) == "accepted"
}

test "a limit under absolute zero is refused, and one at it is accepted" {
  camera = sample_camera(1, 1)
  door = Region {
    name: "door",
    shape: rectangle(0, 0, 1, 1),
    surface: paint,
    limit_celsius: -273.15,
  }

  expect "{Scene(camera, hazy_air, paint, [door]).measure([3900]).findings[0]}"
    == "door: over its limit of -273.15 °C, at 60 to 72 °C"
  for limit_celsius in [F32(-300.0), door.limit_celsius.nextafter(-300.0), -F32.max_value()] {
    expect scene_refusal(camera, hazy_air, paint, [door, Region { ..door, limit_celsius }])
      == "region 1: the limit must be at least -273.15 °C, which is absolute zero"
  }
}

test "a frame of the wrong size is refused" {
  size = each(0, 5, 7)
  scene = Scene(sample_camera(3, 2), hazy_air, paint, [])
  frame = List.filled(size, u16(4000))
  expect scene.measure(frame) fails WrongFrameSize { expected: 6, actual: size }
  expect "{WrongFrameSize { expected: 6, actual: size }}"
    == "the frame has {size} counts, but the camera has 6 pixels"
}

test "callers that share a scene each get their own frame's reading" {
  door = Region { name: "door", shape: rectangle(1, 0, 2, 1), surface: paint, limit_celsius: 65.0 }
  scene = Scene(sample_camera(3, 1), hazy_air, paint, [door])
  frames = [u16(3000), 3900, 9000, 60_000].map(count => List.filled(3, count))
  simulate(only: [], () => {
    for at, reading in cores.map(frames, frame => scene.measure(frame)) {
      alone = scene.measure(frames[at])
      expect reading.findings == alone.findings and reading.risk_overlay() == alone.risk_overlay()
    }
  })
}

test "there's no estimate outside the frame" {
  reading = Scene(sample_camera(3, 2), hazy_air, paint, []).measure([4000; 6])
  (x, y) = each((-1, 1), (3, 0), (0, -1), (0, 2))
  expect reading.at(x, y) is none
}

// The odd size leaves a partial last block, and the stride brings up every count several times.
test "a full-size frame agrees with the plain version" {
  set_time_limit(120s)
  camera = sample_camera(641, 513)
  frame = List.filled_by(641 * 513, at => u16.wrap(at * 40_503))
  near_fire = Surface { ..polished, reflected_celsius: Range(100.0, 400.0) }
  outline: Shape = :polygon([(3, 40), (641, 0), (500, 513), (320, 200), (0, 400)])
  regions = [
    Region { name: "hull", shape: outline, surface: polished, limit_celsius: 250.0 },
    Region {
      name: "wing",
      shape: rectangle(300, 250, 341, 263),
      surface: near_fire,
      limit_celsius: 250.0,
    },
  ]

  review = Review { camera, air: hazy_air, background: paint, regions, frame }
  reading = review.reading()
  expect reading.saturated_pixels() == frame.count(count => count >= 60_000)
  for at, bounds in plain_frame(review) {
    expect agrees(reading.lows()[at], reading.highs()[at], bounds)
  }
}
