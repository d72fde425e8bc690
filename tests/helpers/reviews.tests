// Generates reviews of single frames, each with a whole scene.
import random
import sim
import ../../proved { Review }
import ../../thermal { Camera, Region }
import ./plain { plain_covers }
import ./samples { any_air, any_camera, any_shape, any_surface, hazy_air, paint, sample_camera }

pub fn pixels_in(review: Review, region: Region) -> List<Int> {
  pixels = List.filled_by(review.frame.size, at => at)
  pixels.filter(at => plain_covers(region.shape, review.camera.width, at))
}

pub fn any_review() -> Review {
  (width, height) = (1 + Sim.below(40), 1 + Sim.below(6))
  camera = any_camera(u16(width), u16(height))
  oddity = sim.one_of([3, 40, 10_000])
  frame = List.filled_by(width * height, _ => any_count(camera, oddity))
  var review = Review { camera, air: any_air(), background: any_surface(), regions: [], frame }
  mark_any_regions(edit review)
  review
}

// A review of up to three tiles, whose counts wander as a real picture's do. Its camera has so few
// counts that the background gets tables, and the frame often reaches both ends of them.
fn any_smooth_review() -> Review {
  (width, height) = (40 + Sim.below(100), 20 + Sim.below(130))
  saturation_count = u16(200 + Sim.below(600))
  camera = Camera {
    ..sample_camera(u16(width), u16(height)),
    gain: sim.one_of([3000.0, 10_000.0]),
    dark_count: sim.one_of([u16(0), 100]),
    saturation_count,
  }

  var rng = random.new(Sim.below(1000))
  (noise, period) = (sim.one_of([1, 30, 110, 130]), F64(100 + Sim.below(1000)))
  frame = List.filled_by(width * height, at => {
    level = F64(saturation_count) * (0.5 + 0.55 * (F64(at) / period).sin())
    u16((level + F64(rng.below(noise))).to_int_clamped(0, 65_535))
  })

  (air, background) = if Sim.below(3) == 0 { (any_air(), any_surface()) } else { (hazy_air, paint) }
  var review = Review { camera, air, background, regions: [], frame }
  mark_any_regions(edit review)
  review
}

// Tests that use this run once with each kind of review.
pub fn each_review() -> Review {
  if each(true, false) { any_review() } else { any_smooth_review() }
}

fn mark_any_regions(edit review: Review) {
  for index in 0..Sim.below(6) {
    (shape, surface) = (any_shape(review.camera.width, review.camera.height), any_surface())
    limit_celsius = sim.one_of([F32(0.0), 200.0, 600.0, 1500.0, 20_000.0])
    region = Region { name: "r{index}", shape, surface, limit_celsius }
    if not pixels_in(review, region).is_empty() { review.regions.push(region) }
  }
}

// About one count in `oddity` is at an edge of the camera's range.
fn any_count(camera: Camera, oddity: Int) -> u16 {
  ceiling = camera.saturation_count
  if Sim.below(oddity) == 0 { return sim.one_of([0, ceiling - 1, ceiling, 65_535]) }
  u16(ceiling - 1 - Sim.below(ceiling - camera.dark_count) / 2)
}
