// The package's F32 arithmetic, done one pixel at a time with no shortcuts. Where the plain version
// says that the answers are close enough, this one says that tuning hasn't changed a bit of them.
import ../../estimate { Estimate }
import ../../proved { Review }
import ../../response { Response }
import ./plain { plain_covers }

fn log_ratio(x: F32) -> F32 {
  doublings = ((x + 1.0).bits() -% x.bits() +% (1 << 22)) >> 23
  near = F32.from_bits(x.bits() +% (doublings <<% 23))
  z = ((x - near) + 1.0) / ((x + near) + 1.0)
  var series: F32 = 2.0 / 9.0
  for term in [F32(2.0 / 7.0), 2.0 / 5.0, 2.0 / 3.0, 2.0] { series = (z * z).mul_add(series, term) }
  F32(doublings).mul_add(0.693_147_2, z * series)
}

// `outward` is -1 for a low estimate, and 1 for a high one.
fn celsius_of(radiance: F32, wavelength_microns: F64, outward: F64) -> F32 {
  b = F32(14_387.77 / wavelength_microns * (1.0 + outward * 2e-6))
  b / log_ratio(radiance) + F32(-273.15 + outward * 0.001)
}

pub fn scalar_frame(review: Review) -> List<Estimate> {
  camera = review.camera
  background = Response(camera, review.air, review.background)
  responses = review.regions.map(region => Response(camera, review.air, region.surface))
  List.filled_by(review.frame.size, at => {
    var shown = List<Response>()
    for index, region in review.regions {
      if plain_covers(region.shape, camera.width, at) { shown.push(responses[index]) }
    }

    if shown.is_empty() { shown.push(background) }
    count = F32(min(review.frame[at], camera.saturation_count))
    var least = F32.infinity(), most = F32(0)
    for response in shown {
      least = min(least, response.low_radiance(count))
      most = max(most, response.high_radiance(count))
    }

    is_bounded = review.frame[at] < camera.saturation_count and most.is_finite()
    Estimate {
      low: if least > 0.0 { celsius_of(least, camera.wavelength_microns, -1.0) } else { -273.15 },
      high: if is_bounded {
        celsius_of(most, camera.wavelength_microns, 1.0)
      } else {
        F32.infinity()
      },
    }
  })
}

pub fn scalar_heat(celsius: F32, black: F32, white: F32) -> [u8; 4] {
  level = ((celsius - black) / (white - black) * 765.0).to_int_clamped(0, 765)
  [u8(min(level, 255)), u8((level - 255).clamp(0, 255)), u8(max(level - 510, 0)), 255]
}
