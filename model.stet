// What one pixel's estimate has to be, with no blocks, tiles or tables. The vector loops are proved
// to give exactly this. It's the package's own F32 arithmetic, whose accuracy is only tested.
import ./estimate { Bound }
import ./planck { Curve }
import ./response { Response }

// One bound on the radiance of a surface that gives this count.
pub spec fn radiance_of(bound: Bound, surface: Response, count: u16, ceiling: u16) -> F32 {
  opaque
  if bound is :low {
    surface.low_radiance(F32(min(count, ceiling)))
  } else {
    surface.high_radiance(F32(count))
  }
}

pub spec fn is_wider(bound: Bound, radiance: F32, other: F32) -> Bool {
  if bound is :low { radiance < other } else { radiance > other }
}

pub spec fn widened(bound: Bound, radiance: F32, other: F32) -> F32 {
  if is_wider(bound, other, radiance) { other } else { radiance }
}

pub spec fn narrowest(bound: Bound) -> F32 {
  if bound is :low { F32.infinity() } else { 0.0 }
}

pub spec fn celsius_of(bound: Bound, curve: Curve, radiance: F32) -> F32 {
  opaque
  if bound is :low { curve.low_celsius(radiance) } else { curve.high_celsius(radiance) }
}

// The radiance of a pixel that has just one surface.
pub spec fn lone_radiance(bound: Bound, surface: Response, count: u16, ceiling: u16) -> F32 {
  widened(bound, narrowest(bound), radiance_of(bound, surface, count, ceiling))
}
