// What one pixel's estimate has to be, with no blocks, tiles or tables. The vector loops are proved
// to give exactly this. It's the package's own F32 arithmetic, whose accuracy is only tested.
import ./convert { Plan }
import ./estimate { Bound }
import ./planck { Curve }
import ./response { Response }

// One bound on the radiance of a surface that gives this count.
pub spec fn radiance_of(bound: Bound, surface: Response, count: u16, ceiling: u16) -> F32 {
  opaque
  if bound is :low {
    surface.low_radiance(F32(min(count, ceiling)))
  } else {
    surface.high_radiance(F32(count))
  }
}

pub spec fn is_wider(bound: Bound, radiance: F32, other: F32) -> Bool {
  if bound is :low { radiance < other } else { radiance > other }
}

pub spec fn widened(bound: Bound, radiance: F32, other: F32) -> F32 {
  if is_wider(bound, other, radiance) { other } else { radiance }
}

pub spec fn narrowest(bound: Bound) -> F32 {
  if bound is :low { F32.infinity() } else { 0.0 }
}

pub spec fn celsius_of(bound: Bound, curve: Curve, radiance: F32) -> F32 {
  opaque
  if bound is :low { curve.low_celsius(radiance) } else { curve.high_celsius(radiance) }
}

// The radiance of a pixel that has just one surface.
pub spec fn lone_radiance(bound: Bound, surface: Response, count: u16, ceiling: u16) -> F32 {
  widened(bound, narrowest(bound), radiance_of(bound, surface, count, ceiling))
}

// The widest bound on the radiance among the surfaces of these regions.
pub spec fn widest(bound: Bound, plan: Plan, regions: [Int], count: u16) -> F32 {
  // It covers each of them, and it's no wider than it has to be.
  claim every region in regions {
    not is_wider(bound, radiance_in(bound, plan, region, count), result)
  }

  claim identical(result, narrowest(bound))
    or any region in regions { identical(result, radiance_in(bound, plan, region, count)) }

  last = regions.last() else return narrowest(bound)
  widened(
    bound,
    widest(bound, plan, regions[..regions.size - 1], count),
    radiance_in(bound, plan, last, count),
  )
}

// One bound on the radiance of the surface of the region at this position.
pub spec fn radiance_in(bound: Bound, plan: Plan, region: Int, count: u16) -> F32 {
  surface = plan.responses.get(region) else return narrowest(bound)
  radiance_of(bound, surface, count, plan.saturation_count)
}

// The radiance of a pixel that's in these regions, or is background if there are none.
pub spec fn pixel_radiance(bound: Bound, plan: Plan, regions: [Int], count: u16) -> F32 {
  if regions.is_empty() {
    lone_radiance(bound, plan.background, count, plan.saturation_count)
  } else {
    widest(bound, plan, regions, count)
  }
}

// One bound in °C, for a pixel that's in these regions.
pub spec fn pixel_celsius(bound: Bound, plan: Plan, regions: [Int], count: u16) -> F32 {
  if bound is :high and count >= plan.saturation_count { return F32.infinity() }
  celsius_of(bound, plan.curve, pixel_radiance(bound, plan, regions, count))
}
