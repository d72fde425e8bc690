// The regions that a caller marks, and what claims say about them.
import ./blocks { Patch, all_start_before, are_in_order, has_pixel, is_set }
import ./counting { count_true }
import ./findings { Finding, Seen }
import ./planes { Plane }
import ./setup { Air, Camera, Flaw, Surface, absolute_zero }
import ./shapes { Shape }
import ./tallies { Watched }

// A marked part of the frame. Where regions overlap, a pixel's range covers each of their surfaces.
pub data Region { name: Text, shape: Shape, surface: Surface, limit_celsius: F32 }

// For each pixel, whether the region's shape covers it.
internal spec fn Region.members(self, camera: Camera) -> [Bool] {
  range_list(0, camera.width * camera.height).map(at => @shape.covers(camera.width, at))
}

// Whether a scene keeps the right name, limit and count of pixels for this region.
internal spec fn Region.is_kept_as(self, watched: Watched, camera: Camera) -> Bool {
  watched.name == @name
    and identical(watched.limit_celsius, @limit_celsius)
    and watched.pixels == count_true(@members(camera))
    and watched.pixels > 0
}

internal spec fn Region.is_valid(self, camera: Camera) -> Bool {
  @surface.is_valid()
    and @limit_celsius.is_finite()
    and @limit_celsius >= -273.15
    and @shape.is_valid(camera.width, camera.height)
}

// Checks a region, and finds its pixels.
internal fn Region.patches(self, camera: Camera) -> List<Patch> fails Flaw {
  require camera.width > 0

  claim succeeds == @is_valid(camera)
  claim if succeeds {
    every at: Int {
      if has_pixel(result, at) { at < camera.width * camera.height }
    }
  }

  claim if succeeds {
    are_in_order(result)
      and all_start_before(result, camera.width * camera.height)
      and every at: Int { has_pixel(result, at) == @shape.covers(camera.width, at) }
  }

  if @surface.flaw() is some(flaw) { fail flaw }
  if not @limit_celsius.is_finite() { fail Flaw.limit }
  if @limit_celsius < F32(absolute_zero) { fail Flaw.limit_too_low }
  @shape.patches(camera.width, camera.height)
}

// What a caller gave `Scene.new`. Proofs remember it, so that each claim can be about the caller's
// own shapes and limits, and not about the tiles that were made from them.
pub spec data Given { camera: Camera, air: Air, background: Surface, regions: List<Region> }

pub spec fn Given.pixel_count(self) -> Int { @camera.width * @camera.height }

pub spec fn Given.regions_at(self, at: Int) -> [Int] { regions_on(@regions, @camera.width, at) }

// The positions of the regions whose shapes cover a pixel.
pub spec fn regions_on(regions: [Region], width: Int, at: Int) -> [Int] {
  claim every index: Int {
    result.has(index) == (0 <= index < regions.size and regions[index].shape.covers(width, at))
  }

  claim result.is_empty() == every region in regions { not region.shape.covers(width, at) }

  last = regions.last() else return []
  before = regions_on(regions[..regions.size - 1], width, at)
  if last.shape.covers(width, at) { before + [regions.size - 1] } else { before }
}

// Whether a temperature isn't below the limit of some region whose shape covers this pixel.
pub spec fn Given.reaches_a_limit(self, at: Int, celsius: F32) -> Bool {
  any region in @regions {
    region.shape.covers(@camera.width, at) and not (celsius < region.limit_celsius)
  }
}

pub spec fn Given.is_marked(self, at: Int) -> Bool {
  any region in @regions { region.shape.covers(@camera.width, at) }
}

// Whether a plane's masks have just the pixels that reach a limit.
pub spec fn Given.has_reaching(self, plane: Plane) -> Bool {
  every at, celsius in plane.celsius {
    is_set(plane.reaching_masks, at) == @reaches_a_limit(at, celsius)
  }
}

// Whether this is the right finding for the region at this position, in a frame with these
// estimates.
pub spec fn Given.has_finding(
  self,
  index: Int,
  finding: Finding,
  lows: [F32],
  highs: [F32],
) -> Bool {
  region = @regions.get(index) else return false
  finding.region == index
    and finding.name == region.name
    and identical(finding.limit_celsius, region.limit_celsius)
    and finding.limit_celsius.is_finite()
    and finding.pixels > 0
    and finding.sums_up(Seen { members: region.members(@camera), lows, highs })
}
