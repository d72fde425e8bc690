// What a caller gave `Scene.new`. Proofs remember it, so that each claim can be about the caller's
// own shapes and limits, and not about the tiles that were made from them.
import ./blocks { is_set }
import ./findings { Finding, Seen }
import ./planes { Plane }
import ./setup { Air, Camera, Surface }
import ./thermal { Region }

pub spec data Given { camera: Camera, air: Air, background: Surface, regions: List<Region> }

pub spec fn Given.pixel_count(self) -> Int { @camera.width * @camera.height }

pub spec fn Given.regions_at(self, at: Int) -> [Int] { regions_on(@regions, @camera.width, at) }

// The positions of the regions whose shapes cover a pixel.
pub spec fn regions_on(regions: [Region], width: Int, at: Int) -> [Int] {
  claim every index: Int {
    result.has(index) == (0 <= index < regions.size and regions[index].shape.covers(width, at))
  }

  claim result.is_empty() == every region in regions { not region.shape.covers(width, at) }

  last = regions.last() else return []
  before = regions_on(regions[..regions.size - 1], width, at)
  if last.shape.covers(width, at) { before + [regions.size - 1] } else { before }
}

// Whether a temperature isn't below the limit of some region whose shape covers this pixel.
pub spec fn Given.reaches_a_limit(self, at: Int, celsius: F32) -> Bool {
  any region in @regions {
    region.shape.covers(@camera.width, at) and not (celsius < region.limit_celsius)
  }
}

pub spec fn Given.is_marked(self, at: Int) -> Bool {
  any region in @regions { region.shape.covers(@camera.width, at) }
}

// Whether a plane's masks have just the pixels that reach a limit.
pub spec fn Given.has_reaching(self, plane: Plane) -> Bool {
  every at, celsius in plane.celsius { is_set(plane.reaching, at) == @reaches_a_limit(at, celsius) }
}

// Whether this is the right finding for the region at this position, in a frame with these
// estimates.
pub spec fn Given.has_finding(
  self,
  index: Int,
  finding: Finding,
  lows: [F32],
  highs: [F32],
) -> Bool {
  region = @regions.get(index) else return false
  finding.region == index
    and finding.name == region.name
    and identical(finding.limit_celsius, region.limit_celsius)
    and finding.limit_celsius.is_finite()
    and finding.pixels > 0
    and finding.sums_up(Seen { members: region.members(@camera), lows, highs })
}
