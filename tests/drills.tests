// Generates whole scenes, each with a frame.
import sim
import ../thermal { Air, Camera, Reading, Region, Scene, Surface }
import ./plain { Bounds, plain_covers, plain_frame }
import ./samples { any_air, any_camera, any_shape, any_surface }

pub data Drill {
  camera: Camera,
  air: Air,
  background: Surface,
  regions: List<Region>,
  frame: List<u16>,
}

pub fn Drill.reading(self) -> Reading {
  Scene(@camera, @air, @background, @regions).measure(@frame)
}

pub fn Drill.plain(self) -> List<Bounds> {
  plain_frame(@camera, @air, @background, @regions, @frame)
}

pub fn Drill.pixels_in(self, region: Region) -> List<Int> {
  List.filled_by(@frame.size, at => at).filter(at => plain_covers(region.shape, @camera.width, at))
}

pub fn any_drill() -> Drill {
  (width, height) = (1 + Sim.below(40), 1 + Sim.below(6))
  camera = any_camera(u16(width), u16(height))
  oddity = sim.one_of([3, 40, 10_000])
  frame = List.filled_by(width * height, _ => any_count(camera, oddity))
  var drill = Drill { camera, air: any_air(), background: any_surface(), regions: [], frame }
  for index in 0..Sim.below(6) {
    (shape, surface) = (any_shape(width, height), any_surface())
    limit_celsius = sim.one_of([F32(0.0), 200.0, 600.0, 1500.0, 20_000.0])
    region = Region { name: "r{index}", shape, surface, limit_celsius }
    if not drill.pixels_in(region).is_empty() { drill.regions.push(region) }
  }

  drill
}

// About one count in `oddity` is at an edge of the camera's range.
fn any_count(camera: Camera, oddity: Int) -> u16 {
  ceiling = camera.saturation_count
  if Sim.below(oddity) == 0 { return sim.one_of([0, ceiling - 1, ceiling, 65_535]) }
  u16(ceiling - 1 - Sim.below(ceiling - camera.dark_count) / 2)
}
