// Converts a thermal camera's raw counts to temperature ranges, allowing for shiny surfaces,
// reflections and the air in between.
//
// Describe what the camera sees once, with `Scene.new`, and then call `measure` on each frame.
// To review a whole drill, add each reading to a `Drill`, and ask it for a `report`.

pub module

must not panic

import ./blocks { count_pixels, flags_of, is_set, lanes, mark }
import ./convert { Plan }
import ./counting { reaching_splits }
import ./debrief
import ./estimate { unknown_low }
import ./findings { Seen, judge }
import ./model { pixel_celsius }
import ./overlays { amber, blue, clear, gray, heat_color, magenta, paint_heat, paint_risk, red }
import ./planck { Curve }
import ./planes { Plane, are_tallies_of, are_unbounded_totals, both_planes, has_reaching }
import ./rankings { is_finding_ahead, rank_findings }
import ./regions { Given, regions_on }
import ./response { Response }
import ./saturation { saturated_among }
import ./tallies { Watched, padding_is_ignored }
import ./tiles {
  Tile, add_background, add_region, all_shares_fit, are_ready, members_at, regions_at, tile_blocks,
}
import ./setup
import ./shapes
import ./summaries
import ./timelines
import ./unbounded { has_unbounded }

pub type Range = setup.Range
pub type Camera = setup.Camera
pub type Air = setup.Air
pub type Surface = setup.Surface
pub type Shape = shapes.Shape
pub type Rectangle = shapes.Rectangle
pub type Region = regions.Region
pub type Flaw = setup.Flaw
pub type Estimate = estimate.Estimate
pub type Bound = estimate.Bound
pub type Finding = findings.Finding
pub type Verdict = findings.Verdict
pub type Overlay = overlays.Overlay
pub type Drill = debrief.Drill
pub type BadDrill = debrief.BadDrill
pub type Early = debrief.Early
pub type ChangedLimit = debrief.ChangedLimit
pub type Report = debrief.Report
pub type Summary = summaries.Summary
pub type DrillVerdict = summaries.DrillVerdict
pub type StateTime = timelines.StateTime

// `region` is a position in the list that `Scene.new` was given.
pub type Part = camera | air | background | region(Int)

pub data BadScene { part: Part, flaw: Flaw }

pub BadScene is Shown {
  fn text(self) -> Text {
    match @part {
      :camera => "the camera: {@flaw.rule}"
      :air => "the air: {@flaw.rule}"
      :background => "the background: {@flaw.rule}"
      :region(index) => "region {index}: {@flaw.rule}"
    }
  }
}

pub data WrongFrameSize { expected: Int, actual: Int }

pub WrongFrameSize is Shown {
  fn text(self) -> Text {
    "the frame has {@actual} counts, but the camera has {@expected} pixels"
  }
}

// A camera and what it's looking at, checked and ready for any number of frames.
pub type Scene {
  pub readonly width: u16,
  pub readonly height: u16,
  plan: Plan,
  regions: List<Watched>,
  tiles: List<Tile>,

  // A mask for each block, of the pixels that are in some region.
  marked: Frozen<List<u16>>,
  given: ProofOnly<Given>,
}
  claim @width == @given.camera.width and @height == @given.camera.height
  claim @marked.size == @given.pixel_count().ceil_div(lanes)
  claim are_ready(@tiles, @marked.size, @regions.size)

  // Each surface is converted as the camera and the air say.
  claim @plan.saturation_count == @given.camera.saturation_count
  claim identical(@plan.curve, Curve(@given.camera.wavelength_microns))
  claim identical(@plan.background, Response(@given.camera, @given.air, @given.background))
  claim @plan.responses.size == @given.regions.size and every index, region in @given.regions {
    identical(@plan.responses[index], Response(@given.camera, @given.air, region.surface))
  }
  claim @regions.size == @given.regions.size
    and every index, region in @given.regions { region.is_kept_as(@regions[index], @given.camera) }

  // The tiles and the masks have just the pixels of the shapes that the caller marked.
  claim every at: Int { regions_at(@tiles, at) == @given.regions_at(at) }
  claim every at: Int {
    at < @given.pixel_count() or @given.regions_at(at).is_empty()
  }
  claim every at: Int { is_set(@marked, at) == not @given.regions_at(at).is_empty() }

// `background` is the surface of every pixel that's in no region.
pub fn Scene.new(camera: Camera, air: Air, background: Surface, regions: [Region]) -> Scene
    fails BadScene {
  claim terminates

  // Every valid scene is accepted, and no other.
  claim succeeds
    == (camera.is_valid()
      and air.is_valid()
      and background.is_valid()
      and every region in regions { region.is_valid(camera) })
  claim if succeeds {
    identical(result.given, Given { camera, air, background, regions })
  }

  if camera.flaw() is some(flaw) { fail BadScene { part: :camera, flaw } }
  if air.flaw() is some(flaw) { fail BadScene { part: :air, flaw } }
  if background.flaw() is some(flaw) { fail BadScene { part: :background, flaw } }

  var marked = List.filled((Int(camera.width) * camera.height).ceil_div(lanes), u16(0))
  var tiles = List.filled(marked.size.ceil_div(tile_blocks), Tile {}), watched = List<Watched>()
  for index, region in regions {
    invariant every earlier in regions[..index] { earlier.is_valid(camera) }
    invariant every done, each in watched {
      done < index and regions[done].is_kept_as(each, camera)
    }

    invariant every at: Int {
      at < camera.width * camera.height or regions_at(tiles, at).is_empty()
    }

    invariant watched.size == index and all_shares_fit(tiles, marked.size, index)
    invariant every at: Int {
      regions_at(tiles, at) == regions_on(regions[..index], camera.width, at)
    }

    invariant every at: Int { is_set(marked, at) == not regions_at(tiles, at).is_empty() }

    patches = region.patches(camera) catch flaw { fail BadScene { part: :region(index), flaw } }
    mark(edit marked, patches)
    add_region(edit tiles, index, patches, proof_only(marked.size))
    pixels = count_pixels(patches, proof_only(camera.width * camera.height))
    prove flags_of(patches, camera.width * camera.height) == region.members(camera)
    prove every at in 0..camera.width * camera.height {
      if region.shape.covers(camera.width, at) { region.members(camera)[at] }
    }

    prove pixels > 0
    watched.push(Watched { name: region.name, limit_celsius: region.limit_celsius, pixels })
  }

  add_background(edit tiles, marked, proof_only(regions.size))
  responses = regions.map(region => Response(camera, air, region.surface))
  plan = Plan(camera, Response(camera, air, background), responses)
  Scene {
    width: camera.width,
    height: camera.height,
    plan,
    regions: watched,
    tiles,
    marked: Frozen.of(marked),
    given: proof_only(Given { camera, air, background, regions }),
  }
}

// `frame` has a raw count for each pixel, row by row from the top left.
pub fn Scene.measure(self, frame: [u16]) -> Reading fails WrongFrameSize {
  claim terminates
  claim fails == (frame.size != @width * @height)

  // Each pixel's range is that of the surfaces that are marked on it, or else the background's.
  claim if succeeds {
    every at, count in frame {
      identical(result.lows()[at], pixel_celsius(:low, @plan, @given.regions_at(at), count))
        and identical(result.highs()[at], pixel_celsius(:high, @plan, @given.regions_at(at), count))
    }
  }

  claim if succeeds {
    result.saturated_pixels() == frame.count(count => count >= @plan.saturation_count)
  }

  claim if succeeds {
    every at in 0..frame.size {
      if frame[at] >= @plan.saturation_count { result.highs()[at] == F32.infinity() }
    }
  }

  claim if succeeds { identical(result.given, @given) }
  claim if succeeds {
    every index, region in @given.regions {
      result.findings[index].saturated_pixels
        == saturated_among(region.members(@given.camera), frame, @given.camera.saturation_count)
    }
  }

  expected = Int(@width) * @height
  if frame.size != expected { fail WrongFrameSize { expected, actual: frame.size } }

  (high, low) = both_planes(@plan, @tiles, @regions, frame)
  prove every index, region in @given.regions {
    members_at(@tiles, index, frame.size) == region.members(@given.camera)
  }

  proof @reaching_is_of_shapes(low)
  proof @reaching_is_of_shapes(high)
  judged = List.filled_by(@regions.size, index => @finding(index, low, high))
  Reading {
    width: @width,
    height: @height,
    findings: judged,
    low,
    high,
    marked: @marked,
    given: @given,
  }
}

proof fn Scene.reaching_is_of_shapes(self, plane: Plane) {
  require has_reaching(plane.reaching_masks, plane.celsius, @tiles, @regions)

  claim @given.has_reaching(plane)
}

fn Scene.finding(self, index: Size, low: Plane, high: Plane) -> Finding {
  spec size = @given.pixel_count()
  proved require index < @regions.size,
    size <= low.celsius.size,
    high.celsius.size == low.celsius.size
  proved require are_tallies_of(low.tallies, low.celsius, @tiles, @regions)
  proved require are_tallies_of(high.tallies, high.celsius, @tiles, @regions)
  proved require index < low.saturated_by_region.size, index < high.unbounded_by_region.size
  proved require are_unbounded_totals(high.unbounded_by_region, @tiles, high.celsius)

  claim result.saturated_pixels == low.saturated_by_region[index]
  claim @given.has_finding(index, result, low.celsius[..size], high.celsius[..size])

  (region, low_tally, high_tally) = (@regions[index], low.tallies[index], high.tallies[index])
  spec members = members_at(@tiles, index, high.celsius.size)
  prove members[..size] == @given.regions[index].members(@given.camera)
  proof padding_is_ignored(low_tally, members, low.celsius, size, region.limit_celsius)
  proof padding_is_ignored(high_tally, members, high.celsius, size, region.limit_celsius)
  proof reaching_splits(members, high.celsius, size, F32.infinity())
  spec seen = Seen {
    members: members[..size],
    lows: low.celsius[..size],
    highs: high.celsius[..size],
  }

  (unbounded_pixels, saturated_pixels) =
    (high.unbounded_by_region[index], low.saturated_by_region[index])
  judge(index, region, low_tally, high_tally, unbounded_pixels, saturated_pixels, proof_only(seen))
}

// What one frame shows.
pub type Reading {
  pub readonly width: u16,
  pub readonly height: u16,

  // One for each region, in the order they were marked.
  pub readonly findings: List<Finding>,
  low: Plane,
  high: Plane,
  marked: Frozen<List<u16>>,
  given: ProofOnly<Given>,
}
  claim @width == @given.camera.width and @height == @given.camera.height
  claim @low.celsius.size == @given.pixel_count().ceil_div(lanes) * lanes
    and @high.celsius.size == @low.celsius.size

  // Each region's verdict, peak and counts are those of the pixels that its shape covers.
  claim @findings.size == @given.regions.size and every index, finding in @findings {
    pixels = @given.pixel_count()
    @given.has_finding(index, finding, @low.celsius[..pixels], @high.celsius[..pixels])
  }

  // The masks that the overlays are painted from say just what the estimates do.
  claim @marked.size * lanes == @high.celsius.size and @high.unbounded_masks.size == @marked.size
  claim @high.reaching_masks.size == @marked.size and @low.reaching_masks.size == @marked.size
  claim every at in 0..@given.pixel_count() { is_set(@marked, at) == @given.is_marked(at) }
  claim has_unbounded(@high.unbounded_masks, @high.celsius)
  claim @given.has_reaching(@high) and @given.has_reaching(@low)

fn Reading.pixel_count(self) -> Size { Int(@width) * @height }

// Every pixel's low estimate in °C, in the frame's order.
pub fn Reading.lows(self) -> [F32] { @low.celsius[..@pixel_count()] }

// Every pixel's high estimate in °C, which is infinite where there's no known upper bound.
pub fn Reading.highs(self) -> [F32] { @high.celsius[..@pixel_count()] }

// Returns none for a pixel outside the frame.
pub fn Reading.at(self, x: Int, y: Int) -> Estimate? {
  claim (result is not none) == (0 <= x < @width and 0 <= y < @height)
  claim if result is some(range) {
    identical(range.low, @lows()[y * @width + x])
      and identical(range.high, @highs()[y * @width + x])
  }

  if not (0 <= x < @width and 0 <= y < @height) { return none }
  at = y * @width + x
  Estimate { low: @low.celsius[at], high: @high.celsius[at] }
}

// The regions that could exceed their limits, with the worst first.
pub fn Reading.ranking(self) -> List<Finding> {
  claim terminates
  claim is_permutation(result, @findings.filter(finding => finding.verdict is not :below))
  claim every j, ranked in result {
    every i in 0..j { is_finding_ahead(result[i], ranked) }
  }

  rank_findings(@findings)
}

pub fn Reading.saturated_pixels(self) -> Int { @high.saturated_pixels }

// Shows each marked pixel against its lowest limit: blue if it's below, amber if it may be over and
// red if it's over. The rest are clear. Any pixel with no known upper bound is magenta instead.
pub fn Reading.risk_overlay(self) -> Overlay {
  claim terminates
  claim @is_size_of(result)
  claim every at, high in @highs() {
    result.color(at)
      == if not (high < F32.infinity()) {
        magenta
      } else if @given.reaches_a_limit(at, high) {
        if @given.reaches_a_limit(at, @lows()[at]) { red } else { amber }
      } else {
        if @given.is_marked(at) { blue } else { clear }
      }
  }

  @overlay_of(
    paint_risk(@high.unbounded_masks, @marked.value, @high.reaching_masks, @low.reaching_masks)
  )
}

pub data BadScale {}

pub BadScale is Shown {
  fn text(self) -> Text { "a heat scale must be finite, with white hotter than black" }
}

// Shows each pixel's low or high estimate, on a scale in °C from `black`, through red and yellow,
// to `white`. With either bound, a pixel with no known upper bound is magenta. With the low
// bound, any other that has no known lower bound is gray.
pub fn Reading.heat_overlay(self, bound: Bound, black: F32, white: F32) -> Overlay fails BadScale {
  claim terminates
  claim succeeds == (white - black > 0.0 and (white - black).is_finite())
  claim if succeeds { @is_size_of(result) }
  claim if succeeds {
    every at, high in @highs() {
      celsius = if bound is :low { @lows()[at] } else { high }
      result.color(at)
        == if not (high < F32.infinity()) {
          magenta
        } else if bound is :low and celsius == unknown_low {
          gray
        } else {
          heat_color((celsius - black) / (white - black))
        }
    }
  }

  span = white - black
  if not (span > 0.0 and span.is_finite()) { fail BadScale {} }

  shown = match bound {
    :low => @low.celsius[..]
    :high => @high.celsius[..]
  }

  @overlay_of(paint_heat(bound, shown, @high.unbounded_masks, black, span))
}

spec fn Reading.is_size_of(self, overlay: Overlay) -> Bool {
  overlay.width == @width
    and overlay.height == @height
    and overlay.rgba.size == 4 * @width * @height
}

// Drops the padding after the last pixel.
fn Reading.overlay_of(self, take rgba: List<u8>) -> Overlay {
  rgba.truncate(4 * @pixel_count())
  Overlay { width: @width, height: @height, rgba }
}
