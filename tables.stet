// Most of a frame is background whose count changes little from one pixel to the next. A vector can
// pick such pixels' temperatures out of a short window of a table, in under half the time that it
// takes to calculate them.
import masks { bitmask_x16 }
import cpu/simd512
import ./blocks { lanes }
import ./estimate { Bound }
import ./floats { greater, lesser }
import ./model { celsius_of, lone_radiance }
import ./planck { Curve }
import ./response { Response }
import ./setup { Camera }

// How many counts a window spans, and how many of those one instruction can pick from.
const window = 128
const pane = 32

// One bound's temperature in °C for each count from `first` on. It has no count that's saturated,
// or that has no upper bound.
pub data Table { first: u16 = 0, celsius: List<F32> = [] }

// Whether each item is what the arithmetic gives for its count.
pub spec fn Table.is_right(
  self,
  bound: Bound,
  curve: Curve,
  response: Response,
  ceiling: u16,
) -> Bool {
  @first + @celsius.size <= ceiling and every i, celsius in @celsius {
    identical(
      celsius,
      celsius_of(bound, curve, lone_radiance(bound, response, u16(@first + i), ceiling)),
    ) and (bound is :low or celsius < F32.infinity())
  }
}

pub data Tables { low: Table = Table {}, high: Table = Table {} }

pub spec fn Tables.are_right(self, curve: Curve, response: Response, ceiling: u16) -> Bool {
  @low.is_right(:low, curve, response, ceiling) and @high.is_right(:high, curve, response, ceiling)
}

// Whatever looks hotter than this is in or near the flames, where neighbors' counts are far apart.
const hottest_celsius = 300.0

// Returns the tables for the background. They're left empty if they'd have more items than the
// frame has pixels, since it wouldn't repay them.
pub fn Tables.new(camera: Camera, response: Response) -> Tables {
  claim result.are_right(Curve(camera.wavelength_microns), response, camera.saturation_count)

  curve = Curve(camera.wavelength_microns)
  hottest = F64(camera.dark_count) + camera.gain * curve.radiance(hottest_celsius)
  end = u16(hottest.to_int_clamped(0, camera.saturation_count))
  pixels = Int(camera.width) * camera.height
  if not (window <= Int(end) - camera.dark_count <= pixels) { return Tables {} }
  tabulate(curve, response, camera.dark_count, end, proof_only(camera.saturation_count))
}

simd fn tabulate(
  curve: Curve,
  response: Response,
  start: u16,
  end: u16,
  ceiling: ProofOnly<u16>,
) -> Tables {
  require start <= end
  proved require end <= ceiling

  claim result.are_right(curve, response, ceiling)

  simd512.enable()
  var lows = List.filled(end - start, F32(0)), highs = List.filled(end - start, F32(0))
  for at in 0..i32(end - start) {
    count = F32(i32(start) + at)
    lows[at] = curve.low_celsius(lesser(response.low_radiance(count), F32.infinity()))
    highs[at] = curve.high_celsius(greater(response.high_radiance(count), 0.0))
  }

  unbounded = (highs.find_last_where(high => not (high < F32.infinity())) else -1) + 1
  lows.remove_range(0, unbounded)
  highs.remove_range(0, unbounded)
  first = u16(start + unbounded)
  Tables { low: Table { first, celsius: lows }, high: Table { first, celsius: highs } }
}

// Returns two blocks' temperatures, if all their counts are in a window around their middle.
pub inline fn Table.look_up(self, counts: [[u16; lanes]; 2]) -> [[F32; lanes]; 2]? {
  claim never panics
  claim if result is some(rows) {
    every j in 0..2 {
      every k in 0..lanes {
        item = counts[j][k] - @first
        0 <= item < @celsius.size and identical(rows[j][k], @celsius[item])
      }
    }
  }

  middle = (Int(counts[0][4]) + counts[1][11]) / 2
  start = (middle - @first - (window - lanes) / 2) & -lanes
  if not (0 <= start <= @celsius.size - window) { return none }

  base = u32(start + @first)
  var offsets = [[u32(0); lanes]; 2]
  for j in 0..2 {
    for k in 0..lanes { offsets[j][k] = u32(counts[j][k]) -% base }
  }

  if bitmask_x16(k => (offsets[0][k] | offsets[1][k]) >= window) != 0 { return none }
  shown = @celsius[start..start + window]
  [pick(shown, offsets[0]), pick(shown, offsets[1])]
}

// Each offset has to be inside the window. It picks from every pane, and its top bits then say
// which of those to keep.
inline fn pick(shown: [F32], offsets: [u32; lanes]) -> [F32; lanes] {
  require shown.size == window

  claim every k in 0..lanes {
    if offsets[k] < window { identical(result[k], shown[offsets[k]]) }
  }

  var picks = [[F32(0); lanes]; window / pane]
  for j in 0..window / pane {
    var part = [F32(0); pane]
    for k in 0..pane { part[k] = shown[j * pane + k] }
    for k in 0..lanes { picks[j][k] = part[Int(offsets[k] % pane)] }
  }

  var row = [F32(0); lanes]
  for k in 0..lanes {
    lower = if (offsets[k] & pane) != 0 { picks[1][k] } else { picks[0][k] }
    upper = if (offsets[k] & pane) != 0 { picks[3][k] } else { picks[2][k] }
    row[k] = if (offsets[k] & (2 * pane)) != 0 { upper } else { lower }
  }

  row
}
