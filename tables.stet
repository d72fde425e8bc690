// Most of a frame is background whose count changes little from one pixel to the next. A vector can
// pick such pixels' temperatures out of a short window of a table, in under half the time that it
// takes to calculate them.
import masks { bitmask_x16 }
import cpu/simd512
import ./blocks { lanes }
import ./planck { Curve }
import ./response { Response }
import ./setup { Camera }

// How many counts a window spans, and how many of those one instruction can pick from.
const window = 128
const pane = 32

// One bound's temperature in °C for each count from `first` on. It has no count that's saturated,
// or that has no upper bound.
pub data Table { first: u16 = 0, celsius: List<F32> = [] }

pub data Tables { low: Table = Table {}, high: Table = Table {} }

// Whatever looks hotter than this is in or near the flames, where neighbors' counts are far apart.
const hottest_celsius = 300.0

// Returns the tables for the background. They're left empty if they'd have more items than the
// frame has pixels, since it wouldn't repay them.
pub fn Tables.new(camera: Camera, response: Response) -> Tables {
  curve = Curve(camera.wavelength_microns)
  hottest = F64(camera.dark_count) + camera.gain * curve.radiance(hottest_celsius)
  end = u16(hottest.to_int_clamped(0, camera.saturation_count))
  pixels = Int(camera.width) * camera.height
  if not (window <= Int(end) - camera.dark_count <= pixels) { return Tables {} }
  tabulate(curve, response, camera.dark_count, end)
}

simd fn tabulate(curve: Curve, response: Response, start: u16, end: u16) -> Tables {
  require start <= end

  simd512.enable()
  var lows = List.filled(end - start, F32(0)), highs = List.filled(end - start, F32(0))
  for at in 0..i32(end - start) {
    count = F32(i32(start) + at)
    lows[at] = curve.low_celsius(response.low_radiance(count))
    highs[at] = curve.high_celsius(response.high_radiance(count))
  }

  unbounded = (highs.find_last_where(high => high == F32.infinity()) else -1) + 1
  lows.remove_range(0, unbounded)
  highs.remove_range(0, unbounded)
  first = u16(start + unbounded)
  Tables { low: Table { first, celsius: lows }, high: Table { first, celsius: highs } }
}

// Returns two blocks' temperatures, if all their counts are in a window around their middle.
pub inline fn Table.look_up(self, counts: [[u16; lanes]; 2]) -> [[F32; lanes]; 2]? {
  middle = (Int(counts[0][4]) + counts[1][11]) / 2
  start = (middle - @first - (window - lanes) / 2) & -lanes
  if not (0 <= start <= @celsius.size - window) { return none }

  base = u32(start + @first)
  var offsets = [[u32(0); lanes]; 2]
  for j in 0..2 {
    for k in 0..lanes { offsets[j][k] = u32(counts[j][k]) -% base }
  }

  if bitmask_x16(k => (offsets[0][k] | offsets[1][k]) >= window) != 0 { return none }
  shown = @celsius[start..start + window]
  [pick(shown, offsets[0]), pick(shown, offsets[1])]
}

// Each offset has to be inside the window. It picks from every pane, and its top bits then say
// which of those to keep.
inline fn pick(shown: [F32], offsets: [u32; lanes]) -> [F32; lanes] {
  require shown.size == window

  var picks = [[F32(0); lanes]; window / pane]
  for j in 0..window / pane {
    var part = [F32(0); pane]
    for k in 0..pane { part[k] = shown[j * pane + k] }
    for k in 0..lanes { picks[j][k] = part[Int(offsets[k] % pane)] }
  }

  var row = [F32(0); lanes]
  for k in 0..lanes {
    lower = if (offsets[k] & pane) != 0 { picks[1][k] } else { picks[0][k] }
    upper = if (offsets[k] & pane) != 0 { picks[3][k] } else { picks[2][k] }
    row[k] = if (offsets[k] & (2 * pane)) != 0 { upper } else { lower }
  }

  row
}
