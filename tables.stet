// Most of a frame is background whose count changes little from one pixel to the next. A vector can
// pick such pixels' temperatures out of a short window of a table, in under half the time that it
// takes to calculate them.
import masks { bitmask_x16 }
import cpu/simd512
import ./blocks { lanes }
import ./planck { Curve }
import ./response { Response }

// How many counts a window spans, and how many of those one instruction can pick from.
const window = 128
const pane = 32

// One bound's temperature in °C for each count from `first` on. It has no count that's saturated,
// or that has no upper bound.
pub data Table { first: u16 = 0, celsius: List<F32> = [] }

// Returns the tables of low and high estimates for a surface.
pub simd fn tabulate(curve: Curve, response: Response, saturation_count: u16) -> (Table, Table) {
  simd512.enable()
  var lows = List.filled(saturation_count, F32(0)), highs = List.filled(saturation_count, F32(0))
  for count in 0..i32(saturation_count) {
    lows[count] = curve.low_celsius(response.low_radiance(F32(count)))
    highs[count] = curve.high_celsius(response.high_radiance(F32(count)))
  }

  first = u16((highs.find_last_where(high => high == F32.infinity()) else -1) + 1)
  lows.remove_range(0, first)
  highs.remove_range(0, first)
  (Table { first, celsius: lows }, Table { first, celsius: highs })
}

// Returns two blocks' temperatures, if all their counts are in a window around their middle.
pub inline fn Table.look_up(self, counts: [[u16; lanes]; 2]) -> [[F32; lanes]; 2]? {
  middle = (Int(counts[0][4]) + counts[1][11]) / 2
  start = (middle - @first - (window - lanes) / 2) & -lanes
  if not (0 <= start <= @celsius.size - window) { return none }

  base = u32(start + @first)
  var offsets = [[u32(0); lanes]; 2]
  for j in 0..2 {
    for k in 0..lanes { offsets[j][k] = u32(counts[j][k]) -% base }
  }

  if bitmask_x16(k => (offsets[0][k] | offsets[1][k]) >= window) != 0 { return none }
  shown = @celsius[start..start + window]
  [pick(shown, offsets[0]), pick(shown, offsets[1])]
}

// Each offset has to be inside the window. It picks from every pane, and its top bits then say
// which of those to keep.
inline fn pick(shown: [F32], offsets: [u32; lanes]) -> [F32; lanes] {
  require shown.size == window

  var picks = [[F32(0); lanes]; window / pane]
  for j in 0..window / pane {
    var part = [F32(0); pane]
    for k in 0..pane { part[k] = shown[j * pane + k] }
    for k in 0..lanes { picks[j][k] = part[Int(offsets[k] % pane)] }
  }

  var row = [F32(0); lanes]
  for k in 0..lanes {
    lower = if (offsets[k] & pane) != 0 { picks[1][k] } else { picks[0][k] }
    upper = if (offsets[k] & pane) != 0 { picks[3][k] } else { picks[2][k] }
    row[k] = if (offsets[k] & (2 * pane)) != 0 { upper } else { lower }
  }

  row
}
