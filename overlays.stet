// Pictures to draw over a frame.
import ./blocks { has_lane, lanes }
import ./findings { Watched }
import ./response { lesser }

// `rgba` has four bytes for each pixel, in the frame's order. Its alpha isn't premultiplied.
pub data Overlay { width: u16, height: u16, rgba: List<u8> }

// Red is the lowest byte, and alpha the highest.
const clear: u32 = 0
const blue: u32 = 0x60_ff_90_20
const amber: u32 = 0xc0_00_b0_ff
const red: u32 = 0xe0_20_20_e0

// No other color in either overlay is near this one, so it only ever means "no known upper bound".
const magenta: u32 = 0xff_ff_00_ff

// Returns each pixel's lowest limit, which is infinite if it's in no region.
pub fn strictest_limits(regions: [Watched], pixel_count: Size) -> List<F32> {
  var limits = List.filled(pixel_count.round_up(lanes), F32.infinity())
  for region in regions { lower_limits(region, edit limits) }
  limits.truncate(pixel_count)
  limits
}

simd fn lower_limits(region: Watched, edit limits: [F32]) {
  for patch in region.patches {
    start = Int(patch.block) * lanes
    edit row = limits[start..start + lanes]
    for k in 0..lanes {
      row[k] = if has_lane(patch.mask, k) { lesser(region.limit_celsius, row[k]) } else { row[k] }
    }
  }
}

inline fn risk_color(low: F32, high: F32, limit: F32) -> u32 {
  claim (result == magenta) == (high == F32.infinity())
  claim if limit.is_finite() and (result == blue or result == clear) { high < limit }

  if high == F32.infinity() {
    magenta
  } else if limit == F32.infinity() {
    clear
  } else if high < limit {
    blue
  } else if low >= limit {
    red
  } else {
    amber
  }
}

pub simd fn paint_risk(lows: [F32], highs: [F32], limits: [F32]) -> List<u8> {
  require lows.size == highs.size, limits.size == highs.size

  var rgba = List.filled(4 * highs.size, u8(0))
  for at in 0..highs.size {
    rgba.store_le32(4 * at, risk_color(lows[at], highs[at], limits[at]))
  }

  rgba
}

// Goes from black at 0, through red and yellow, to white at 1.
inline fn heat_color(fraction: F32) -> u32 {
  level = i32((fraction * 765.0).to_int_clamped(0, 765))
  green = (level - 255).clamp(0, 255)
  0xff_00_00_00 | (u32(max(level - 510, 0)) << 16) | (u32(green) << 8) | u32(min(level, 255))
}

pub simd fn paint_heat(shown: [F32], highs: [F32], black: F32, span: F32) -> List<u8> {
  require shown.size == highs.size

  var rgba = List.filled(4 * highs.size, u8(0))
  for at in 0..highs.size {
    color = heat_color((shown[at] - black) / span)
    rgba.store_le32(4 * at, if highs[at] == F32.infinity() { magenta } else { color })
  }

  rgba
}
