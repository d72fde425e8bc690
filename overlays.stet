// Pictures to draw over a frame.
import ./blocks { has_lane, lanes }
import ./findings { Watched }
import ./response { lesser }

// `rgba` has four bytes for each pixel, in the frame's order. Its alpha isn't premultiplied.
pub data Overlay { width: u16, height: u16, rgba: List<u8> }

// Red is the lowest byte, and alpha the highest.
const clear: u32 = 0
const blue: u32 = 0x60_ff_90_20
const amber: u32 = 0xc0_00_b0_ff
const red: u32 = 0xe0_20_20_e0

// No other color in either overlay is near this one, so it only ever means "no known upper bound".
const magenta: u32 = 0xff_ff_00_ff

// Returns each pixel's lowest limit, which is infinite if it's in no region.
pub fn strictest_limits(regions: [Watched], pixel_count: Size) -> List<F32> {
  var limits = List.filled(pixel_count.round_up(lanes), F32.infinity())
  for region in regions { lower_limits(region, edit limits) }
  limits.truncate(pixel_count)
  limits
}

simd fn lower_limits(region: Watched, edit limits: [F32]) {
  for patch in region.patches {
    start = Int(patch.block) * lanes
    edit row = limits[start..start + lanes]
    for k in 0..lanes {
      row[k] = if has_lane(patch.mask, k) { lesser(region.limit_celsius, row[k]) } else { row[k] }
    }
  }
}

inline fn risk_color(low: F32, high: F32, limit: F32) -> u32 {
  claim (result == magenta) == (high == F32.infinity())
  claim if limit.is_finite() and (result == blue or result == clear) { high < limit }

  if high == F32.infinity() {
    magenta
  } else if limit == F32.infinity() {
    clear
  } else if high < limit {
    blue
  } else if low >= limit {
    red
  } else {
    amber
  }
}

pub simd fn paint_risk(lows: [F32], highs: [F32], limits: [F32]) -> List<u8> {
  require lows.size == highs.size, limits.size == highs.size

  var rgba = List.filled(4 * highs.size, u8(0))
  for at in 0..highs.size {
    rgba.store_le32(4 * at, risk_color(lows[at], highs[at], limits[at]))
  }

  rgba
}

// Goes from black at 0, through red and yellow, to white at 1. Each third of the way fills the next
// byte, so the color is the highest of three ever steeper lines.
inline fn heat_color(fraction: F32) -> u32 {
  level = i32((fraction * 765.0).to_int_clamped(0, 765))
  to_yellow = level * 0x100 + (0xff - 255 * 0x100)
  to_white = level * 0x1_0000 + (0xffff - 510 * 0x1_0000)
  0xff_00_00_00 | u32(max(max(level, to_yellow), to_white))
}

// The planes are padded to a whole number of blocks, and so is the result.
pub simd fn paint_heat(shown: [F32], highs: [F32], black: F32, span: F32) -> List<u8> {
  require shown.size == highs.size

  var rgba = List<u8>()
  rgba.reserve_exact(4 * highs.size)
  for block in 0..highs.size / lanes {
    var colors = [u8(0); 4 * lanes]
    for k in 0..lanes {
      color = heat_color((shown[block * lanes + k] - black) / span)
      colors.store_le32(
        4 * k,
        if highs[block * lanes + k] == F32.infinity() { magenta } else { color },
      )
    }

    rgba.extend(colors)
  }

  rgba
}
