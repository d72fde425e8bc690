// Pictures to draw over a frame.
import cpu/simd512
import ./blocks { has_lane, is_set, lanes, max_pixels }
import ./estimate { Bound, is_known_low }
import ./second_core { keeping_awake }

// `rgba` has four bytes for each pixel, in the frame's order. Its alpha isn't premultiplied.
pub data Overlay { width: u16, height: u16, rgba: List<u8> }

internal spec fn Overlay.color(self, at: Int) -> u32 { color_at(@rgba, at) }

spec fn color_at(rgba: [u8], at: Int) -> u32 {
  if 0 <= at < rgba.size / 4 { rgba.load_le32(4 * at) } else { clear }
}

// Red is the lowest byte, and alpha the highest.
pub const clear: u32 = 0
pub const blue: u32 = 0x60_ff_90_20
pub const amber: u32 = 0xc0_00_b0_ff
pub const red: u32 = 0xe0_20_20_e0

// No other color in either overlay is near this one, so it only ever means "no known upper bound".
pub const magenta: u32 = 0xff_ff_00_ff

// The heat scale has no gray, so this only ever means "no known lower bound".
pub const gray: u32 = 0xff_80_80_80

inline fn risk_color(is_unbounded: Bool, is_marked: Bool, is_at_risk: Bool, is_over: Bool) -> u32 {
  claim (result == magenta) == is_unbounded
  claim if is_at_risk { result != blue and result != clear }

  safe = if is_marked { blue } else { clear }
  unsafe = if is_over { red } else { amber }
  bounded = if is_at_risk { unsafe } else { safe }
  if is_unbounded { magenta } else { bounded }
}

// Each list has a mask for each block, and the result is padded to a whole number of blocks.
pub simd fn paint_risk(unbounded: [u16], marked: [u16], at_risk: [u16], over: [u16]) -> List<u8> {
  require marked.size == unbounded.size, at_risk.size == unbounded.size, over.size == unbounded.size
  proved require unbounded.size <= max_pixels

  claim never panics
  claim result.size == 4 * lanes * unbounded.size
  claim every at in 0..lanes * unbounded.size {
    color_at(result, at) == risk_color(
      is_set(unbounded, at),
      is_set(marked, at),
      is_set(at_risk, at),
      is_set(over, at),
    )
  }

  simd512.enable()
  var rgba = List<u8>()
  rgba.reserve_exact(4 * lanes * unbounded.size)
  for block in 0..unbounded.size {
    invariant rgba.size == 4 * lanes * block

    var colors = [clear; lanes]
    for k in 0..lanes {
      colors[k] = risk_color(
        has_lane(unbounded[block], k),
        has_lane(marked[block], k),
        has_lane(at_risk[block], k),
        has_lane(over[block], k),
      )
    }

    add_colors(edit rgba, colors)
  }

  rgba
}

// Goes from black at 0, through red and yellow, to white at 1. Each third of the way fills the next
// byte, so the color is the highest of three ever steeper lines.
pub inline fn heat_color(fraction: F32) -> u32 {
  claim result != magenta and result != gray

  level = i32((fraction * 765.0).to_int_clamped(0, 765))
  to_yellow = level * 0x100 + (0xff - 255 * 0x100)
  to_white = level * 0x1_0000 + (0xffff - 510 * 0x1_0000)
  0xff_00_00_00 | u32(max(max(level, to_yellow), to_white))
}

// The color of one estimate of a pixel that has an upper bound.
inline fn bounded_color(bound: Bound, celsius: F32, black: F32, span: F32) -> u32 {
  color = heat_color((celsius - black) / span)
  if bound is :low and not is_known_low(celsius) { gray } else { color }
}

// Whether the picture so far is that of the first `end` pixels.
spec fn is_heat_of(
  rgba: [u8],
  end: Int,
  bound: Bound,
  shown: [F32],
  unbounded: [u16],
  black: F32,
  span: F32,
) -> Bool {
  rgba.size == 4 * end and end <= shown.size and every at in 0..end {
    color_at(rgba, at)
      == if is_set(unbounded, at) { magenta } else { bounded_color(bound, shown[at], black, span) }
  }
}

// `unbounded` has a mask for each block of `shown`, and the result is padded as that is.
pub fn paint_heat(bound: Bound, shown: [F32], unbounded: [u16], black: F32, span: F32) -> List<u8> {
  require shown.size == unbounded.size * lanes
  proved require unbounded.size <= max_pixels

  claim never panics
  claim is_heat_of(result, shown.size, bound, shown, unbounded, black, span)

  var rgba = List<u8>()
  rgba.reserve_exact(4 * shown.size)

  // The whole picture takes long enough for the second core to fall asleep.
  half = unbounded.size / 2
  keeping_awake(
    shown.size,
    () => add_heat(edit rgba, bound, shown, unbounded, 0, half, black, span),
  )
  keeping_awake(
    shown.size,
    () => add_heat(edit rgba, bound, shown, unbounded, half, unbounded.size, black, span),
  )
  rgba
}

// Paints the blocks from `start` up to `end`.
simd fn add_heat(
  edit rgba: List<u8>,
  bound: Bound,
  shown: [F32],
  unbounded: [u16],
  start: Size,
  end: Size,
  black: F32,
  span: F32,
) {
  require shown.size == unbounded.size * lanes, start <= end <= unbounded.size
  proved require unbounded.size <= max_pixels,
    is_heat_of(rgba, start * lanes, bound, shown, unbounded, black, span)

  claim is_heat_of(rgba, end * lanes, bound, shown, unbounded, black, span)

  simd512.enable()
  for block in start..end {
    mask = unbounded[block]
    var colors = [clear; lanes]
    for k in 0..lanes {
      color = bounded_color(bound, shown[block * lanes + k], black, span)
      colors[k] = if has_lane(mask, k) { magenta } else { color }
    }

    add_colors(edit rgba, colors)
  }
}

inline fn add_colors(edit rgba: List<u8>, colors: [u32; lanes]) {
  spec start = old rgba.size / 4
  proved require rgba.size % 4 == 0

  claim rgba.size == old rgba.size + 4 * lanes
  claim every at in 0..start + lanes {
    color_at(rgba, at) == if at < start { color_at(old rgba, at) } else { colors[at - start] }
  }

  var bytes = [u8(0); 4 * lanes]
  for k in 0..lanes { bytes.store_le32(4 * k, colors[k]) }
  rgba.extend(bytes)
}
