// The lesser and the greater of two F32s. Each is one vector instruction, where `min` and `max`
// take several to allow for NaN. If either number is NaN, these return `b`.

pub inline fn lesser(a: F32, b: F32) -> F32 {
  if a < b { a } else { b }
}

pub inline fn greater(a: F32, b: F32) -> F32 {
  if a > b { a } else { b }
}
