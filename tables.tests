import ./tests/samples { hazy_air, paint, sample_camera }

const curve = Curve(10.0)
const painted = Response(sample_camera(1, 1), hazy_air, paint)

test "a window is found for nearby counts, and has their temperatures" {
  (_, highs) = tabulate(curve, painted, 60_000)
  counts = List.filled_by(lanes, k => u16(2950 + 7 * k))
  start = highs.window_for(counts, 6000) else panic("no window")
  expect highs.look_up(start, counts)[..]
    == counts.map(count => curve.high_celsius(painted.high_radiance(F32(count))))
}

test "no window has a count that's far off, saturated or too low to explain" {
  (_, highs) = tabulate(curve, painted, 60_000)
  (usual, odd) = each((3000, 3100), (3000, 2900), (59_999, 60_000), (1100, 1000))
  var counts = [u16(usual); lanes]
  counts[each(0..lanes)] = u16(odd)
  expect highs.window_for(counts, 2 * usual) is none
}
