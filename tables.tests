import ./tests/helpers/samples { hazy_air, paint, sample_camera }

const curve = Curve(10.0)
const painted = Response(sample_camera(1, 1), hazy_air, paint)

test "nearby counts are looked up, and get their own temperatures" {
  highs = Tables(sample_camera(640, 512), painted).high
  var counts = [[u16(0); lanes]; 2]
  for at in 0..2 * lanes { counts[at / lanes][at % lanes] = u16(2950 + 3 * at) }
  rows = highs.look_up(counts) else panic("no window")
  for j, row in counts {
    expect rows[j][..] == row.map(count => curve.high_celsius(painted.high_radiance(F32(count))))
  }
}

test "no window has a count that's far off, saturated or too low to explain" {
  highs = Tables(Camera { ..sample_camera(640, 512), saturation_count: 9000 }, painted).high
  (usual, odd) = each((3000, 3200), (3000, 2800), (8999, 9000), (1100, 1000), (1230, 1167))
  var counts = [[u16(usual); lanes]; 2]
  counts[each(0, 1)][each(0..lanes)] = u16(odd)
  expect highs.look_up(counts) is none
}
