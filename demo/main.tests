import system { FakeDisk, FakeEnv, FakeLog, FakeStdout }

with Env = FakeEnv.new(), Log = FakeLog.new(), Fs, Disk, FileInfo, FileControl = FakeDisk.new()

test "the demo ranks the engine and the polished skin first" {
  var stdout = FakeStdout.new()
  code = with Console = edit stdout { main() }
  expect code == 0
  gap_and_cooling = "unseen for 1.000 s, first at 5.000 s; below since 6.000 s"
  expect stdout.out.utf8_lossy().lines() == [
    "1. engine: over its limit of 400 °C, at 691 °C or more, with no known upper bound; "
      + "25 pixels saturated",
    "2. polished fuselage: possibly over its limit of 250 °C, at 188 to 523 °C",
    "3. landing gear: possibly over its limit of 200 °C, at 173 to 201 °C",
    "-  painted tail: below its limit of 250 °C, at 58 to 71 °C",
    "238 pixels are saturated.",
    "",
    "The whole drill:",
    "1. engine: over its limit of 400 °C, at 691 °C or more, with no known upper bound; "
      + "over for 3.000 s, first at 2.000 s; unseen for 1.000 s, first at 5.000 s; "
      + "saturated for 1.000 s, first at 3.000 s; below since 6.000 s",
    "2. polished fuselage: possibly over its limit of 250 °C, at 188 to 523 °C; "
      + "possibly over for 3.000 s, first at 2.000 s; {gap_and_cooling}",
    "3. landing gear: possibly over its limit of 200 °C, at 173 to 201 °C; "
      + "possibly over for 1.000 s, first at 3.000 s; {gap_and_cooling}",
    "4. painted tail: not shown to be below its limit of 250 °C, at 58 to 71 °C; {gap_and_cooling}",
  ]
}

test "the picture has three panels" {
  bytes = picture(Scene(sample.camera, air, matte, marked_regions()).measure(sample.frame()))
  expect bytes.strip_prefix("P6 320 480 255\n")?.size == 320 * 480 * 3
}
