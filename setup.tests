import ./tests/helpers/samples { hazy_air, paint, polished, sample_camera }

test "ordinary settings have no flaw" {
  expect sample_camera(640, 512).flaw() is none
  expect hazy_air.flaw() is none
  expect polished.flaw() is none
}

test "a camera's flaw is named" {
  camera = sample_camera(4, 4)
  expect sample_camera(0, 4).flaw() == :frame_size
  expect sample_camera(4, 0).flaw() == :frame_size
  expect Camera { ..camera, saturation_count: camera.dark_count }.flaw() == :saturation_count
  for wavelength_microns in [0.49, 100.1, F64.nan()] {
    expect Camera { ..camera, wavelength_microns }.flaw() == :wavelength
  }

  for gain in [0.9, 1.1e12, F64.nan()] { expect Camera { ..camera, gain }.flaw() == :gain }
}

test "a fraction's range is in order, above zero and at most one" {
  bad = each(Range(0.0, 0.5), Range(0.5, 1.01), Range(0.6, 0.5), Range(0.5, F64.nan()))
  expect Air { ..hazy_air, transmission: bad }.flaw() == :transmission
  expect Surface { ..paint, emissivity: bad }.flaw() == :emissivity
  expect Surface { ..paint, emissivity: Range(0.001, 1.0) }.flaw() is none
}

test "a temperature's range is in order, and physically possible" {
  bad = each(Range(-274.0, 0.0), Range(0.0, 10_001.0), Range(1.0, 0.0), Range(F64.nan(), 0.0))
  expect Air { ..hazy_air, celsius: bad }.flaw() == :air_temperature
  expect Surface { ..paint, reflected_celsius: bad }.flaw() == :reflected_temperature
  expect Surface { ..paint, reflected_celsius: Range(-273.15, 10_000.0) }.flaw() is none
}
