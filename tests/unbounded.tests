// Summaries that say why a region had no known upper bound.
import thermal { Drill, Scene, StateTime }
import ./helpers/drills { engine_drill, only_summary, ranked_names }
import ./helpers/rows { strip }
import ./helpers/samples { hazy_air, paint, polished_by_fire, sample_camera }

test "a summary tells ten minutes of saturation from a dead pixel, and ranks them as before" {
  hull = strip("hull", 0, polished_by_fire, 250.0)
  regions = [hull, strip("tail", 1), strip("door", 2)]
  scene = Scene(sample_camera(3, 1), hazy_air, paint, regions)
  var drill = Drill(1000)
  for time_ms in 0..600_000 by 1000 {
    tail: u16 = if 2000 <= time_ms <= 4000 { 1000 } else { 2645 }
    door: u16 = if time_ms == 5000 { 9000 } else { 2645 }
    drill.add(time_ms, scene.measure([60_000, tail, door]))
  }

  report = drill.report(600_000)
  expect ranked_names(report) == ["door", "hull", "tail"]
  expect "{report.summaries[0]}"
    == "hull: possibly over its limit of 250 °C, at an unknown temperature, "
      + "with no known upper bound; possibly over for 600.000 s, first at 0.000 s; "
      + "saturated for 600.000 s, first at 0.000 s"
  expect "{report.summaries[1]}"
    == "tail: possibly over its limit of 150 °C, at 14 °C or more, with no known upper bound; "
      + "possibly over for 3.000 s, first at 2.000 s; "
      + "too low to explain for 3.000 s, first at 2.000 s; below since 5.000 s"
}

test "a flicker's saturation still counts, and each clause has its place" {
  drill = engine_drill(1000, [(0, 60_000), (1000, 1000), (2500, 2645)], 1500)
  expect "{only_summary(drill.report(3000))}"
    == "engine: possibly over its limit of 150 °C, at 701 °C or more, with no known upper bound; "
      + "possibly over for 2.000 s, first at 0.000 s; unseen for 0.500 s, first at 2.000 s; "
      + "saturated for 1.000 s, first at 0.000 s; too low to explain for 1.000 s, first at 1.000 s; "
      + "below since 2.500 s; 1 flicker ignored"
}

test "a finding with pixels of both kinds counts in both times, up to the latest end" {
  most = Int.max_value()
  scene = Scene(sample_camera(4, 1), hazy_air, paint, [strip("engine", 0, width: 4)])
  var drill = Drill(most)
  drill.add(1, scene.measure([60_000, 60_000, 1000, 1000]))
  engine = only_summary(drill.report(most))
  throughout = StateTime { total_ms: most - 1, first_ms: 1 }
  expect [engine.over, engine.saturated, engine.too_low] == [throughout; 3]
}
