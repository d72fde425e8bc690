// Drills whose readings come from several cameras or scenes.
import thermal { Drill, Report, StateTime }
import ./helpers/drills { longest_times, only_summary, ranked_names, reading_of }
import ./helpers/rows { measure_row, strip }
import ./helpers/samples { polished_by_fire }

fn lines_of(report: Report) -> List<Text> { report.summaries.map(summary => "{summary}") }

test "a camera that only sees the tail takes no time over from the engine" {
  (engine, tail) = (reading_of([("engine", 12_000)]), reading_of([("tail", 2645)]))
  var drill = Drill(1000, each(1, 500))
  for time_ms in 0..600_000 by 100 {
    drill.add(time_ms, engine)
    drill.add(time_ms + 50, tail)
  }

  expect lines_of(drill.report(600_000)) == [
    "engine: over its limit of 150 °C, at 212 to 242 °C; over for 600.000 s, first at 0.000 s",
    "tail: not shown to be below its limit of 150 °C, at 14 to 25 °C; "
      + "unseen for 0.050 s, first at 0.000 s; below since 0.050 s",
  ]
}

test "each finding's hold still runs out, whatever other readings come" {
  (tail_ms, tail) = each(
    (300, "tail: below its limit of 150 °C, at 14 to 25 °C"),
    (
      301,
      "tail: not shown to be below its limit of 150 °C, at 14 to 25 °C; "
        + "unseen for 0.001 s, first at 0.300 s; below since 0.301 s",
    ),
  )

  var drill = Drill(300)
  drill.add(0, reading_of([("engine", 9000), ("tail", 2645)]))
  drill.add(100, reading_of([]))
  for time_ms in [tail_ms, 600] { drill.add(time_ms, reading_of([("tail", 2645)])) }

  engine = "engine: over its limit of 150 °C, at 165 to 190 °C; "
    + "over for 0.300 s, first at 0.000 s; unseen for 0.600 s, first at 0.300 s"
  expect lines_of(drill.report(900)) == [engine, tail]
}

test "regions are matched by name as the camera pans" {
  var drill = Drill(1000)
  drill.add(0, reading_of([("engine", 2645), ("tail", 2645)]))
  drill.add(400, reading_of([("tail", 3900), ("hull", 3900)]))
  drill.add(900, reading_of([("hull", 2630), ("engine", 2645), ("tail", 2645)]))
  report = drill.report(1500)
  expect report.summaries.map(summary => summary.name) == ["engine", "tail", "hull"]
  expect report.summaries[1].worst_ms == 400 and longest_times(report.summaries[2]) == (0, 900)
  expect ranked_names(report) == ["hull"]
  expect report.summaries.map(summary => "{summary}") == [
    "engine: below its limit of 150 °C, at 14 to 25 °C",
    "tail: below its limit of 150 °C, at 60 to 72 °C",
    "hull: possibly over its limit of 250 °C, at 157 to 597 °C; "
      + "possibly over for 0.500 s, first at 0.400 s; unseen for 0.400 s, first at 0.000 s; "
      + "below since 0.900 s",
  ]
}

test "a reading with no regions ends no finding, but its time counts as the last" {
  var drill = Drill(1000)
  drill.add(0, reading_of([]))
  expect drill.report(1).summaries.is_empty()
  drill.add(1, reading_of([("engine", 2645)]))
  drill.add(5, reading_of([]))
  expect only_summary(drill.report(100)).below == StateTime { total_ms: 99, first_ms: 1 }
  expect drill.add(5, reading_of([("engine", 2645)])) fails :early_time(_)
  expect drill.report(5) fails :early_end(_)
}

test "an overlap that begins during a drill ends a region's time over" {
  (door, hull) = (strip("door", 0), strip("hull", 0, polished_by_fire, 250.0))
  var drill = Drill(1000)
  drill.add(0, measure_row([door], [20_000]))
  drill.add(1000, measure_row([door, hull], [20_000]))
  expect drill.report(2000).ranking().map(summary => "{summary}") == [
    "door: over its limit of 150 °C, at 314 to 3842 °C; over for 1.000 s, first at 0.000 s; "
      + "possibly over for 1.000 s, first at 1.000 s",
    "hull: possibly over its limit of 250 °C, at 3842 °C or less, with no known lower bound; "
      + "possibly over for 1.000 s, first at 1.000 s; unseen for 1.000 s, first at 0.000 s",
  ]
}

test "two cameras that share a name end each other's findings" {
  (hot, cool) = (reading_of([("engine", 12_000)]), reading_of([("engine", 2645)]))
  var drill = Drill(1000, 500)
  for time_ms in 0..600_000 by 100 {
    drill.add(time_ms, hot)
    drill.add(time_ms + 50, cool)
  }

  engine = only_summary(drill.report(600_000))
  expect "{engine}"
    == "engine: possibly over its limit of 150 °C, at 212 to 242 °C; "
      + "possibly over for 300.000 s, first at 0.000 s; below since 599.950 s; 6000 flickers ignored"
  expect longest_times(engine) == (0, 50)
}
