// Drills whose readings don't all have the same regions.
import thermal { Drill, Report }
import ./helpers/drills { reading_of }

fn lines_of(report: Report) -> List<Text> { report.summaries.map(summary => "{summary}") }

test "a camera that only sees the tail takes no time over from the engine" {
  (engine, tail) = (reading_of([("engine", 12_000)]), reading_of([("tail", 2645)]))
  var drill = Drill(1000, each(1, 500))
  for time_ms in 0..600_000 by 100 {
    drill.add(time_ms, engine)
    drill.add(time_ms + 50, tail)
  }

  expect lines_of(drill.report(600_000)) == [
    "engine: over its limit of 150 °C, at 212 to 242 °C; over for 600.000 s, first at 0.000 s",
    "tail: not shown to be below its limit of 150 °C, at 14 to 25 °C; "
      + "unseen for 0.050 s, first at 0.000 s; below since 0.050 s",
  ]
}

test "each finding's hold still runs out, whatever other readings come" {
  (tail_ms, tail) = each(
    (300, "tail: below its limit of 150 °C, at 14 to 25 °C"),
    (
      301,
      "tail: not shown to be below its limit of 150 °C, at 14 to 25 °C; "
        + "unseen for 0.001 s, first at 0.300 s; below since 0.301 s",
    ),
  )

  var drill = Drill(300)
  drill.add(0, reading_of([("engine", 9000), ("tail", 2645)]))
  drill.add(100, reading_of([]))
  for time_ms in [tail_ms, 600] { drill.add(time_ms, reading_of([("tail", 2645)])) }

  engine = "engine: over its limit of 150 °C, at 165 to 190 °C; "
    + "over for 0.300 s, first at 0.000 s; unseen for 0.600 s, first at 0.300 s"
  expect lines_of(drill.report(900)) == [engine, tail]
}
