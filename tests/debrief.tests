// Whole drills, whose regions have a pixel each.
import thermal { Drill, StateTime }
import ./helpers/drills { engine_drill, longest_times, only_summary, ranked_names, reading_of }
import ./helpers/refusals { refusal }
import ./helpers/rows { measure_row, strip }
import ./helpers/samples { paint }

test "an engine heats and cools" {
  drill = engine_drill(1000, [(0, 2645), (1000, 7600), (2000, 9000), (3000, 12_000), (4000, 3900)])
  engine = only_summary(drill.report(5000))
  expect engine.below.total_ms == 2000 and longest_times(engine) == (2000, 3000)
  expect engine.worst_ms == 3000 and engine.worst == reading_of([("engine", 12_000)]).findings[0]
  expect engine.verdict == :over and engine.below_since_ms == 4000
  start = "engine: over its limit of 150 °C, at 212 to 242 °C; over for 2.000 s, first at 2.000 s; "
    + "possibly over for 1.000 s, first at 1.000 s"
  expect "{engine}" == "{start}; below since 4.000 s"

  later = only_summary(drill.report(5001))
  expect later.below_since_ms is none
  expect "{later}" == "{start}; unseen for 0.001 s, first at 5.000 s"
}

test "a gap in the recording isn't cleared, unless the hold covers it" {
  gap = engine_drill(1000, [(0, 2645), (3000, 3900)]).report(4000)
  expect only_summary(gap).verdict == :not_shown_to_be_below
  expect longest_times(only_summary(gap)) == (0, 2000) and gap.ranking() == gap.summaries
  expect "{only_summary(gap)}"
    == "engine: not shown to be below its limit of 150 °C, at 60 to 72 °C; "
      + "unseen for 2.000 s, first at 1.000 s; below since 3.000 s"

  held = engine_drill(3000, [(0, 2645), (3000, 3900)]).report(4000)
  expect only_summary(held).verdict == :below and only_summary(held).below_since_ms == 0
  expect held.ranking().is_empty()
  expect "{only_summary(held)}" == "engine: below its limit of 150 °C, at 60 to 72 °C"
}

test "the ranking goes by time, and then by the peak" {
  var drill = Drill(1000)
  drill.add(0, reading_of([("tail", 60_000), ("engine", 9000), ("gear", 1000), ("door", 12_000)]))
  drill.add(40, reading_of([("tail", 2645), ("engine", 9000), ("gear", 9000), ("door", 12_000)]))
  drill.add(80, reading_of([("tail", 2645), ("engine", 2645), ("gear", 2645), ("door", 2645)]))
  report = drill.report(120)
  expect ranked_names(report) == ["door", "engine", "gear", "tail"]
  gear = report.summaries[2]
  expect gear.worst_ms == 40
  expect "{gear}"
    == "gear: over its limit of 150 °C, at 165 °C or more, with no known upper bound; "
      + "over for 0.040 s, first at 0.040 s; possibly over for 0.040 s, first at 0.000 s; "
      + "too low to explain for 0.040 s, first at 0.000 s; below since 0.080 s"
}

// The hull has the higher estimate, but the door's is closer to its limit.
test "ties go to the high that's further past its own limit, then the low, then the first" {
  var cool = Drill(10)
  cool.add(0, reading_of([("hull", 2630), ("door", 3900)], 73.0))
  expect ranked_names(cool.report(20)) == ["door", "hull"]

  var unbounded = Drill(10)
  unbounded.add(0, reading_of([("z", 1000), ("saturated", 60_000), ("a", 1000)], 1000.0))
  expect ranked_names(unbounded.report(10)) == ["saturated", "z", "a"]
}

test "ten minutes of readings come to one line" {
  (cool, hot) = (reading_of([("engine", 2645)]), reading_of([("engine", 9000)]))
  var drill = Drill(100)
  for i in 0..18_000 {
    drill.add(i * 100 / 3, if 3600 <= i <= 6299 { hot } else { cool })
  }

  expect "{only_summary(drill.report(600_000))}"
    == "engine: over its limit of 150 °C, at 165 to 190 °C; "
      + "over for 90.000 s, first at 120.000 s; below since 210.000 s"
}

test "a finding that's over is worse than one with no upper bound, which the peak keeps" {
  engine = only_summary(engine_drill(1000, [(0, 1000), (40, 9000), (80, 2645)]).report(120))
  expect engine.worst_ms == 40
  expect engine.peak.low == engine.worst.peak.low and not engine.peak.has_upper_bound()
}

test "of findings with no upper bound, the worst has the higher low, and then is the earliest" {
  var drill = Drill(10)
  for time_ms, count in [u16(1000), 60_000, 1000, 60_000] {
    drill.add(time_ms, reading_of([("engine", count)], 1000.0))
  }

  expect only_summary(drill.report(4)).worst_ms == 1
}

test "names that differ at all are different regions" {
  var drill = Drill(10)
  names = ["door", "Door", "door ", ""]
  for time_ms, name in names {
    drill.add(time_ms, reading_of([(name, 2645)], F32(100 + time_ms)))
  }

  expect drill.report(4).summaries.map(summary => summary.name[..]) == names
}

test "a reading may come before the end of an earlier report" {
  var drill = engine_drill(100, [(0, 2645)])
  expect only_summary(drill.report(5000)).unseen.total_ms == 4900
  drill.add(100, reading_of([("engine", 2645)]))
  expect only_summary(drill.report(200)).verdict == :below
}

test "the longest hold and the latest times don't overflow" {
  most = Int.max_value()
  engine = only_summary(engine_drill(most, [(1, 9000), (most - 1, 2645)]).report(most))
  expect engine.over == StateTime { total_ms: most - 2, first_ms: 1 }
  expect engine.below == StateTime { total_ms: 1, first_ms: most - 1 }
  expect "{engine}".ends_with("; below since 9223372036854775.806 s")
}

test "each refusal says what's wrong, and leaves the drill as it was" {
  expect refusal(() => { _ = Drill(0) }) == "the hold must be at least 1 ms, but it's 0 ms"
  var drill = Drill(1000)
  cool = reading_of([("engine", 2645)])
  expect refusal(() => { _ = drill.report(1000) }) == "a report needs at least one reading"
  expect refusal(() => drill.add(-1, cool)) == "a reading's time can't be negative, but it's -1 ms"
  drill.add(0, cool)
  expect refusal(() => drill.add(0, cool))
    == "a reading's time must be after the last reading's time of 0 ms, but it's 0 ms"
  expect refusal(() => { _ = drill.report(0) })
    == "a report's end must be after the last reading's time of 0 ms, but it's 0 ms"
  expect refusal(() => drill.add(500, reading_of([("tail", 2645), ("tail", 2645)])))
    == "two regions of the reading are both called \"tail\""
  expect refusal(() => drill.add(500, reading_of([("door", 9000), ("engine", 2645)], 200.0)))
    == "the limit of \"engine\" must stay 150 °C, but it's 200 °C"

  drill.add(500, reading_of([("engine", 3900)]))
  expect "{only_summary(drill.report(1000))}" == "engine: below its limit of 150 °C, at 60 to 72 °C"
}

test "a reading with several faults is refused for its time, or else its first region at fault" {
  var drill = engine_drill(1000, [(0, 2645)])
  (engine, tail) = (strip("engine", 0, paint, 200.0), strip("tail", 1))
  other_tail = strip("tail", 2)
  engine_first = measure_row([engine, tail, other_tail], [9000; 3])
  tails_first = measure_row([tail, other_tail, engine], [9000; 3])
  expect refusal(() => drill.add(0, engine_first))
    == "a reading's time must be after the last reading's time of 0 ms, but it's 0 ms"
  expect refusal(() => drill.add(500, engine_first))
    == "the limit of \"engine\" must stay 150 °C, but it's 200 °C"
  expect refusal(() => drill.add(500, tails_first))
    == "two regions of the reading are both called \"tail\""

  drill.add(100, reading_of([("engine", 3900)]))
  expect "{only_summary(drill.report(1000))}" == "engine: below its limit of 150 °C, at 60 to 72 °C"
}

test "limits of 0 and -0 are the same, and a summary shows the first" {
  var drill = Drill(1000)
  drill.add(0, reading_of([("engine", 2645)], 0.0))
  drill.add(500, reading_of([("engine", 3900)], -0.0))
  engine = only_summary(drill.report(1000))
  expect "{engine}"
    == "engine: over its limit of 0 °C, at 60 to 72 °C; over for 1.000 s, first at 0.000 s"

  // The worst finding is the one with a limit of -0.
  expect engine.limit_celsius.bits() == 0 and engine.worst.limit_celsius.bits() != 0
}

test "a summary can have every clause at once" {
  steps: [(Int, u16)] = [
    (0, 9000),
    (1000, 60_000),
    (1050, 2645),
    (2000, 12_000),
    (2050, 1000),
    (2100, 2645),
  ]
  engine = only_summary(engine_drill(100, steps, 150).report(2200))
  expect "{engine}"
    == "engine: over its limit of 150 °C, at 701 °C or more, with no known upper bound; "
      + "over for 0.150 s, first at 0.000 s; possibly over for 0.100 s, first at 2.000 s; "
      + "unseen for 1.750 s, first at 0.100 s; saturated for 0.050 s, first at 1.000 s; "
      + "too low to explain for 0.050 s, first at 2.050 s; below since 2.100 s; 1 flicker ignored"
  expect longest_times(engine) == (150, 1050)
  expect engine.worst_ms == 1000 and engine.worst == reading_of([("engine", 60_000)]).findings[0]
}

test "a long hold clears a region on a single reading" {
  expect "{only_summary(engine_drill(600_000, [(0, 2645)]).report(600_000))}"
    == "engine: below its limit of 150 °C, at 14 to 25 °C"
}
