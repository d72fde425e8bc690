// Spells over, their pauses, and those that are only flickers. A count of 3900 is below, 7600 is
// possibly over, and 9000 and 12,000 are over.
import thermal { Drill, StateTime }
import ./helpers/drills { engine_drill, longest_times, only_summary, ranked_names, reading_of }
import ./helpers/refusals { refusal }

test "a flicker isn't when a region first went over, unless no shortest spell is given" {
  var patient = Drill(hold_ms: 1000, shortest_spell_ms: 500), usual = Drill(1000)
  steps: [(Int, u16)] = [
    (0, 7600),
    (1000, 12_000),
    (1040, 7600),
    (2000, 9000),
    (3000, 9000),
    (4000, 3900),
  ]
  for (time_ms, count) in steps {
    patient.add(time_ms, reading_of([("engine", count)]))
    usual.add(time_ms, reading_of([("engine", count)]))
  }

  (engine, as_usual) = (only_summary(patient.report(5000)), only_summary(usual.report(5000)))
  expect engine.worst_ms == 1000 and as_usual.flickers == 0
  expect "{engine}"
    == "engine: over its limit of 150 °C, at 212 to 242 °C; over for 2.000 s, first at 2.000 s; "
      + "possibly over for 2.000 s, first at 0.000 s; below since 4.000 s; 1 flicker ignored"
  expect "{as_usual}"
    == "engine: over its limit of 150 °C, at 212 to 242 °C; over for 2.040 s, first at 1.000 s; "
      + "possibly over for 1.960 s, first at 0.000 s; below since 4.000 s"
}

test "a spell runs on across scenes, and counts if it's just long enough" {
  shortest_spell_ms = each(500, 501)
  var drill = engine_drill(1000, [(0, 7600), (100, 9000)], shortest_spell_ms)
  drill.add(300, reading_of([("tail", 3900), ("engine", 12_000)]))
  drill.add(600, reading_of([("engine", 7600)]))
  engine = drill.report(1000).summaries[0]
  if shortest_spell_ms == 500 {
    expect "{engine}"
      == "engine: over its limit of 150 °C, at 212 to 242 °C; over for 0.500 s, first at 0.100 s; "
        + "possibly over for 0.500 s, first at 0.000 s"
  } else {
    expect engine.longest_over_ms == 0
    expect "{engine}"
      == "engine: possibly over its limit of 150 °C, at 212 to 242 °C; "
        + "possibly over for 1.000 s, first at 0.000 s; 1 flicker ignored"
  }
}

test "a gap of one millisecond is left out of a spell" {
  held = engine_drill(300, [(0, 7600), (100, 9000), (400, 9000), (700, 7600)], 500)
  whole = only_summary(held.report(1000))
  expect whole.over == StateTime { total_ms: 600, first_ms: 100 } and whole.flickers == 0

  late = engine_drill(300, [(0, 7600), (100, 9000), (401, 9000), (700, 7600)], 500)
  paused = only_summary(late.report(1000))
  expect paused.over == StateTime { total_ms: 599, first_ms: 100 } and paused.flickers == 0
  expect paused.verdict == :over and paused.unseen == StateTime { total_ms: 1, first_ms: 400 }
}

test "a spell that's still going is judged by its length so far, in that report alone" {
  var drill = engine_drill(1000, [(0, 7600), (200, 9000)], 500)
  early = only_summary(drill.report(699))
  expect early.verdict == :possibly_over and early.over.total_ms == 0 and early.flickers == 1
  later = only_summary(drill.report(700))
  expect later.over == StateTime { total_ms: 500, first_ms: 200 } and later.flickers == 0
  expect later.verdict == :over

  drill.add(600, reading_of([("engine", 7600)]))
  expect "{only_summary(drill.report(1000))}"
    == "engine: possibly over its limit of 150 °C, at 165 to 190 °C; "
      + "possibly over for 1.000 s, first at 0.000 s; 1 flicker ignored"
}

test "flickers earn no place in the ranking by time over" {
  var patient = Drill(1000, 100), usual = Drill(1000)
  for time_ms in [0, 100, 190, 300, 390, 500, 590] {
    door: u16 = if time_ms is 100 | 300 | 500 { 9000 } else { 7600 }
    reading = reading_of([("door", door), ("engine", if time_ms == 0 { 9000 } else { 7600 })])
    patient.add(time_ms, reading)
    usual.add(time_ms, reading)
  }

  expect ranked_names(usual.report(1000)) == ["door", "engine"]
  expect ranked_names(patient.report(1000)) == ["engine", "door"]
  expect "{patient.report(1000).summaries[0]}"
    == "door: possibly over its limit of 150 °C, at 165 to 190 °C; "
      + "possibly over for 1.000 s, first at 0.000 s; 3 flickers ignored"
}

test "ten minutes with a flicker every ten seconds" {
  (warm, hot) = (reading_of([("engine", 7600)]), reading_of([("engine", 9000)]))
  var drill = Drill(100, 500)
  for i in 0..18_000 {
    drill.add(i * 100 / 3, if 3600 <= i <= 6299 or i % 300 == 150 { hot } else { warm })
  }

  expect "{only_summary(drill.report(600_000))}"
    == "engine: over its limit of 150 °C, at 165 to 190 °C; over for 90.000 s, first at 120.000 s; "
      + "possibly over for 510.000 s, first at 0.000 s; 51 flickers ignored"
}

test "a shortest spell under 1 is refused, and one that's longer than the hold isn't" {
  rule = "the shortest spell must be at least 1 ms"
  expect refusal(() => { _ = Drill(1000, 0) }) == "{rule}, but it's 0 ms"
  expect refusal(() => { _ = Drill(1000, -1) }) == "{rule}, but it's -1 ms"
  expect Drill(0, 0) fails :short_hold(0)
  expect Drill(1000, each(1, 1001)) succeeds
}

test "a flicker doesn't clear a cool region, which ranks behind a longer doubt" {
  var drill = Drill(1000, 500)
  for (time_ms, tail) in [(0, u16(3900)), (100, 9000), (140, 3900)] {
    drill.add(time_ms, reading_of([("tail", tail), ("gear", 7600)]))
  }

  report = drill.report(1000)
  expect ranked_names(report) == ["gear", "tail"] and longest_times(report.summaries[0]) == (0, 40)
  expect "{report.summaries[0]}"
    == "tail: possibly over its limit of 150 °C, at 165 to 190 °C; "
      + "possibly over for 0.040 s, first at 0.100 s; below since 0.140 s; 1 flicker ignored"
}

test "the longest shortest spell doesn't overflow" {
  most = Int.max_value()
  drill = engine_drill(most, [(0, 9000), (most - 2, 9000)], most)
  expect only_summary(drill.report(most - 1)).possibly_over.total_ms == most - 1
  expect only_summary(drill.report(most)).over == StateTime { total_ms: most, first_ms: 0 }
}

test "frames that come just after the hold ends don't cut heat into flickers" {
  saturated = reading_of([("engine", 60_000)])
  var drill = Drill(33, 500)
  for i in 0..18_000 { drill.add(i * 100 / 3, saturated) }

  engine = only_summary(drill.report(600_000))
  expect "{engine}"
    == "engine: over its limit of 150 °C, at 701 °C or more, with no known upper bound; "
      + "over for 594.000 s, first at 0.000 s; unseen for 6.000 s, first at 0.099 s; "
      + "saturated for 594.000 s, first at 0.000 s"
  expect engine.longest_over_ms == 594_000
}

test "dropped frames pause a spell over" {
  drill =
    engine_drill(100, [(0, 9000), (33, 9000), (400, 9000), (433, 7600), (467, 3900), (500, 9000)])
  engine = only_summary(drill.report(533))
  expect engine.below == StateTime { total_ms: 33, first_ms: 467 }
  expect longest_times(engine) == (166, 467) and engine.worst_ms == 0
  expect "{engine}"
    == "engine: over its limit of 150 °C, at 165 to 190 °C; over for 0.199 s, first at 0.000 s; "
      + "possibly over for 0.034 s, first at 0.433 s; unseen for 0.267 s, first at 0.133 s"
}

test "dropped frames don't cut heat into flickers" {
  hot = reading_of([("engine", 12_000)])
  var drill = Drill(40, 500)
  for i in 0..18_000 {
    if i % 15 != 14 { drill.add(i * 100 / 3, hot) }
  }

  expect "{only_summary(drill.report(600_000))}"
    == "engine: over its limit of 150 °C, at 212 to 242 °C; "
      + "over for 567.600 s, first at 0.000 s; unseen for 32.400 s, first at 0.473 s"
}

test "a pause adds nothing to a spell" {
  drill = engine_drill(100, [(0, 9000), (3000, 9000)], 200)
  expect "{only_summary(drill.report(3099))}"
    == "engine: possibly over its limit of 150 °C, at 165 to 190 °C; "
      + "possibly over for 0.199 s, first at 0.000 s; unseen for 2.900 s, first at 0.100 s; "
      + "1 flicker ignored"

  engine = only_summary(drill.report(5000))
  expect engine.longest_over_ms == 200
  expect "{engine}"
    == "engine: over its limit of 150 °C, at 165 to 190 °C; "
      + "over for 0.200 s, first at 0.000 s; unseen for 4.800 s, first at 0.100 s"

  brief = only_summary(engine_drill(100, [(0, 9000), (3000, 9000)], 201).report(5000))
  expect brief.flickers == 1 and brief.possibly_over == StateTime { total_ms: 200, first_ms: 0 }
}

test "a finding of below or possibly over ends a paused spell, and so does a blank frame" {
  between = each(u16(2645), 7600, 1000)
  drill = engine_drill(100, [(0, 9000), (2000, between), (3000, 9000)], 200)
  engine = only_summary(drill.report(5000))
  expect engine.flickers == 2 and engine.over == StateTime {}
  if between == 1000 {
    expect "{engine}"
      == "engine: possibly over its limit of 150 °C, at 165 °C or more, with no known upper bound; "
        + "possibly over for 0.300 s, first at 0.000 s; unseen for 4.700 s, first at 0.100 s; "
        + "too low to explain for 0.100 s, first at 2.000 s; 2 flickers ignored"
  }
}
