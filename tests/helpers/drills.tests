// Builds drills whose regions have a pixel each, and reads their reports.
import thermal { Drill, Reading, Report, Summary }
import ./rows { measure_row, strip }
import ./samples { paint, polished }

// Each spot is a region's name and its count. The hull is polished, and has a limit of its own.
pub fn reading_of(spots: [(Str, u16)], limit_celsius: F32 = 150.0) -> Reading {
  regions = List.filled_by(spots.size, x => match spots[x].0 {
    "hull" => strip("hull", x, polished, 250.0)
    name => strip(name, x, paint, limit_celsius)
  })

  // A frame can't be empty, so there's a pixel of background too.
  measure_row(regions, spots.map(spot => spot.1) + [2645])
}

// Each step is a time, and the engine's count.
pub fn engine_drill(hold_ms: Int, steps: [(Int, u16)], shortest_spell_ms: Int = 1) -> Drill {
  var drill = Drill(hold_ms, shortest_spell_ms)
  for (time_ms, count) in steps { drill.add(time_ms, reading_of([("engine", count)])) }
  drill
}

pub fn only_summary(report: Report) -> Summary {
  expect report.summaries.size == 1
  report.summaries[0]
}

pub fn ranked_names(report: Report) -> List<Text> { report.ranking().map(summary => summary.name) }

pub fn longest_times(summary: Summary) -> (Int, Int) {
  (summary.longest_over_ms, summary.longest_not_below_ms)
}
