// Reviews three ten-minute drills of 18,000 readings with 40 regions each. One keeps its names, and
// the others have new ones in every reading, which would take minutes if adding visited each known
// name.
import thermal { Drill, Reading, Rectangle, Region, Scene }
import ./common { air, camera_of, check, paint }

// Only the last region ever gets hot.
fn nth_reading(index: Int, first_name: Int) -> Reading {
  regions = List.filled_by(40, x => Region {
    name: "region {first_name + x}",
    shape: :rectangle(Rectangle { x, y: 0, width: 1, height: 1 }),
    surface: paint,
    limit_celsius: 150.0,
  })

  frame = List.filled_by(40, x => if x == 39 and 3600 <= index < 6300 { u16(9000) } else { 2645 })
  Scene(camera_of(40, 1), air, paint, regions).measure(frame)
}

// Each name is seen once, and its finding stands to the end. So heat after 150 s is a flicker,
// and just the first reading's regions are cleared.
fn check_flickers() {
  var drill = Drill(600_000, 450_000)
  for index in 0..18_000 { drill.add(index * 100 / 3, nth_reading(index, 40 * index)) }

  ranking = drill.report(600_000).ranking()
  check(ranking.size == 720_000 - 40, "the size of the ranking with flickers")
  for place, summary in ranking {
    hot_ms = 600_000 - (3600 + place) * 100 / 3
    expected = match place {
      0..=900 => (hot_ms, 0, 0)
      901..=2699 => (0, hot_ms, 1)
      else => (0, 0, 0)
    }

    found = (summary.over.total_ms, summary.possibly_over.total_ms, summary.flickers)
    check(found == expected, "the flickers of {summary.name}")
  }
}

fn main() {
  check_flickers()

  var steady = Drill(100), panning = Drill(100)
  for index in 0..18_000 {
    steady.add(index * 100 / 3, nth_reading(index, 0))
    panning.add(index * 100 / 3, nth_reading(index, 40 * index))
  }

  line = "region 39: over its limit of 150 °C, at 165 to 190 °C; "
    + "over for 90.000 s, first at 120.000 s; below since 210.000 s"
  check(steady.report(600_000).ranking().map(summary => "{summary}") == [line], "the steady drill")

  ranking = panning.report(600_000).ranking()
  check(ranking.size == 720_000, "the ranking's size")
  check(ranking.find_where(summary => summary.verdict is not :over) == 2700, "those that were over")
  for summary in ranking {
    seen_ms = summary.over.total_ms + summary.below.total_ms
    first_ms = summary.worst_ms
    check(seen_ms == min(100, 600_000 - first_ms), "the time seen of {summary.name}")
    check(seen_ms + summary.unseen.total_ms == 600_000, "the time unseen of {summary.name}")
  }
}
