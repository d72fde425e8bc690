// The harms that must never happen, from the settings that a caller gives to the answers that it
// gets. These name no tile, mask or tally, and each calls the package as a caller would. The rules
// that they cite are in NOTES.md.
import ./counting { reaching_among }
import ./histories { is_long_spell, time_in, time_over }
import ./history_lemmas {
  a_long_spell_is_time_over, all_spells_count, below_throughout, other_readings_add_no_sighting,
  sightings_rise, time_over_has_a_spell,
}
import ./overlays { blue, clear, magenta }
import ./saturation { saturated_among, too_low_among, unbounded_splits }
import ./thermal { Air, Bound, Camera, Drill, Finding, Reading, Region, Scene, Surface }

// One frame and its scene. The tests of single frames draw these too.
pub data Review {
  camera: Camera,
  air: Air,
  background: Surface,
  regions: List<Region>,
  frame: List<u16>,
}

pub fn Review.reading(self) -> Reading {
  Scene(@camera, @air, @background, @regions).measure(@frame)
}

spec fn Review.covers(self, region: Region, at: Int) -> Bool {
  region.shape.covers(@camera.width, at)
}

spec fn Review.is_saturated(self, at: Int) -> Bool {
  0 <= at < @frame.size and @frame[at] >= @camera.saturation_count
}

pub proof fn a_valid_review_gets_a_reading(review: Review) {
  require review.camera.is_valid(), review.air.is_valid(), review.background.is_valid()
  require every region in review.regions { region.is_valid(review.camera) }
  require review.frame.size == review.camera.width * review.camera.height

  claim review.reading() succeeds
}

// Rule 1: one pixel that's saturated or could be at the limit gets its region ranked.
pub proof fn no_hot_region_is_cleared(review: Review, index: Size, at: Size) {
  require index < review.regions.size,
    at < review.frame.size,
    review.covers(review.regions[index], at)

  claim if review.reading() returns reading {
    if review.is_saturated(at) or not (reading.highs()[at] < review.regions[index].limit_celsius) {
      reading.findings[index].verdict is not :below
        and any ranked in reading.ranking() { ranked.region == index }
    }
  }
}

// Every region gets a finding, and none is cleared for having no pixels to judge.
pub proof fn every_region_has_pixels(review: Review) {
  claim if review.reading() returns reading {
    reading.findings.size == review.regions.size
      and every finding in reading.findings { finding.pixels > 0 }
  }
}

// Rule 2, and the count in rule 3.
pub proof fn no_saturation_is_hidden(
  review: Review,
  at: Size,
  bound: Bound,
  black: F32,
  white: F32,
) {
  claim if review.reading() returns reading {
    reading.saturated_pixels()
      == review.frame.count(count => count >= review.camera.saturation_count)
  }

  claim if review.is_saturated(at) and review.reading() returns reading {
    reading.highs()[at] == F32.infinity()
      and reading.risk_overlay().color(at) == magenta
      and if reading.heat_overlay(bound, black, white) returns heat { heat.color(at) == magenta }
  }
}

// Rule 6: no saturated pixel passes for a dead one, and no dead one for saturated.
pub proof fn each_unbounded_pixel_has_its_cause(review: Review, index: Size) {
  require index < review.regions.size

  spec members = review.regions[index].members(review.camera)
  spec (frame, ceiling) = (review.frame, review.camera.saturation_count)
  claim if review.reading() returns reading {
    Finding { saturated_pixels, too_low_pixels, .. } = reading.findings[index]
    saturated_pixels == saturated_among(members, frame, ceiling)
      and too_low_pixels == too_low_among(members, frame, reading.highs(), ceiling)
      and saturated_pixels + too_low_pixels
        == reaching_among(members, reading.highs(), F32.infinity())
  }

  if review.reading() returns reading { unbounded_splits(members, frame, reading.highs(), ceiling) }
}

// Rule 7.
pub proof fn no_hot_pixel_looks_safe(review: Review, index: Size, at: Size) {
  require index < review.regions.size,
    at < review.frame.size,
    review.covers(review.regions[index], at)

  claim if review.reading() returns reading {
    color = reading.risk_overlay().color(at)
    reading.highs()[at] < review.regions[index].limit_celsius or (color != blue and color != clear)
  }
}

// Magenta only ever means that there's no known upper bound.
pub proof fn magenta_is_unbounded(
  reading: Reading,
  at: Size,
  bound: Bound,
  black: F32,
  white: F32,
) {
  require at < reading.highs().size

  spec is_unbounded = not (reading.highs()[at] < F32.infinity())
  claim (reading.risk_overlay().color(at) == magenta) == is_unbounded
  claim if reading.heat_overlay(bound, black, white) returns heat {
    (heat.color(at) == magenta) == is_unbounded
  }
}

// A pixel with no known lower bound never gets a color of the scale in the low heat overlay, and
// gray means nothing else.
pub proof fn no_unknown_low_looks_cold(
  reading: Reading,
  at: Size,
  bound: Bound,
  black: F32,
  white: F32,
) {
  require at < reading.highs().size

  spec gray = u32(0xff_80_80_80)
  spec has_only_high = reading.lows()[at] == -273.15 and reading.highs()[at] < F32.infinity()
  claim reading.risk_overlay().color(at) != gray
  claim if reading.heat_overlay(bound, black, white) returns heat {
    (heat.color(at) == gray) == (bound is :low and has_only_high)
  }
}

// Rule 9: each of the region's findings was below, and no moment is outside their holds.
pub proof fn no_unwatched_region_is_cleared(drill: Drill, end_ms: Int, name: Str) {
  require drill.history.has(name)

  spec (entries, hold_ms) = (drill.history.entries, drill.history.hold_ms)
  claim if drill.report(end_ms) returns report {
    if not report.ranking().any(summary => summary.name == name) {
      (every entry in entries {
        every finding in entry.findings { finding.name != name or finding.verdict is :below }
      })
        and every ms in 0..end_ms {
          any entry in entries {
            entry.has(name) and entry.time_ms <= ms < entry.time_ms + hold_ms
          }
        }
    }
  }

  if entries.last() is some(last) and end_ms > last.time_ms {
    below_throughout(entries, hold_ms, name, end_ms)
  }
}

// Rules 10 and 11.
pub proof fn no_time_or_heat_is_lost(drill: Drill, end_ms: Int) {
  claim if drill.report(end_ms) returns report {
    every summary in report.summaries {
      summary.over.total_ms
          + summary.possibly_over.total_ms
          + summary.below.total_ms
          + summary.unseen.total_ms
        == end_ms
    }
  }

  claim if drill.report(end_ms) returns report {
    every summary in report.summaries {
      every entry in drill.history.entries {
        every finding in entry.findings {
          if finding.name == summary.name and not finding.peak.has_upper_bound() {
            summary.peak.high == F32.infinity()
          }
        }
      }
    }
  }
}

// Rule 12: no gap gets real heat dismissed as a flicker, and separate spells never add up to
// "over".
pub proof fn only_lasting_heat_is_over(drill: Drill, end_ms: Int, name: Str) {
  spec (sightings, hold_ms) = (drill.history.sightings(name), drill.history.hold_ms)
  spec shortest_ms = drill.history.shortest_spell_ms
  claim if drill.report(end_ms) returns report {
    every summary in report.summaries {
      if summary.name == name {
        (summary.verdict is :over) == any to_ms in 0..=end_ms {
          any from_ms in 0..to_ms {
            is_long_spell(sightings, hold_ms, shortest_ms, from_ms, to_ms)
          }
        }
      }
    }
  }

  if drill.history.entries.last() is some(last) and end_ms > last.time_ms {
    sightings_rise(drill.history.entries, name, end_ms)
    time_over_has_a_spell(sightings, hold_ms, shortest_ms, end_ms)
    prove every to_ms in 0..=end_ms {
      every from_ms in 0..to_ms {
        if is_long_spell(sightings, hold_ms, shortest_ms, from_ms, to_ms) {
          time_over(sightings, hold_ms, shortest_ms, end_ms) > 0
        }
      }
    } by {
      a_long_spell_is_time_over(sightings, hold_ms, shortest_ms, end_ms, from_ms, to_ms)
    }
  }
}

// Rule 12's default, for the totals, which decide the verdict and the ranking.
pub proof fn nothing_flickers_by_default(drill: Drill, end_ms: Int, name: Str) {
  require drill.history.shortest_spell_ms == 1

  spec (sightings, hold_ms) = (drill.history.sightings(name), drill.history.hold_ms)
  claim if drill.report(end_ms) returns report {
    every summary in report.summaries {
      if summary.name == name {
        summary.flickers == 0
          and summary.over.total_ms == time_in(sightings, hold_ms, :over, end_ms)
          and summary.possibly_over.total_ms == time_in(sightings, hold_ms, :possibly_over, end_ms)
      }
    }
  }

  if drill.history.entries.last() is some(last) and end_ms > last.time_ms {
    sightings_rise(drill.history.entries, name, end_ms)
    all_spells_count(sightings, hold_ms, end_ms)
  }
}

// Rule 13, for the totals and the verdict: two drills that only differ in readings that lack a name
// agree about that region.
pub proof fn other_readings_take_no_time(drill: Drill, other: Drill, end_ms: Int, name: Str) {
  require drill.history.hold_ms == other.history.hold_ms
  require drill.history.shortest_spell_ms == other.history.shortest_spell_ms
  require identical(
    drill.history.entries.filter(entry => entry.has(name)),
    other.history.entries.filter(entry => entry.has(name)),
  )

  claim if drill.report(end_ms) returns report and other.report(end_ms) returns other_report {
    every summary in report.summaries {
      every twin in other_report.summaries {
        if summary.name == name and twin.name == name {
          summary.verdict == twin.verdict
            and summary.over.total_ms == twin.over.total_ms
            and summary.possibly_over.total_ms == twin.possibly_over.total_ms
            and summary.below.total_ms == twin.below.total_ms
            and summary.unseen.total_ms == twin.unseen.total_ms
            and summary.saturated.total_ms == twin.saturated.total_ms
            and summary.too_low.total_ms == twin.too_low.total_ms
        }
      }
    }
  }

  // Both drills have the same sightings of the region, and its totals come from those alone.
  other_readings_add_no_sighting(drill.history.entries, name)
  other_readings_add_no_sighting(other.history.entries, name)
}
