// Lemmas about the definitions in histories.stet. The prover checks each one, so none of this has
// to be read or trusted to know what a drill's claims mean.
import ./findings { Finding }
import ./histories {
  Entry, History, Sighting, counted, entry_times, finding_in, has_distinct_names, is_long_spell,
  is_spell, ms_over, rise_to, sighting_times, sightings_in, spell_until, time_in, time_over,
  verdict_at,
}

pub proof fn other_readings_add_no_sighting(entries: [Entry], name: Str) {
  claim identical(
    sightings_in(entries, name),
    sightings_in(entries.filter(entry => entry.has(name)), name),
  )

  if not entries.is_empty() {
    other_readings_add_no_sighting(entries[..entries.size - 1], name)
  }
}

// A reading's next finding is one more sighting of its own region, and of no other.
pub proof fn finding_adds_a_sighting(
  history: History,
  time_ms: Int,
  findings: [Finding],
  done: Int,
) {
  require 0 <= done < findings.size, has_distinct_names(findings)

  spec finding = findings[done]
  spec before = history.then(time_ms, findings[..done])
  spec after = history.then(time_ms, findings[..done + 1])
  claim every name: Text {
    identical(
      after.sightings(name),
      before.sightings(name)
        + if name == finding.name { [Sighting { time_ms, finding }] } else { [] },
    )
  }
}

pub proof fn sightings_rise(entries: [Entry], name: Str, end_ms: Int) {
  require rise_to(entry_times(entries), end_ms)

  claim rise_to(sighting_times(sightings_in(entries, name)), end_ms)

  if entries.last() is some(last) {
    sightings_rise(entries[..entries.size - 1], name, last.time_ms)
  }
}

// The time below only reaches the whole length if each of the region's findings was below, and
// they left no gap.
pub proof fn below_throughout(entries: [Entry], hold_ms: Int, name: Str, end_ms: Int) {
  require rise_to(entry_times(entries), end_ms)

  spec total = time_in(sightings_in(entries, name), hold_ms, :below, end_ms)
  claim total <= end_ms
  claim if total == end_ms {
    every entry in entries {
      if finding_in(entry.findings, name) is some(finding) { finding.verdict is :below }
    }
  }

  claim if total == end_ms {
    every ms in 0..end_ms {
      any entry in entries {
        entry.has(name) and entry.time_ms <= ms < entry.time_ms + hold_ms
      }
    }
  }

  if entries.last() is some(last) {
    until_ms = if last.has(name) { last.time_ms } else { end_ms }
    below_throughout(entries[..entries.size - 1], hold_ms, name, until_ms)
  }
}

// With a shortest spell of 1, the time over is all the time that such findings stood.
pub proof fn all_spells_count(sightings: [Sighting], hold_ms: Int, end_ms: Int) {
  require hold_ms >= 1, rise_to(sighting_times(sightings), end_ms)

  claim time_over(sightings, hold_ms, 1, end_ms) == time_in(sightings, hold_ms, :over, end_ms)
  claim spell_until(sightings, hold_ms, end_ms) >= 0

  if sightings.last() is some(last) {
    all_spells_count(sightings[..sightings.size - 1], hold_ms, last.time_ms)
  }
}

// The milliseconds over are those before the last finding, and those for which it stood.
proof fn ms_over_splits(sightings: [Sighting], hold_ms: Int, from_ms: Int, to_ms: Int) {
  require hold_ms >= 1

  claim ms_over(sightings, hold_ms, from_ms, to_ms)
    == if sightings.last() is some(last) {
      stood_ms = max(0, min(to_ms, last.time_ms + hold_ms) - max(from_ms, last.time_ms))
      ms_over(sightings[..sightings.size - 1], hold_ms, from_ms, min(to_ms, last.time_ms))
        + if last.finding.verdict is :over { stood_ms } else { 0 }
    } else {
      0
    }

  decreases max(0, to_ms - from_ms)

  if from_ms < to_ms { ms_over_splits(sightings, hold_ms, from_ms, to_ms - 1) }
}

// A time since which a region has been over or unseen, with none of its last spell before it.
spec fn spell_start(sightings: [Sighting], end_ms: Int) -> Int {
  last = sightings.last() else return end_ms
  if last.finding.verdict is not :over { return end_ms }
  spell_start(sightings[..sightings.size - 1], last.time_ms)
}

// The spell that's open at an end is over for just as long as `spell_until` says.
proof fn the_open_spell_is_real(sightings: [Sighting], hold_ms: Int, end_ms: Int) {
  require hold_ms >= 1, rise_to(sighting_times(sightings), end_ms)

  spec start_ms = spell_start(sightings, end_ms)
  claim 0 <= start_ms <= end_ms and is_spell(sightings, hold_ms, start_ms, end_ms)
  claim ms_over(sightings, hold_ms, start_ms, end_ms) == spell_until(sightings, hold_ms, end_ms)

  if sightings.last() is some(last) {
    the_open_spell_is_real(sightings[..sightings.size - 1], hold_ms, last.time_ms)
    ms_over_splits(sightings, hold_ms, start_ms, end_ms)
  }
}

// Any time over comes from a spell that was long enough.
pub proof fn time_over_has_a_spell(
  sightings: [Sighting],
  hold_ms: Int,
  shortest_ms: Int,
  end_ms: Int,
) {
  require hold_ms >= 1, shortest_ms >= 1, rise_to(sighting_times(sightings), end_ms)

  claim if time_over(sightings, hold_ms, shortest_ms, end_ms) > 0 {
    any to_ms in 0..=end_ms {
      any from_ms in 0..to_ms {
        is_long_spell(sightings, hold_ms, shortest_ms, from_ms, to_ms)
      }
    }
  }

  if sightings.last() is some(last) {
    earlier = sightings[..sightings.size - 1]
    time_over_has_a_spell(earlier, hold_ms, shortest_ms, last.time_ms)

    // The last finding changes no spell that ended before it.
    prove every to_ms in 0..=last.time_ms {
      every from_ms in 0..to_ms {
        if is_long_spell(earlier, hold_ms, shortest_ms, from_ms, to_ms) {
          is_long_spell(sightings, hold_ms, shortest_ms, from_ms, to_ms)
        }
      }
    }

    the_open_spell_is_real(sightings, hold_ms, end_ms)
  }
}

// A spell that was long enough stays counted, whatever follows it.
pub proof fn a_long_spell_is_time_over(
  sightings: [Sighting],
  hold_ms: Int,
  shortest_ms: Int,
  end_ms: Int,
  from_ms: Int,
  to_ms: Int,
) {
  require hold_ms >= 1,
    shortest_ms >= 1,
    rise_to(sighting_times(sightings), end_ms),
    to_ms <= end_ms
  require is_spell(sightings, hold_ms, from_ms, to_ms)

  spec total_ms = time_over(sightings, hold_ms, shortest_ms, end_ms)
  spec open_ms = spell_until(sightings, hold_ms, end_ms)
  spec over_ms = ms_over(sightings, hold_ms, from_ms, to_ms)
  claim open_ms >= 0 and total_ms >= counted(open_ms, shortest_ms)
  claim if to_ms == end_ms { over_ms <= open_ms }
  claim if over_ms >= shortest_ms { total_ms >= shortest_ms }

  ms_over_splits(sightings, hold_ms, from_ms, to_ms)
  if sightings.last() is some(last) {
    (earlier, until_ms) = (sightings[..sightings.size - 1], min(to_ms, last.time_ms))
    a_long_spell_is_time_over(earlier, hold_ms, shortest_ms, last.time_ms, from_ms, until_ms)
    prove verdict_at(sightings, hold_ms, last.time_ms) == last.finding.verdict
  }
}
