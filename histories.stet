// What a caller has added to a drill. Only proofs remember it, so that each claim can be about the
// readings themselves, and not about the totals that were made from them.
import ./findings { Finding, Verdict }
import ./timelines { counted }

pub spec data Entry { time_ms: Int, findings: List<Finding> }

pub spec fn Entry.has(self, name: Str) -> Bool {
  any finding in @findings { finding.name == name }
}

pub spec data History { hold_ms: Int, shortest_spell_ms: Int, entries: List<Entry> }

pub spec fn History.then(self, time_ms: Int, findings: [Finding]) -> History {
  History { ..self, entries: @entries + [Entry { time_ms, findings }] }
}

pub spec fn History.has(self, name: Str) -> Bool {
  any entry in @entries { entry.has(name) }
}

// Whether a reading may be added.
pub spec fn History.allows(self, time_ms: Int, findings: [Finding]) -> Bool {
  time_ms >= 0
    and (if @entries.last() is some(last) { time_ms > last.time_ms })
    and has_distinct_names(findings)
    and every finding in findings {
      every entry in @entries {
        every known in entry.findings {
          known.name != finding.name or known.limit_celsius == finding.limit_celsius
        }
      }
    }
}

// Whether the times start at 0 or later, rise, and are all before an end.
pub spec fn are_before(entries: [Entry], end_ms: Int) -> Bool {
  last = entries.last() else return end_ms >= 0
  last.time_ms < end_ms and are_before(entries[..entries.size - 1], last.time_ms)
}

pub spec fn has_distinct_names(findings: [Finding]) -> Bool {
  every j, later in findings {
    every i in 0..j { findings[i].name != later.name }
  }
}

// One finding of a region, and its reading's time.
pub spec data Sighting { time_ms: Int, finding: Finding }

// A region's finding in one reading, if it has one.
pub spec fn finding_in(findings: [Finding], name: Str) -> Finding? {
  claim (result is none) == every finding in findings { finding.name != name }
  claim if result is some(found) {
    found.name == name and any finding in findings { identical(finding, found) }
  }

  last = findings.last() else return none
  if last.name == name { last } else { finding_in(findings[..findings.size - 1], name) }
}

// All of a region's findings, in order. Its times are worked out from these alone.
pub spec fn sightings_in(entries: [Entry], name: Str) -> [Sighting] {
  claim result.is_empty() == every entry in entries {
    every finding in entry.findings { finding.name != name }
  }

  last = entries.last() else return []
  earlier = sightings_in(entries[..entries.size - 1], name)
  finding = finding_in(last.findings, name) else return earlier
  earlier + [Sighting { time_ms: last.time_ms, finding }]
}

pub spec fn History.sightings(self, name: Str) -> [Sighting] { sightings_in(@entries, name) }

pub proof fn other_readings_add_no_sighting(entries: [Entry], name: Str) {
  claim identical(
    sightings_in(entries, name),
    sightings_in(entries.filter(entry => entry.has(name)), name),
  )

  if not entries.is_empty() {
    other_readings_add_no_sighting(entries[..entries.size - 1], name)
  }
}

// A reading's next finding is one more sighting of its own region, and of no other.
pub proof fn finding_adds_a_sighting(
  history: History,
  time_ms: Int,
  findings: [Finding],
  done: Int,
) {
  require 0 <= done < findings.size, has_distinct_names(findings)

  spec finding = findings[done]
  spec before = history.then(time_ms, findings[..done])
  spec after = history.then(time_ms, findings[..done + 1])
  claim every name: Text {
    identical(
      after.sightings(name),
      before.sightings(name)
        + if name == finding.name { [Sighting { time_ms, finding }] } else { [] },
    )
  }
}

// What a finding can show. It has one verdict, and may have pixels of either kind.
pub type Sign = over | possibly_over | below | saturated | too_low

pub spec fn shows(finding: Finding, sign: Sign) -> Bool {
  match sign {
    :over => finding.verdict is :over
    :possibly_over => finding.verdict is :possibly_over
    :below => finding.verdict is :below
    :saturated => finding.saturated_pixels > 0
    :too_low => finding.too_low_pixels > 0
  }
}

// How long findings stood that showed this, up to an end that's not before any of them.
pub spec fn time_in(sightings: [Sighting], hold_ms: Int, sign: Sign, end_ms: Int) -> Int {
  last = sightings.last() else return 0
  time_in(sightings[..sightings.size - 1], hold_ms, sign, last.time_ms)
    + if shows(last.finding, sign) { min(hold_ms, end_ms - last.time_ms) } else { 0 }
}

pub spec fn History.time_in(self, name: Str, sign: Sign, end_ms: Int) -> Int {
  time_in(@sightings(name), @hold_ms, sign, end_ms)
}

// The time over in the spell that's going on or paused at an end, or 0 if there's none.
pub spec fn spell_until(sightings: [Sighting], hold_ms: Int, end_ms: Int) -> Int {
  last = sightings.last() else return 0
  if last.finding.verdict is not :over { return 0 }
  spell_until(sightings[..sightings.size - 1], hold_ms, last.time_ms)
    + min(hold_ms, end_ms - last.time_ms)
}

// The total of the spells over that aren't flickers, judging each by its length up to an end.
pub spec fn time_over(sightings: [Sighting], hold_ms: Int, shortest_ms: Int, end_ms: Int) -> Int {
  last = sightings.last() else return 0
  earlier = sightings[..sightings.size - 1]
  total_ms = time_over(earlier, hold_ms, shortest_ms, last.time_ms)
  if last.finding.verdict is not :over { return total_ms }

  // The last finding makes a spell longer, so that spell is judged again.
  was_ms = spell_until(earlier, hold_ms, last.time_ms)
  spell_ms = was_ms + min(hold_ms, end_ms - last.time_ms)
  total_ms - counted(was_ms, shortest_ms) + counted(spell_ms, shortest_ms)
}

// The time of the findings that were over or possibly over, which flickers don't change.
pub spec fn time_at_risk(sightings: [Sighting], hold_ms: Int, end_ms: Int) -> Int {
  time_in(sightings, hold_ms, :over, end_ms) + time_in(sightings, hold_ms, :possibly_over, end_ms)
}

// Whether the times start at 0 or later, rise, and are all before an end.
pub spec fn rise_to(sightings: [Sighting], end_ms: Int) -> Bool {
  last = sightings.last() else return end_ms >= 0
  last.time_ms < end_ms and rise_to(sightings[..sightings.size - 1], last.time_ms)
}

pub proof fn sightings_rise(entries: [Entry], name: Str, end_ms: Int) {
  require are_before(entries, end_ms)

  claim rise_to(sightings_in(entries, name), end_ms)

  if entries.last() is some(last) {
    sightings_rise(entries[..entries.size - 1], name, last.time_ms)
  }
}

// The time below only reaches the whole length if each of the region's findings was below, and
// they left no gap.
pub proof fn below_throughout(entries: [Entry], hold_ms: Int, name: Str, end_ms: Int) {
  require are_before(entries, end_ms)

  spec total = time_in(sightings_in(entries, name), hold_ms, :below, end_ms)
  claim total <= end_ms
  claim if total == end_ms {
    every entry in entries {
      if finding_in(entry.findings, name) is some(finding) { finding.verdict is :below }
    }
  }

  claim if total == end_ms {
    every ms in 0..end_ms {
      any entry in entries {
        entry.has(name) and entry.time_ms <= ms < entry.time_ms + hold_ms
      }
    }
  }

  if entries.last() is some(last) {
    until_ms = if last.has(name) { last.time_ms } else { end_ms }
    below_throughout(entries[..entries.size - 1], hold_ms, name, until_ms)
  }
}

// With a shortest spell of 1, the time over is all the time that such findings stood.
pub proof fn all_spells_count(sightings: [Sighting], hold_ms: Int, end_ms: Int) {
  require hold_ms >= 1, rise_to(sightings, end_ms)

  claim time_over(sightings, hold_ms, 1, end_ms) == time_in(sightings, hold_ms, :over, end_ms)
  claim spell_until(sightings, hold_ms, end_ms) >= 0

  if sightings.last() is some(last) {
    all_spells_count(sightings[..sightings.size - 1], hold_ms, last.time_ms)
  }
}

// The verdict of the finding that stands at one millisecond, or none if the region is unseen.
pub spec fn verdict_at(sightings: [Sighting], hold_ms: Int, ms: Int) -> Verdict? {
  last = sightings.last() else return none
  if ms < last.time_ms {
    return verdict_at(sightings[..sightings.size - 1], hold_ms, ms)
  }

  if ms < last.time_ms + hold_ms { last.finding.verdict } else { none }
}

// Whether a region was over or unseen at every millisecond from one time until another.
pub spec fn is_spell(sightings: [Sighting], hold_ms: Int, from_ms: Int, to_ms: Int) -> Bool {
  every ms in from_ms..to_ms { verdict_at(sightings, hold_ms, ms) is some(:over) | none }
}

// At how many of those milliseconds it was over.
pub spec fn ms_over(sightings: [Sighting], hold_ms: Int, from_ms: Int, to_ms: Int) -> Int {
  decreases max(0, to_ms - from_ms)

  if to_ms <= from_ms { return 0 }
  ms_over(sightings, hold_ms, from_ms, to_ms - 1)
    + Int(verdict_at(sightings, hold_ms, to_ms - 1) is some(:over))
}

// The milliseconds over are those before the last finding, and those for which it stood.
proof fn ms_over_splits(sightings: [Sighting], hold_ms: Int, from_ms: Int, to_ms: Int) {
  require hold_ms >= 1

  claim ms_over(sightings, hold_ms, from_ms, to_ms)
    == if sightings.last() is some(last) {
      stood_ms = max(0, min(to_ms, last.time_ms + hold_ms) - max(from_ms, last.time_ms))
      ms_over(sightings[..sightings.size - 1], hold_ms, from_ms, min(to_ms, last.time_ms))
        + if last.finding.verdict is :over { stood_ms } else { 0 }
    } else {
      0
    }

  decreases max(0, to_ms - from_ms)

  if from_ms < to_ms { ms_over_splits(sightings, hold_ms, from_ms, to_ms - 1) }
}

// A time since which a region has been over or unseen, with none of its last spell before it.
spec fn spell_start(sightings: [Sighting], end_ms: Int) -> Int {
  last = sightings.last() else return end_ms
  if last.finding.verdict is not :over { return end_ms }
  spell_start(sightings[..sightings.size - 1], last.time_ms)
}

// The spell that's open at an end is over for just as long as `spell_until` says.
proof fn the_open_spell_is_real(sightings: [Sighting], hold_ms: Int, end_ms: Int) {
  require hold_ms >= 1, rise_to(sightings, end_ms)

  spec start_ms = spell_start(sightings, end_ms)
  claim 0 <= start_ms <= end_ms and is_spell(sightings, hold_ms, start_ms, end_ms)
  claim ms_over(sightings, hold_ms, start_ms, end_ms) == spell_until(sightings, hold_ms, end_ms)

  if sightings.last() is some(last) {
    the_open_spell_is_real(sightings[..sightings.size - 1], hold_ms, last.time_ms)
    ms_over_splits(sightings, hold_ms, start_ms, end_ms)
  }
}

// Whether the time over reaches the shortest spell, in a stretch that's all over or unseen.
pub spec fn is_long_spell(
  sightings: [Sighting],
  hold_ms: Int,
  shortest_ms: Int,
  from_ms: Int,
  to_ms: Int,
) -> Bool {
  is_spell(sightings, hold_ms, from_ms, to_ms)
    and ms_over(sightings, hold_ms, from_ms, to_ms) >= shortest_ms
}

// Any time over comes from a spell that was long enough.
pub proof fn time_over_has_a_spell(
  sightings: [Sighting],
  hold_ms: Int,
  shortest_ms: Int,
  end_ms: Int,
) {
  require hold_ms >= 1, shortest_ms >= 1, rise_to(sightings, end_ms)

  claim if time_over(sightings, hold_ms, shortest_ms, end_ms) > 0 {
    any to_ms in 0..=end_ms {
      any from_ms in 0..to_ms {
        is_long_spell(sightings, hold_ms, shortest_ms, from_ms, to_ms)
      }
    }
  }

  if sightings.last() is some(last) {
    earlier = sightings[..sightings.size - 1]
    time_over_has_a_spell(earlier, hold_ms, shortest_ms, last.time_ms)

    // The last finding changes no spell that ended before it.
    prove every to_ms in 0..=last.time_ms {
      every from_ms in 0..to_ms {
        if is_long_spell(earlier, hold_ms, shortest_ms, from_ms, to_ms) {
          is_long_spell(sightings, hold_ms, shortest_ms, from_ms, to_ms)
        }
      }
    } by {
      ms_over_splits(sightings, hold_ms, from_ms, to_ms)
    }

    the_open_spell_is_real(sightings, hold_ms, end_ms)
  }
}

// A spell that was long enough stays counted, whatever follows it.
pub proof fn a_long_spell_is_time_over(
  sightings: [Sighting],
  hold_ms: Int,
  shortest_ms: Int,
  end_ms: Int,
  from_ms: Int,
  to_ms: Int,
) {
  require hold_ms >= 1, shortest_ms >= 1, rise_to(sightings, end_ms), to_ms <= end_ms
  require is_spell(sightings, hold_ms, from_ms, to_ms)

  spec total_ms = time_over(sightings, hold_ms, shortest_ms, end_ms)
  spec open_ms = spell_until(sightings, hold_ms, end_ms)
  spec over_ms = ms_over(sightings, hold_ms, from_ms, to_ms)
  claim open_ms >= 0 and total_ms >= counted(open_ms, shortest_ms)
  claim if to_ms == end_ms { over_ms <= open_ms }
  claim if over_ms >= shortest_ms { total_ms >= shortest_ms }

  ms_over_splits(sightings, hold_ms, from_ms, to_ms)
  if sightings.last() is some(last) {
    (earlier, until_ms) = (sightings[..sightings.size - 1], min(to_ms, last.time_ms))
    a_long_spell_is_time_over(earlier, hold_ms, shortest_ms, last.time_ms, from_ms, until_ms)
    prove verdict_at(sightings, hold_ms, last.time_ms) == last.finding.verdict
  }
}
