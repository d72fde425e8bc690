// What a caller has added to a drill. Only proofs remember it, so that each claim can be about the
// readings themselves, and not about the totals that were made from them.
//
// A drill's claims rest on these definitions, so a reader has to check them against README.md.
// `Summary.sums_up` ties a summary to them, and the lemmas about them are in history_lemmas.stet.
import ./findings { Finding, Verdict }

// One reading's findings, and its time.
pub spec data Entry { time_ms: Int, findings: List<Finding> }

pub spec fn Entry.has(self, name: Str) -> Bool {
  any finding in @findings { finding.name == name }
}

pub spec fn entry_times(entries: [Entry]) -> [Int] { entries.map(entry => entry.time_ms) }

pub spec data History { hold_ms: Int, shortest_spell_ms: Int, entries: List<Entry> }

pub spec fn History.then(self, time_ms: Int, findings: [Finding]) -> History {
  History { ..self, entries: @entries + [Entry { time_ms, findings }] }
}

pub spec fn History.has(self, name: Str) -> Bool {
  any entry in @entries { entry.has(name) }
}

// Whether a reading may be added.
pub spec fn History.allows(self, time_ms: Int, findings: [Finding]) -> Bool {
  time_ms >= 0
    and (if @entries.last() is some(last) { time_ms > last.time_ms })
    and has_distinct_names(findings)
    and every finding in findings {
      every entry in @entries {
        every known in entry.findings {
          known.name != finding.name or known.limit_celsius == finding.limit_celsius
        }
      }
    }
}

// Whether the times start at 0 or later, rise, and are all before an end.
pub spec fn rise_to(times: [Int], end_ms: Int) -> Bool {
  last_ms = times.last() else return end_ms >= 0
  last_ms < end_ms and rise_to(times[..times.size - 1], last_ms)
}

pub spec fn has_distinct_names(findings: [Finding]) -> Bool {
  every j, later in findings {
    every i in 0..j { findings[i].name != later.name }
  }
}

// One finding of a region, and its reading's time.
pub spec data Sighting { time_ms: Int, finding: Finding }

pub spec fn sighting_times(sightings: [Sighting]) -> [Int] { sightings.map(each => each.time_ms) }

// A region's finding in one reading, if it has one.
pub spec fn finding_in(findings: [Finding], name: Str) -> Finding? {
  claim (result is none) == every finding in findings { finding.name != name }
  claim if result is some(found) {
    found.name == name and any finding in findings { identical(finding, found) }
  }

  last = findings.last() else return none
  if last.name == name { last } else { finding_in(findings[..findings.size - 1], name) }
}

// All of a region's findings, in order. Its times are worked out from these alone.
pub spec fn sightings_in(entries: [Entry], name: Str) -> [Sighting] {
  claim result.is_empty() == every entry in entries {
    every finding in entry.findings { finding.name != name }
  }

  last = entries.last() else return []
  earlier = sightings_in(entries[..entries.size - 1], name)
  finding = finding_in(last.findings, name) else return earlier
  earlier + [Sighting { time_ms: last.time_ms, finding }]
}

pub spec fn History.sightings(self, name: Str) -> [Sighting] { sightings_in(@entries, name) }

// What a finding can show. It has one verdict, and may have pixels of either kind.
pub type Sign = over | possibly_over | below | saturated | too_low

pub spec fn shows(finding: Finding, sign: Sign) -> Bool {
  match sign {
    :over => finding.verdict is :over
    :possibly_over => finding.verdict is :possibly_over
    :below => finding.verdict is :below
    :saturated => finding.saturated_pixels > 0
    :too_low => finding.too_low_pixels > 0
  }
}

// How long findings stood that showed this, up to an end that's not before any of them.
pub spec fn time_in(sightings: [Sighting], hold_ms: Int, sign: Sign, end_ms: Int) -> Int {
  last = sightings.last() else return 0
  time_in(sightings[..sightings.size - 1], hold_ms, sign, last.time_ms)
    + if shows(last.finding, sign) { min(hold_ms, end_ms - last.time_ms) } else { 0 }
}

// The time over in the spell that's going on or paused at an end, or 0 if there's none.
pub spec fn spell_until(sightings: [Sighting], hold_ms: Int, end_ms: Int) -> Int {
  last = sightings.last() else return 0
  if last.finding.verdict is not :over { return 0 }
  spell_until(sightings[..sightings.size - 1], hold_ms, last.time_ms)
    + min(hold_ms, end_ms - last.time_ms)
}

// How much of a spell is time over, which is all of it or none.
pub spec fn counted(spell_ms: Int, shortest_spell_ms: Int) -> Int {
  if spell_ms >= shortest_spell_ms { spell_ms } else { 0 }
}

// The total of the spells over that aren't flickers, judging each by its length up to an end.
pub spec fn time_over(sightings: [Sighting], hold_ms: Int, shortest_ms: Int, end_ms: Int) -> Int {
  last = sightings.last() else return 0
  earlier = sightings[..sightings.size - 1]
  total_ms = time_over(earlier, hold_ms, shortest_ms, last.time_ms)
  if last.finding.verdict is not :over { return total_ms }

  // The last finding makes a spell longer, so that spell is judged again.
  was_ms = spell_until(earlier, hold_ms, last.time_ms)
  spell_ms = was_ms + min(hold_ms, end_ms - last.time_ms)
  total_ms - counted(was_ms, shortest_ms) + counted(spell_ms, shortest_ms)
}

// The time of the findings that were over or possibly over, which flickers don't change.
pub spec fn time_at_risk(sightings: [Sighting], hold_ms: Int, end_ms: Int) -> Int {
  time_in(sightings, hold_ms, :over, end_ms) + time_in(sightings, hold_ms, :possibly_over, end_ms)
}

// The verdict of the finding that stands at one millisecond, or none if the region is unseen.
pub spec fn verdict_at(sightings: [Sighting], hold_ms: Int, ms: Int) -> Verdict? {
  last = sightings.last() else return none
  if ms < last.time_ms {
    return verdict_at(sightings[..sightings.size - 1], hold_ms, ms)
  }

  if ms < last.time_ms + hold_ms { last.finding.verdict } else { none }
}

// Whether a region was over or unseen at every millisecond from one time until another.
pub spec fn is_spell(sightings: [Sighting], hold_ms: Int, from_ms: Int, to_ms: Int) -> Bool {
  every ms in from_ms..to_ms { verdict_at(sightings, hold_ms, ms) is some(:over) | none }
}

// At how many of those milliseconds it was over.
pub spec fn ms_over(sightings: [Sighting], hold_ms: Int, from_ms: Int, to_ms: Int) -> Int {
  decreases max(0, to_ms - from_ms)

  if to_ms <= from_ms { return 0 }
  ms_over(sightings, hold_ms, from_ms, to_ms - 1)
    + Int(verdict_at(sightings, hold_ms, to_ms - 1) is some(:over))
}

// Whether the time over reaches the shortest spell, in a stretch that's all over or unseen.
pub spec fn is_long_spell(
  sightings: [Sighting],
  hold_ms: Int,
  shortest_ms: Int,
  from_ms: Int,
  to_ms: Int,
) -> Bool {
  is_spell(sightings, hold_ms, from_ms, to_ms)
    and ms_over(sightings, hold_ms, from_ms, to_ms) >= shortest_ms
}
