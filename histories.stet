// What a caller has added to a drill. Only proofs remember it, so that each claim can be about the
// readings themselves, and not about the totals that were made from them.
import ./findings { Finding }
import ./timelines { State, counted }

pub spec data Entry { time_ms: Int, findings: List<Finding> }

pub spec data History { hold_ms: Int, shortest_spell_ms: Int, entries: List<Entry> }

pub spec fn History.then(self, time_ms: Int, findings: [Finding]) -> History {
  History { ..self, entries: @entries + [Entry { time_ms, findings }] }
}

pub spec fn History.has(self, name: Str) -> Bool {
  any entry in @entries {
    any finding in entry.findings { finding.name == name }
  }
}

// Whether a reading may be added.
pub spec fn History.allows(self, time_ms: Int, findings: [Finding]) -> Bool {
  time_ms >= 0
    and (if @entries.last() is some(last) { time_ms > last.time_ms })
    and has_distinct_names(findings)
    and every finding in findings {
      every entry in @entries {
        every known in entry.findings {
          known.name != finding.name or known.limit_celsius == finding.limit_celsius
        }
      }
    }
}

// Whether the times start at 0 or later, rise, and are all before an end.
pub spec fn are_before(entries: [Entry], end_ms: Int) -> Bool {
  last = entries.last() else return end_ms >= 0
  last.time_ms < end_ms and are_before(entries[..entries.size - 1], last.time_ms)
}

pub spec fn has_distinct_names(findings: [Finding]) -> Bool {
  every j, later in findings {
    every i in 0..j { findings[i].name != later.name }
  }
}

// The state that a reading gives a region while it stands.
pub spec fn state_in(findings: [Finding], name: Str) -> State {
  claim (result is :unseen) == every finding in findings { finding.name != name }
  claim if result is :below {
    any finding in findings { finding.name == name and finding.verdict is :below }
  }

  last = findings.last() else return :unseen
  if last.name != name { return state_in(findings[..findings.size - 1], name) }
  match last.verdict {
    :over => :over
    :possibly_over => :possibly_over
    :below => :below
  }
}

// How long readings stood that gave a region this state, up to an end that's not before any of
// them.
pub spec fn time_in(entries: [Entry], hold_ms: Int, name: Str, state: State, end_ms: Int) -> Int {
  last = entries.last() else return 0
  time_in(entries[..entries.size - 1], hold_ms, name, state, last.time_ms)
    + if state_in(last.findings, name) == state { min(hold_ms, end_ms - last.time_ms) } else { 0 }
}

pub spec fn History.time_in(self, name: Str, state: State, end_ms: Int) -> Int {
  time_in(@entries, @hold_ms, name, state, end_ms)
}

// The length of the unbroken spell over that has lasted right up to an end, or 0 if there's none.
pub spec fn spell_until(entries: [Entry], hold_ms: Int, name: Str, end_ms: Int) -> Int {
  last = entries.last() else return 0
  (earlier_ms, span_ms) =
    (spell_until(entries[..entries.size - 1], hold_ms, name, last.time_ms), end_ms - last.time_ms)
  goes_on = span_ms == 0 or (state_in(last.findings, name) is :over and span_ms <= hold_ms)
  if goes_on { earlier_ms + span_ms } else { 0 }
}

// The total of the spells over that aren't flickers, judging each by its length up to an end.
pub spec fn time_over(
  entries: [Entry],
  hold_ms: Int,
  shortest_ms: Int,
  name: Str,
  end_ms: Int,
) -> Int {
  last = entries.last() else return 0
  earlier = entries[..entries.size - 1]
  total_ms = time_over(earlier, hold_ms, shortest_ms, name, last.time_ms)
  if state_in(last.findings, name) is not :over { return total_ms }

  // The last reading makes a spell longer, so that spell is judged again.
  was_ms = spell_until(earlier, hold_ms, name, last.time_ms)
  spell_ms = was_ms + min(hold_ms, end_ms - last.time_ms)
  total_ms - counted(was_ms, shortest_ms) + counted(spell_ms, shortest_ms)
}

pub spec fn History.time_over(self, name: Str, end_ms: Int) -> Int {
  time_over(@entries, @hold_ms, @shortest_spell_ms, name, end_ms)
}

// The time of the readings that were over or possibly over, which flickers don't change.
pub spec fn History.time_at_risk(self, name: Str, end_ms: Int) -> Int {
  @time_in(name, :over, end_ms) + @time_in(name, :possibly_over, end_ms)
}

pub proof fn a_new_name_has_no_time(
  entries: [Entry],
  hold_ms: Int,
  shortest_ms: Int,
  name: Str,
  end_ms: Int,
) {
  require every entry in entries {
    every finding in entry.findings { finding.name != name }
  }

  claim time_in(entries, hold_ms, name, :over, end_ms) == 0
  claim time_in(entries, hold_ms, name, :possibly_over, end_ms) == 0
  claim time_in(entries, hold_ms, name, :below, end_ms) == 0
  claim spell_until(entries, hold_ms, name, end_ms) == 0
  claim time_over(entries, hold_ms, shortest_ms, name, end_ms) == 0

  if entries.last() is some(last) {
    a_new_name_has_no_time(entries[..entries.size - 1], hold_ms, shortest_ms, name, last.time_ms)
  }
}

// The time below only reaches the whole length if every reading was below, and they left no gap.
pub proof fn below_throughout(entries: [Entry], hold_ms: Int, name: Str, end_ms: Int) {
  require are_before(entries, end_ms)

  spec total = time_in(entries, hold_ms, name, :below, end_ms)
  claim total <= end_ms
  claim if total == end_ms {
    every entry in entries { state_in(entry.findings, name) is :below }
  }

  claim if total == end_ms {
    every ms in 0..end_ms {
      any entry in entries { entry.time_ms <= ms < entry.time_ms + hold_ms }
    }
  }

  if entries.last() is some(last) {
    below_throughout(entries[..entries.size - 1], hold_ms, name, last.time_ms)
  }
}

// Whether the reading that stands at one millisecond found a region over.
pub spec fn is_over_at(entries: [Entry], hold_ms: Int, name: Str, ms: Int) -> Bool {
  last = entries.last() else return false
  if ms < last.time_ms {
    return is_over_at(entries[..entries.size - 1], hold_ms, name, ms)
  }

  ms < last.time_ms + hold_ms and state_in(last.findings, name) is :over
}

// Whether a region was over at every millisecond from one time until another.
pub spec fn stays_over(
  entries: [Entry],
  hold_ms: Int,
  name: Str,
  from_ms: Int,
  to_ms: Int,
) -> Bool {
  every ms in from_ms..to_ms { is_over_at(entries, hold_ms, name, ms) }
}

// A spell is over all the way through, and can't be made to start any sooner.
proof fn a_spell_is_unbroken(entries: [Entry], hold_ms: Int, name: Str, end_ms: Int) {
  require hold_ms >= 1, are_before(entries, end_ms)

  spec start_ms = end_ms - spell_until(entries, hold_ms, name, end_ms)
  claim 0 <= start_ms <= end_ms and stays_over(entries, hold_ms, name, start_ms, end_ms)
  claim not is_over_at(entries, hold_ms, name, start_ms - 1)

  if entries.last() is some(last) {
    a_spell_is_unbroken(entries[..entries.size - 1], hold_ms, name, last.time_ms)
  }
}

// Any time over comes from a spell that was long enough.
pub proof fn time_over_has_a_spell(
  entries: [Entry],
  hold_ms: Int,
  shortest_ms: Int,
  name: Str,
  end_ms: Int,
) {
  require hold_ms >= 1, shortest_ms >= 1, are_before(entries, end_ms)

  claim if time_over(entries, hold_ms, shortest_ms, name, end_ms) > 0 {
    any start_ms in 0..=end_ms - shortest_ms {
      stays_over(entries, hold_ms, name, start_ms, start_ms + shortest_ms)
    }
  }

  if entries.last() is some(last) {
    earlier = entries[..entries.size - 1]
    time_over_has_a_spell(earlier, hold_ms, shortest_ms, name, last.time_ms)
    a_spell_is_unbroken(earlier, hold_ms, name, last.time_ms)

    was_ms = spell_until(earlier, hold_ms, name, last.time_ms)
    from_ms = last.time_ms - was_ms
    prove if state_in(last.findings, name) is :over and was_ms + hold_ms >= shortest_ms {
      stays_over(entries, hold_ms, name, from_ms, from_ms + shortest_ms)
    }
  }
}

// A spell that was long enough stays counted, whatever follows it.
pub proof fn a_long_spell_is_time_over(
  entries: [Entry],
  hold_ms: Int,
  shortest_ms: Int,
  name: Str,
  end_ms: Int,
  start_ms: Int,
) {
  require hold_ms >= 1, shortest_ms >= 1, are_before(entries, end_ms)

  spec total_ms = time_over(entries, hold_ms, shortest_ms, name, end_ms)
  claim total_ms >= 0
  claim if start_ms + shortest_ms <= end_ms
      and stays_over(entries, hold_ms, name, start_ms, start_ms + shortest_ms) {
    total_ms >= shortest_ms
  }

  claim total_ms >= counted(spell_until(entries, hold_ms, name, end_ms), shortest_ms)

  if entries.last() is some(last) {
    earlier = entries[..entries.size - 1]
    a_long_spell_is_time_over(earlier, hold_ms, shortest_ms, name, last.time_ms, start_ms)
    a_spell_is_unbroken(earlier, hold_ms, name, last.time_ms)
    from_ms = last.time_ms - spell_until(earlier, hold_ms, name, last.time_ms)
    prove not is_over_at(entries, hold_ms, name, from_ms - 1)
  }
}

// With a shortest spell of 1, the time over is all the time that such readings stood.
pub proof fn all_spells_count(entries: [Entry], hold_ms: Int, name: Str, end_ms: Int) {
  require hold_ms >= 1, are_before(entries, end_ms)

  claim time_over(entries, hold_ms, 1, name, end_ms)
    == time_in(entries, hold_ms, name, :over, end_ms)
  claim spell_until(entries, hold_ms, name, end_ms) >= 0

  if entries.last() is some(last) {
    all_spells_count(entries[..entries.size - 1], hold_ms, name, last.time_ms)
  }
}
