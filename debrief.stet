// Takes a drill's readings in order, and reports on each region from start to end.
import ./findings { Finding }
import ./histories { History, entry_times, has_distinct_names, rise_to }
import ./history_lemmas { finding_adds_a_sighting }
import ./rankings { is_summary_ahead, rank_summaries }
import ./summaries { Summary }
import ./thermal { Reading }
import ./tracks { Track }

// Why a drill refused a call.
pub type BadDrill =
  | short_hold(Int)
  | short_spell(Int)
  | negative_time(Int)
  | early_time(Early)
  | repeated_name(Text)
  | changed_limit(ChangedLimit)
  | no_readings
  | early_end(Early)

// A time that isn't after the last reading's.
pub data Early { time_ms: Int, last_ms: Int }

pub data ChangedLimit { name: Text, known_celsius: F32, given_celsius: F32 }

pub BadDrill is Shown {
  fn text(self) -> Text {
    match self {
      :short_hold(hold_ms) => "the hold must be at least 1 ms, but it's {hold_ms} ms"
      :short_spell(spell_ms) => "the shortest spell must be at least 1 ms, but it's {spell_ms} ms"
      :negative_time(time_ms) => "a reading's time can't be negative, but it's {time_ms} ms"
      :early_time(early) => "a reading's time {early.rule()}"
      :repeated_name(name) => "two regions of the reading are both called \"{name}\""
      :changed_limit(limit) => "the limit of \"{limit.name}\" must stay {limit.known_celsius} °C, "
        + "but it's {limit.given_celsius} °C"
      :no_readings => "a report needs at least one reading"
      :early_end(early) => "a report's end {early.rule()}"
    }
  }
}

fn Early.rule(self) -> Text {
  "must be after the last reading's time of {@last_ms} ms, but it's {@time_ms} ms"
}

// Times are whole milliseconds from the drill's start. A finding stands from its time until the
// next of the same name, the end, or the end of its hold, whichever comes first.
pub type Drill {
  hold_ms: Int,
  shortest_spell_ms: Int,
  last_ms: Int?,

  // One for each name, in order of first appearance.
  tracks: Map<Text, Track>,

  // Only proofs have this, so it takes no memory.
  internal readonly history: ProofOnly<History>,
}
  claim @hold_ms >= 1 and @history.hold_ms == @hold_ms
  claim @shortest_spell_ms >= 1 and @history.shortest_spell_ms == @shortest_spell_ms
  claim @last_ms == @history.entries.last()?.time_ms
  claim if @last_ms is some(last_ms) { rise_to(entry_times(@history.entries), last_ms + 1) }
  claim every entry in @history.entries { has_distinct_names(entry.findings) }
  claim are_tracking(@tracks, @history)
  claim every _, track in @tracks {
    @last_ms is some(last_ms) and track.timeline.end_ms <= last_ms
  }

// `hold_ms` is the longest that one finding may stand for. A spell with less time over than
// `shortest_spell_ms` is a flicker, which counts as possibly over. Unseen time only pauses a spell.
pub fn Drill.new(hold_ms: Int, shortest_spell_ms: Int = 1) -> Drill fails BadDrill {
  claim succeeds == (hold_ms >= 1 and shortest_spell_ms >= 1)
  claim if succeeds {
    result.history.hold_ms == hold_ms
      and result.history.shortest_spell_ms == shortest_spell_ms
      and result.history.entries.is_empty()
  }

  if hold_ms < 1 { fail :short_hold(hold_ms) }
  if shortest_spell_ms < 1 { fail :short_spell(shortest_spell_ms) }
  Drill {
    hold_ms,
    shortest_spell_ms,
    last_ms: none,
    tracks: Map(),
    history: proof_only(History { hold_ms, shortest_spell_ms, entries: [] }),
  }
}

// Readings may come from any scenes, since regions are matched by their exact names. One that lacks
// a name does nothing to that region, and one that's refused leaves the drill as it was.
pub fn Drill.add(edit self, time_ms: Int, reading: Reading) fails BadDrill {
  claim terminates
  claim succeeds == (old @history).allows(time_ms, reading.findings)
  claim if fails { identical(self, old self) }
  claim if succeeds {
    identical(@history, (old @history).then(time_ms, reading.findings))
  }

  if time_ms < 0 { fail :negative_time(time_ms) }
  if @last_ms is some(last_ms) and time_ms <= last_ms {
    fail :early_time(Early { time_ms, last_ms })
  }

  check_regions(reading.findings, @tracks)
  add_findings(edit @tracks, reading.findings, time_ms, @hold_ms, @shortest_spell_ms, @history)
  @last_ms = time_ms
  @history = proof_only(@history.then(time_ms, reading.findings))
}

// Gives each finding to its track, and starts a track for each new name.
fn add_findings(
  edit tracks: Map<Text, Track>,
  findings: [Finding],
  time_ms: Int,
  hold_ms: Int,
  shortest_spell_ms: Int,
  history: ProofOnly<History>,
) {
  proved require time_ms >= 0, hold_ms >= 1, history.hold_ms == hold_ms
  proved require shortest_spell_ms >= 1, history.shortest_spell_ms == shortest_spell_ms
  proved require every finding in findings { finding.is_sound() }
  proved require has_distinct_names(findings), keep_limits(findings, tracks)
  proved require are_tracking(tracks, history)
  proved require every _, track in tracks { track.timeline.end_ms < time_ms }

  claim are_tracking(tracks, history.then(time_ms, findings))
  claim every _, track in tracks { track.timeline.end_ms <= time_ms }

  for done, finding in findings {
    spec so_far = history.then(time_ms, findings[..done])

    invariant every entry in history.entries {
      every known in entry.findings { is_covered(known, tracks) }
    }

    invariant every known in findings[..done] { is_covered(known, tracks) }
    invariant every name, track in tracks { track.worst.name == name }
    invariant every name, track in tracks {
      track.follows(so_far.sightings(name), hold_ms, shortest_spell_ms)
    }

    invariant keep_limits(findings[done..], tracks)
    invariant every _, track in tracks { track.timeline.end_ms <= time_ms }
    invariant every later in findings[done..] {
      if tracks.get(later.name) is some(track) { track.timeline.end_ms < time_ms }
    }

    proof finding_adds_a_sighting(history, time_ms, findings, done)
    if edit tracks.get(finding.name) is some(track) {
      track.see(finding, time_ms, hold_ms, proof_only(so_far.sightings(finding.name)))
    } else {
      prove so_far.sightings(finding.name).is_empty()
      tracks[finding.name] = Track(finding, time_ms, shortest_spell_ms)
    }
  }
}

// Whether each of a history's names has a track that's right for its findings, and no other has
// one.
spec fn are_tracking(tracks: Map<Text, Track>, history: History) -> Bool {
  (every entry in history.entries {
    every finding in entry.findings { is_covered(finding, tracks) }
  })
    and every name, track in tracks {
      track.worst.name == name
        and track.follows(history.sightings(name), history.hold_ms, history.shortest_spell_ms)
    }
}

spec fn is_covered(finding: Finding, tracks: Map<Text, Track>) -> Bool {
  tracks.get(finding.name) is some(track) and track.covers(finding)
}

spec fn keep_limits(findings: [Finding], tracks: Map<Text, Track>) -> Bool {
  every finding in findings {
    if tracks.get(finding.name) is some(track) { track.limit_celsius == finding.limit_celsius }
  }
}

fn check_regions(findings: [Finding], tracks: Map<Text, Track>) fails BadDrill {
  claim succeeds == (has_distinct_names(findings) and keep_limits(findings, tracks))

  var names = Set<Str>()
  for done, finding in findings {
    invariant every each in findings {
      names.has(each.name) == any earlier in findings[..done] { earlier.name == each.name }
    }

    (name, given_celsius) = (finding.name[..], finding.limit_celsius)
    if not names.add(name) { fail :repeated_name(name) }
    if tracks.get(name) is some(track) and track.limit_celsius != given_celsius {
      fail :changed_limit(ChangedLimit { name, known_celsius: track.limit_celsius, given_celsius })
    }
  }
}

// Reports on the time from 0 to `end_ms`. More readings can be added afterward.
pub fn Drill.report(self, end_ms: Int) -> Report fails BadDrill {
  claim terminates
  claim succeeds == (@history.entries.last() is some(last) and end_ms > last.time_ms)
  claim if succeeds {
    every summary in result.summaries {
      @history.has(summary.name) and summary.sums_up(@history, end_ms)
    }
  }

  // Each name has one summary, which has its limit and a peak that no finding exceeds.
  claim if succeeds {
    every j, later in result.summaries {
      every i in 0..j { result.summaries[i].name != later.name }
    }
  }

  claim if succeeds {
    every entry in @history.entries {
      every finding in entry.findings {
        any summary in result.summaries {
          summary.name == finding.name
            and summary.limit_celsius == finding.limit_celsius
            and summary.peak.low >= finding.peak.low
            and summary.peak.high >= finding.peak.high
        }
      }
    }
  }

  last_ms = @last_ms else fail :no_readings
  if end_ms <= last_ms { fail :early_end(Early { time_ms: end_ms, last_ms }) }

  var summaries = List<Summary>()
  for position in 0..@tracks.size {
    invariant summaries.size == position
    invariant every done, summary in summaries {
      summary.is_sound()
        and summary.sums_up(@history, end_ms)
        and summary.name == @tracks.key_at(done)
        and identical(summary.limit_celsius, @tracks.value_at(done).limit_celsius)
        and identical(summary.peak, @tracks.value_at(done).peak)
    }

    summaries.push(@tracks.value_at(position).summary(end_ms, @hold_ms))
  }

  Report { summaries }
}

pub type Report {
  // One for each name, in order of first appearance.
  pub readonly summaries: List<Summary>,
}
  claim every summary in @summaries { summary.is_sound() }

// The regions that weren't shown to be below their limits throughout, with the worst first.
pub fn Report.ranking(self) -> List<Summary> {
  claim terminates
  claim is_permutation(result, @summaries.filter(summary => summary.verdict is not :below))
  claim every j, ranked in result {
    every i in 0..j { not is_summary_ahead(ranked, result[i]) }
  }

  rank_summaries(@summaries)
}
