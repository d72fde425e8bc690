// Takes a drill's readings in order, and reports on each region from start to end.
import ./findings { Finding }
import ./summaries { Summary, Track, is_ahead, rank }
import ./thermal { Reading }

// Why a drill refused a call.
pub type BadDrill =
  | short_hold(Int)
  | negative_time(Int)
  | early_time(Early)
  | repeated_name(Text)
  | changed_limit(ChangedLimit)
  | no_readings
  | early_end(Early)

// A time that isn't after the last reading's.
pub data Early { time_ms: Int, last_ms: Int }

pub data ChangedLimit { name: Text, known_celsius: F32, given_celsius: F32 }

pub BadDrill is Shown {
  fn text(self) -> Text {
    match self {
      :short_hold(hold_ms) => "the hold must be at least 1 ms, but it's {hold_ms} ms"
      :negative_time(time_ms) => "a reading's time can't be negative, but it's {time_ms} ms"
      :early_time(early) => "a reading's time {early.rule()}"
      :repeated_name(name) => "two regions of the reading are both called \"{name}\""
      :changed_limit(limit) => "the limit of \"{limit.name}\" must stay {limit.known_celsius} °C, "
        + "but it's {limit.given_celsius} °C"
      :no_readings => "a report needs at least one reading"
      :early_end(early) => "a report's end {early.rule()}"
    }
  }
}

fn Early.rule(self) -> Text {
  "must be after the last reading's time of {@last_ms} ms, but it's {@time_ms} ms"
}

// Times are whole milliseconds from the drill's start. A reading stands from its time until the
// next reading, the end, or the end of its hold, whichever comes first.
pub type Drill {
  hold_ms: Int,
  last_ms: Int?,

  // One for each name, in order of first appearance.
  tracks: Map<Text, Track>,

  // The positions of the last reading's tracks. The rest are unseen, and catch up when they're next
  // needed, so that a reading costs nothing for the names that it doesn't have.
  in_view: List<Int>,
}
  claim @hold_ms >= 1
  claim every position in @in_view { 0 <= position < @tracks.size }
  claim every _, track in @tracks {
    @last_ms is some(last_ms) and track.timeline.end_ms <= last_ms
  }

// `hold_ms` is the longest that one reading may stand for.
pub fn Drill.new(hold_ms: Int) -> Drill fails BadDrill {
  claim succeeds == (hold_ms >= 1)

  if hold_ms < 1 { fail :short_hold(hold_ms) }
  Drill { hold_ms, last_ms: none, tracks: Map(), in_view: [] }
}

// Readings may come from any scenes, since regions are matched by their exact names. One that's
// refused leaves the drill as it was.
pub fn Drill.add(edit self, time_ms: Int, reading: Reading) fails BadDrill {
  claim terminates
  claim if fails { identical(self, old self) }

  if time_ms < 0 { fail :negative_time(time_ms) }
  if @last_ms is some(last_ms) and time_ms <= last_ms {
    fail :early_time(Early { time_ms, last_ms })
  }

  check_regions(reading.findings, @tracks)

  for position in @in_view {
    invariant @tracks.size == old @tracks.size
    invariant every _, track in @tracks { track.timeline.end_ms <= time_ms }

    @tracks.value_at(position).advance(time_ms, @hold_ms)
  }

  @in_view.clear()
  for finding in reading.findings {
    invariant every position in @in_view { 0 <= position < @tracks.size }
    invariant every _, track in @tracks { track.timeline.end_ms <= time_ms }

    if @tracks.position(finding.name) is some(position) {
      edit track = @tracks.value_at(position)
      track.advance(time_ms, @hold_ms)
      track.see(finding)
      @in_view.push(position)
    } else {
      @in_view.push(@tracks.size)
      @tracks[finding.name] = Track(finding, time_ms)
    }
  }

  @last_ms = time_ms
}

fn check_regions(findings: [Finding], tracks: Map<Text, Track>) fails BadDrill {
  var names = Set<Str>()
  for finding in findings {
    (name, given_celsius) = (finding.name[..], finding.limit_celsius)
    if not names.add(name) { fail :repeated_name(name) }
    if tracks.get(name) is some(track) and track.limit_celsius != given_celsius {
      fail :changed_limit(ChangedLimit { name, known_celsius: track.limit_celsius, given_celsius })
    }
  }
}

// Reports on the time from 0 to `end_ms`. More readings can be added afterward.
pub fn Drill.report(self, end_ms: Int) -> Report fails BadDrill {
  claim terminates
  claim if succeeds {
    every summary in result.summaries { summary.total_ms() == end_ms }
  }

  last_ms = @last_ms else fail :no_readings
  if end_ms <= last_ms { fail :early_end(Early { time_ms: end_ms, last_ms }) }

  var summaries = List<Summary>()
  for _, kept in @tracks {
    invariant every summary in summaries { summary.is_sound() and summary.total_ms() == end_ms }

    var track = copy kept
    track.advance(end_ms, @hold_ms)
    summaries.push(track.summary())
  }

  Report { summaries }
}

pub type Report {
  // One for each name, in order of first appearance.
  pub readonly summaries: List<Summary>,
}
  claim every summary in @summaries { summary.is_sound() }

// The regions that weren't shown to be below their limits throughout, with the worst first.
pub fn Report.ranking(self) -> List<Summary> {
  claim terminates
  claim is_permutation(result, @summaries.filter(summary => summary.verdict is not :below))
  claim every j, ranked in result {
    every i in 0..j { not is_ahead(ranked, result[i]) }
  }

  rank(@summaries)
}
