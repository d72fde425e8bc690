// Follows one region through a drill, and sums it up.
import ./estimate { Estimate }
import ./findings { Finding, Verdict }
import ./histories { History, Sighting, shows, spell_until, time_at_risk, time_in, time_over }
import ./response { greater }
import ./timelines { State, StateTime, Status, Timeline }

pub table DrillVerdict  | words: Str {
  over                  | "over"
  possibly_over         | "possibly over"
  not_shown_to_be_below | "not shown to be below"
  below                 | "below"
}

// What a whole drill shows of one region. Times are in milliseconds from the drill's start.
pub data Summary {
  name: Text,
  limit_celsius: F32,
  verdict: DrillVerdict,

  // The highest low and the highest high of all its findings.
  peak: Estimate,
  over: StateTime,
  possibly_over: StateTime,
  below: StateTime,
  unseen: StateTime,

  // The time that a finding with a saturated pixel stood, and one with a pixel that's too low to
  // explain. These overlap the four states' times, and flickers don't affect them.
  saturated: StateTime = StateTime {},
  too_low: StateTime = StateTime {},
  longest_over_ms: Int,
  longest_not_below_ms: Int,

  // How many of its spells over were shorter than the shortest spell. They count as possibly over.
  flickers: Int = 0,

  // Since when it has been below without a break. This is none unless it ends below.
  below_since_ms: Int?,

  // Its worst finding, and the time of that reading.
  worst: Finding,
  worst_ms: Int,
}

// What the ranking relies on.
internal spec fn Summary.is_sound(self) -> Bool {
  @limit_celsius.is_finite()
    and not @peak.low.is_nan()
    and not @peak.high.is_nan()
    and @over.total_ms >= 0
    and @possibly_over.total_ms >= 0
    and @below.total_ms >= 0
    and @unseen.total_ms >= 0
}

internal spec fn Summary.total_ms(self) -> Int {
  @over.total_ms + @possibly_over.total_ms + @below.total_ms + @unseen.total_ms
}

// Whether the totals and the verdict are those that a drill's readings give, from 0 to an end.
internal spec fn Summary.sums_up(self, history: History, end_ms: Int) -> Bool {
  (sightings, hold_ms) = (history.sightings(@name), history.hold_ms)
  @over.total_ms == time_over(sightings, hold_ms, history.shortest_spell_ms, end_ms)
    and @over.total_ms + @possibly_over.total_ms == time_at_risk(sightings, hold_ms, end_ms)
    and (history.shortest_spell_ms > 1 or @flickers == 0)
    and @below.total_ms == time_in(sightings, hold_ms, :below, end_ms)
    and @saturated.total_ms == time_in(sightings, hold_ms, :saturated, end_ms)
    and @too_low.total_ms == time_in(sightings, hold_ms, :too_low, end_ms)
    and @total_ms() == end_ms
    and (@verdict is :over) == (@over.total_ms > 0)
    and (@verdict is :possibly_over) == (@over.total_ms == 0 and @possibly_over.total_ms > 0)
    and (@verdict is :below) == (@below.total_ms == end_ms)
}

pub Summary is Shown {
  fn text(self) -> Text {
    var text = "{@name}: {@verdict.words} its limit of {@limit_celsius} °C, at {@peak}"
    text += clause("over", @over) + clause("possibly over", @possibly_over)
    text += clause("unseen", @unseen)
    text += clause("saturated", @saturated) + clause("too low to explain", @too_low)
    if @below_since_ms is some(since_ms) and since_ms != 0 {
      text += "; below since {seconds(since_ms)}"
    }

    if @flickers == 1 { text += "; 1 flicker ignored" }
    if @flickers > 1 { text += "; {@flickers} flickers ignored" }
    text
  }
}

fn clause(words: Str, time: StateTime) -> Text {
  first_ms = time.first_ms else return ""
  "; {words} for {seconds(time.total_ms)}, first at {seconds(first_ms)}"
}

// A float would lose the last digits of a long time.
fn seconds(ms: Int) -> Text { "{ms / 1000}.{(ms % 1000).zero_pad(3)} s" }

// What a finding says of the time that it stands for.
fn status_of(finding: Finding) -> Status {
  Status {
    state: state_of(finding.verdict),
    has_saturated: finding.saturated_pixels > 0,
    has_too_low: finding.too_low_pixels > 0,
  }
}

// All that a drill keeps of one region.
pub type Track {
  pub readonly limit_celsius: F32,
  pub readonly peak: Estimate,
  pub readonly worst: Finding,
  worst_ms: Int,
  pub readonly timeline: Timeline,

  // The last finding, which begins where the timeline ends. How long it stands isn't known yet.
  standing: Status,
}
  claim @limit_celsius.is_finite() and not @peak.low.is_nan() and not @peak.high.is_nan()

// Whether the track stands at the last of these findings, and has the totals and the spell that
// the earlier ones give.
internal spec fn Track.follows(
  self,
  sightings: [Sighting],
  hold_ms: Int,
  shortest_ms: Int,
) -> Bool {
  last = sightings.last() else return false
  (earlier, time_ms) = (sightings[..sightings.size - 1], last.time_ms)
  @standing.state == state_of(last.finding.verdict)
    and @standing.has_saturated == shows(last.finding, :saturated)
    and @standing.has_too_low == shows(last.finding, :too_low)
    and @timeline.end_ms == time_ms
    and @timeline.spells.shortest_ms == shortest_ms
    and @timeline.spells.open.length_ms == spell_until(earlier, hold_ms, time_ms)
    and @timeline.total(:over) == time_over(earlier, hold_ms, shortest_ms, time_ms)
    and @timeline.total(:over) + @timeline.total(:possibly_over)
      == time_at_risk(earlier, hold_ms, time_ms)
    and @timeline.total(:below) == time_in(earlier, hold_ms, :below, time_ms)
    and @timeline.saturated.total_ms == time_in(earlier, hold_ms, :saturated, time_ms)
    and @timeline.too_low.total_ms == time_in(earlier, hold_ms, :too_low, time_ms)
}

// Whether a finding has the track's limit, and is no hotter than its peak.
internal spec fn Track.covers(self, finding: Finding) -> Bool {
  finding.limit_celsius == @limit_celsius
    and finding.peak.low <= @peak.low
    and finding.peak.high <= @peak.high
}

// Starts with a region's first finding. Until then, it was unseen.
pub fn Track.new(finding: Finding, time_ms: Int, shortest_spell_ms: Int) -> Track {
  require time_ms >= 0, shortest_spell_ms >= 1
  proved require finding.is_sound()

  var timeline = Timeline(shortest_spell_ms)
  timeline.extend(Status { state: :unseen }, time_ms)
  Track {
    limit_celsius: finding.limit_celsius,
    peak: finding.peak,
    worst: finding,
    worst_ms: time_ms,
    timeline,
    standing: status_of(finding),
  }
}

table state_of(verdict: Verdict) -> State {
  :over          => :over
  :possibly_over => :possibly_over
  :below         => :below
}

// Ends the region's last finding, at this time or when its hold runs out. It's then unseen.
fn Track.advance(edit self, time_ms: Int, hold_ms: Int) {
  require time_ms > @timeline.end_ms, hold_ms >= 1

  claim @timeline.end_ms == time_ms

  start_ms = @timeline.end_ms
  span_ms = min(hold_ms, time_ms - start_ms)
  @timeline.extend(@standing, start_ms + span_ms)
  @timeline.extend(Status { state: :unseen }, time_ms)
}

// Adds a finding, which ends the last one.
pub fn Track.see(
  edit self,
  finding: Finding,
  time_ms: Int,
  hold_ms: Int,
  earlier: ProofOnly<List<Sighting>>,
) {
  spec shortest_ms = old @timeline.spells.shortest_ms
  require time_ms > @timeline.end_ms, hold_ms >= 1
  proved require @follows(earlier, hold_ms, shortest_ms)

  claim @follows(earlier + [Sighting { time_ms, finding }], hold_ms, shortest_ms)

  @advance(time_ms, hold_ms)
  @standing = status_of(finding)
  @peak = Estimate {
    low: greater(finding.peak.low, @peak.low),
    high: greater(finding.peak.high, @peak.high),
  }

  if is_worse(finding, @worst) {
    @worst = finding
    @worst_ms = time_ms
  }
}

fn is_worse(finding: Finding, other: Finding) -> Bool {
  if finding.verdict != other.verdict { return Int(finding.verdict) < Int(other.verdict) }
  if finding.peak.high != other.peak.high { return finding.peak.high > other.peak.high }
  finding.peak.low > other.peak.low
}

// Sums up the time from 0 to an end. A spell that hasn't ended is judged by its length so far.
pub fn Track.summary(self, end_ms: Int, hold_ms: Int) -> Summary {
  require end_ms > @timeline.end_ms, hold_ms >= 1

  var ended = copy self
  ended.advance(end_ms, hold_ms)
  ended.timeline.end_spell()
  timeline = ended.timeline
  Summary {
    name: @worst.name,
    limit_celsius: @limit_celsius,
    verdict: verdict_of(timeline),
    peak: @peak,
    over: timeline.over,
    possibly_over: timeline.possibly_over,
    below: timeline.below,
    unseen: timeline.unseen,
    saturated: timeline.saturated,
    too_low: timeline.too_low,
    longest_over_ms: timeline.spells.longest_ms,
    longest_not_below_ms: timeline.not_below.longest_ms,
    flickers: timeline.spells.flickers,
    below_since_ms: timeline.below_since_ms,
    worst: @worst,
    worst_ms: @worst_ms,
  }
}

fn verdict_of(timeline: Timeline) -> DrillVerdict {
  if timeline.over.total_ms > 0 { return :over }
  if timeline.possibly_over.total_ms > 0 { return :possibly_over }
  if timeline.unseen.total_ms > 0 { return :not_shown_to_be_below }
  :below
}

// Whether one summary belongs ahead of another, whichever appeared first.
pub spec fn is_ahead(first: Summary, second: Summary) -> Bool {
  if first.over.total_ms != second.over.total_ms {
    return first.over.total_ms > second.over.total_ms
  }

  if first.possibly_over.total_ms != second.possibly_over.total_ms {
    return first.possibly_over.total_ms > second.possibly_over.total_ms
  }

  if first.unseen.total_ms != second.unseen.total_ms {
    return first.unseen.total_ms > second.unseen.total_ms
  }

  (high, other_high) = (room(first, first.peak.high), room(second, second.peak.high))
  (low, other_low) = (room(first, first.peak.low), room(second, second.peak.low))
  high < other_high or (high == other_high and low < other_low)
}

// How far a temperature is under the limit, which is negative if it's past it.
spec fn room(summary: Summary, celsius: F32) -> F64 { F64(summary.limit_celsius) - F64(celsius) }

// Returns the summaries that aren't below, with the worst first. The sort is stable, so the last
// ties go to the first to appear.
pub fn rank(summaries: [Summary]) -> List<Summary> {
  proved require every summary in summaries { summary.is_sound() }

  claim is_permutation(result, summaries.filter(summary => summary.verdict is not :below))
  claim every j, ranked in result {
    every i in 0..j { not is_ahead(ranked, result[i]) }
  }

  at_risk = summaries.filter(summary => summary.verdict is not :below)
  prove every summary in at_risk {
    not room(summary, summary.peak.high).is_nan() and not room(summary, summary.peak.low).is_nan()
  }

  at_risk.sorted_by(summary => {
    limit = F64(summary.limit_celsius)
    (
      -summary.over.total_ms,
      -summary.possibly_over.total_ms,
      -summary.unseen.total_ms,
      limit - F64(summary.peak.high),
      limit - F64(summary.peak.low),
    )
  })
}
