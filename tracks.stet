// Follows one region through a drill, a finding at a time, and makes its summary.
import ./estimate { Estimate }
import ./findings { Finding, Verdict }
import ./floats { greater }
import ./histories { Sighting, shows, spell_until, time_at_risk, time_in, time_over }
import ./summaries { DrillVerdict, Summary }
import ./timelines { State, Status, Timeline }

// All that a drill keeps of one region.
pub type Track {
  pub readonly limit_celsius: F32,
  pub readonly peak: Estimate,
  pub readonly worst: Finding,
  worst_ms: Int,
  pub readonly timeline: Timeline,

  // The last finding, which begins where the timeline ends. How long it stands isn't known yet.
  standing: Status,
}
  claim @limit_celsius.is_finite() and not @peak.low.is_nan() and not @peak.high.is_nan()

// Whether the track stands at the last of these findings, and has the totals and the spell that
// the earlier ones give.
internal spec fn Track.follows(
  self,
  sightings: [Sighting],
  hold_ms: Int,
  shortest_ms: Int,
) -> Bool {
  last = sightings.last() else return false
  (earlier, time_ms) = (sightings[..sightings.size - 1], last.time_ms)
  @standing.state == state_of(last.finding.verdict)
    and @standing.has_saturated == shows(last.finding, :saturated)
    and @standing.has_too_low == shows(last.finding, :too_low)
    and @timeline.end_ms == time_ms
    and @timeline.spells.shortest_ms == shortest_ms
    and @timeline.spells.open.length_ms == spell_until(earlier, hold_ms, time_ms)
    and @timeline.total(:over) == time_over(earlier, hold_ms, shortest_ms, time_ms)
    and @timeline.total(:over) + @timeline.total(:possibly_over)
      == time_at_risk(earlier, hold_ms, time_ms)
    and @timeline.total(:below) == time_in(earlier, hold_ms, :below, time_ms)
    and @timeline.saturated.total_ms == time_in(earlier, hold_ms, :saturated, time_ms)
    and @timeline.too_low.total_ms == time_in(earlier, hold_ms, :too_low, time_ms)
}

// Whether a finding has the track's limit, and is no hotter than its peak.
internal spec fn Track.covers(self, finding: Finding) -> Bool {
  finding.limit_celsius == @limit_celsius
    and finding.peak.low <= @peak.low
    and finding.peak.high <= @peak.high
}

// Starts with a region's first finding. Until then, it was unseen.
pub fn Track.new(finding: Finding, time_ms: Int, shortest_spell_ms: Int) -> Track {
  require time_ms >= 0, shortest_spell_ms >= 1
  proved require finding.is_sound()

  var timeline = Timeline(shortest_spell_ms)
  timeline.extend(Status { state: :unseen }, time_ms)
  Track {
    limit_celsius: finding.limit_celsius,
    peak: finding.peak,
    worst: finding,
    worst_ms: time_ms,
    timeline,
    standing: status_of(finding),
  }
}

// What a finding says of the time that it stands for.
fn status_of(finding: Finding) -> Status {
  Status {
    state: state_of(finding.verdict),
    has_saturated: finding.saturated_pixels > 0,
    has_too_low: finding.too_low_pixels > 0,
  }
}

table state_of(verdict: Verdict) -> State {
  :over          => :over
  :possibly_over => :possibly_over
  :below         => :below
}

// Ends the region's last finding, at this time or when its hold runs out. It's then unseen.
inline fn Track.advance(edit self, time_ms: Int, hold_ms: Int) {
  require time_ms > @timeline.end_ms, hold_ms >= 1

  claim @timeline.end_ms == time_ms

  start_ms = @timeline.end_ms
  span_ms = min(hold_ms, time_ms - start_ms)
  @timeline.extend(@standing, start_ms + span_ms)
  @timeline.extend(Status { state: :unseen }, time_ms)
}

// Adds a finding, which ends the last one.
pub fn Track.see(
  edit self,
  finding: Finding,
  time_ms: Int,
  hold_ms: Int,
  earlier: ProofOnly<List<Sighting>>,
) {
  spec shortest_ms = old @timeline.spells.shortest_ms
  require time_ms > @timeline.end_ms, hold_ms >= 1
  proved require @follows(earlier, hold_ms, shortest_ms)

  claim @follows(earlier + [Sighting { time_ms, finding }], hold_ms, shortest_ms)

  @advance(time_ms, hold_ms)
  @standing = status_of(finding)
  @peak = Estimate {
    low: greater(finding.peak.low, @peak.low),
    high: greater(finding.peak.high, @peak.high),
  }

  if is_worse(finding, @worst) {
    @worst = finding
    @worst_ms = time_ms
  }
}

fn is_worse(finding: Finding, other: Finding) -> Bool {
  if finding.verdict != other.verdict { return Int(finding.verdict) < Int(other.verdict) }
  if finding.peak.high != other.peak.high { return finding.peak.high > other.peak.high }
  finding.peak.low > other.peak.low
}

// Sums up the time from 0 to an end. A spell that hasn't ended is judged by its length so far.
pub fn Track.summary(self, end_ms: Int, hold_ms: Int) -> Summary {
  require end_ms > @timeline.end_ms, hold_ms >= 1

  var ended = copy self
  ended.advance(end_ms, hold_ms)
  ended.timeline.end_spell()
  timeline = ended.timeline
  Summary {
    name: @worst.name,
    limit_celsius: @limit_celsius,
    verdict: verdict_of(timeline),
    peak: @peak,
    over: timeline.over,
    possibly_over: timeline.possibly_over,
    below: timeline.below,
    unseen: timeline.unseen,
    saturated: timeline.saturated,
    too_low: timeline.too_low,
    longest_over_ms: timeline.spells.longest_ms,
    longest_not_below_ms: timeline.not_below.longest_ms,
    flickers: timeline.spells.flickers,
    below_since_ms: timeline.below_since_ms,
    worst: @worst,
    worst_ms: @worst_ms,
  }
}

fn verdict_of(timeline: Timeline) -> DrillVerdict {
  if timeline.over.total_ms > 0 { return :over }
  if timeline.possibly_over.total_ms > 0 { return :possibly_over }
  if timeline.unseen.total_ms > 0 { return :not_shown_to_be_below }
  :below
}
