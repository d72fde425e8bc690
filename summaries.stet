// Follows one region through a drill, and sums it up.
import ./estimate { Estimate }
import ./findings { Finding, Verdict }
import ./response { greater }
import ./timelines { State, StateTime, Timeline }

pub table DrillVerdict  | words: Str {
  over                  | "over"
  possibly_over         | "possibly over"
  not_shown_to_be_below | "not shown to be below"
  below                 | "below"
}

// What a whole drill shows of one region. Times are in milliseconds from the drill's start.
pub data Summary {
  name: Text,
  limit_celsius: F32,
  verdict: DrillVerdict,

  // The highest low and the highest high of all its findings.
  peak: Estimate,
  over: StateTime,
  possibly_over: StateTime,
  below: StateTime,
  unseen: StateTime,
  longest_over_ms: Int,
  longest_not_below_ms: Int,

  // Since when it has been below without a break. This is none unless it ends below.
  below_since_ms: Int?,

  // Its worst finding, and the time of that reading.
  worst: Finding,
  worst_ms: Int,
}

pub Summary is Shown {
  fn text(self) -> Text {
    var text = "{@name}: {@verdict.words} its limit of {@limit_celsius} °C, at {@peak}"
    text += clause(:over, @over) + clause(:possibly_over, @possibly_over) + clause(:unseen, @unseen)
    if @below_since_ms is some(since_ms) and since_ms != 0 {
      text += "; below since {seconds(since_ms)}"
    }

    text
  }
}

fn clause(state: State, time: StateTime) -> Text {
  first_ms = time.first_ms else return ""
  "; {state.words} for {seconds(time.total_ms)}, first at {seconds(first_ms)}"
}

// A float would lose the last digits of a long time.
fn seconds(ms: Int) -> Text { "{ms / 1000}.{(ms % 1000).zero_pad(3)} s" }

// All that a drill keeps of one region.
pub type Track {
  pub readonly limit_celsius: F32,
  peak: Estimate,
  worst: Finding,
  worst_ms: Int,
  timeline: Timeline,

  // The state that begins where the timeline ends. How long it lasts isn't known yet.
  state: State,
}

// Starts with a region's first finding. Until then, it was unseen.
pub fn Track.new(finding: Finding, time_ms: Int) -> Track {
  var timeline = Timeline()
  timeline.extend(:unseen, time_ms)
  Track {
    limit_celsius: finding.limit_celsius,
    peak: finding.peak,
    worst: finding,
    worst_ms: time_ms,
    timeline,
    state: state_of(finding.verdict),
  }
}

table state_of(verdict: Verdict) -> State {
  :over          => :over
  :possibly_over => :possibly_over
  :below         => :below
}

// Ends the region's last finding, at this time or when its hold runs out. It's then unseen.
pub fn Track.advance(edit self, time_ms: Int, hold_ms: Int) {
  start_ms = @timeline.end_ms
  @timeline.extend(@state, start_ms + min(hold_ms, time_ms - start_ms))
  @timeline.extend(:unseen, time_ms)
  @state = :unseen
}

// Adds a finding at the time that the track has advanced to.
pub fn Track.see(edit self, finding: Finding) {
  @state = state_of(finding.verdict)
  @peak = Estimate {
    low: greater(finding.peak.low, @peak.low),
    high: greater(finding.peak.high, @peak.high),
  }

  if is_worse(finding, @worst) {
    @worst = finding
    @worst_ms = @timeline.end_ms
  }
}

fn is_worse(finding: Finding, other: Finding) -> Bool {
  if finding.verdict != other.verdict { return Int(finding.verdict) < Int(other.verdict) }
  if finding.peak.high != other.peak.high { return finding.peak.high > other.peak.high }
  finding.peak.low > other.peak.low
}

// Sums up the time that the track has advanced to.
pub fn Track.summary(self) -> Summary {
  Summary {
    name: @worst.name,
    limit_celsius: @limit_celsius,
    verdict: verdict_of(@timeline),
    peak: @peak,
    over: @timeline.time(:over),
    possibly_over: @timeline.time(:possibly_over),
    below: @timeline.time(:below),
    unseen: @timeline.time(:unseen),
    longest_over_ms: @timeline.over_spell.longest_ms,
    longest_not_below_ms: @timeline.not_below_spell.longest_ms,
    below_since_ms: @timeline.below_since_ms,
    worst: @worst,
    worst_ms: @worst_ms,
  }
}

fn verdict_of(timeline: Timeline) -> DrillVerdict {
  if timeline.time(:over).total_ms > 0 { return :over }
  if timeline.time(:possibly_over).total_ms > 0 { return :possibly_over }
  if timeline.time(:unseen).total_ms > 0 { return :not_shown_to_be_below }
  :below
}

// Returns the summaries that aren't below, with the worst first. The sort is stable, so the last
// ties go to the first to appear.
pub fn rank(summaries: [Summary]) -> List<Summary> {
  summaries.filter(summary => summary.verdict is not :below).sorted_by(summary => {
    limit = F64(summary.limit_celsius)
    (
      -summary.over.total_ms,
      -summary.possibly_over.total_ms,
      -summary.unseen.total_ms,
      limit - F64(summary.peak.high),
      limit - F64(summary.peak.low),
    )
  })
}
