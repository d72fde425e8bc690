// What a whole drill shows of one region, and how that's put into words.
import ./estimate { Estimate }
import ./findings { Finding, opening }
import ./histories { History, time_at_risk, time_in, time_over }
import ./timelines { StateTime }

pub table DrillVerdict  | words: Str {
  over                  | "over"
  possibly_over         | "possibly over"
  not_shown_to_be_below | "not shown to be below"
  below                 | "below"
}

// What a whole drill shows of one region. Times are in milliseconds from the drill's start.
pub data Summary {
  name: Text,
  limit_celsius: F32,
  verdict: DrillVerdict,

  // The highest low and the highest high of all its findings.
  peak: Estimate,
  over: StateTime,
  possibly_over: StateTime,
  below: StateTime,
  unseen: StateTime,

  // The time that a finding with a saturated pixel stood, and one with a pixel that's too low to
  // explain. These overlap the four states' times, and flickers don't affect them.
  saturated: StateTime = StateTime {},
  too_low: StateTime = StateTime {},
  longest_over_ms: Int,
  longest_not_below_ms: Int,

  // How many of its spells over were shorter than the shortest spell. They count as possibly over.
  flickers: Int = 0,

  // Since when it has been below without a break. This is none unless it ends below.
  below_since_ms: Int?,

  // Its worst finding, and the time of that reading.
  worst: Finding,
  worst_ms: Int,
}

// What the ranking relies on.
internal spec fn Summary.is_sound(self) -> Bool {
  @limit_celsius.is_finite()
    and not @peak.low.is_nan()
    and not @peak.high.is_nan()
    and @over.total_ms >= 0
    and @possibly_over.total_ms >= 0
    and @below.total_ms >= 0
    and @unseen.total_ms >= 0
}

internal spec fn Summary.total_ms(self) -> Int {
  @over.total_ms + @possibly_over.total_ms + @below.total_ms + @unseen.total_ms
}

// Whether the totals and the verdict are those that a drill's readings give, from 0 to an end.
internal spec fn Summary.sums_up(self, history: History, end_ms: Int) -> Bool {
  (sightings, hold_ms) = (history.sightings(@name), history.hold_ms)
  @over.total_ms == time_over(sightings, hold_ms, history.shortest_spell_ms, end_ms)
    and @over.total_ms + @possibly_over.total_ms == time_at_risk(sightings, hold_ms, end_ms)
    and (history.shortest_spell_ms > 1 or @flickers == 0)
    and @below.total_ms == time_in(sightings, hold_ms, :below, end_ms)
    and @saturated.total_ms == time_in(sightings, hold_ms, :saturated, end_ms)
    and @too_low.total_ms == time_in(sightings, hold_ms, :too_low, end_ms)
    and @total_ms() == end_ms
    and (@verdict is :over) == (@over.total_ms > 0)
    and (@verdict is :possibly_over) == (@over.total_ms == 0 and @possibly_over.total_ms > 0)
    and (@verdict is :below) == (@below.total_ms == end_ms)
}

pub Summary is Shown {
  fn text(self) -> Text {
    var text = opening(@name, @verdict.words, @limit_celsius, @peak)
    add_clause(edit text, "over", @over)
    add_clause(edit text, "possibly over", @possibly_over)
    add_clause(edit text, "unseen", @unseen)
    add_clause(edit text, "saturated", @saturated)
    add_clause(edit text, "too low to explain", @too_low)
    if @below_since_ms is some(since_ms) and since_ms != 0 {
      text += "; below since {seconds(since_ms)}"
    }

    if @flickers == 1 { text += "; 1 flicker ignored" }
    if @flickers > 1 { text += "; {@flickers} flickers ignored" }
    text
  }
}

fn add_clause(edit text: Text, words: Str, time: StateTime) {
  first_ms = time.first_ms else return
  text += "; {words} for {seconds(time.total_ms)}, first at {seconds(first_ms)}"
}

// A float would lose the last digits of a long time.
fn seconds(ms: Int) -> Text { "{ms / 1000}.{(ms % 1000).zero_pad(3)} s" }
