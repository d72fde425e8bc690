// Sums up the states that one region has been in, without keeping them.

// While a reading stands, each of its regions has its verdict's state. At other times it's unseen.
pub table State | words: Str {
  over          | "over"
  possibly_over | "possibly over"
  below         | "below"
  unseen        | "unseen"
}

// How long a region was in one state, and when that first began, if it ever did.
pub data StateTime { total_ms: Int = 0, first_ms: Int? = none }

// The unbroken spell that's going on, which is 0 if there's none, and the longest so far.
pub data Spell { current_ms: Int = 0, longest_ms: Int = 0 }

fn Spell.extend(edit self, goes_on: Bool, span_ms: Int) {
  require 0 <= span_ms, @current_ms <= Int.max_value() - span_ms

  @current_ms = if goes_on { @current_ms + span_ms } else { 0 }
  @longest_ms = max(@longest_ms, @current_ms)
}

// Covers the time from 0 to `end_ms`.
pub type Timeline {
  pub readonly end_ms: Int = 0,
  pub readonly over: StateTime = StateTime {},
  pub readonly possibly_over: StateTime = StateTime {},
  pub readonly below: StateTime = StateTime {},
  pub readonly unseen: StateTime = StateTime {},
  pub readonly over_spell: Spell = Spell {},
  pub readonly not_below_spell: Spell = Spell {},

  // This is none unless the timeline ends below.
  pub readonly below_since_ms: Int? = none,
}
  claim @total(:over) >= 0
    and @total(:possibly_over) >= 0
    and @total(:below) >= 0
    and @total(:unseen) >= 0
  claim @total(:over) + @total(:possibly_over) + @total(:below) + @total(:unseen) == @end_ms
  claim 0 <= @over_spell.current_ms <= @end_ms and 0 <= @not_below_spell.current_ms <= @end_ms

pub fn Timeline.new() -> Timeline { Timeline {} }

pub spec fn Timeline.total(self, state: State) -> Int {
  match state {
    :over => @over.total_ms
    :possibly_over => @possibly_over.total_ms
    :below => @below.total_ms
    :unseen => @unseen.total_ms
  }
}

// Adds one state, from the timeline's end to a new end.
pub fn Timeline.extend(edit self, state: State, end_ms: Int) {
  require end_ms >= @end_ms

  claim @end_ms == end_ms
  claim every each: State {
    @total(each) == (old self).total(each) + if each == state { end_ms - old @end_ms } else { 0 }
  }

  // A state that lasts no time never began, and breaks no spell.
  span_ms = end_ms - @end_ms
  if span_ms == 0 { return }

  edit time = match state {
    :over => @over
    :possibly_over => @possibly_over
    :below => @below
    :unseen => @unseen
  }

  time.total_ms += span_ms
  time.first_ms = time.first_ms else @end_ms
  @over_spell.extend(state is :over, span_ms)
  @not_below_spell.extend(state is not :below, span_ms)
  @below_since_ms = if state is :below { @below_since_ms else @end_ms } else { none }
  @end_ms = end_ms
}
