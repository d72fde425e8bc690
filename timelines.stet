// Sums up the states that one region has been in, without keeping them.

// While a finding stands, its region has its verdict's state. At other times it's unseen.
pub type State = over | possibly_over | below | unseen

// How long a region was in one state or condition, and when that first began, if it ever did.
pub data StateTime { total_ms: Int = 0, first_ms: Int? = none }

internal fn StateTime.add(edit self, start_ms: Int, span_ms: Int) {
  require 0 <= span_ms, @total_ms <= Int.max_value() - span_ms

  @total_ms += span_ms
  @first_ms = @first_ms else start_ms
}

// The unbroken spell that's going on, which is 0 if there's none, and the longest so far.
pub data Spell { current_ms: Int = 0, longest_ms: Int = 0 }

fn Spell.extend(edit self, goes_on: Bool, span_ms: Int) {
  require 0 <= span_ms, @current_ms <= Int.max_value() - span_ms

  @current_ms = if goes_on { @current_ms + span_ms } else { 0 }
  @longest_ms = max(@longest_ms, @current_ms)
}

// Covers the time from 0 to `end_ms`.
pub type Timeline {
  // A spell over that's shorter than this is a flicker.
  pub readonly shortest_spell_ms: Int,
  pub readonly end_ms: Int = 0,
  pub readonly over: StateTime = StateTime {},
  pub readonly possibly_over: StateTime = StateTime {},
  pub readonly below: StateTime = StateTime {},
  pub readonly unseen: StateTime = StateTime {},

  // The time over in the spell that's going on or paused, and when that began. It's in no total
  // until the spell ends, since it may be a flicker.
  pub readonly open_spell_ms: Int = 0,
  open_since_ms: Int = 0,
  pub readonly longest_over_ms: Int = 0,
  pub readonly flickers: Int = 0,
  pub readonly not_below_spell: Spell = Spell {},

  // This is none unless the timeline ends below.
  pub readonly below_since_ms: Int? = none,
}
  claim @shortest_spell_ms >= 1 and @open_spell_ms >= 0
  claim @over.total_ms >= 0 and @below.total_ms >= 0 and @unseen.total_ms >= 0
  claim 0 <= @flickers <= @possibly_over.total_ms and (@shortest_spell_ms > 1 or @flickers == 0)
  claim @total(:over) + @total(:possibly_over) + @total(:below) + @total(:unseen) == @end_ms
  claim 0 <= @not_below_spell.current_ms <= @end_ms

pub fn Timeline.new(shortest_spell_ms: Int) -> Timeline {
  require shortest_spell_ms >= 1

  Timeline { shortest_spell_ms }
}

// How much of a spell is time over, which is all of it or none.
pub spec fn counted(spell_ms: Int, shortest_spell_ms: Int) -> Int {
  if spell_ms >= shortest_spell_ms { spell_ms } else { 0 }
}

// A state's total, if the spell that's open were to end here.
pub spec fn Timeline.total(self, state: State) -> Int {
  over_ms = counted(@open_spell_ms, @shortest_spell_ms)
  match state {
    :over => @over.total_ms + over_ms
    :possibly_over => @possibly_over.total_ms + @open_spell_ms - over_ms
    :below => @below.total_ms
    :unseen => @unseen.total_ms
  }
}

// Adds one state, from the timeline's end to a new end. Unseen time is no sign of cooling, so it
// only pauses a spell over.
pub fn Timeline.extend(edit self, state: State, end_ms: Int) {
  require end_ms >= @end_ms

  spec added_ms = end_ms - old @end_ms
  spec spell_ms = old @open_spell_ms + if state is :over { added_ms } else { 0 }
  claim @end_ms == end_ms
  claim @open_spell_ms == if state is :over | :unseen or added_ms == 0 { spell_ms } else { 0 }
  claim @total(:over) == old @over.total_ms + counted(spell_ms, @shortest_spell_ms)

  // The totals add up, so the rest of the time is possibly over.
  claim every each: State {
    if each is :below | :unseen {
      @total(each) == (old self).total(each) + if each == state { added_ms } else { 0 }
    }
  }

  // A state that lasts no time never began, and breaks no spell.
  span_ms = end_ms - @end_ms
  if span_ms == 0 { return }

  if state is :possibly_over | :below { @end_spell() }
  match state {
    :over => {
      if @open_spell_ms == 0 { @open_since_ms = @end_ms }
      @open_spell_ms += span_ms
    }
    :possibly_over => @possibly_over.add(@end_ms, span_ms)
    :below => @below.add(@end_ms, span_ms)
    :unseen => @unseen.add(@end_ms, span_ms)
  }

  @not_below_spell.extend(state is not :below, span_ms)
  @below_since_ms = if state is :below { @below_since_ms else @end_ms } else { none }
  @end_ms = end_ms
}

// Ends any spell over that's still open, and counts it by its length. A flicker is time possibly
// over, whatever is on either side of it, since the region was seen and wasn't below.
pub fn Timeline.end_spell(edit self) {
  if @open_spell_ms == 0 { return }

  if @open_spell_ms < @shortest_spell_ms {
    @possibly_over.add(@open_since_ms, @open_spell_ms)
    @flickers += 1
  } else {
    @over.add(@open_since_ms, @open_spell_ms)
    @longest_over_ms = max(@longest_over_ms, @open_spell_ms)
  }

  (@open_spell_ms, @open_since_ms) = (0, 0)
}
