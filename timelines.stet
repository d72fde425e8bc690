// Sums up the states and conditions that one region has been in, without keeping them.
import ./histories { counted }

// While a finding stands, its region has its verdict's state. At other times it's unseen.
pub type State = over | possibly_over | below | unseen

// All that holds of a region at one moment: its state, and whether it has a pixel that's saturated,
// or one that's too low to explain.
pub data Status { state: State, has_saturated: Bool = false, has_too_low: Bool = false }

// How long a region was in one state or condition, and when that first began, if it ever did.
pub data StateTime { total_ms: Int = 0, first_ms: Int? = none }

fn StateTime.add(edit self, start_ms: Int, span_ms: Int) {
  require 0 <= span_ms, @total_ms <= Int.max_value() - span_ms

  @total_ms += span_ms
  @first_ms = @first_ms else start_ms
}

// A spell is a region's time over, up to its next finding of below or possibly over. Unseen time is
// no sign of cooling, so it only pauses a spell, and adds nothing to its length.
pub data Spell { start_ms: Int = 0, length_ms: Int = 0 }

// A region's spells so far.
pub data Spells {
  // A spell that's shorter than this is a flicker.
  shortest_ms: Int,

  // The spell that's going on or paused, which has no length if there's none. It's in no total
  // until it ends, since it may be a flicker.
  open: Spell = Spell {},

  // Of those that have ended, the longest that wasn't a flicker, and how many were.
  longest_ms: Int = 0,
  flickers: Int = 0,
}

// Adds time over to the open spell, or opens one.
fn Spells.extend(edit self, start_ms: Int, span_ms: Int) {
  require 0 <= span_ms, @open.length_ms <= Int.max_value() - span_ms

  if @open.length_ms == 0 { @open.start_ms = start_ms }
  @open.length_ms += span_ms
}

// Ends any open spell, and adds it to one of two times by its length. A flicker is time possibly
// over, whatever is on either side of it, since the region was seen and wasn't below.
fn Spells.end(edit self, edit over: StateTime, edit possibly_over: StateTime) {
  proved require @open.length_ms >= 0, @flickers <= possibly_over.total_ms
  proved require max(over.total_ms, possibly_over.total_ms) + @open.length_ms <= Int.max_value()

  Spell { start_ms, length_ms } = @open
  if length_ms == 0 { return }

  if length_ms < @shortest_ms {
    possibly_over.add(start_ms, length_ms)
    @flickers += 1
  } else {
    over.add(start_ms, length_ms)
    @longest_ms = max(@longest_ms, length_ms)
  }

  @open = Spell {}
}

// How long something has held without a break, and the longest that it ever has. Unlike a spell, a
// streak has no pauses, and is never too short to count.
pub data Streak { current_ms: Int = 0, longest_ms: Int = 0 }

fn Streak.extend(edit self, goes_on: Bool, span_ms: Int) {
  require 0 <= span_ms, @current_ms <= Int.max_value() - span_ms

  @current_ms = if goes_on { @current_ms + span_ms } else { 0 }
  @longest_ms = max(@longest_ms, @current_ms)
}

// Covers the time from 0 to `end_ms`.
pub type Timeline {
  pub readonly end_ms: Int = 0,
  pub readonly over: StateTime = StateTime {},
  pub readonly possibly_over: StateTime = StateTime {},
  pub readonly below: StateTime = StateTime {},
  pub readonly unseen: StateTime = StateTime {},

  // These two overlap the four states' times.
  pub readonly saturated: StateTime = StateTime {},
  pub readonly too_low: StateTime = StateTime {},

  pub readonly spells: Spells,
  pub readonly not_below: Streak = Streak {},

  // This is none unless the timeline ends below.
  pub readonly below_since_ms: Int? = none,
}
  claim @spells.shortest_ms >= 1 and @spells.open.length_ms >= 0
  claim @over.total_ms >= 0 and @below.total_ms >= 0 and @unseen.total_ms >= 0
  claim 0 <= @spells.flickers <= @possibly_over.total_ms
    and (@spells.shortest_ms > 1 or @spells.flickers == 0)
  claim @total(:over) + @total(:possibly_over) + @total(:below) + @total(:unseen) == @end_ms
  claim 0 <= @saturated.total_ms <= @end_ms and 0 <= @too_low.total_ms <= @end_ms
  claim 0 <= @not_below.current_ms <= @end_ms

pub fn Timeline.new(shortest_spell_ms: Int) -> Timeline {
  require shortest_spell_ms >= 1

  Timeline { spells: Spells { shortest_ms: shortest_spell_ms } }
}

// A state's total, if the spell that's open were to end here.
pub spec fn Timeline.total(self, state: State) -> Int {
  over_ms = counted(@spells.open.length_ms, @spells.shortest_ms)
  match state {
    :over => @over.total_ms + over_ms
    :possibly_over => @possibly_over.total_ms + @spells.open.length_ms - over_ms
    :below => @below.total_ms
    :unseen => @unseen.total_ms
  }
}

// Adds one status, from the timeline's end to a new end. A drill calls this twice for each finding,
// so it's inline.
pub inline fn Timeline.extend(edit self, status: Status, end_ms: Int) {
  require end_ms >= @end_ms

  spec added_ms = end_ms - old @end_ms
  spec spell_ms = old @spells.open.length_ms + if status.state is :over { added_ms } else { 0 }
  claim @end_ms == end_ms
  claim @spells.open.length_ms
    == if status.state is :over | :unseen or added_ms == 0 { spell_ms } else { 0 }
  claim @total(:over) == old @over.total_ms + counted(spell_ms, @spells.shortest_ms)

  // The totals add up, so the rest of the time is possibly over.
  claim every each: State {
    if each is :below | :unseen {
      @total(each) == (old self).total(each) + if each == status.state { added_ms } else { 0 }
    }
  }

  claim @saturated.total_ms
    == old @saturated.total_ms + if status.has_saturated { added_ms } else { 0 }
  claim @too_low.total_ms == old @too_low.total_ms + if status.has_too_low { added_ms } else { 0 }

  // A state that lasts no time never began, and breaks no spell.
  span_ms = end_ms - @end_ms
  if span_ms == 0 { return }

  Status { state, has_saturated, has_too_low } = status
  if state is :possibly_over | :below { @end_spell() }
  match state {
    :over => @spells.extend(@end_ms, span_ms)
    :possibly_over => @possibly_over.add(@end_ms, span_ms)
    :below => @below.add(@end_ms, span_ms)
    :unseen => @unseen.add(@end_ms, span_ms)
  }

  if has_saturated { @saturated.add(@end_ms, span_ms) }
  if has_too_low { @too_low.add(@end_ms, span_ms) }
  @not_below.extend(state is not :below, span_ms)
  @below_since_ms = if state is :below { @below_since_ms else @end_ms } else { none }
  @end_ms = end_ms
}

pub fn Timeline.end_spell(edit self) { @spells.end(edit @over, edit @possibly_over) }
