fn timeline_of(steps: [(State, Int)], shortest_spell_ms: Int = 1) -> Timeline {
  var timeline = Timeline(shortest_spell_ms)
  for (state, end_ms) in steps { timeline.extend(Status { state }, end_ms) }
  timeline.end_spell()
  timeline
}

test "each state has its total, and the time that it first began" {
  timeline = timeline_of([(:unseen, 10), (:over, 30), (:below, 35), (:over, 36)])
  expect timeline.unseen == StateTime { total_ms: 10, first_ms: 0 }
  expect timeline.over == StateTime { total_ms: 21, first_ms: 10 }
  expect timeline.below == StateTime { total_ms: 5, first_ms: 30 }
  expect timeline.possibly_over == StateTime { total_ms: 0, first_ms: none }
}

test "unseen time only pauses a spell over, and only below breaks a streak not below" {
  between = each(State.possibly_over, State.unseen, State.below)
  timeline = timeline_of([(:over, 10), (:over, 20), (between, 21), (:over, 36)])
  expect timeline.spells.longest_ms == if between is :unseen { 35 } else { 20 }
  expect timeline.not_below.longest_ms == if between is :below { 20 } else { 36 }
}

test "a timeline is below since its last break, and only if it ends below" {
  other = each(State.over, State.possibly_over, State.unseen)
  expect timeline_of([(:below, 5), (other, 6), (:below, 8), (:below, 9)]).below_since_ms == 6
  expect timeline_of([(:below, 5), (other, 6)]).below_since_ms is none
}

test "a state that lasts no time changes nothing" {
  (state, brief) = (each(State.all), each(State.all))
  expect timeline_of([(state, 5), (brief, 5), (state, 9)]) == timeline_of([(state, 9)])
}

test "a spell that's just long enough counts in full, from its first moment" {
  timeline = timeline_of([(:below, 10), (:over, 12), (:over, 15), (:below, 20)], 5)
  expect timeline.over == StateTime { total_ms: 5, first_ms: 10 }
  expect timeline.possibly_over == StateTime {}
  expect timeline.spells.longest_ms == 5 and timeline.spells.flickers == 0
}

test "a flicker is time possibly over, whatever is on either side of it" {
  before = each(State.possibly_over, State.unseen, State.below)
  after = each(State.possibly_over, State.unseen, State.below)
  flicker = timeline_of([(before, 10), (:over, 12), (:over, 14), (after, 20)], 5)
  doubt = timeline_of([(before, 10), (:possibly_over, 14), (after, 20)], 5)
  expect flicker == Timeline { ..doubt, spells: Spells { ..doubt.spells, flickers: 1 } }
}

test "time saturated and too low overlaps the states, and a flicker's still counts" {
  var timeline = Timeline(5)
  timeline.extend(Status { state: :below }, 10)
  timeline.extend(Status { state: :over, has_saturated: true }, 12)
  timeline.extend(Status { state: :possibly_over, has_saturated: true, has_too_low: true }, 15)
  expect timeline.saturated == StateTime { total_ms: 5, first_ms: 10 }
  expect timeline.too_low == StateTime { total_ms: 3, first_ms: 12 }
  expect timeline.possibly_over == timeline.saturated and timeline.spells.flickers == 1
}
