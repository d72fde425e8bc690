fn timeline_of(steps: [(State, Int)]) -> Timeline {
  var timeline = Timeline()
  for (state, end_ms) in steps { timeline.extend(state, end_ms) }
  timeline
}

test "each state has its total, and the time that it first began" {
  timeline = timeline_of([(:unseen, 10), (:over, 30), (:below, 35), (:over, 36)])
  expect timeline.unseen == StateTime { total_ms: 10, first_ms: 0 }
  expect timeline.over == StateTime { total_ms: 21, first_ms: 10 }
  expect timeline.below == StateTime { total_ms: 5, first_ms: 30 }
  expect timeline.possibly_over == StateTime { total_ms: 0, first_ms: none }
}

test "any other state breaks a spell over, and only below breaks the other kind" {
  between = each(State.possibly_over, State.unseen, State.below)
  timeline = timeline_of([(:over, 10), (:over, 20), (between, 21), (:over, 36)])
  expect timeline.over_spell.longest_ms == 20
  expect timeline.not_below_spell.longest_ms == if between is :below { 20 } else { 36 }
}

test "a timeline is below since its last break, and only if it ends below" {
  other = each(State.over, State.possibly_over, State.unseen)
  expect timeline_of([(:below, 5), (other, 6), (:below, 8), (:below, 9)]).below_since_ms == 6
  expect timeline_of([(:below, 5), (other, 6)]).below_since_ms is none
}

test "a state that lasts no time changes nothing" {
  (state, brief) = (each(State.all), each(State.all))
  expect timeline_of([(state, 5), (brief, 5), (state, 9)]) == timeline_of([(state, 9)])
}
