// A plain version of a drill, which keeps every reading and looks at each millisecond.
import sim
import thermal { Drill, DrillVerdict, Estimate, Finding, Reading, StateTime, Summary }
import ./helpers/drills { reading_of }

data Timed { time_ms: Int, finding: Finding }

data PlainDrill {
  hold_ms: Int,
  shortest_spell_ms: Int,
  times: List<Int> = [],
  findings: List<Timed> = [],
}

fn PlainDrill.accepts(self, time_ms: Int, reading: Reading) -> Bool {
  time_ms >= 0 and @times.all(earlier => earlier < time_ms) and reading.findings.all(finding => {
    reading.findings.count(other => other.name == finding.name) == 1
      and @findings_of(finding.name)
        .all(known => { known.finding.limit_celsius == finding.limit_celsius })
  })
}

fn PlainDrill.add(edit self, time_ms: Int, reading: Reading) {
  @times.push(time_ms)
  for finding in reading.findings { @findings.push(Timed { time_ms, finding }) }
}

fn PlainDrill.findings_of(self, name: Str) -> List<Timed> {
  @findings.filter(timed => timed.finding.name == name)
}

fn PlainDrill.finding_at(self, name: Str, ms: Int) -> Finding? {
  own = @findings_of(name)
  latest = try own.last_where(timed => timed.time_ms <= ms)
  if ms - latest.time_ms < @hold_ms { latest.finding } else { none }
}

// Each spell is a list of the milliseconds that were over, with only unseen ones between them.
fn spells_in(states: [Text]) -> List<List<Int>> {
  List
    .filled_by(states.size, ms => ms)
    .filter(ms => states[ms] != "unseen")
    .split_where(ms => states[ms] != "over")
    .filter_map(spell => if spell.is_empty() { none } else { copy spell })
}

fn PlainDrill.summaries(self, end_ms: Int) -> List<Summary> {
  Set.of(@findings.map(timed => timed.finding.name)).keys().map(name => @summary(name, end_ms))
}

fn PlainDrill.summary(self, name: Str, end_ms: Int) -> Summary {
  (own, standing) = (@findings_of(name), List.filled_by(end_ms, ms => @finding_at(name, ms)))
  seen: List<Text> = standing.map(finding => finding?.verdict.name else "unseen")
  flickers = spells_in(seen).filter(spell => spell.size < @shortest_spell_ms)
  states: List<Text> = List.filled_by(end_ms, ms => {
    if flickers.any(spell => spell.has(ms)) { "possibly_over" } else { seen[ms] }
  })

  worst = own.sorted_by(timed => {
    Finding { verdict, peak, .. } = timed.finding
    (verdict is not :over, verdict is not :possibly_over, -peak.high, -peak.low, timed.time_ms)
  })[0]

  below_from = 1 + (states.find_last_where(state => state != "below") else -1)
  Summary {
    name,
    limit_celsius: own[0].finding.limit_celsius,
    verdict: verdict_of(states),
    peak: Estimate {
      low: own.map(timed => timed.finding.peak.low).max() else panic("no finding"),
      high: own.map(timed => timed.finding.peak.high).max() else panic("no finding"),
    },
    over: time_in(states, "over"),
    possibly_over: time_in(states, "possibly_over"),
    below: time_in(states, "below"),
    unseen: time_in(states, "unseen"),
    saturated: time_of(standing.map(finding => (finding?.saturated_pixels else 0) > 0)),
    too_low: time_of(standing.map(finding => (finding?.too_low_pixels else 0) > 0)),
    longest_over_ms: spells_in(states).map(spell => spell.size).max() else 0,
    longest_not_below_ms: longest_streak(states.map(state => state != "below")),
    flickers: flickers.size,
    below_since_ms: if below_from < end_ms { below_from } else { none },
    worst: worst.finding,
    worst_ms: worst.time_ms,
  }
}

fn verdict_of(states: [Text]) -> DrillVerdict {
  if states.all(state => state == "below") { return :below }
  if states.has("over") { return :over }
  if states.has("possibly_over") { :possibly_over } else { :not_shown_to_be_below }
}

fn time_in(states: [Text], state: Str) -> StateTime { time_of(states.map(each => each == state)) }

fn time_of(holds: [Bool]) -> StateTime {
  StateTime { total_ms: holds.count(each => each), first_ms: holds.find(true) }
}

fn longest_streak(holds: [Bool]) -> Int {
  holds.split_where(each => not each).map(streak => streak.size).max() else 0
}

// Takes out the worst that's left, again and again.
fn plain_ranking(summaries: [Summary]) -> List<Summary> {
  var left = summaries.filter(summary => summary.verdict != :below), ranking = List<Summary>()
  while left.find_where(one => left.all(other => badness(one) >= badness(other))) is some(at) {
    ranking.push(left.remove(at))
  }

  ranking
}

fn badness(summary: Summary) -> List<F64> {
  totals = [summary.over, summary.possibly_over, summary.unseen].map(time => F64(time.total_ms))
  past = [summary.peak.high, summary.peak.low].map(peak => F64(peak) - F64(summary.limit_celsius))
  totals + past
}

// A calm reading clears the same regions every time. Others have any regions in any order, and now
// and then a repeated name or another limit.
fn any_reading(is_calm: Bool) -> Reading {
  var names: List<Str> = ["engine", "tail", "hull", "door"]
  if is_calm {
    return reading_of(names.map(name => (name, sim.one_of([u16(2600), 2630]))))
  }

  var spots = List<(Str, u16)>()
  for _ in 0..Sim.below(5) {
    name = if Sim.below(20) == 0 { "tail" } else { names.remove(Sim.below(names.size)) }
    spots.push((name, sim.one_of([u16(1000), 2630, 2645, 3900, 7600, 9000, 12_000, 60_000])))
  }

  reading_of(spots, if Sim.below(12) == 0 { 800.0 } else { 150.0 })
}

test "every report agrees with the plain version, whatever is refused along the way" (_run: u64) {
  shortest_spell_ms = each(1, 2, 3, 4, 7)
  (hold_ms, calmness) = (sim.one_of([1, 2, 3, 5, Int.max_value()]), sim.one_of([0, 5, 9]))
  var drill = Drill(hold_ms, shortest_spell_ms), plain = PlainDrill { hold_ms, shortest_spell_ms }
  for _ in 0..12 {
    last_ms = plain.times.last() else -1
    time_ms = last_ms + sim.one_of([-1, 0, 1, 1, 1, 2, 3, 6])
    reading = any_reading(Sim.below(10) < calmness)
    if plain.accepts(time_ms, reading) {
      drill.add(time_ms, reading)
      plain.add(time_ms, reading)
    } else {
      expect drill.add(time_ms, reading) fails _
    }

    end_ms = time_ms + Sim.below(7)
    if plain.times.last() is some(latest) and end_ms > latest {
      (report, expected) = (drill.report(end_ms), plain.summaries(end_ms))
      expect report.summaries == expected
      expect report.ranking() == plain_ranking(expected)
    } else {
      expect drill.report(end_ms) fails _
    }
  }
}

// Those readings seldom keep one region over for long, so these are mostly over.
test "spells that run across many readings agree with the plain version" (_run: u64) {
  (hold_ms, shortest_spell_ms) = (1 + Sim.below(4), 1 + Sim.below(9))
  var drill = Drill(hold_ms, shortest_spell_ms), plain = PlainDrill { hold_ms, shortest_spell_ms }
  var time_ms = Sim.below(2)
  for _ in 0..16 {
    name = if Sim.below(10) == 0 { "tail" } else { "engine" }
    reading = reading_of([(name, sim.one_of([u16(3900), 7600, 9000, 9000, 9000, 12_000]))])
    drill.add(time_ms, reading)
    plain.add(time_ms, reading)
    end_ms = time_ms + 1 + Sim.below(5)
    expect drill.report(end_ms).summaries == plain.summaries(end_ms)
    time_ms += 1 + Sim.below(3)
  }
}

test "leaving out readings that lack a region's name never changes its summary" (_run: u64) {
  (hold_ms, shortest_spell_ms) = (sim.one_of([1, 2, 3, 5, Int.max_value()]), 1 + Sim.below(7))
  name = sim.one_of(["engine", "tail", "hull"])
  var whole = Drill(hold_ms, shortest_spell_ms), thinned = Drill(hold_ms, shortest_spell_ms)
  var time_ms = -1
  for _ in 0..16 {
    time_ms += 1 + Sim.below(3)
    reading = any_reading(false)
    whole.add(time_ms, reading) catch :repeated_name(_) | :changed_limit(_) { continue }

    has_name = reading.findings.any(finding => finding.name == name)
    if not has_name and Sim.below(4) > 0 { continue }

    thinned.add(time_ms, reading)
    end_ms = time_ms + 1 + Sim.below(7)
    expect whole.report(end_ms).summaries.filter(summary => summary.name == name)
      == thinned.report(end_ms).summaries.filter(summary => summary.name == name)
  }
}

test "a region that's over whenever it's seen loses no time over to the gaps" (_run: u64) {
  (hold_ms, gaps) = (1 + Sim.below(50), List.filled_by(1 + Sim.below(20), _ => 1 + Sim.below(60)))
  seen_ms = gaps.sum(gap => min(gap, hold_ms))
  var drill = Drill(hold_ms, sim.one_of([seen_ms, 1 + Sim.below(seen_ms)])), time_ms = Sim.below(3)
  for gap in gaps {
    drill.add(time_ms, reading_of([("engine", sim.one_of([u16(9000), 12_000, 60_000]))]))
    time_ms += gap
  }

  engine = drill.report(time_ms).summaries[0]
  expect engine.verdict == :over and engine.flickers == 0
  expect engine.over.total_ms == seen_ms and engine.longest_over_ms == seen_ms
}
