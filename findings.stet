// Judges each region of a frame against its limit.
import ./counting { count_true, reaching_among }
import ./estimate { Estimate }
import ./tallies { Tally, Watched, is_peak }

// A temperature that's exactly at the limit isn't below it.
//
// Keep the worst first. `rank_findings` and a track's `is_worse` compare the rows' positions.
pub table Verdict | words: Str {
  over            | "over"
  possibly_over   | "possibly over"
  below           | "below"
}

claim Int(Verdict.over) < Int(Verdict.possibly_over) < Int(Verdict.below)

// What a frame shows of one region.
pub data Finding {
  // The region's position in the list that `Scene.new` was given.
  region: Int,
  name: Text,
  limit_celsius: F32,
  verdict: Verdict,

  // The range that the region's hottest spot is in.
  peak: Estimate,
  pixels: Int,

  // The pixels whose high estimate isn't below the limit, including those with no upper bound.
  pixels_at_risk: Int,

  // Each pixel with no upper bound is either saturated or too low to explain.
  saturated_pixels: Int,
  too_low_pixels: Int = 0,
}

pub Finding is Shown {
  fn text(self) -> Text {
    var text = opening(@name, @verdict.words, @limit_celsius, @peak)
    add_clause(edit text, "saturated", @saturated_pixels)
    add_clause(edit text, "too low to explain", @too_low_pixels)
    text
  }
}

// How the text of a finding or a summary begins.
pub fn opening(name: Str, verdict_words: Str, limit_celsius: F32, peak: Estimate) -> Text {
  "{name}: {verdict_words} its limit of {limit_celsius} °C, at {peak}"
}

fn add_clause(edit text: Text, words: Str, pixels: Int) {
  match pixels {
    0 => {}
    1 => text += "; 1 pixel {words}"
    else => text += "; {pixels} pixels {words}"
  }
}

// A caller can build any finding, but a reading's are all like this.
internal spec fn Finding.is_sound(self) -> Bool {
  @limit_celsius.is_finite() and not @peak.low.is_nan() and not @peak.high.is_nan()
}

// A frame's estimates, and which of its pixels are in one region. Each list has an item for each
// pixel.
pub spec data Seen { members: List<Bool>, lows: List<F32>, highs: List<F32> }

// Whether a finding says just what the estimates of its region's pixels do.
internal spec fn Finding.sums_up(self, seen: Seen) -> Bool {
  Seen { members, lows, highs } = seen
  limit = @limit_celsius
  members.size == lows.size
    and members.size == highs.size
    and (@verdict is :below) == (every at, high in highs { not members[at] or high < limit })
    and if @verdict is :below {
      @peak.high < limit
    } else {
      (@verdict is :over) == any at, low in lows { members[at] and low >= limit }
    }
    and is_peak(@peak.low, members, lows)
    and is_peak(@peak.high, members, highs)
    and @pixels == count_true(members)
    and @pixels_at_risk == reaching_among(members, highs, limit)
    and @saturated_pixels + @too_low_pixels == reaching_among(members, highs, F32.infinity())
}

// `unbounded_pixels` is how many of the region's pixels have no upper bound, for either cause.
pub fn judge(
  index: Int,
  region: Watched,
  low: Tally,
  high: Tally,
  unbounded_pixels: Size,
  saturated_pixels: Size,
  seen: ProofOnly<Seen>,
) -> Finding {
  proved require region.pixels == count_true(seen.members)
  proved require low.adds(Tally {}, seen.members, seen.lows, region.limit_celsius)
  proved require high.adds(Tally {}, seen.members, seen.highs, region.limit_celsius)
  proved require unbounded_pixels == reaching_among(seen.members, seen.highs, F32.infinity())

  claim result.region == index
    and result.name == region.name
    and result.saturated_pixels == saturated_pixels
  claim identical(result.limit_celsius, region.limit_celsius) and result.sums_up(seen)

  peak = Estimate { low: low.peak(), high: high.peak() }
  prove is_peak(peak.low, seen.members, seen.lows) and is_peak(peak.high, seen.members, seen.highs)
  verdict: Verdict = if high.reaching_pixels == 0 {
    :below
  } else if peak.low >= region.limit_celsius {
    :over
  } else {
    :possibly_over
  }

  Finding {
    region: index,
    name: region.name,
    limit_celsius: region.limit_celsius,
    verdict,
    peak,
    pixels: region.pixels,
    pixels_at_risk: high.reaching_pixels,
    saturated_pixels,

    // No saturated pixel has an upper bound, so those are all among the unbounded ones, and the
    // rest are too low to explain. `each_unbounded_pixel_has_its_cause` in proved.stet proves that.
    too_low_pixels: unbounded_pixels - saturated_pixels,
  }
}
