# thermal
Converts a thermal camera's raw counts to temperature ranges, for reviewing airport fire drills.

Polished metal mostly shows the camera its surroundings, so it can look cool while it's dangerously
hot. This package takes out reflected heat and the air's effects, and gives every pixel a low and a
high temperature. It then ranks the marked regions that could exceed their limits, and draws overlays.
Over a whole drill, it sums up each region in a line.

## Using it
Add this folder to your project with `stet add PATH station/thermal`.

```stet
import station/thermal { Air, Camera, Range, Rectangle, Region, Scene, Surface }

fn main() {
  camera = Camera {
    width: 3,
    height: 1,
    wavelength_microns: 10.0,
    gain: 220_000.0,
    dark_count: 1000,
    noise_counts: 4,
    saturation_count: 60_000,
  }

  air = Air { transmission: Range(0.85, 0.95), celsius: Range(10.0, 30.0) }
  paint = Surface { emissivity: Range(0.88, 0.95), reflected_celsius: Range(0.0, 40.0) }
  polished = Surface { emissivity: Range(0.04, 0.12), reflected_celsius: Range(0.0, 40.0) }
  hull = Region {
    name: "hull",
    shape: :rectangle(Rectangle { x: 1, y: 0, width: 1, height: 1 }),
    surface: polished,
    limit_celsius: 250.0,
  }

  // Unmarked pixels are taken to be paint. One scene serves any number of frames.
  scene = Scene(camera, air, paint, [hull])
  reading = scene.measure([3900, 3900, 60_000])
  for x in 0..3 {
    if reading.at(x, 0) is some(estimate) { Console.print("{estimate}") }
  }

  for finding in reading.ranking() { Console.print("{finding}") }
}
```
```text
60 to 72 °C
157 to 597 °C
701 °C or more, with no known upper bound
hull: possibly over its limit of 250 °C, at 157 to 597 °C
```

| Call | What it gives |
|-|-|
| `Scene(camera, air, background, regions)` | A checked scene, or a `BadScene` failure that names the setting at fault |
| `scene.measure(frame)` | A `Reading` of the raw counts, which go row by row, or a `WrongFrameSize` failure |
| `reading.at(x, y)`, `lows()`, `highs()` | One pixel's range in °C, or every pixel's. **A high is infinite if there's no known upper bound** |
| `reading.saturated_pixels()` | How many counts are at or above the camera's `saturation_count` |
| `reading.findings` | Each region's verdict (`:below`, `:possibly_over` or `:over`), the range of its hottest spot, and its counts of `pixels`, `pixels_at_risk`, `saturated_pixels` and `too_low_pixels` |
| `reading.ranking()` | The findings that aren't `:below`: first those that are over, then those that may be, each by how far the high estimate is past the limit |
| `reading.risk_overlay()` | RGBA pixels: blue below the limit, amber possibly over, red over, and clear outside the regions |
| `reading.heat_overlay(:high, 0.0, 600.0)` | RGBA pixels for the `:low` or `:high` estimates, on a scale from black to white |

Both overlays are magenta wherever there's no known upper bound. In the `:low` heat overlay, a pixel
that has an upper bound but no known lower bound is gray, (128, 128, 128, 255), on every scale. One
whose lower bound is known, but at or under the scale's black, is still black, however high its upper
bound is.

A region is a `:rectangle`, a `:polygon` of (x, y) points or a `:mask`. Where regions overlap, a
pixel's range covers all their surfaces.

A low estimate of absolute zero, -273.15, means that there's no known lower bound. The text of such a
range is `246 °C or less, with no known lower bound`, or if it has no upper bound either,
`an unknown temperature, with no known upper bound`.

A pixel with no known upper bound is either saturated, which may be real heat, or too low to explain,
which is a dead pixel or a wrongly described scene (see The camera). A finding's text ends with how
many it has of each, if any, as in `; 1 pixel saturated; 3 pixels too low to explain`.

demo/ reviews one frame of a made-up drill and then the whole drill, and saves that frame's overlays
as a picture:

    stet build demo/main.stet -o tmp/demo && tmp/demo tmp/drill.ppm

## Reviewing a whole drill
Import `Drill` too, and add this to the end of `main` above. Times are whole milliseconds from the
drill's start, 0.

```stet
  var drill = Drill(hold_ms: 1000)
  drill.add(0, scene.measure([2645, 2630, 2645]))
  drill.add(1000, scene.measure([2645, 9000, 2645]))
  drill.add(2500, scene.measure([2645, 2630, 2645]))
  for summary in drill.report(3000).ranking() { Console.print("{summary}") }
```
```text
hull: over its limit of 250 °C, at 603 to 1680 °C; over for 1.000 s, first at 1.000 s; unseen for 0.500 s, first at 2.000 s; below since 2.500 s
```

A finding stands from its reading's time until the next finding of the same name, the end, or the end
of its hold, whichever comes first. While it stands, its region is over, possibly over or below, as it
says. At all other times the region is unseen. A reading that lacks a name does nothing to that region,
so several cameras can share a drill, though the readings' times must still rise.

- **Changes between readings are missed,** so a region that flares up and cools again within one hold
  can be called below. Choose a hold that's short enough.
- **A name means one view of one thing.** Two cameras on the same part need two names, or each one's
  findings end the other's. A region that's later marked smaller is judged only on what's left, so it
  can seem to have cooled.

| Call | What it gives |
|-|-|
| `Drill(hold_ms, shortest_spell_ms)` | An empty drill, in which one finding stands for at most `hold_ms`. The shortest spell is optional, and is 1 if you leave it out (see Flickers) |
| `drill.add(time_ms, reading)` | Nothing. Readings may come from any scenes and cameras, since regions are matched by exact name |
| `drill.report(end_ms)` | A `Report` on the time from 0 to `end_ms`. You can keep adding afterward |
| `report.summaries` | A `Summary` for each name, in order of first appearance |
| `report.ranking()` | The summaries that aren't `:below`: by the longest total over, then possibly over, then unseen. Ties go to the peak whose high is further past its limit, then whose low is, then to the first to appear |

| A summary's | What it is |
|-|-|
| `name`, `limit_celsius` | The region's |
| `verdict` | `:over` if it ever was, apart from flickers, else `:possibly_over` if it ever was or it had a flicker, else `:not_shown_to_be_below` if it was ever unseen, else `:below` |
| `peak` | The highest low and the highest high of all its findings |
| `over`, `possibly_over`, `below`, `unseen` | That state's `total_ms`, and its `first_ms`, which is none if it never began |
| `saturated`, `too_low` | The same for the time that a finding with a saturated pixel stood, and one with a pixel that's too low to explain. These overlap the four states, and flickers don't affect them |
| `longest_over_ms`, `longest_not_below_ms` | Its longest spell over, without the pauses (see Flickers), and its longest unbroken time of anything but below, or 0 if there's none |
| `flickers` | How many of its spells over were too short to count |
| `below_since_ms` | Since when it has been below without a break, or none if it doesn't end below |
| `worst`, `worst_ms` | Its worst finding, and that reading's time. The worse verdict wins, then the higher high, then the higher low, then the earliest |

These fail with a `BadDrill`, which says what's wrong and names any region at fault, and they leave
the drill as it was:

- a hold or a shortest spell under 1;
- a time that's negative, or not after the last reading's;
- a reading in which two regions share a name, which a scene allows;
- a reading that gives a known name a different limit;
- a report with no readings, or whose end isn't after the last reading's time.

### Flickers
A flame that crosses a region for one frame makes it over for that frame. To keep that out of the
debrief, give the drill a shortest spell. A spell over that's shorter than that is a *flicker*. One
that's at least that long counts in full, from its first moment.

```stet
  var patient = Drill(hold_ms: 1000, shortest_spell_ms: 500)
  patient.add(0, scene.measure([2645, 2630, 2645]))
  patient.add(1000, scene.measure([2645, 9000, 2645]))
  patient.add(1040, scene.measure([2645, 2630, 2645]))
  for summary in patient.report(2000).ranking() { Console.print("{summary}") }
```
```text
hull: possibly over its limit of 250 °C, at 603 to 1680 °C; possibly over for 0.040 s, first at 1.000 s; below since 1.040 s; 1 flicker ignored
```

- A flicker isn't time over. It's left out of `over` and `longest_over_ms`, so it never earns the
  verdict `:over`, or a place in the ranking by time over.
- **A flicker counts as possibly over,** whatever is on either side of it, and can be when that first
  began. The region wasn't below then, so it isn't cleared, and stays in the ranking.
- The peak and the worst finding still come from all of a region's findings, even a flicker's.
- A spell runs on across readings and scenes, so the shortest spell may be longer than the hold. Only
  a finding of below or possibly over ends it. Unseen time pauses it, however long that lasts. A
  spell's length is its time over, and its pauses stay unseen time.
- **So two brief flames with only unseen time between them add up.**
- **A blank frame is possibly over, so it ends a spell,** unless you leave it out of the drill.
- A report judges a spell that's still going, or paused, by its length up to the report's end. That
  doesn't affect later reports.

## The camera
With transmission `t` and emissivity `e`, a surface at `T` kelvin reads

    count   = dark_count + t·e·glow(T) + t·(1 − e)·glow(reflected) + (1 − t)·glow(air)
    glow(T) = gain / (exp(14387.77 / (wavelength_microns·T)) − 1)

give or take `noise_counts`, and half a count for rounding. A pixel's range holds every `T` that fits
its count, for any values in the ranges that you gave. **So it's only as good as those ranges.** If
a surface could be reflecting a fire, include that in its `reflected_celsius`.

- A saturated pixel has a low estimate, but no upper bound.
- If reflections and air alone could explain a count, its low estimate is absolute zero.
- A count is too low to explain if even the coldest reflections and air leave nothing for the surface,
  or if its high estimate would be under -100 °C. The pixel is dead or the scene is described wrongly.
  It gets neither bound, so its region can't be called below its limit, and it isn't counted as
  saturated. That goes for the background too. Where regions overlap, it happens if the count is too
  low for any one of their surfaces. A saturated count is never too low.
- In the last two rules, a surface's glow counts as none if it adds less than 1/8192 of a count at
  the lowest `t` and `e`. Its temperature would depend on rounding.

Counts alone can't tell a dead pixel from a very cold one, so the rule about -100 °C has two limits:

- **A surface that's truly that cold can't be cleared,** unless its ranges also allow it to be warmer
  than -100 °C.
- **A dead pixel is still believed if its count could come from a warmer surface.** It may be stuck at
  an ordinary count, or the camera may be blind to cool things. At 1 micron with a gain of 1e9, soot
  at the dark count reads "484 °C or less", so a blank frame is below a limit of 600 °C.

## What's proved
The proofs are about what the package does with each pixel's low and high estimates. **That those
estimates are right is only tested,** and so is the rule that a count that's too low to explain gets
no bounds. proved.stet states the main proved rules as a caller sees them.

These hold for every frame size and any number of regions:

- **Settings.** A scene is accepted exactly when its settings are in the ranges that NOTES.md gives,
  and each shape is inside the frame and covers a pixel. A frame is accepted exactly when it's the
  right size. No call panics, unless it runs out of memory. Making a scene, measuring, ranking,
  drawing an overlay, adding a reading and reporting always come to an end.
- **Shapes.** A region has exactly the pixels of its rectangle or mask, or those whose centers its
  polygon winds around.
- **Ranges.** A pixel's estimates come from the least and the most radiance that the package works out
  for the surfaces marked on it, or for the background if it's in no region. The fast vector code
  gives exactly what the same arithmetic gives one pixel at a time (model.stet).
- **Saturation.** Every saturated pixel has no known upper bound, so a region that has one is never
  called below its limit. The number of saturated pixels is exact, for the frame and for each region.
  A finding's pixels too low to explain are exactly its others with no known upper bound, so the two
  numbers add up to all that have none. Which counts are too low is only tested.
- **Verdicts.** A region is called below its limit exactly when the high estimate of each of its
  pixels is below it. Otherwise it's over exactly when some pixel's low estimate is at or above the
  limit. Its peak has the highest of its low estimates and of its high ones, and its counts of pixels
  and of pixels at risk are exact.
- **The ranking** has the finding of every region that isn't called below its limit, once, and no
  other. Those that are over come first. Within each verdict, the one whose high estimate is further
  past its limit comes first, and ties go as NOTES.md says.
- **The risk overlay** is magenta exactly where the high estimate has no upper bound. Elsewhere, a
  pixel is clear if it's in no region, and blue if its high estimate is below all of its regions'
  limits. Any other is red if its low estimate reaches one of those limits, and amber if not.
- **The heat overlay** is magenta exactly where the high estimate has no upper bound. Elsewhere it's
  gray exactly where you chose the low bound and none is known, and any other pixel shows its
  estimate for the bound that you chose. The scale's colors are only tested.

These hold for every drill. They're about the readings that you added, and not about what happened
between them:

- **Refusals.** A drill refuses just what's listed under "Reviewing a whole drill", and a refusal
  leaves it as it was.
- **Summaries.** Each name has exactly one, with its limit. Its total in each state is exactly the
  time that it spent in that state, with flickers counted as possibly over. The four totals add up
  to exactly the drill's length, and its verdict follows from them. Its totals saturated and too low
  to explain are exactly the time that such findings stood.
- **Other readings.** Leaving out readings that lack a region's name changes neither its totals nor
  its verdict. That the rest of its summary stays the same is only tested.
- **Flickers.** A region is called over exactly when there's a stretch in which it was over or unseen
  at every millisecond, and over for at least the shortest spell in all. With a shortest spell of 1,
  it has no flickers, and all of its time over counts.
- **Clearing.** A region is only called below if each of its findings was below, and those findings'
  holds cover all the time from 0 to the end.
- **Peaks.** No finding's low or high is above its region's peak. So if one had no known upper bound,
  the peak has none.
- **A drill's ranking** has every summary that isn't below, once, and no other. They're in order of
  their totals and then their peaks, as above.

## What's only tested
The proofs stop at one pixel's arithmetic (response.stet and planck.stet), which turns a count into
a radiance, and that into a temperature. So these are only tested:

- Temperatures agree with a plain F64 version (tests/helpers/plain.tests) within 0.01 °C plus 10 parts in a
  million of the temperature in kelvin, and a range is never narrower than the plain one, even where
  regions overlap. No estimate is NaN. (A high one would count as having no upper bound.)
- When a simulated camera looks at a known temperature, that temperature is in the range.
- A count that's too low to explain gets no bounds, and no high estimate is under -100 °C. Within the
  tolerance of -100 °C, a pixel may get both bounds or neither.
- F64 rounding doesn't decide a range where air and reflections explain a count exactly.
- A reading's texts give no estimate under absolute zero.

So are which setting a `BadScene` names, the wording of a finding or a range, and the bytes of each
color.

The rest of a drill's report is tested against a plain version that looks at each millisecond
(tests/plain_debrief.tests): the summaries' order, each `first_ms`, the longest
spells, the number of flickers, "below since", the worst finding, that a peak's low and high
come from the region's own findings, and that the ranking's last ties go to the first to appear. Which
reason a refusal gives, and the wording of a summary or a refusal, are tested by examples.

Scripts check the built program: test/drill.sh that its answers are the same on one core and on two,
and with or without AVX-512, test/large.stet that they're right on frames of the greatest width and
height, and test/long_drill.stet that they're right for ten-minute drills of up to 720,000 names.

Settings, frame sizes, heat scales and what a drill is given are checked as they come in. No rule
rests on any other check at run time.

## Speed
bench/drill reviews a ten-minute drill: 18,000 frames of 640 × 512 with 40 regions, a new scene every
150 frames, and findings, a ranking and both overlays for each frame. On an AMD EPYC it takes:

| Two cores, AVX-512 | One core, AVX-512 | Two cores, AVX2 |
|-|-|-|
| 3.6 s | 5.6 s | 7.0 s |

bench/ times each call on its own, with 24 overlapping regions and random counts:

| Frame | `Scene` | `measure` | `risk_overlay` | `heat_overlay` |
|-|-|-|-|-|
| 640 × 512, AVX-512 | 0.21 ms | 0.18 ms | 0.02 ms | 0.04 ms |
| 640 × 512, AVX2 | 0.22 ms | 0.31 ms | 0.04 ms | 0.08 ms |
| 8192 × 8192, AVX-512 | 27 ms | 49 ms | 14 ms | 21 ms |

- A frame of 50,000 pixels or more is measured on two cores, one for each bound. The second stays busy
  for as long as frames keep coming, so set `STET_CORES=1` if CPU time matters more than speed.
- Real pictures measure faster than random counts, since smooth background is looked up in a table.
- A heat overlay of the low estimates can take several times as long as one of the high estimates,
  because they're in the second core's cache.

A reading takes about 8.4 bytes a pixel. The drill's scene takes about 300 KB, half of it the table.

Adding a reading of 24 regions to a `Drill` takes about 1 µs, whatever the frame's size. It only
visits that reading's regions. A drill keeps about 0.36 KB for each name, and
nothing for each reading.

To time your own machine:

    stet build bench/drill/main.stet -o tmp/drill && tmp/drill
    stet build bench/main.stet -o tmp/bench && tmp/bench 640 512
