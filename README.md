# thermal
This package turns a thermal camera's raw counts into temperature ranges, for reviewing airport fire
drills.

Polished metal mostly shows the camera its surroundings, so it can look cool while it's dangerously
hot. The package takes out reflected heat and the air's effects, and gives every pixel a low and a
high temperature. You mark regions, such as an engine or a door, and give each a limit. The package
then ranks those that could exceed their limits, for one frame or a whole drill, and draws overlays.

Start with the example, and read the limits before you rely on a debrief. What's proved and what's
only tested come next, and the full rules are at the end.

## From raw frames to a ranking
Make a program, and add this package to it. PATH is the folder that has this file.

    stet new debrief tool empty
    cd debrief
    stet add PATH station/thermal

Put this in src/main.stet, and run it with `stet run`.

```stet
import station/thermal { Air, Camera, Drill, Range, Rectangle, Region, Scene, Surface }

const camera = Camera {
  width: 3,
  height: 1,
  wavelength_microns: 10.0,
  gain: 220_000.0,
  dark_count: 1000,
  noise_counts: 4,
  saturation_count: 60_000,
}

const air = Air { transmission: Range(0.85, 0.95), celsius: Range(10.0, 30.0) }
const paint = Surface { emissivity: Range(0.88, 0.95), reflected_celsius: Range(0.0, 40.0) }
const polished = Surface { emissivity: Range(0.04, 0.12), reflected_celsius: Range(0.0, 40.0) }

// Each frame has its time in milliseconds, and a raw count for each pixel.
const frames: List<(Int, List<u16>)> = [
  (0, [2645, 2630, 2645]),
  (1000, [9000, 3900, 3900]),
  (2000, [2645, 2630, 2645]),
]

fn one_pixel(name: Str, x: Int, surface: Surface, limit_celsius: F32) -> Region {
  Region {
    name,
    shape: :rectangle(Rectangle { x, y: 0, width: 1, height: 1 }),
    surface,
    limit_celsius,
  }
}

fn main() {
  regions = [
    one_pixel("engine", 0, paint, 150.0),
    one_pixel("hull", 1, polished, 250.0),
    one_pixel("door", 2, paint, 150.0),
  ]

  // Any pixel that's in no region is taken to be paint.
  scene = Scene(camera, air, paint, regions)

  // A finding stands for at most a second, and heat has to last half a second to count as over.
  var drill = Drill(hold_ms: 1000, shortest_spell_ms: 500)
  for (time_ms, frame) in frames { drill.add(time_ms, scene.measure(frame)) }

  report = drill.report(end_ms: 3000)
  for place, summary in report.ranking() { Console.print("{place + 1}. {summary}") }
  for summary in report.summaries {
    if summary.verdict is :below { Console.print("-  {summary}") }
  }
}
```

It prints:

```text
1. engine: over its limit of 150 °C, at 165 to 190 °C; over for 1.000 s, first at 1.000 s; below since 2.000 s
2. hull: possibly over its limit of 250 °C, at 157 to 597 °C; possibly over for 1.000 s, first at 1.000 s; below since 2.000 s
-  door: below its limit of 150 °C, at 60 to 72 °C
```

The hull and the door both read 3900. That's at most 72 °C on paint, but it could be 597 °C on
polished metal.

A *scene* describes the camera, the air and the regions, and serves any number of frames. Measuring
a frame gives a *reading*, which has a *finding* for each region. A *drill* takes readings in order,
and its report has a *summary* for each region. Each finding stands for at most the drill's *hold*.
A run of time over a limit is a *spell*, and one that's too short to count is a *flicker*.

demo/ reviews a larger, made-up drill, and saves one frame's overlays as a picture. Run it from this
folder:

    stet build demo/main.stet -o tmp/demo && tmp/demo tmp/drill.ppm

## Limits that could mislead a debrief
A region can look safer than it was:

- **A range is only as good as the ranges that you gave.** If a surface could be reflecting a fire,
  include that in its `reflected_celsius`.
- **A blank frame or a dead pixel can clear a region.** A count is believed if it could come from a
  surface warmer than -100 °C, so a pixel that's stuck at an ordinary count is believed too. On a
  4-micron camera with a gain of 3e8, and transmission and emissivity of 0.9 to 1, a frame at the
  dark count reads "-73 °C or less", which is below a limit of 150 °C. At 1 micron with a gain of
  1e9, the camera is blind to cool things, and that frame reads "484 °C or less", which is below a
  limit of 600 °C.
- **Changes between readings are missed.** A region that flares up and cools again within one hold
  can be called below, so choose a hold that's short enough.
- **A long hold can clear a region on a single reading.** With a hold of ten minutes, one cool
  reading at 0 clears it for all ten, and the summary doesn't show how little it rests on.
- **A name means one view of one thing.** Two cameras on the same part need two names, or each one's
  findings end the other's. A region that's later marked smaller is judged only on what's left, so
  it can seem to have cooled.
- **An overlap can hide that a region is over.** A painted door that's marked on a polished hull
  gets the hull's wide range, unless the hull is marked around it. It may then be only possibly
  over, and get no time over.
- **A blank frame that's possibly over ends a spell,** unless you leave it out of the drill. Many of
  them can cut lasting heat into flickers.
- **Saturation isn't always time over.** If reflections could explain it, the region is only
  possibly over, so ten minutes of it rank under one second over.
- **Black in the low heat overlay needn't be cold.** A pixel whose lower bound is known, but at or
  under the scale's black, is black however high its upper bound is.

A region can also look worse than it was:

- **One dead pixel can lead the ranking.** A count that's too low to explain has no upper bound, so
  its region is at least possibly over for as long as that lasts. It can then rank ahead of one
  that's really near its limit. Look for "too low to explain" in its text.
- **A surface that's truly colder than -100 °C can't be cleared,** unless its ranges also allow it
  to be warmer. Counts alone can't tell it from a dead pixel.
- **Two brief flames add up to one spell** if there's only unseen time between them.
- **A flicker can be when "possibly over" first began,** even if the real doubt came minutes later.

## What's proved
The proofs are about what the package does with each pixel's low and high estimates. **That those
estimates are right is only tested.** proved.stet states the main proved rules as a caller sees
them.

These hold for every frame size and any number of regions:

- **Settings.** A scene is accepted exactly when its settings are in the ranges that NOTES.md gives,
  and each shape is inside the frame and covers a pixel. A frame is accepted exactly when it's the
  right size. No call panics, unless it runs out of memory. Making a scene, measuring, ranking,
  drawing an overlay, adding a reading and reporting always come to an end.
- **Shapes.** A region has exactly the pixels of its rectangle or mask, or those whose centers its
  polygon winds around.
- **Ranges.** A pixel's estimates come from the least and the most radiance that the package works
  out for the surfaces marked on it, or for the background if it's in no region. The fast vector
  code gives exactly what the same arithmetic gives one pixel at a time (model.stet).
- **Saturation.** Every saturated pixel has no known upper bound, so a region that has one is never
  called below its limit. The number of saturated pixels is exact, for the frame and for each
  region. A finding's pixels too low to explain are exactly its others with no known upper bound, so
  the two numbers add up to all that have none. Which counts are too low is only tested.
- **Verdicts.** A region is called below its limit exactly when the high estimate of each of its
  pixels is below it. Otherwise it's over exactly when some pixel's low estimate is at or above the
  limit. Its peak has the highest of its low estimates and of its high ones, and its counts of
  pixels and of pixels at risk are exact.
- **The ranking** has the finding of every region that isn't called below its limit, once, and no
  other. Those that are over come first. Within each verdict, the one whose high estimate is further
  past its limit comes first, and ties go as NOTES.md says.
- **The risk overlay** is magenta exactly where the high estimate has no upper bound. Elsewhere, a
  pixel is clear if it's in no region, and blue if its high estimate is below all of its regions'
  limits. Any other is red if its low estimate reaches one of those limits, and amber if not.
- **The heat overlay** is magenta exactly where the high estimate has no upper bound. Elsewhere it's
  gray exactly where you chose the low bound and none is known, and any other pixel shows its
  estimate for the bound that you chose. The scale's colors are only tested.

These hold for every drill. They're about the readings that you added, and not about what happened
between them:

- **Refusals.** A drill refuses just what's listed under "Drills", and a refusal leaves it as it
  was.
- **Summaries.** Each name has exactly one, with its limit. Its total in each state is exactly the
  time that it spent in that state, with flickers counted as possibly over. The four totals add up
  to exactly the drill's length, and its verdict follows from them. Its totals saturated and too low
  to explain are exactly the time that such findings stood.
- **Other readings.** Leaving out readings that lack a region's name changes neither its totals nor
  its verdict. That the rest of its summary stays the same is only tested.
- **Flickers.** A region is called over exactly when there's a stretch in which it was over or
  unseen at every millisecond, and over for at least the shortest spell in all. With a shortest
  spell of 1, it has no flickers, and all of its time over counts.
- **Clearing.** A region is only called below if each of its findings was below, and those findings'
  holds cover all the time from 0 to the end.
- **Peaks.** No finding's low or high is above its region's peak. So if one had no known upper
  bound, the peak has none.
- **A drill's ranking** has every summary that isn't below, once, and no other. They're in order of
  their totals and then their peaks, as "Drills" says.

## What's only tested
The proofs stop at one pixel's arithmetic (response.stet and planck.stet), which turns a count into
a radiance, and that into a temperature. So these are only tested:

- Temperatures agree with a plain F64 version (tests/helpers/plain.tests) within 0.01 °C plus 10
  parts in a million of the temperature in kelvin. A range is never narrower than the plain one,
  even where regions overlap. No estimate is NaN, and a high one that was would count as having no
  upper bound.
- When a simulated camera looks at a known temperature, that temperature is in the range.
- A count that's too low to explain gets no bounds, and no high estimate is under -100 °C. Within
  the tolerance of -100 °C, a pixel may get both bounds or neither.
- F64 rounding doesn't decide a range where air and reflections explain a count exactly.
- A reading's texts give no estimate under absolute zero.

The rest of a drill's report is tested against a plain version that looks at each millisecond
(tests/plain_debrief.tests). That covers the summaries' order, each `first_ms`, the two longest
times, the number of flickers, "below since" and the worst finding. It also checks that a peak's low
and high come from the region's own findings, and that the ranking's last ties go to the first to
appear.

Examples test which fault a refusal names, the wording of every text, and the bytes of each color.

Scripts in test/ check the built program. Its answers are the same on one core and on two, and with
or without AVX-512. They're right on frames of the greatest width and height, and for ten-minute
drills of up to 720,000 names. The example above prints just what's shown.

Settings, frame sizes, heat scales and what a drill is given are checked as they come in. No rule
rests on any other check at run time.

## The rules in full
NOTES.md has the settings' allowed ranges, and some finer points.

### The camera
The camera sees one wavelength, and gives 16-bit counts. With transmission `t` and emissivity `e`, a
surface at `T` kelvin reads

    count   = dark_count + t·e·glow(T) + t·(1 − e)·glow(reflected) + (1 − t)·glow(air)
    glow(T) = gain / (exp(14387.77 / (wavelength_microns·T)) − 1)

give or take `noise_counts`, and half a count for rounding. A pixel's range holds every `T` that
fits its count, for any values in the ranges that you gave.

- A count at or above `saturation_count` is *saturated*, which may be real heat. It has a low
  estimate, but no known upper bound. **Such a high estimate is infinite.**
- If reflections and air alone could explain a count, it has no known lower bound. Such a low
  estimate is absolute zero, -273.15.
- A count is *too low to explain* if even the coldest reflections and air leave nothing for the
  surface, or if its high estimate would be under -100 °C. The pixel is dead, or the scene is
  described wrongly. It gets neither bound, so its region can't be called below its limit, and it
  isn't counted as saturated. That goes for the background too. A saturated count is never too low.
- In the last two rules, a surface's glow counts as none if it adds less than 1/8192 of a count at
  the lowest `t` and `e`, since its temperature would depend on rounding.

A range that lacks a bound reads `701 °C or more, with no known upper bound`, or
`246 °C or less, with no known lower bound`. One with neither reads
`an unknown temperature, with no known upper bound`.

### Frames
`Scene(camera, air, background, regions)` checks its settings, and fails with a `BadScene` that
names the one at fault. A region's shape is a `:rectangle`, a `:polygon` of (x, y) points or a
`:mask`. Where regions overlap, a pixel's range covers all their surfaces, and each region is
judged by it. Its count is too low to explain if it's too low for any one of those surfaces.

`scene.measure(frame)` takes the raw counts row by row. It returns a `Reading`, or fails with
`WrongFrameSize`.

- `reading.at(x, y)` is one pixel's range in °C, and `lows()` and `highs()` have every pixel's.
- `reading.saturated_pixels()` is how many of the counts are saturated.
- `reading.findings` has each region's `verdict`, which is `:below`, `:possibly_over` or `:over`,
  and its `peak`, which is the range of its hottest spot. A finding also counts its `pixels`,
  `pixels_at_risk`, `saturated_pixels` and `too_low_pixels`. Its text ends with the last two, if it
  has any, as in `; 1 pixel saturated; 3 pixels too low to explain`.
- `reading.ranking()` has the findings that aren't below. Those that are over come first, and then
  those that may be, each by how far the high estimate is past the limit.
- `reading.risk_overlay()` gives RGBA pixels. They're blue below the limit, amber if possibly over,
  red if over, and clear outside the regions.
- `reading.heat_overlay(:high, 0.0, 600.0)` gives RGBA pixels for the `:low` or `:high` estimates,
  on a scale from black to white. With `:low`, a pixel that has an upper bound but no known lower
  bound is gray, (128, 128, 128, 255), on every scale.

Both overlays are magenta wherever there's no known upper bound.

### Drills
Times are whole milliseconds from the drill's start, 0. A finding stands from its reading's time
until the next finding of the same name, the end, or the end of its *hold*, whichever comes first.
While it stands, its region is over, possibly over or below, as it says. At all other times the
region is *unseen*.

- `Drill(hold_ms, shortest_spell_ms)` makes an empty drill. The shortest spell is 1 if you leave it
  out.
- `drill.add(time_ms, reading)` takes a reading from any scene, and matches regions by their exact
  names. A reading that lacks a name does nothing to that region, so several cameras can share a
  drill, though the readings' times must still rise.
- `drill.report(end_ms)` returns a `Report` on the time from 0 to `end_ms`. You can keep adding
  afterward.
- `report.summaries` has a `Summary` for each name, in order of first appearance.
- `report.ranking()` has the summaries that aren't below. They go by the longest total over, then
  possibly over, and then unseen. Ties go to the peak whose high is further past its limit, then
  whose low is, and then to the first to appear.

A drill fails with a `BadDrill`, which says what's wrong and names any region at fault. That leaves
the drill as it was. It refuses:

- a hold or a shortest spell under 1;
- a time that's negative, or not after the last reading's;
- a reading in which two regions share a name, which a scene allows;
- a reading that gives a known name a different limit;
- a report with no readings, or whose end isn't after the last reading's time.

A summary has its region's `name` and `limit_celsius`, and these:

- `verdict` is `:over` if the region ever was, apart from flickers. Otherwise it's `:possibly_over`
  if it ever was or it had a flicker, then `:not_shown_to_be_below` if it was ever unseen, and else
  `:below`.
- `peak` has the highest low and the highest high of all its findings.
- `over`, `possibly_over`, `below` and `unseen` each have that state's `total_ms`, and its
  `first_ms`, which is none if it never began.
- `saturated` and `too_low` have the same for the time that a finding with such a pixel stood. They
  overlap the four states, and flickers don't affect them.
- `longest_over_ms` is the length of its longest spell, and `longest_not_below_ms` is its longest
  unbroken time of anything but below. Each is 0 if there's none.
- `flickers` is how many of its spells were too short to count.
- `below_since_ms` says since when it has been below without a break. It's none unless it ends
  below.
- `worst` is its worst finding, and `worst_ms` is that reading's time. The worse verdict wins, then
  the higher high, then the higher low, and then the earliest.

### Spells and flickers
A flame that crosses a region for one frame makes it over for that frame. To keep that out of the
debrief, give the drill a shortest spell.

- A *spell* is a run of time over, which only a finding of below or possibly over ends. It runs on
  across readings and scenes, so the shortest spell may be longer than the hold.
- Unseen time pauses a spell, however long it lasts. A spell's length is its time over, and its
  pauses stay unseen time.
- A spell that's at least as long as the shortest spell counts in full, from its first moment. A
  shorter one is a *flicker*, and the summary's text then ends as in `; 1 flicker ignored`.
- A flicker isn't time over. It's left out of `over` and `longest_over_ms`, so it never earns the
  verdict `:over`, or a place in the ranking by time over.
- A flicker counts as possibly over, whatever is on either side of it. The region wasn't below then,
  so it isn't cleared, and stays in the ranking.
- The peak and the worst finding still come from all of a region's findings, even a flicker's.
- A report judges a spell that's still going, or paused, by its length up to the report's end. That
  doesn't affect later reports.

## Speed and memory
On an AMD EPYC, a ten-minute drill of 18,000 frames of 640 × 512 takes 3.6 to 7 s. bench/README.md
has the details, and says how to time your own machine.

A frame of 50,000 pixels or more is measured on two cores, one for each bound. The second stays busy
for as long as frames keep coming, so set `STET_CORES=1` if CPU time matters more than speed.

A reading takes about 8.4 bytes a pixel. Adding one to a drill only visits that reading's regions,
and 24 of them take about 1 µs, whatever the frame's size. A drill keeps about 0.36 KB for each
name, and nothing for each reading.
