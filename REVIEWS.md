# Reviews

## 2027-01-09, at db7113f: no bug found

### What I tried
I called the built package from a separate project, and compared it with a model that I wrote in
Python.

- **Frames.** 4,357 random scenes with 11 million pixels, with settings at and between their limits,
  overlapping shapes of each kind, and counts around where the surface's glow runs out. Three million
  counts were made from a known temperature. Ranges, findings, rankings and overlays all agreed, with
  and without AVX-512, on one core and on two, and with several callers sharing a scene.
- **Drills.** 4,000 random drills, with flickers, gaps, ties, names that look alike, refusals, and
  reports along the way. All 14,062 requests for a report agreed with the model, in every field and
  text. Times, holds and shortest spells of 2^63 − 1 are right too.
- **Size.** A frame of 65,535 × 8,001, a region on each pixel of 640 × 512, 2,000 regions on top of
  each other, a polygon of 100,000 points, and two million readings with a report after each. None
  took over 4 s. I didn't try 65,535 × 65,535, whose reading alone needs 36 GB.
- README.md's three examples print what it says, and the demo runs.

### Known gaps, for the owner to decide
Each follows the rules in README.md or NOTES.md, so none is a bug, but each could mislead a debrief.
Unless it says otherwise, a case has README.md's camera, air and paint, a limit of 150 °C, and ten
minutes of readings, with reading i at i × 100 / 3 ms.

1. **A blank frame still clears a region on a mid-wave camera.** Take one of 4 microns and gain 3e8,
   which reads about 2,400 at 20 °C, with emissivity and transmission of 0.9 to 1. A frame at the dark
   count gives "panel: below its limit of 150 °C, at -73 °C or less, with no known lower bound".
   README.md's example of this is a camera that's blind to cool things, but this one sees them well.
   Should the -100 °C be a setting, or a count within the noise of the dark count never be believed?
2. **Ten minutes of real heat can be dismissed as flickers.** With a shortest spell of 500, each of
   these is only "possibly over", with no time over. Should a brief unseen or unknown moment end a
   spell?
   - A hold of 33, and an engine that's saturated in every reading. Every third reading comes after
     34 ms, so the text is "engine: possibly over its limit of 150 °C, at 701 °C or more, with no known
     upper bound; possibly over for 594.000 s, first at 0.000 s; unseen for 6.000 s, first at 0.099 s;
     6000 flickers ignored". No frame was dropped, and with a hold of 34 it's over for 600 s.
   - A hold of 40, an engine at 12000 (212 to 242 °C), and every 15th frame dropped: 1200 flickers.
   - A hold of 100, the same engine, and every 15th frame blank (1000): 1200 flickers. No hold helps.
3. **A flicker can still blame the wrong moment** (NOTES.md's open question). With a hold of 100 and a
   shortest spell of 500, an engine reads 2645, then 12000 for one frame at 12 s, and 7600 from 132 s
   on. It's "engine: possibly over its limit of 150 °C, at 212 to 242 °C; possibly over for 468.033 s,
   first at 12.000 s; 1 flicker ignored", though the doubt about the metal began two minutes later.
   Should "first at" skip a flicker that has below on both sides?
4. **An overlap can hide that a region is over.** A painted door with a limit of 200 °C reads 20000,
   and alone is "over its limit of 200 °C, at 314 to 357 °C". Mark it on a polished hull that reflects
   0 to 1000 °C, and it's "possibly over its limit of 200 °C, at 3842 °C or less, with no known lower
   bound", so a drill would give it no time over. The owner has settled this rule for single frames.
5. **A long hold can clear a region that was barely seen.** With a hold of 600,000, one reading of 2645
   at 0 gives "engine: below its limit of 150 °C, at 14 to 25 °C" for the whole ten minutes. The
   summary doesn't show that it rests on one reading.

## 2027-01-09, at a40ba84: no bug found

### What I tried
I looked where the review above didn't, again from a separate project.

- **Every count.** All 65,536 counts under each of 18,000 settings, against README.md's equation in
  80-bit floats. Many settings were built to put a whole count right where the surface's glow runs
  out, or at -100 °C. No range was narrower than the exact one, and none used over a quarter of the
  tolerance. In about 5,000 cases a count was within rounding of one of those two edges, and there I
  accepted a bound or none.
- **Other builds.** For 300 of those settings, ranges and both overlays are the same bit for bit in a
  caller's release, in its development, debug and smallest builds, in JavaScript and in Wasm. Valgrind
  found no bad read or write on six of them. I couldn't try ARM, a Mac or Windows.
- **Busy callers.** Measuring gives the same answers inside a parallel loop, in isolated tasks and
  after a deadline has passed. A scene still works after 80 calls were stopped by CPU or memory limits.
- **Odd arguments.** Heat scales that are tiny, huge, reversed or NaN, the text of odd limits,
  rectangles and points at the ends of Int, and polygons that have holes, cross themselves or are
  traced twice. A copy of a drill, made in the middle of a spell, goes on independently.
- **Size.** A drill of three million readings takes no more memory than one of 10,000. A scene of
  65,535 × 65,535 takes 3 s to make, though I didn't measure a frame that large either.

### More known gaps, for the owner to decide
These follow the documented rules too. Each case has README.md's camera, air and paint, limits of
150 °C, a hold of 1000 and an end of 600,000, unless it says otherwise. A "hull by a fire" has an
emissivity of 0.04 to 0.12, reflects 0 to 1000 °C, and has a limit of 250 °C.

6. **Two cameras in one drill cut each other's heat short.** README.md says that readings may come
   from any cameras, but each reading ends the one before it, and two at the same time are refused.
   Should each camera's reading stand on its own, or README.md say to keep a drill for each camera?
   Here one camera reads an engine at 12000 every 100 ms, and the other reads 50 ms after it.
   - If the second sees only a tail, the engine is "over for 300.000 s" and "unseen for 300.000 s",
     though its own camera saw it over for all 600 s. With a shortest spell of 500 it's only "possibly
     over", with "6000 flickers ignored". No frame is lost, and no hold helps.
   - If the second sees the engine's cool side at 2645, with the same shortest spell, it's "engine:
     possibly over its limit of 150 °C, at 212 to 242 °C; possibly over for 300.000 s, first at
     0.000 s; below since 599.950 s; 6000 flickers ignored". The hot side never cooled.
7. **A region that's marked smaller seems to have cooled.** A shape that leaves the frame is refused,
   so a caller whose camera pans will clip it. An engine's two pixels read 12000 and 2645 each second,
   and from 10 s on the scene marks only the second. It's "engine: over its limit of 150 °C, at 212 to
   242 °C; over for 10.000 s, first at 0.000 s; below since 10.000 s", though no count changed. Should
   a caller be able to say that a region is only partly in view?
8. **The low heat overlay paints "no known lower bound" as cold.** A hull by a fire reads 20000, which
   is "3842 °C or less, with no known lower bound". In `heat_overlay(:low, 0.0, 600.0)` it's pure black,
   darker than paint at 14 °C. That's the false look of polished metal that SPEC.md warns of. Should
   it have a color of its own, as a missing upper bound does?
9. **One dead pixel can lead the ranking.** A tail's two pixels read 1000 and 2645 all drill, and the
   landing gear reads 7600 (141 to 163 °C) from 60 s on. The tail ranks above the gear, for a frame
   and for the drill, as "tail: possibly over its limit of 150 °C, at 14 °C or more, with no known
   upper bound". The text doesn't say that the cause is a count too low to explain, and not heat.
   Should a finding count such pixels, as it does saturated ones?
10. **Ten minutes of saturation can rank under one second over.** A hull by a fire reads 60,000 all
    drill, which its reflections could explain. It's "possibly over its limit of 250 °C, at an unknown
    temperature, with no known upper bound", just as if its pixel were dead, and it ranks under a door
    that read 9000 for one second. Should a summary say how long a region was saturated?

## What the owner has decided since
The ticket "Four ways that a debrief hides real heat" settled these gaps, and README.md has the rules.

- **Changed:** late and dropped frames (2), a camera that sees other regions (6), the low heat overlay
  (8), and saying why there's no upper bound (9 and 10).
- **Kept:** a blank frame ends a spell (2), a flicker can be when "possibly over" first began (3), a
  name is one view of one thing (6 and 7), and the rankings (9 and 10).

Gaps 1, 4 and 5 are as they were.
