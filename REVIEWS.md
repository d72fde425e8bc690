# Reviews

## 2027-01-09, at db7113f: no bug found

### What I tried
I called the built package from a separate project, and compared it with a model that I wrote in
Python.

- **Frames.** 4,357 random scenes with 11 million pixels, with settings at and between their limits,
  overlapping shapes of each kind, and counts around where the surface's glow runs out. Three million
  counts were made from a known temperature. Ranges, findings, rankings and overlays all agreed, with
  and without AVX-512, on one core and on two, and with several callers sharing a scene.
- **Drills.** 4,000 random drills, with flickers, gaps, ties, names that look alike, refusals, and
  reports along the way. All 14,062 requests for a report agreed with the model, in every field and
  text. Times, holds and shortest spells of 2^63 − 1 are right too.
- **Size.** A frame of 65,535 × 8,001, a region on each pixel of 640 × 512, 2,000 regions on top of
  each other, a polygon of 100,000 points, and two million readings with a report after each. None
  took over 4 s. I didn't try 65,535 × 65,535, whose reading alone needs 36 GB.
- README.md's three examples print what it says, and the demo runs.

### Known gaps, for the owner to decide
Each follows the rules in README.md or NOTES.md, so none is a bug, but each could mislead a debrief.
Unless it says otherwise, a case has README.md's camera, air and paint, a limit of 150 °C, and ten
minutes of readings, with reading i at i × 100 / 3 ms.

1. **A blank frame still clears a region on a mid-wave camera.** Take one of 4 microns and gain 3e8,
   which reads about 2,400 at 20 °C, with emissivity and transmission of 0.9 to 1. A frame at the dark
   count gives "panel: below its limit of 150 °C, at -73 °C or less, with no known lower bound".
   README.md's example of this is a camera that's blind to cool things, but this one sees them well.
   Should the -100 °C be a setting, or a count within the noise of the dark count never be believed?
2. **Ten minutes of real heat can be dismissed as flickers.** With a shortest spell of 500, each of
   these is only "possibly over", with no time over. Should a brief unseen or unknown moment end a
   spell?
   - A hold of 33, and an engine that's saturated in every reading. Every third reading comes after
     34 ms, so the text is "engine: possibly over its limit of 150 °C, at 701 °C or more, with no known
     upper bound; possibly over for 594.000 s, first at 0.000 s; unseen for 6.000 s, first at 0.099 s;
     6000 flickers ignored". No frame was dropped, and with a hold of 34 it's over for 600 s.
   - A hold of 40, an engine at 12000 (212 to 242 °C), and every 15th frame dropped: 1200 flickers.
   - A hold of 100, the same engine, and every 15th frame blank (1000): 1200 flickers. No hold helps.
3. **A flicker can still blame the wrong moment** (NOTES.md's open question). With a hold of 100 and a
   shortest spell of 500, an engine reads 2645, then 12000 for one frame at 12 s, and 7600 from 132 s
   on. It's "engine: possibly over its limit of 150 °C, at 212 to 242 °C; possibly over for 468.033 s,
   first at 12.000 s; 1 flicker ignored", though the doubt about the metal began two minutes later.
   Should "first at" skip a flicker that has below on both sides?
4. **An overlap can hide that a region is over.** A painted door with a limit of 200 °C reads 20000,
   and alone is "over its limit of 200 °C, at 314 to 357 °C". Mark it on a polished hull that reflects
   0 to 1000 °C, and it's "possibly over its limit of 200 °C, at 3842 °C or less, with no known lower
   bound", so a drill would give it no time over. The owner has settled this rule for single frames.
5. **A long hold can clear a region that was barely seen.** With a hold of 600,000, one reading of 2645
   at 0 gives "engine: below its limit of 150 °C, at 14 to 25 °C" for the whole ten minutes. The
   summary doesn't show that it rests on one reading.
