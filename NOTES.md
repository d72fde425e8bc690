# Notes

## Rules that must always hold
proved.stet cites these by number.

1. A region is called below its limit only if the high estimate of every pixel in it is below it.
   Every other region is in the ranking, with the worst first.
2. A saturated pixel is always marked as having no known upper bound, so a region that has one is
   never called below its limit.
3. The fast code agrees with the plain version: exactly on the count of saturated pixels, and on
   temperatures within the tolerance that README.md gives.
4. If the camera, the air and the surface are as described, the true temperature is in the pixel's
   range, however shiny the surface is.
5. No pixel has a high estimate under -100 °C, so no region is cleared on the strength of one. A
   count that would give one is too low to explain, and gets neither bound.
6. In a finding, the saturated pixels and those too low to explain add up to exactly its pixels
   with no known upper bound.
7. An overlay never shows a pixel as safe if it could be over a limit.
8. No text of a reading or a drill gives a temperature under absolute zero.
9. A region is called below for a drill only if it was seen, and below, from start to end. Every
   other region is in the drill's ranking.
10. A region's four totals add up to exactly the drill's length.
11. If any of a region's findings had no known upper bound, its peak for the drill has none.
12. A region is called over for a drill exactly when its time over in some spell reaches the
    shortest spell. With the default of 1, nothing is a flicker, and all time over counts.
13. Leaving out readings that lack a region's name never changes that region's summary.
14. A drill's memory grows only with its names, and a refusal leaves it as it was.

## Other rules that a user would notice
Scenes and frames:

- Settings outside these ranges are refused, so that the F32 arithmetic can't overflow: emissivity
  and transmission from 0.001 to 1, temperatures of air and reflections from -273.15 to 10,000 °C,
  wavelength from 0.5 to 100 microns, and gain from 1 to 1e12. A limit has to be finite, and at
  least -273.15 °C. A frame has to be at least 1 by 1, and the saturation count has to be above the
  dark count.
- A scene with several faults is refused for the first: the camera's, the air's, the background's,
  and then each region's in turn. Within a region, the surface comes first, then the limit, and then
  the shape.
- Absolute zero is the F32 -273.15, which is 6 millionths of a degree above the exact one.
- A pixel whose center is exactly on a polygon's edge goes to the polygon on its right.
- A count above the saturation count is read as the saturation count. It keeps its low estimate even
  if the camera saturates under -100 °C.
- Ties in a frame's ranking go to the region whose low estimate is further past its limit, and then
  to the one that was marked first.
- Both rankings work out how far a peak is past its limit in F64, so two peaks may tie if their
  limits are billions of degrees.

Drills:

- A drill whose hold and shortest spell are both under 1 is refused for its hold. A reading with
  several faults is refused for its time, or else for its first region at fault.
- A reading may be timed before the end of an earlier report.
- A reading with no regions is allowed. It changes no summary, but the next reading and a report's
  end have to come after it.
- Limits of 0 and -0 are the same, and a summary shows the first that it was given.

Texts:

- A range is rounded outward to whole degrees, so a finding can read "below its limit of 72 °C, at
  60 to 72 °C".
- Pixels and flickers are in plain digits, as in "1200 flickers ignored".
